// Notices a name that has been typed in two ways, such as "Pallet 1" and "pallet1".
//
// Names are compared exactly, so two spellings of a unit would split it and hide a clash, and two
// spellings of a class could hide a contradiction in the table.
import unicode

pub data Respelled { name: Text, earlier: Text }

Respelled is Shown {
  fn text(self) -> Text {
    "\"{@name}\" and \"{@earlier}\" are too alike: spell them the same, or rename one"
  }
}

pub type Spellings { by_key: Map<Text, Text> }

pub fn Spellings.new() -> Spellings { Spellings { by_key: Map() } }

// Remembers a name. Fails if it differs from an earlier one only in case, spaces, invisible
// characters, the style of a dash or a quote, or Unicode form.
pub fn Spellings.add(edit self, name: Str) fails Respelled {
  normal = unicode.nfkc(name)
  if not normal.contains(acute) { return @add_reading(name, normal) }

  // NFKC writes ´ as a space and a combining accent. After an e, those may mean "e'", or "é" with a
  // stray space. These are different names, so no single key could match both. Where ´ itself was
  // typed, it's an apostrophe in both readings.
  @add_reading(name, normal.split(' ').map(with_leading_apostrophe).join(""))
  @add_reading(name, unicode.nfkc(name.replace("\u{b4}", "'")))
}

const acute = "\u{301}"

// Two names are too alike if any reading of one has the same key as a reading of the other.
fn Spellings.add_reading(edit self, name: Str, reading: Str) fails Respelled {
  earlier = @by_key.get_or_insert(key_of(reading), name)
  if earlier != name { fail Respelled { name, earlier } }
}

// Reads an acute accent that has no letter before it as an apostrophe. That goes for a name's first
// word too, since the space before it has been trimmed.
fn with_leading_apostrophe(word: Str) -> Text {
  (before, after) = word.cut_text(acute)
  rest = after else return word

  // Normalizing may have sorted other combining marks ahead of the accent.
  if unicode.nfkc("{acute}{before}") == "{before}{acute}" { "'{before}{rest}" } else { word }
}

// The reading has already been through NFKC.
fn key_of(reading: Str) -> Text {
  var plain = ""
  for c in reading.chars {
    match c {
      _ if is_invisible(c) => {}
      _ if is_dash(c) => plain.add("-")
      _ if is_quote(c) => if not plain.ends_with("'") { plain.add("'") }
      'ı' => plain.add("i")
      else => plain.push_char(c)
    }
  }

  // Turkish pairs ı with I and i with İ, whose key has an extra dot, so all four count as one.
  unicode.name_key(plain).replace("i\u{307}", "i")
}

// The last two are the Braille blank, and what's left where a picture was pasted into text.
fn is_invisible(c: Char) -> Bool {
  c.is_space() or unicode.is_default_ignorable(c) or c is '\u{2800}' | '\u{fffc}'
}

// The last three are the swung dash, the minus sign, and what a Japanese keyboard types for "-".
fn is_dash(c: Char) -> Bool {
  unicode.category(c) == :dash_punctuation or c is '\u{2053}' | '\u{2212}' | '\u{30fc}'
}

// This leaves out the marks that NFKC turns into these, or into an accent.
fn is_quote(c: Char) -> Bool {
  match c {
    // Unicode's quotation marks.
    '"' | '\'' | '«' | '»' | '\u{2018}'..='\u{201f}' | '‹' | '›' | '\u{2e42}' => true
    '\u{300c}'..='\u{300f}' | '\u{301d}'..='\u{301f}' => true
    // A backtick, primes, apostrophes that count as letters, and Hebrew's geresh and gershayim.
    '`' | '\u{2032}' | '\u{2b9}'..='\u{2bc}' | '\u{5f3}' | '\u{5f4}' => true
    else => false
  }
}
