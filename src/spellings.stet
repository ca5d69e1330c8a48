// Notices a name that has been typed in two ways, such as "Pallet 1" and "pallet1".
//
// Names are compared exactly, so two spellings of a unit would split it and hide a clash, and two
// spellings of a class could hide a contradiction in the table.
import unicode
import ./quotes

pub data Respelled { name: Text, earlier: Text }

Respelled is Shown {
  fn text(self) -> Text {
    "\"{@name}\" and \"{@earlier}\" are too alike: spell them the same, or rename one"
  }
}

pub type Spellings { by_key: Map<Text, Text> }

pub fn Spellings.new() -> Spellings { Spellings { by_key: Map() } }

// Remembers a name. Fails if it differs from an earlier one only in case, spaces, invisible
// characters, the style of a dash or a quote, or Unicode form.
pub fn Spellings.add(edit self, name: Str) fails Respelled {
  quotes.for_each_reading(name, reading => {
    earlier = @by_key.get_or_insert(key_of(reading), name)
    if earlier != name { fail Respelled { name, earlier } }
  })
}

// Names that are too alike share a key. The reading has already been through NFKC.
fn key_of(reading: Str) -> Text {
  var plain = ""
  for c in reading.chars {
    match c {
      _ if is_invisible(c) => {}
      _ if is_dash(c) => plain.add("-")
      _ if quotes.is_quote(c) => if not plain.ends_with("'") { plain.add("'") }
      'ı' => plain.add("i")
      else => plain.push_char(c)
    }
  }

  // Turkish pairs ı with I and i with İ, whose key has an extra dot, so all four count as one.
  unicode.name_key(plain).replace("i\u{307}", "i")
}

// The last two are the Braille blank, and what's left where a picture was pasted into text.
fn is_invisible(c: Char) -> Bool {
  c.is_space() or unicode.is_default_ignorable(c) or c is '\u{2800}' | '\u{fffc}'
}

// The last three are the swung dash, the minus sign, and what a Japanese keyboard types for "-".
fn is_dash(c: Char) -> Bool {
  unicode.category(c) == :dash_punctuation or c is '\u{2053}' | '\u{2212}' | '\u{30fc}'
}
