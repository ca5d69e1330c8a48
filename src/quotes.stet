// All that counts as a quote or an apostrophe when spellings are compared.
//
// Most quotes are still single characters after NFKC, and `is_quote` lists those. The exception is
// the acute accent ´, which NFKC writes as a space and a combining accent. `for_each_reading` turns
// that into an apostrophe.
import unicode

const spacing_acute = "\u{b4}"
const combining_acute = "\u{301}"

// Takes a character of a reading, so it leaves out the marks that NFKC turns into others.
pub fn is_quote(c: Char) -> Bool {
  match c {
    // Unicode's quotation marks.
    '"' | '\'' | '«' | '»' | '\u{2018}'..='\u{201f}' | '‹' | '›' | '\u{2e42}' => true
    '\u{300c}'..='\u{300f}' | '\u{301d}'..='\u{301f}' => true
    // A backtick, primes, apostrophes that count as letters, and Hebrew's geresh and gershayim.
    '`' | '\u{2032}' | '\u{2b9}'..='\u{2bc}' | '\u{5f3}' | '\u{5f4}' => true
    else => false
  }
}

// Visits each way to read a name, in NFKC. There's only one, unless it has a combining acute
// accent. An e, a space and that accent may mean "e'", or "é" with a stray space, and no single
// reading could stand for both of those names.
pub fn for_each_reading<E>(name: Str, visit: fn(Str) fails E) {
  normal = unicode.nfkc(name)
  if not normal.contains(combining_acute) { return visit(normal) }

  // An accent that starts a word is an apostrophe. That goes for the first word too, since the
  // space before a name has been trimmed.
  visit(normal.split(' ').map(with_leading_apostrophe).join(""))

  // Or else it stays an accent, except where ´ itself was typed. This starts again from `name`,
  // because `normal` no longer shows where that was, and would make "Cafe´" too like "Café".
  visit(unicode.nfkc(name.replace(spacing_acute, "'")))
}

fn with_leading_apostrophe(word: Str) -> Text {
  (before, after) = word.cut_text(combining_acute)
  rest = after else return word
  if is_only_marks_sorted_first(before) { "'{before}{rest}" } else { word }
}

// Whether the text is empty, or has only combining marks that NFKC sorts ahead of an acute accent,
// such as a dot below. An accent that follows such a text may have been typed in front of it.
fn is_only_marks_sorted_first(text: Str) -> Bool {
  unicode.nfkc("{combining_acute}{text}") == "{text}{combining_acute}"
}
