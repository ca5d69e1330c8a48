import ./helpers { chars_with, load_header, problem_in, quoted, table_header, too_alike }

test "a name may be repeated, but not respelled" {
  var spellings = Spellings.new()
  for name in ["Quai é 1", "Quai é 1", "Quai é 2", "Quai e 1"] { spellings.add(name) }
  respelled = each(
    "QUAI É 1",
    "Quaié1",
    "Quai  é\u{a0}1",
    "Quai e\u{301} 1",
    "Quai é 1\u{200b}",
    "Quai é \u{ff11}",
  )
  expect spellings.add(respelled) fails Respelled { earlier: "Quai é 1", .. }
}

// The rest go through the readers, so they also show that a file's units and classes are compared.

test "a second spelling can't hide a contradiction" {
  expect problem_in(
    :table,
    "{table_header}acid,gas,forbidden\n{each("Acid,gas", "gas,Acid")},allowed\n",
  ) == "line 3: {too_alike("Acid", "acid")}"
}

test "a second spelling can't split a unit" {
  expect problem_in(:load, "{load_header}P1,drum,gas,\np 1,jar,acid,\n")
    == "line 3: {too_alike("p 1", "P1")}"
}

test "a unit isn't split by Turkish capitals, another dash or quote, or a blank symbol" {
  (first, second) = each(
    ("İZMİR 1", "İzmir 1"),
    ("KASA SARI", "Kasa sarı"),
    ("P-1", "P\u{2011}1"),
    ("Bay - 1", "Bay \u{2013} 1"),
    ("40' box", "40\u{2019} box"),
    ("P1", "P1\u{2800}"),
  )
  expect problem_in(:load, "{load_header}{first},drum,gas,\n{second},jar,acid,\n")
    == "line 3: {too_alike(second, first)}"
}

test "Turkish capitals can't hide a contradiction" {
  expect problem_in(:table, "{table_header}asit,yanıcı,allowed\nasit,YANICI,forbidden\n")
    == "line 3: {too_alike("YANICI", "yanıcı")}"
}

// Whether the two are read as different units, or as different classes of a table.
fn are_told_apart(first: Str, second: Str) -> Bool {
  if first == second { return false }
  (a, b) = (quoted(first), quoted(second))
  problem_in(:load, "{load_header}{a},drum,gas,\n{b},jar,acid,\n") == "read"
    or problem_in(:table, "{table_header}{a},gas,allowed\n{b},gas,forbidden\n") == "read"
}

test "no change of case makes a new name, by the usual rules or by the Turkish ones" {
  for c in chars_with("Cased") {
    name = "1{c}"
    for recased in [
      unicode.upper(name),
      unicode.lower(name),
      unicode.upper(name.replace("i", "İ")),
      unicode.lower(name.replace("I", "ı").replace("İ", "i")),
    ] {
      expect (name, recased, are_told_apart(name, recased)) == (name, recased, false)
    }
  }
}

test "no other way to write a dash, or nothing at all, makes a new name" {
  (plain, others) = each(
    ("-", chars_with("Dash") + ['ー']),
    ("", chars_with("White_Space") + chars_with("Default_Ignorable_Code_Point")),
    ("", "\u{2800}\u{fffc}".char_list()),
  )
  for c in others {
    expect (c, are_told_apart("P{plain}1", "P{c}1")) == (c, false)
  }
}

// Unicode's quotation marks, the marks that are typed for them, and the other forms of those.
fn quote_marks() -> List<Char> {
  chars_with("Quotation_Mark")
    + "`\u{b4}\u{2b9}\u{2ba}\u{2bb}\u{2bc}\u{384}\u{5f3}\u{5f4}\u{2032}".char_list()
    + "\u{374}\u{1fef}\u{1ffd}\u{2033}\u{2034}\u{2057}\u{ff40}".char_list()
}

test "any quote, or any two in a row, is like any other, wherever it stands and in any form" {
  (before, after) = each(("", "e1"), ("1e", "e1"), ("1e", ""), ("1e", "\u{323}1"))
  all_quotes = quote_marks()
  for a in all_quotes {
    name = "{before}{a}{after}"
    for b in all_quotes {
      for run in ["{b}", "{a}{b}", "{a} {b}", unicode.nfkc("{b}")] {
        other = "{before}{run}{after}"
        expect (name, other, are_told_apart(name, unicode.trim(other))) == (name, other, false)
      }
    }
  }
}

test "no other sign is taken for a quote, and no quote is taken for nothing" {
  all_quotes = quote_marks()
  for c in chars_with(each("Punctuation", "Symbol", "Modifier_Letter")) {
    expect (c, are_told_apart("P'1", "P{c}1")) == (c, not all_quotes.has(c))
    if all_quotes.has(c) { expect (c, are_told_apart("P1", "P{c}1")) == (c, true) }
  }
}

fn expect_one_name_in_every_form(name: Str) {
  for form in [unicode.nfc(name), unicode.nfd(name), unicode.nfkc(name), unicode.nfkd(name)] {
    // A form may start with a space, which the reader drops.
    expect (name, form, are_told_apart(name, unicode.trim(form))) == (name, form, false)
  }
}

test "no other Unicode form of any character makes a new name, wherever it stands" {
  (before, after) = each(("", "e1"), ("1e", "e1"), ("1e", ""))
  for c in chars_with(each("Letter", "Mark", "Number", "Punctuation", "Symbol")) {
    if unicode.nfkd("{c}") != "{c}" { expect_one_name_in_every_form("{before}{c}{after}") }
  }
}

// Normalizing splits, joins and reorders these, so what one becomes depends on its neighbors.
const awkward: List<Char> =
  "e '\u{b4}\u{384}\u{1ffd}\u{a8}\u{301}\u{308}\u{323}\u{200b}".char_list()

test "no other Unicode form of a run of accents makes a new name" {
  start = "{each("", "1")}{awkward[each(0..awkward.size)]}"
  for second in awkward {
    for third in awkward {
      expect_one_name_in_every_form(unicode.trim("{start}{second}{third}1"))
    }
  }
}

test "an accent that stands alone is like an apostrophe, and like the accent of the letter before" {
  expect not are_told_apart("Cafe \u{301} 1", each("Cafe' 1", "Cafe\u{b4} 1", "Café 1"))
  expect are_told_apart("Café 1", each("Cafe' 1", "Cafe\u{b4} 1", "Cafe 1"))
}

test "names that differ in a letter, a digit or a sign are told apart" {
  (first, second) =
    each(("Bay I", "Bay L"), ("1-12", "11-2"), ("4.1", "41"), ("A", "A'"), ("箱一", "箱二"))
  expect are_told_apart(first, second)
}
