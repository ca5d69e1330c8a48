// Reads a table, and writes out its `*` rows as pairs of classes.

part of formats

const table_columns = ["first", "second", "ruling"]

// In a table, this stands for each class that the file names.
const wildcard = "*"

// Reads CSV with the columns first, second and ruling. A ruling is allowed or forbidden. One of a
// row's classes may be `*`, which stands for each class that's in any row of the text. There are no
// comments, and no class may begin with `#`.
pub fn read_table(text: Str) -> Table fails InvalidInput {
  spec file = read_rows(text, table_columns)
  claim if succeeds { has_just_rulings_of(file, file, result) }
  claim if succeeds {
    every row in file { not row.is_about("*", "*") }
  }

  // Nothing is let through with a class that the file doesn't name, and `*` never becomes a class.
  claim if succeeds {
    every a: Text, b: Text {
      result.ruling(a, b) is none or (is_named_in(file, a) and is_named_in(file, b))
    }
  }

  // A row that was meant as a comment never counts, whether for its ruling or for a `*` row.
  claim if succeeds {
    every row in file { not row.looks_like_comment() }
  }

  rows = read_rows(text, table_columns)
  named = if rows.any(row => row.cells.has(wildcard)) { named_classes(rows) } else { List<Text>() }
  var rules = Table.new(), spellings = Spellings.new()
  for i, row in rows {
    invariant has_just_rulings_of(rows[..i], rows, rules)

    [first, second, word] = row.cells_under(table_columns)
    if first == wildcard and second == wildcard {
      fail row.invalid("only one of the two classes may be {wildcard}")
    }

    if first != wildcard { row.check_table_class("the first class", first) }
    if second != wildcard { row.check_table_class("the second class", second) }
    spellings.add(first) catch e { fail row.invalid("{e}") }
    spellings.add(second) catch e { fail row.invalid("{e}") }
    ruling = Ruling.from_name(word.lower_ascii())
      else fail row.invalid("the ruling has to be allowed or forbidden")
    firsts = if first == wildcard { named[..] } else { row.cells[0..1] }
    seconds = if second == wildcard { named[..] } else { row.cells[1..2] }
    add_pairs(edit rules, firsts, seconds, ruling) catch e { fail row.invalid("{e}") }
  }

  rules
}

// Returns each class in a table's rows once, in the order that they first appear.
fn named_classes(rows: [Row]) -> List<Text> {
  proved require every row in rows { row.cells.size == table_columns.size }
  claim every class: Text { result.has(class) == is_named_in(rows, class) }

  var named = Set<Text>()
  for i, row in rows {
    invariant every class: Text { named.has(class) == is_named_in(rows[..i], class) }

    [first, second, _] = row.cells_under(table_columns)
    if first != wildcard { named.add(first) }
    if second != wildcard { named.add(second) }
  }

  named.into_list()
}

// Gives a ruling to each of the first classes paired with each of the second.
fn add_pairs(edit rules: Table, firsts: [Text], seconds: [Text], ruling: Ruling) {
  claim if succeeds { adds_just(old rules, rules, firsts, seconds, ruling) }

  for i, first in firsts {
    invariant adds_just(old rules, rules, firsts[..i], seconds, ruling)

    spec before = rules
    for j, second in seconds {
      invariant adds_just(before, rules, [first], seconds[..j], ruling)

      rules.add(first, second, ruling)
    }
  }
}

// What a table's rows mean, for the claims above.

spec fn is_named_in(file: [Row], class: Text) -> Bool {
  class != "*" and any row in file { row.cell(0) == class or row.cell(1) == class }
}

spec fn stands_for(file: [Row], cell: Text, class: Text) -> Bool {
  if cell == "*" { is_named_in(file, class) } else { cell == class }
}

spec fn Row.covers(self, file: [Row], first: Text, second: Text) -> Bool {
  stands_for(file, @cell(0), first) and stands_for(file, @cell(1), second)
}

// Each of these rows of a file gives its ruling to every pair that it covers, and the table lists
// no other pair.
spec fn has_just_rulings_of(rows: [Row], file: [Row], rules: Table) -> Bool {
  every a: Text, b: Text {
    (every row in rows {
      if row.covers(file, a, b) { row.says(rules.ruling(a, b)) }
    })
      and (rules.ruling(a, b) is none
        or any row in rows { row.covers(file, a, b) or row.covers(file, b, a) })
  }
}

// The pairs have gained the ruling, if they had none, and no ruling has changed.
spec fn adds_just(
  before: Table,
  after: Table,
  firsts: [Text],
  seconds: [Text],
  ruling: Ruling,
) -> Bool {
  every a: Text, b: Text {
    if (firsts.has(a) and seconds.has(b)) or (firsts.has(b) and seconds.has(a)) {
      after.ruling(a, b) == ruling and (before.ruling(a, b) else ruling) == ruling
    } else {
      after.ruling(a, b) == before.ruling(a, b)
    }
  }
}

spec fn Row.is_about(self, first: Text, second: Text) -> Bool {
  @cell(0) == first and @cell(1) == second
}

spec fn Row.looks_like_comment(self) -> Bool {
  @cell(0).starts_with("#") or @cell(1).starts_with("#")
}

spec fn Row.says(self, ruling: Ruling?) -> Bool {
  [_, _, word] = @cells else return false
  match ruling {
    some(:allowed) => word.lower_ascii() == "allowed"
    some(:forbidden) => word.lower_ascii() == "forbidden"
    none => false
  }
}
