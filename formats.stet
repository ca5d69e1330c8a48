// Reads tables, loads and lists of units from CSV.

pub module

import csv
import unicode
import ./segregation { Item, Load, Ruling, Table, Unit, Units, UnlistedUnit }
import ./src/loads
import ./src/nesting
import ./src/spellings { Spellings }

const table_columns = ["first", "second", "ruling"]
const load_columns = ["unit", "item", "primary", "subsidiary"]
const units_columns = ["unit", "inside"]

// In a table, this stands for each class that the file names.
const wildcard = "*"

// The failure for a text that can't be read in full. Lines are counted from 1.
pub data InvalidInput { line: Int, problem: Text }

InvalidInput is Shown {
  fn text(self) -> Text { "line {@line}: {@problem}" }
}

// A row that has one cell for each column, with no spaces around it.
data Row { line: Int, cells: List<Text> }

// Reads CSV with the columns first, second and ruling. A ruling is allowed or forbidden. One of a
// row's classes may be `*`, which stands for each class that's in any row of the text. There are no
// comments, and no class may begin with `#`.
pub fn read_table(text: Str) -> Table fails InvalidInput {
  spec file = read_rows(text, table_columns)
  claim if succeeds { has_just_rulings_of(file, file, result) }
  claim if succeeds {
    every row in file { not row.is_about("*", "*") }
  }

  // Nothing is let through with a class that the file doesn't name, and `*` never becomes a class.
  claim if succeeds {
    every a: Text, b: Text {
      result.ruling(a, b) is none or (is_named_in(file, a) and is_named_in(file, b))
    }
  }

  // A row that was meant as a comment never counts, whether for its ruling or for a `*` row.
  claim if succeeds {
    every row in file { not row.looks_like_comment() }
  }

  rows = read_rows(text, table_columns)
  named = if rows.any(row => row.cells.has(wildcard)) { named_classes(rows) } else { List<Text>() }
  var rules = Table.new(), classes = Spellings.new()
  for i, row in rows {
    invariant has_just_rulings_of(rows[..i], rows, rules)

    [first, second, word] = row.cells else panic("a row has a cell for each column")
    if first == wildcard and second == wildcard {
      fail row.invalid("only one of the two classes may be {wildcard}")
    }

    if first != wildcard { row.check_table_class("the first class", first) }
    if second != wildcard { row.check_table_class("the second class", second) }
    classes.add(first) catch e { fail row.invalid("{e}") }
    classes.add(second) catch e { fail row.invalid("{e}") }
    ruling = Ruling.from_name(word.lower_ascii())
      else fail row.invalid("the ruling has to be allowed or forbidden")
    firsts = if first == wildcard { named[..] } else { row.cells[0..1] }
    seconds = if second == wildcard { named[..] } else { row.cells[1..2] }
    add_pairs(edit rules, firsts, seconds, ruling) catch e { fail row.invalid("{e}") }
  }

  rules
}

// Returns each class in a table's rows once, in the order that they first appear.
fn named_classes(rows: [Row]) -> List<Text> {
  claim every class: Text { result.has(class) == is_named_in(rows, class) }

  var named = Set<Text>()
  for i, row in rows {
    invariant every class: Text { named.has(class) == is_named_in(rows[..i], class) }

    [first, second, _] = row.cells else panic("a row has a cell for each column")
    if first != wildcard { named.add(first) }
    if second != wildcard { named.add(second) }
  }

  named.into_list()
}

// Gives a ruling to each of the first classes paired with each of the second.
fn add_pairs(edit rules: Table, firsts: [Text], seconds: [Text], ruling: Ruling) {
  claim if succeeds { adds_just(old rules, rules, firsts, seconds, ruling) }

  for i, first in firsts {
    invariant adds_just(old rules, rules, firsts[..i], seconds, ruling)

    spec before = rules
    for j, second in seconds {
      invariant adds_just(before, rules, [first], seconds[..j], ruling)

      rules.add(first, second, ruling)
    }
  }
}

// Reads CSV with the columns unit, item, primary and subsidiary. The last is empty, or has classes
// with semicolons between them.
pub fn read_load(text: Str) -> Load fails InvalidInput {
  claim if succeeds { is_load_of(read_rows(text, load_columns), result) }

  read_items(text, _ => true)
}

// Reads a load as `read_load` does, but fails at a row whose unit isn't one of these.
pub fn read_load_in(text: Str, units: Units) -> Load fails InvalidInput {
  claim if succeeds { is_load_of(read_rows(text, load_columns), result) }
  claim if succeeds {
    every unit, _ in result.units { units.has(unit) }
  }

  read_items(text, unit => units.has(unit))
}

fn read_items(text: Str, is_listed: pure fn(Str) -> Bool) -> Load fails InvalidInput {
  claim if succeeds { is_load_of(read_rows(text, load_columns), result) }
  claim if succeeds {
    every unit, _ in result.units { is_listed(unit) }
  }

  rows = read_rows(text, load_columns)
  var load = Load.new(), units = Spellings.new()
  for i, row in rows {
    invariant is_load_of(rows[..i], load)
    invariant every unit, _ in load.units { is_listed(unit) }

    [unit, name, primary, others] = row.cells else panic("a row has a cell for each column")
    row.check_name("the unit", unit)
    if not is_listed(unit) { fail row.invalid("{UnlistedUnit { unit }}") }
    units.add(unit) catch e { fail row.invalid("{e}") }
    row.check_name("the item", name)
    row.check_class("the primary class", primary)
    subsidiary = split_classes(others)
    for class in subsidiary { row.check_class("a subsidiary class", class) }
    load.add(unit, Item { name, primary, subsidiary }) catch e { fail row.invalid("{e}") }
  }

  load
}

// Reads CSV with the columns unit and inside. The last is empty, or names the unit that directly
// holds this one.
pub fn read_units(text: Str) -> Units fails InvalidInput {
  claim if succeeds {
    nesting.are_places_of(read_rows(text, units_columns).map(row => row.as_unit()), result.places)
  }

  rows = read_rows(text, units_columns)
  var listed = List<Unit>(), names = Spellings.new()
  for i, row in rows {
    invariant listed == rows[..i].map(done => done.as_unit())

    [name, inside] = row.cells else panic("a row has a cell for each column")
    row.check_name("the unit", name)
    names.add(name) catch e { fail row.invalid("{e}") }

    // A respelled `inside` isn't listed, so it's refused below, at its own row.
    if not inside.is_empty() { row.check_name("the unit that it's inside", inside) }
    listed.push(Unit { name, inside: if inside.is_empty() { none } else { inside } })
  }

  Units.of(listed) catch e { fail rows[e.position].invalid("{e}") }
}

fn split_classes(cell: Str) -> List<Text> {
  claim are_classes_in(cell, result)

  if cell.is_empty() { [] } else { cell.split(';').map(class => trimmed(class)) }
}

// Removes the spaces around a name. A line break stays for `check_name` to refuse, since it may be
// the only sign that stray quotes have swallowed a row.
fn trimmed(name: Str) -> Text {
  unicode.trim_where(name, c => c.is_space() and not is_line_break(c))
}

// The range has LF, the vertical tab, the form feed and CR.
fn is_line_break(c: Char) -> Bool { c is '\n'..='\r' | '\u{85}' | '\u{2028}' | '\u{2029}' }

// Returns the rows below the header, apart from blank ones. The header has to have just these
// columns, since one that we ignored might hold a hazard.
fn read_rows(text: Str, columns: [Str]) -> List<Row> fails InvalidInput {
  claim if succeeds {
    filled_rows(text).size > 0 and result == filled_rows(text)[1..]
  }

  claim if succeeds {
    filled_rows(text)[0].cells.map(cell => cell.lower_ascii()) == columns
  }

  claim if succeeds {
    every row in result { row.cells.size == columns.size }
  }

  var rows = filled_rows(text)
  wrong_header = "expected the header {columns.join(",")}"
  if rows.is_empty() { fail InvalidInput { line: 1, problem: wrong_header } }
  header = rows.remove(0)
  if header.cells.map(cell => cell.lower_ascii()) != columns.map(column => "{column}") {
    fail header.invalid(wrong_header)
  }

  if rows.first_where(row => row.cells.size != columns.size) is some(row) {
    fail row.invalid("expected {columns.size} cells, but found {row.cells.size}")
  }

  if rows.first_where(row => row.is_header(columns)) is some(row) {
    fail row.invalid("this is a second header, but a file may only have one")
  }

  rows
}

// Returns the rows that aren't blank, including the header.
fn filled_rows(text: Str) -> List<Row> fails InvalidInput {
  spec records = csv.table_of(csv.without_bom(text, true), ',')
  claim if succeeds { result.map(row => row.cells) == filled_cells(records) }

  var reader = csv.reader(text, ','), rows = List<Row>()
  spec var done: List<List<List<u8>>> = []
  while reader.next() catch e {
    fail InvalidInput { line: e.line, problem: "{e.kind.message()}" }
  } {
    invariant reader.separator_byte() == ',' and not reader.is_exact()
    invariant records == done + csv.table_of(reader.remaining(), ',')
    invariant rows.map(row => row.cells) == filled_cells(done)

    row = Row { line: reader.line, cells: reader.row.map(cell => trimmed(cell)) }
    spec done += [reader.row]
    if row.cells.any(cell => not cell.is_empty()) { rows.push(row) }
  }

  rows
}

// Where two files were joined, the second may have other columns first, and a byte-order mark.
fn Row.is_header(self, columns: [Str]) -> Bool {
  columns.all(column => {
    @cells.any(cell => unicode.trim(cell.trim_prefix("\u{feff}")).equals_no_case_ascii(column))
  })
}

fn Row.invalid(self, problem: Str) -> InvalidInput { InvalidInput { line: @line, problem } }

fn Row.check_name(self, what: Str, name: Str) fails InvalidInput {
  if name.is_empty() { fail @invalid("{what} is blank") }

  // A line break may mean that stray quotes have swallowed other rows.
  if name.char_list().any(c => c.is_unsafe_to_print()) {
    fail @invalid("{what} has a line break or another control character")
  }

  // A ditto mark, a dash or a cell that only looks empty would become a unit or a class of its own.
  if not name.chars.any(is_letter_or_digit) { fail @invalid("{what} has no letter or digit") }
}

// Unicode also counts some ditto marks and invisible fillers as letters, which this doesn't.
fn is_letter_or_digit(c: Char) -> Bool {
  match unicode.category(c) {
    :uppercase_letter | :lowercase_letter | :titlecase_letter => true
    :other_letter => not unicode.is_default_ignorable(c)
    :decimal_number | :letter_number | :other_number => true
    else => false
  }
}

fn Row.check_class(self, what: Str, class: Str) fails InvalidInput {
  @check_name(what, class)

  // A list of subsidiary classes would read such a name as two others.
  if class.has(';') {
    fail @invalid("{what} has a semicolon, but has to be a single class")
  }
}

fn Row.check_table_class(self, what: Str, class: Str) fails InvalidInput {
  // A row that was meant as a comment would still name its classes for a `*` row.
  if class.starts_with("#") {
    fail @invalid("{what} begins with #, but a table has no comments")
  }

  @check_class(what, class)
}

// What the rows of a file mean, for the claims above.

spec fn Row.cell(self, column: Int) -> Text { @cells.get(column) else "" }

spec fn is_named_in(file: [Row], class: Text) -> Bool {
  class != "*" and any row in file { row.cell(0) == class or row.cell(1) == class }
}

spec fn stands_for(file: [Row], cell: Text, class: Text) -> Bool {
  if cell == "*" { is_named_in(file, class) } else { cell == class }
}

spec fn Row.covers(self, file: [Row], first: Text, second: Text) -> Bool {
  stands_for(file, @cell(0), first) and stands_for(file, @cell(1), second)
}

// Each of these rows of a file gives its ruling to every pair that it covers, and the table lists
// no other pair.
spec fn has_just_rulings_of(rows: [Row], file: [Row], rules: Table) -> Bool {
  every a: Text, b: Text {
    (every row in rows {
      if row.covers(file, a, b) { row.says(rules.ruling(a, b)) }
    })
      and (rules.ruling(a, b) is none
        or any row in rows { row.covers(file, a, b) or row.covers(file, b, a) })
  }
}

// The pairs have gained the ruling, if they had none, and no ruling has changed.
spec fn adds_just(
  before: Table,
  after: Table,
  firsts: [Text],
  seconds: [Text],
  ruling: Ruling,
) -> Bool {
  every a: Text, b: Text {
    if (firsts.has(a) and seconds.has(b)) or (firsts.has(b) and seconds.has(a)) {
      after.ruling(a, b) == ruling and (before.ruling(a, b) else ruling) == ruling
    } else {
      after.ruling(a, b) == before.ruling(a, b)
    }
  }
}

spec fn Row.is_about(self, first: Text, second: Text) -> Bool {
  @cell(0) == first and @cell(1) == second
}

spec fn Row.looks_like_comment(self) -> Bool {
  @cell(0).starts_with("#") or @cell(1).starts_with("#")
}

spec fn Row.says(self, ruling: Ruling?) -> Bool {
  [_, _, word] = @cells else return false
  match ruling {
    some(:allowed) => word.lower_ascii() == "allowed"
    some(:forbidden) => word.lower_ascii() == "forbidden"
    none => false
  }
}

// The units are those that the rows name, in order, and each has an item for each of its rows.
spec fn is_load_of(rows: [Row], load: Load) -> Bool {
  load.units.keys() == loads.without_repeats(rows.map(row => row.cell(0))) and every unit: Text {
    are_items_of(rows.filter(row => row.cell(0) == unit), load.units.get(unit) else [])
  }
}

spec fn are_items_of(rows: [Row], items: [Item]) -> Bool {
  items.size == rows.size and every i, row in rows { row.describes(items[i]) }
}

spec fn Row.describes(self, item: Item) -> Bool {
  [_, name, primary, others] = @cells else return false
  item.name == name and item.primary == primary and are_classes_in(others, item.subsidiary)
}

spec fn Row.as_unit(self) -> Unit {
  if @cell(1) == "" { Unit { name: @cell(0) } } else { Unit { name: @cell(0), inside: @cell(1) } }
}

spec fn are_classes_in(cell: Str, classes: [Text]) -> Bool {
  if cell == "" { return classes.is_empty() }
  classes.size == cell.parts(';').size
    and every i, part in cell.parts(';') { classes[i] == trimmed_bytes(part) }
}

// The trimmed cells of each record that has anything in it.
spec fn filled_cells(records: [List<List<u8>>]) -> [List<List<u8>>] {
  records
    .map(cells => cells.map(cell => trimmed_bytes(cell)))
    .filter(cells => cells.any(cell => cell != ""))
}

// A proof's bytes may not be text, though a cell's always are.
spec fn trimmed_bytes(written: [u8]) -> [u8] {
  if written.size <= Size.max_items() and is_utf8(written) { trimmed(written) } else { written }
}
