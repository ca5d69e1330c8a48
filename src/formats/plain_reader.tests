// A plain reader of the three formats, written from README.md and NOTES.md. It takes one line at a
// time, so it can't lose a row, and returns none for a file that has to be refused. It only knows
// ASCII.
import /formats { InvalidInput, read_load, read_table, read_units }
import /segregation { Item, Load, Ruling, Table, Unit, Units }
import ../helpers { load_header, table_header, units_header }

type Quoting = at_start | plain | quoted | after_quote

fn plain_cells(line: Str) -> List<Text>? {
  var cells = List<Text>(), cell = "", state = Quoting.at_start
  for c in line.chars {
    match (state, c) {
      (_, '\r') | (:plain, '"') => return none
      (:at_start, '"') => state = :quoted
      (:quoted, '"') => state = :after_quote
      (:quoted, _) | (:after_quote, '"') => {
        cell.push_char(c)
        state = :quoted
      }
      (_, ',') => {
        cells.push(replace(edit cell, ""))
        state = :at_start
      }
      (:after_quote, _) => return none
      else => {
        cell.push_char(c)
        state = :plain
      }
    }
  }

  if state == :quoted { return none }
  cells.push(cell)
  cells.map(text => unpadded(text))
}

const padding = ascii_set(" \t")

fn unpadded(text: Str) -> Text { text.trim_chars(padding) }

fn plain_rows(text: Str, header: Str) -> List<List<Text>>? {
  var rows = List<List<Text>>()
  lines = text.replace("\r\n", "\n")
  for line in lines.split('\n') {
    cells = try plain_cells(line)
    if cells.join("") != "" { rows.push(cells) }
  }

  if (try rows.first()).join("\n").lower_ascii() != header.trim().replace(",", "\n") { return none }
  copy rows[1..]
}

fn is_plain_name(name: Str) -> Bool {
  name.bytes.all(byte => byte is ' '..='~')
    and name.bytes.any(byte => byte.is_letter() or byte.is_digit())
}

fn is_plain_class(class: Str) -> Bool { is_plain_name(class) and not class.has(';') }

fn has_look_alikes(names: [Text]) -> Bool {
  names.any(
    a => names.any(b => a != b and a.replace(" ", "").equals_no_case_ascii(b.replace(" ", "")))
  )
}

fn plain_table(text: Str) -> Table? {
  rows = try plain_rows(text, table_header)
  classes = rows.flat_map(cells => cells.first_items(2).filter(cell => cell != "*"))
  var rules = Table.new()
  for cells in rows {
    [first, second, word] = cells else return none
    ruling: Ruling = match word.lower_ascii() {
      "allowed" => :allowed
      "forbidden" => :forbidden
      else => return none
    }

    if first == "*" and second == "*" { return none }
    for a in classes {
      for b in classes {
        if (first == a or first == "*") and (second == b or second == "*") {
          rules.add(a, b, ruling) catch _ { return none }
        }
      }
    }
  }

  if classes.any(class => class.starts_with("#")) { return none }
  if has_look_alikes(classes) or not classes.all(class => is_plain_class(class)) { return none }
  rules
}

fn plain_load(text: Str) -> Load? {
  var load = Load.new()
  for cells in try plain_rows(text, load_header) {
    [unit, name, primary, others] = cells else return none
    subsidiary: List<Text> = if others == "" { [] } else { others.split(';').map(unpadded) }
    if not (is_plain_name(unit) and is_plain_name(name) and is_plain_class(primary)) { return none }
    if not subsidiary.all(class => is_plain_class(class)) { return none }
    load.add(unit, Item { name, primary, subsidiary }) catch _ { return none }
  }

  if has_look_alikes(load.units.keys()) { return none }
  load
}

fn plain_units(text: Str) -> Units? {
  var listed = List<Unit>()
  for cells in try plain_rows(text, units_header) {
    [name, inside] = cells else return none
    if not is_plain_name(name) { return none }
    listed.push(if inside == "" { Unit { name } } else { Unit { name, inside } })
  }

  if has_look_alikes(listed.map(unit => unit.name)) { return none }
  Units.of(listed) catch _ { return none }
}

fn expect_plain_reading(text: Str) {
  match plain_units(text) {
    some(units) => expect read_units(text).places == units.places
    none => expect read_units(text) fails InvalidInput { .. }
  }

  match plain_table(text) {
    some(rules) => expect read_table(text) == rules
    none => expect read_table(text) fails InvalidInput { .. }
  }

  match plain_load(text) {
    some(load) => expect read_load(text).units.entry_list() == load.units.entry_list()
    none => expect read_load(text) fails InvalidInput { .. }
  }
}

// In each of these, one byte can make a contradiction or a repeated name, or a second spelling.
const sample_table: Text =
  "{table_header}gas,4a,allowed\n\"acid, weak\",gas,forbidden\r\n4b,gas,forbidden\n"

const sample_starred: Text = "{table_header}4a,*,allowed\n4b,gas,forbidden\n *,4c,allowed\n"

const sample_load: Text =
  "{load_header}P1,jar a,gas,\nP1,\"tin, red\",acid,toxic;gas\r\nP2,jar a,acid,\n"

const sample_units: Text = "{units_header}P1,C1\nC1,\n\"tin, red\",P1\r\nP2,C1\n"

test "the samples are read when they aren't damaged" {
  expect plain_table(sample_table) is not none and plain_load(sample_load) is not none
  expect plain_units(sample_units) is not none and plain_table(sample_starred) is not none
  expect_plain_reading(each(sample_table, sample_starred, sample_load, sample_units))
}

test "whichever byte is changed, added or lost, a file is read as the plain reader reads it" {
  text = each(sample_table, sample_starred, sample_load, sample_units)
  at = each(0..text.size)
  expect_plain_reading(text[..at])
  expect_plain_reading("{text[..at]}{text[at + 1..]}")
  for byte in 0..128 {
    expect_plain_reading("{text[..at]}{Char(u8(byte))}{text[at + 1..]}")
    expect_plain_reading("{text[..at]}{Char(u8(byte))}{text[at..]}")
  }
}

test "wherever two stray quotes fall, a file is read as the plain reader reads it" {
  text = each(sample_table, sample_starred, sample_load, sample_units)
  from = each(0..text.size)
  for to in from..=text.size {
    expect_plain_reading("{text[..from]}\"{text[from..to]}\"{text[to..]}")
  }
}

test "every table of three rows, on three classes and *, is read as the plain reader reads it" {
  cells = ["a", "b", "c", "*"]
  var rows = List<Text>()
  for first in cells {
    for second in cells {
      rows.append(["{first},{second},allowed\n", "{first},{second},forbidden\n"])
    }
  }

  start = "{table_header}{rows[each(0..rows.size)]}"
  for second_row in rows {
    for third_row in rows { expect_plain_reading("{start}{second_row}{third_row}") }
  }
}
