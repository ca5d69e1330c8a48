// Reads a load, with or without a list of its units.

part of formats

const load_columns = ["unit", "item", "primary", "subsidiary"]

// Reads CSV with the columns unit, item, primary and subsidiary. The last is empty, or has classes
// with semicolons between them.
pub fn read_load(text: Str) -> Load fails InvalidInput {
  claim if succeeds { is_load_of(read_rows(text, load_columns), result) }

  read_items(text, _ => true)
}

// Reads a load as `read_load` does, but fails at a row whose unit isn't one of these.
pub fn read_load_in(text: Str, units: Units) -> Load fails InvalidInput {
  claim if succeeds { is_load_of(read_rows(text, load_columns), result) }
  claim if succeeds {
    every unit, _ in result.units { units.has(unit) }
  }

  read_items(text, unit => units.has(unit))
}

fn read_items(text: Str, is_listed: pure fn(Str) -> Bool) -> Load fails InvalidInput {
  claim if succeeds { is_load_of(read_rows(text, load_columns), result) }
  claim if succeeds {
    every unit, _ in result.units { is_listed(unit) }
  }

  rows = read_rows(text, load_columns)
  var load = Load.new(), spellings = Spellings.new()
  for i, row in rows {
    invariant is_load_of(rows[..i], load)
    invariant every unit, _ in load.units { is_listed(unit) }

    [unit, name, primary, others] = row.cells_under(load_columns)
    row.check_name("the unit", unit)
    if not is_listed(unit) { fail row.invalid("{UnlistedUnit { unit }}") }
    spellings.add(unit) catch e { fail row.invalid("{e}") }
    row.check_name("the item", name)
    row.check_class("the primary class", primary)
    subsidiary = split_classes(others)
    for class in subsidiary { row.check_class("a subsidiary class", class) }
    load.add(unit, Item { name, primary, subsidiary }) catch e { fail row.invalid("{e}") }
  }

  load
}

fn split_classes(cell: Str) -> List<Text> {
  claim are_classes_in(cell, result)

  if cell.is_empty() { [] } else { cell.split(';').map(class => trimmed(class)) }
}

// What a load's rows mean, for the claims above.

// The units are those that the rows name, in order, and each has an item for each of its rows.
spec fn is_load_of(rows: [Row], load: Load) -> Bool {
  load.units.keys() == loads.without_repeats(rows.map(row => row.cell(0))) and every unit: Text {
    are_items_of(rows.filter(row => row.cell(0) == unit), load.units.get(unit) else [])
  }
}

spec fn are_items_of(rows: [Row], items: [Item]) -> Bool {
  items.size == rows.size and every i, row in rows { row.describes(items[i]) }
}

spec fn Row.describes(self, item: Item) -> Bool {
  [_, name, primary, others] = @cells else return false
  item.name == name and item.primary == primary and are_classes_in(others, item.subsidiary)
}

spec fn are_classes_in(cell: Str, classes: [Text]) -> Bool {
  if cell == "" { return classes.is_empty() }
  classes.size == cell.parts(';').size
    and every i, part in cell.parts(';') { classes[i] == trimmed_bytes(part) }
}
