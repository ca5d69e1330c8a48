// Reads a list of units.

part of formats

const units_columns = ["unit", "inside"]

// Reads CSV with the columns unit and inside. The last is empty, or names the unit that directly
// holds this one.
pub fn read_units(text: Str) -> Units fails InvalidInput {
  claim if succeeds {
    nesting.are_places_of(read_rows(text, units_columns).map(row => row.as_unit()), result.places)
  }

  rows = read_rows(text, units_columns)
  var listed = List<Unit>(), spellings = Spellings.new()
  for i, row in rows {
    invariant listed == rows[..i].map(done => done.as_unit())

    [name, inside] = row.cells_under(units_columns)
    row.check_name("the unit", name)
    spellings.add(name) catch e { fail row.invalid("{e}") }

    // A respelled `inside` isn't listed, so it's refused below, at its own row.
    if not inside.is_empty() { row.check_name("the unit that it's inside", inside) }
    listed.push(Unit { name, inside: if inside.is_empty() { none } else { inside } })
  }

  Units.of(listed) catch e { fail rows[e.position].invalid("{e}") }
}

// What a list's row means, for the claim above.
spec fn Row.as_unit(self) -> Unit {
  if @cell(1) == "" { Unit { name: @cell(0) } } else { Unit { name: @cell(0), inside: @cell(1) } }
}
