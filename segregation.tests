fn sample_table() -> Table {
  var rules = Table.new()
  rules.add("flammable", "toxic", :allowed)
  rules.add("flammable", "flammable", :allowed)
  rules.add("flammable", "oxidizer", :forbidden)
  rules.add("toxic", "oxidizer", :allowed)
  rules
}

// The first of the classes is the primary one.
fn item_of(name: Str, classes: [Str]) -> Item {
  Item { name, primary: classes[0], subsidiary: classes[1..].map(class => "{class}") }
}

fn summary(refusal: Refusal) -> Text {
  (a, b) = (refusal.first, refusal.second)
  "{a.item}/{a.class} {b.item}/{b.class} {refusal.reason.name}"
}

// Checks a unit of two items, called x and y.
fn clashes(x: [Str], y: [Str]) -> List<Text> {
  check_unit(sample_table(), [item_of("x", x), item_of("y", y)]).map(summary)
}

test "an allowed pair passes, in either order" {
  expect clashes(["flammable"], ["toxic"]).is_empty()
  expect clashes(["toxic"], ["flammable"]).is_empty()
}

test "a refusal says whether the pair is forbidden or unlisted" {
  expect clashes(["oxidizer"], ["flammable"]) == ["x/oxidizer y/flammable forbidden"]
  expect clashes(["toxic"], ["acid"]) == ["x/toxic y/acid unlisted"]
}

test "a class may only travel with itself if the table says so" {
  expect clashes(["toxic"], ["toxic"]) == ["x/toxic y/toxic unlisted"]
  expect clashes(["flammable"], ["flammable"]).is_empty()
}

test "subsidiary hazards count on both sides" {
  expect clashes(["flammable", "toxic"], ["flammable", "oxidizer"])
    == ["x/flammable y/oxidizer forbidden"]
  expect clashes(["toxic", "oxidizer"], ["flammable"]) == ["x/oxidizer y/flammable forbidden"]
  expect clashes(["flammable", "toxic"], ["flammable", "toxic"]) == ["x/toxic y/toxic unlisted"]
}

test "an item isn't checked against itself" {
  expect check_unit(sample_table(), [item_of("x", ["flammable", "oxidizer", "new"])]).is_empty()
  expect check_unit(sample_table(), []).is_empty()
}

test "a contradiction that's caught and ignored still keeps the pair apart" {
  var rules = Table.new()
  items = [item_of("x", ["acid"]), item_of("y", ["base"])]
  rules.add("acid", "base", :allowed)
  expect rules.add("base", "acid", :forbidden) fails Contradiction { .. }
  expect check_unit(rules, items).map(summary) == ["x/acid y/base forbidden"]
  expect rules.add("acid", "base", :allowed) fails Contradiction { .. }
  expect check_unit(rules, items).map(summary) == ["x/acid y/base forbidden"]
}

// The generated loads use few classes and units, so that they often meet.
type Class = a | b | c | d
type UnitName = north | south | east
data Row { first: Class, second: Class, is_allowed: Bool }
data Placed { unit: UnitName, primary: Class, subsidiary: List<Class> }

// Each class once, in the order that it's first written.
fn Placed.classes(self) -> List<Class> {
  written = [@primary] + @subsidiary
  Class.all
    .filter(class => written.has(class))
    .sorted_by(class => written.find(class) else panic("it's written"))
}

// The spec's words, on the generated rows themselves. Any row that forbids a pair decides it.
fn model(rows: [Row], placed: [Placed], unit: UnitName) -> List<Text> {
  var found = List<Text>()
  for i, x in placed {
    for j, y in placed {
      if i >= j or x.unit != unit or y.unit != unit { continue }
      for p in x.classes() {
        for q in y.classes() {
          listed = rows.filter(
            row => (row.first, row.second) == (p, q) or (row.first, row.second) == (q, p)
          )
          pair = "{i}/{p.name} {j}/{q.name}"
          if listed.is_empty() {
            found.push("{pair} unlisted")
          } else if listed.any(row => not row.is_allowed) {
            found.push("{pair} forbidden")
          }
        }
      }
    }
  }

  found
}

test "each unit has exactly the model's refusals, in order" (
  rows: List<Row>,
  placed: List<Placed>,
) {
  var rules = Table.new(), load = Load.new(), units = List<UnitName>()
  for row in rows {
    // This caller ignores contradictions.
    rules.add(
      row.first.name,
      row.second.name,
      if row.is_allowed { :allowed } else { :forbidden },
    ) catch _ {}
  }

  for i, x in placed {
    load.add(x.unit.name, item_of("{i}", [x.primary.name] + x.subsidiary.map(class => class.name)))
    units.push_unique(x.unit)
  }

  verdicts = check(rules, load)
  expect verdicts.size == units.size
  for i, unit in units {
    expected = model(rows, placed, unit)
    expect verdicts[i].unit == unit.name
    expect verdicts[i].refusals.map(summary) == expected
    expect verdicts[i].passes() == expected.is_empty()
  }
}

// Units inside units.

fn two_pallets() -> Units {
  Units.of([
    Unit { name: "C1" },
    Unit { name: "P1", inside: "C1" },
    Unit { name: "P2", inside: "C1" },
  ])
}

// Fuel on P1, and bleach in the given unit.
fn fuel_and_bleach(unit: Str) -> Load {
  var load = Load.new()
  load.add("P1", item_of("fuel", ["flammable"]))
  load.add(unit, item_of("bleach", ["oxidizer"]))
  load
}

test "a clash between two pallets refuses their container, and neither pallet" {
  verdicts = check_nested(sample_table(), two_pallets(), fuel_and_bleach("P2"))
  expect verdicts.map(verdict => (verdict.unit, verdict.passes(), verdict.refusals.size))
    == [("C1", false, 1), ("P1", true, 0), ("P2", true, 0)]
  expect verdicts[0].refusals[0] == NestedRefusal {
    first: NestedHazard { item: "fuel", class: "flammable", unit: "P1" },
    second: NestedHazard { item: "bleach", class: "oxidizer", unit: "P2" },
    reason: :forbidden,
  }
}

test "a refused pallet refuses its container, which has no refusal of its own" {
  var load = fuel_and_bleach("P1")
  load.add("P2", item_of("bait", ["toxic"]))
  verdicts = check_nested(sample_table(), two_pallets(), load)
  expect verdicts.map(verdict => (verdict.unit, verdict.passes(), verdict.refusals.size))
    == [("C1", false, 0), ("P1", false, 1), ("P2", true, 0)]
}

test "an item in an unlisted unit is a failure, and names are taken exactly" {
  unit = each("P01", "p1", "P1 ", "")
  expect check_nested(sample_table(), two_pallets(), fuel_and_bleach(unit)) fails UnlistedUnit {
    ..,
  }
}

test "a clash is found through any depth" {
  depth = 100_000
  var listed = List.filled_by(depth, i => Unit { name: "P{i}", inside: "P{i - 1}" })
  listed[0].inside = none
  verdicts = check_nested(sample_table(), Units.of(listed), fuel_and_bleach("P{depth - 1}"))
  expect verdicts.filter(verdict => not verdict.passes()).map(verdict => verdict.refusals.size)
    == [0, 1]
  expect verdicts.all(verdict => verdict.has_items) and verdicts[depth - 1].depth == depth - 1
}
