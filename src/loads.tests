test "an item's hazards are its primary and subsidiary classes, once each" {
  item = Item { name: "drum", primary: "toxic", subsidiary: ["acid", "toxic", "gas", "acid"] }
  expect item.hazards() == ["toxic", "acid", "gas"]
}

test "a unit collects its items, even if others come between them" {
  var load = Load.new()
  load.add("P2", Item { name: "a", primary: "gas" })
  load.add("P1", Item { name: "b", primary: "gas" })
  load.add("P2", Item { name: "c", primary: "gas" })
  expect load.units.map((unit, items) => "{unit}: {items.map(item => item.name).join(" ")}")
    == ["P2: a c", "P1: b"]
}

test "two items can't have the same name, in one unit or in two" {
  var load = Load.new()
  load.add("P1", Item { name: "drum", primary: "gas" })
  expect load.add(each("P1", "P2"), Item { name: "drum", primary: "acid" }) fails DuplicateItem {
    name: "drum",
  }

  expect load.units.values() == [[Item { name: "drum", primary: "gas" }]]
}
