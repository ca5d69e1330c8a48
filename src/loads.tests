test "an item's hazards are its primary and subsidiary classes, once each" {
  item = Item { name: "drum", primary: "toxic", subsidiary: ["acid", "toxic", "gas", "acid"] }
  expect item.hazards() == ["toxic", "acid", "gas"]
}

test "a unit collects its items, even if others come between them" {
  var load = Load.new()
  load.add("P2", Item { name: "a", primary: "gas" })
  load.add("P1", Item { name: "b", primary: "gas" })
  load.add("P2", Item { name: "c", primary: "gas" })
  expect load.units.map((unit, items) => "{unit}: {items.map(item => item.name).join(" ")}")
    == ["P2: a c", "P1: b"]
}

test "two items of one unit can't have the same name" {
  var load = Load.new()
  load.add("P1", Item { name: "drum", primary: "gas" })
  expect load.add("P1", Item { name: "drum", primary: "acid" }) fails DuplicateItem { name: "drum" }

  expect load.units.values() == [[Item { name: "drum", primary: "gas" }]]
}

test "a name may stand in several units, for separate items, but only once in each" {
  (gas, acid) = (Item { name: "drum", primary: "gas" }, Item { name: "drum", primary: "acid" })
  var load = Load.new()
  load.add("P1", gas)
  load.add("P2", acid)
  expect load.add(each("P1", "P2"), gas) fails DuplicateItem { name: "drum" }
  expect load.units.values() == [[gas], [acid]]
}
