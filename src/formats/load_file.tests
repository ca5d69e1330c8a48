import ../helpers { load_header, problem_in, units_header }

test "a load is read with its subsidiary classes" {
  load = read_load("{load_header}P1,drum,gas,\nP2,\"tin, red\",acid,toxic ; gas\n P1 ,jar,acid,gas")
  expect load.units.keys() == ["P1", "P2"]
  expect load.units["P1"] == [
    Item { name: "drum", primary: "gas" },
    Item { name: "jar", primary: "acid", subsidiary: ["gas"] },
  ]
  expect load.units["P2"]
    == [Item { name: "tin, red", primary: "acid", subsidiary: ["toxic", "gas"] }]
}

test "a load's header can't leave out a column of hazards, or add one" {
  expect problem_in(:load, load_header) == "read"
  expect problem_in(
    :load,
    each("", "unit,item,primary\n", "unit,item,primary,subsidiary,subsidiary2\n"),
  ) == "line 1: expected the header unit,item,primary,subsidiary"
}

test "a bad row of a load is refused, with its line" {
  (row, problem) = each(
    ("P1,jar,gas", "expected 4 cells, but found 3"),
    ("P1,jar,gas,toxic,acid", "expected 4 cells, but found 5"),
    (",jar,gas,", "the unit is blank"),
    ("P1,,gas,", "the item is blank"),
    ("P1,jar,,toxic", "the primary class is blank"),
    ("P1,jar,gas;toxic,", "the primary class has a semicolon, but has to be a single class"),
    ("P1,jar,gas,toxic;", "a subsidiary class is blank"),
    (
      "P1,jar,gas,\"toxic\nP1,tin,acid,gas\"",
      "a subsidiary class has a line break or another control character",
    ),
    ("P1,drum,acid,", `there's already an item called "drum"`),
  )
  expect problem_in(:load, "{load_header}P1,drum,gas,\n{row}\n") == "line 3: {problem}"
}

test "with a list, a load is refused at its first row whose unit isn't listed" {
  units = read_units("{units_header}C1,\nP1,C1\n")
  good = "P1,fuel,gas,\nC1,jar,acid,gas\n"
  expect read_load_in("{load_header}{good}", units) == read_load("{load_header}{good}")
  (unit, before) = (each("P01", "p1"), each("", good))
  _ = read_load_in(
    "{load_header}{before}{unit},a,gas,\nP1,b,gas,\n{unit},c,gas,\n",
    units,
  ) catch e {
    expect "{e}" == "line {2 + before.count("\n")}: \"{unit}\" isn't listed as a unit"
    return
  }

  panic("the load was accepted")
}

test "one damaged byte is an error, or leaves every item in the load" (position: u8, byte: u8) {
  var bytes = concat([load_header, "P1,drum,gas,\nP1,\"tin, red\",acid,toxic;gas\nP2,jar,acid,\n"])
  bytes[Int(position) % bytes.size] = byte
  text = bytes.utf8() else return
  load = read_load(text) catch _ { return }
  expect load.units.values().sum(items => items.size) == 3
}
