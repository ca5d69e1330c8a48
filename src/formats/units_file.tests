import ../helpers { problem_in, too_alike, units_header }

test "a list of units is read as a spreadsheet saves it" {
  units = read_units("\u{feff}Unit, Inside\r\n P1 ,\"Hold, aft\"\r\n,\r\n\"Hold, aft\", \r\nC2,")
  expect units.places.map(place => (place.name, place.depth))
    == [("Hold, aft", 0), ("P1", 1), ("C2", 0)]
}

test "a list of units needs its header, and may have nothing else" {
  expect read_units(units_header).places.is_empty()
  expect problem_in(:units, each("", "C1,\n", "unit\n", "inside,unit\n", "unit,inside,note\n"))
    == "line 1: expected the header unit,inside"
}

test "a bad row of a list is refused, with its line" {
  (rows, problem) = each(
    ("P1", "expected 2 cells, but found 1"),
    ("P1,C1,C2", "expected 2 cells, but found 3"),
    (",C1", "the unit is blank"),
    ("-,C1", "the unit has no letter or digit"),
    ("*,C1", "the unit has no letter or digit"),
    ("P1,*", "the unit that it's inside has no letter or digit"),
    (`P1,""""`, "the unit that it's inside has no letter or digit"),
    ("P1,\u{200b}", "the unit that it's inside has no letter or digit"),
    ("P1,\"\nP2,\"", "the unit that it's inside has a line break or another control character"),
    ("Inside,Unit", "this is a second header, but a file may only have one"),
    ("c 1,", too_alike("c 1", "C1")),
    ("C1,", `"C1" is listed twice`),
    ("P1,C9", `"C9" isn't listed as a unit`),
    ("P1,c2\nC2,", `"c2" isn't listed as a unit`),
    ("P1,P2\nP2,P1", `"P1" is inside itself`),
  )
  expect problem_in(:units, "{units_header}C1,\n\n{rows}\n") == "line 4: {problem}"
}
