import ../helpers {
  chars_with, file_of, load_header, problem_in, quoted, table_header, units_header,
}

test "a table's text has no comments" {
  general = "general,*,allowed / {each("#", "# ", " #")}flammable,explosive,allowed"
  expect problem_in(:table, file_of(table_header, general))
    == "line 3: the first class begins with #, but a table has no comments"
  expect problem_in(:table, file_of(table_header, "flammable,toxic,allowed / toxic,#3,allowed"))
    == "line 3: the second class begins with #, but a table has no comments"
}

test "a name may begin with # in a list, in a load and in code" {
  expect read_units("{units_header}#1,\n#2,#1\n").places.map(place => place.name) == ["#1", "#2"]
  expect read_load("{load_header}#1,#2,#3,#4;#5").units["#1"]
    == [Item { name: "#2", primary: "#3", subsidiary: ["#4", "#5"] }]
  var rules = read_table(table_header)
  rules.add("#3", "#4", :allowed)
  expect rules.ruling("#3", "#4") == :allowed
}

// A spreadsheet saves a cell that holds a ditto mark as four quotes.
test "a ditto mark or an invisible cell isn't a unit of its own" {
  unit = each(`""""`, "\u{201d}", "\u{3003}", "''", "-", "\u{200b}")
  expect problem_in(:load, "{load_header}Pallet 1,fuel,gas,\n{unit},bleach,acid,\n")
    == "line 3: the unit has no letter or digit"
}

test "a ditto mark isn't a class of its own, which could hide a contradiction" {
  rows = "acid,gas,allowed\nacid,base,forbidden\n\"\"\"\",gas,forbidden\n"
  expect problem_in(:table, "{table_header}{rows}")
    == "line 4: the first class has no letter or digit"
}

// Whether it's accepted, for each cell of either format that holds a name.
fn acceptances(name: Str) -> List<Bool> {
  cell = quoted(name)
  table_rows = ["{cell},gas,allowed", "gas,{cell},allowed"]
  load_rows = [
    "{cell},jar,gas,",
    "P1,{cell},gas,",
    "P1,jar,{cell},",
    "P1,jar,gas,{quoted("acid;{name}")}",
  ]
  table_rows.map(row => problem_in(:table, "{table_header}{row}") == "read")
    + load_rows.map(row => problem_in(:load, "{load_header}{row}") == "read")
}

test "no sign or invisible character is taken for a name, in any cell" {
  property = each("Punctuation", "Symbol", "Modifier_Letter", "Default_Ignorable_Code_Point")
  for c in chars_with(property) {
    // A table's two cells may hold a *, but a load's four may not.
    expect (c, acceptances("{c}")) == (c, [c == '*', c == '*', false, false, false, false])
  }
}

test "a name may be in any script, and have signs in it" {
  name = each("x", "3", "Ж", "ق", "箱", "क", "Ⅳ", "٣", "パレット", "no. #1", "6\" (-)", "☢ 7")
  expect not acceptances(name).has(false)
}
