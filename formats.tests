const table_header = "first,second,ruling\n"
const load_header = "unit,item,primary,subsidiary\n"

// Returns the failure's message, or "read" if there's none.
fn table_problem(text: Str) -> Text {
  _ = read_table(text) catch e { return "{e}" }
  "read"
}

test "a table is read as a spreadsheet saves it" {
  rules = read_table(
    "\u{feff}First, Second ,Ruling\r\n\r\n gas ,\"acid, weak\",Allowed\r\n,,\r\ngas,gas,forbidden"
  )
  expect rules.ruling("acid, weak", "gas") == :allowed
  expect rules.ruling("gas", "gas") == :forbidden
  expect rules.ruling("Gas", "acid, weak") is none
}

test "a table needs its header, and may have nothing else" {
  expect table_problem(table_header) == "read"
  expect table_problem(each("", "a,b,forbidden\n", "first,second\n", "first,second,ruling,note\n"))
    == "line 1: expected the header first,second,ruling"
}

test "a table that contradicts itself is refused" {
  expect table_problem("{table_header}a,b,allowed\nb,a,allowed\n") == "read"
  expect table_problem("{table_header}a,b,forbidden\n\nb,a,allowed\n")
    == `line 4: "b" with "a" is both allowed and forbidden`
}

test "a bad row of a table is refused, with its line" {
  (row, problem) = each(
    ("a,b", "expected 3 cells, but found 2"),
    ("a,b,allowed,if dry", "expected 3 cells, but found 4"),
    ("a,b,", "the ruling has to be allowed or forbidden"),
    ("a,b,not allowed", "the ruling has to be allowed or forbidden"),
    (" ,b,allowed", "the first class is blank"),
    ("a,b;c,allowed", "the second class has a semicolon, but has to be a single class"),
    (
      "\"a,b,forbidden\nc\",d,allowed",
      "the first class has a line break or another control character",
    ),
    ("a,\"b,allowed", "a quote isn't closed"),
  )
  expect table_problem("{table_header}x,y,allowed\n{row}\n") == "line 3: {problem}"
}

fn load_problem(text: Str) -> Text {
  _ = read_load(text) catch e { return "{e}" }
  "read"
}

test "a load is read with its subsidiary classes" {
  load = read_load("{load_header}P1,drum,gas,\nP2,\"tin, red\",acid,toxic ; gas\n P1 ,jar,acid,gas")
  expect load.units.keys() == ["P1", "P2"]
  expect load.units["P1"] == [
    Item { name: "drum", primary: "gas" },
    Item { name: "jar", primary: "acid", subsidiary: ["gas"] },
  ]
  expect load.units["P2"]
    == [Item { name: "tin, red", primary: "acid", subsidiary: ["toxic", "gas"] }]
}

test "a load's header can't leave out a column of hazards, or add one" {
  expect load_problem(load_header) == "read"
  expect load_problem(each("", "unit,item,primary\n", "unit,item,primary,subsidiary,subsidiary2\n"))
    == "line 1: expected the header unit,item,primary,subsidiary"
}

test "a bad row of a load is refused, with its line" {
  (row, problem) = each(
    ("P1,jar,gas", "expected 4 cells, but found 3"),
    ("P1,jar,gas,toxic,acid", "expected 4 cells, but found 5"),
    (",jar,gas,", "the unit is blank"),
    ("P1,,gas,", "the item is blank"),
    ("P1,jar,,toxic", "the primary class is blank"),
    ("P1,jar,gas;toxic,", "the primary class has a semicolon, but has to be a single class"),
    ("P1,jar,gas,toxic;", "a subsidiary class is blank"),
    (
      "P1,jar,gas,\"toxic\nP1,tin,acid,gas\"",
      "a subsidiary class has a line break or another control character",
    ),
    ("P2,drum,acid,", `there's already an item called "drum"`),
  )
  expect load_problem("{load_header}P1,drum,gas,\n{row}\n") == "line 3: {problem}"
}

test "ditto marks can't swallow a row" {
  (rows, what) = each(
    ("P1,fuel,gas,\"\nP1,bleach,acid,\"\n", "a subsidiary class"),
    ("P1,fuel,gas,\"\r\nP1,bleach,acid,\"\r\n", "a subsidiary class"),
    ("P1,fuel,gas,\"toxic;\nP1,bleach,acid,toxic\"\n", "a subsidiary class"),
    ("\",fuel,gas,\n\",bleach,acid,\n", "the unit"),
  )
  expect load_problem("{load_header}{rows}")
    == "line 2: {what} has a line break or another control character"
}

test "ditto marks can't swallow a ruling" {
  expect table_problem("{table_header}\",acid,forbidden\n\",gas,allowed\n")
    == "line 2: the first class has a line break or another control character"
}

test "one damaged byte is an error, or leaves every item in the load" (position: u8, byte: u8) {
  var bytes = concat([load_header, "P1,drum,gas,\nP1,\"tin, red\",acid,toxic;gas\nP2,jar,acid,\n"])
  bytes[Int(position) % bytes.size] = byte
  text = bytes.utf8() else return
  load = read_load(text) catch _ { return }
  expect load.units.values().sum(items => items.size) == 3
}

test "a second spelling can't hide a contradiction" {
  expect table_problem("{table_header}acid,gas,forbidden\n{each("Acid,gas", "gas,Acid")},allowed\n")
    == `line 3: "Acid" and "acid" are too alike: spell them the same, or rename one`
}

test "a second spelling can't split a unit" {
  expect load_problem("{load_header}P1,drum,gas,\np 1,jar,acid,\n")
    == `line 3: "p 1" and "P1" are too alike: spell them the same, or rename one`
}
