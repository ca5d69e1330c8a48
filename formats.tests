import ./src/helpers {
  Format, chars_with, file_of, load_header, problem_in, quoted, table_header, too_alike,
  units_header,
}

test "a table is read as a spreadsheet saves it" {
  rules = read_table(
    "\u{feff}First, Second ,Ruling\r\n\r\n gas ,\"acid, weak\",Allowed\r\n,,\r\ngas,gas,forbidden"
  )
  expect rules.ruling("acid, weak", "gas") == :allowed
  expect rules.ruling("gas", "gas") == :forbidden
  expect rules.ruling("Gas", "acid, weak") is none
}

test "a table needs its header, and may have nothing else" {
  expect problem_in(:table, table_header) == "read"
  expect problem_in(
    :table,
    each("", "a,b,forbidden\n", "first,second\n", "first,second,ruling,note\n"),
  ) == "line 1: expected the header first,second,ruling"
}

test "a table that contradicts itself is refused" {
  expect problem_in(:table, "{table_header}a,b,allowed\nb,a,allowed\n") == "read"
  expect problem_in(:table, "{table_header}a,b,forbidden\n\nb,a,allowed\n")
    == `line 4: "b" with "a" is both allowed and forbidden`
}

test "a bad row of a table is refused, with its line" {
  (row, problem) = each(
    ("a,b", "expected 3 cells, but found 2"),
    ("a,b,allowed,if dry", "expected 3 cells, but found 4"),
    ("a,b,", "the ruling has to be allowed or forbidden"),
    ("a,b,not allowed", "the ruling has to be allowed or forbidden"),
    (" ,b,allowed", "the first class is blank"),
    ("a,b;c,allowed", "the second class has a semicolon, but has to be a single class"),
    (
      "\"a,b,forbidden\nc\",d,allowed",
      "the first class has a line break or another control character",
    ),
    ("a,\"b,allowed", "a quote isn't closed"),
    ("*, * ,allowed", "only one of the two classes may be *"),
    ("*,,allowed", "the second class is blank"),
    ("a,*,*", "the ruling has to be allowed or forbidden"),
    ("a,**,allowed", "the second class has no letter or digit"),
    ("a,*;b,allowed", "the second class has a semicolon, but has to be a single class"),
    ("\"*\n\",a,allowed", "the first class has a line break or another control character"),
    ("*,X,allowed", too_alike("X", "x")),
  )
  expect problem_in(:table, "{table_header}x,y,allowed\n{row}\n") == "line 3: {problem}"
}

test "a * row covers each class that's named before it, in it or after it" {
  row = each("c,*", "*,c", "c, * ", "\"*\",c")
  ruling = each("allowed", "forbidden")
  written_out = "c,a,{ruling} / c,b,{ruling} / c,c,{ruling} / c,d,{ruling} / c,e,{ruling}"
  expect read_table(file_of(table_header, "a,b,allowed / {row},{ruling} / d,e,forbidden"))
    == read_table(file_of(table_header, "a,b,allowed / {written_out} / d,e,forbidden"))
}

test "a class is named even if it's only in a * row" {
  expect read_table(file_of(table_header, "a,*,allowed / *,b,allowed"))
    == read_table(file_of(table_header, "a,a,allowed / a,b,allowed / b,b,allowed"))
}

test "a * that isn't alone in its cell is part of an ordinary name" {
  rules = read_table(file_of(table_header, "5.*,gas,allowed / 5.1,acid,allowed"))
  expect rules.ruling("5.*", "gas") == :allowed
  expect rules.ruling("5.1", "gas") is none
  expect rules.ruling("acid", "gas") is none
}

test "a * row that contradicts another is refused at the later one, with two real classes" {
  (rows, first, second) = each(
    ("general,*,allowed / *,explosive,forbidden", "general", "explosive"),
    ("*,explosive,forbidden / general,*,allowed", "general", "explosive"),
    ("general,*,allowed / explosive,general,forbidden", "explosive", "general"),
    ("explosive,general,forbidden / general,*,allowed", "general", "explosive"),
    ("*,explosive,forbidden / explosive,explosive,allowed", "explosive", "explosive"),
    ("general,*,allowed / general,*,forbidden / -,,allowed", "general", "general"),
  )
  expect problem_in(:table, file_of(table_header, rows))
    == "line 3: \"{first}\" with \"{second}\" is both allowed and forbidden"
}

test "in code, * is a class like any other, and a class that's added later isn't covered" {
  var rules = read_table(
    file_of(
      table_header,
      "general,*,allowed / flammable,oxidizer,forbidden / flammable,flammable,allowed",
    )
  )
  expect rules.ruling("oxidizer", "general") == :allowed
  expect rules.ruling("general", "*") is none
  rules.add("toxic", "toxic", :allowed)
  expect rules.ruling("general", "toxic") is none
  rules.add("toxic", "*", :allowed)
  expect rules.ruling("*", "toxic") == :allowed
  expect rules.ruling("toxic", "flammable") is none
}

test "a table's text has no comments" {
  general = "general,*,allowed / {each("#", "# ", " #")}flammable,explosive,allowed"
  expect problem_in(:table, file_of(table_header, general))
    == "line 3: the first class begins with #, but a table has no comments"
  expect problem_in(:table, file_of(table_header, "flammable,toxic,allowed / toxic,#3,allowed"))
    == "line 3: the second class begins with #, but a table has no comments"
}

test "a name may begin with # in a list, in a load and in code" {
  expect read_units("{units_header}#1,\n#2,#1\n").places.map(place => place.name) == ["#1", "#2"]
  expect read_load("{load_header}#1,#2,#3,#4;#5").units["#1"]
    == [Item { name: "#2", primary: "#3", subsidiary: ["#4", "#5"] }]
  var rules = read_table(table_header)
  rules.add("#3", "#4", :allowed)
  expect rules.ruling("#3", "#4") == :allowed
}

test "a load is read with its subsidiary classes" {
  load = read_load("{load_header}P1,drum,gas,\nP2,\"tin, red\",acid,toxic ; gas\n P1 ,jar,acid,gas")
  expect load.units.keys() == ["P1", "P2"]
  expect load.units["P1"] == [
    Item { name: "drum", primary: "gas" },
    Item { name: "jar", primary: "acid", subsidiary: ["gas"] },
  ]
  expect load.units["P2"]
    == [Item { name: "tin, red", primary: "acid", subsidiary: ["toxic", "gas"] }]
}

test "a load's header can't leave out a column of hazards, or add one" {
  expect problem_in(:load, load_header) == "read"
  expect problem_in(
    :load,
    each("", "unit,item,primary\n", "unit,item,primary,subsidiary,subsidiary2\n"),
  ) == "line 1: expected the header unit,item,primary,subsidiary"
}

test "the header of a second load that's joined on isn't read as an item" {
  second = each("{load_header}P2,bleach,acid,\n", "item,unit,primary,subsidiary\nbleach,P1,acid,\n")
  expect problem_in(:load, "{load_header}P1,fuel,gas,\n{second}")
    == "line 3: this is a second header, but a file may only have one"
}

test "two files that are joined are refused where the second starts, however it was saved" {
  (format, header, row) = each(
    (Format.table, table_header, "gas,acid,allowed\n"),
    (Format.load, load_header, "P1,jar,gas,\n"),
  )
  var left = header.trim().split(',').map(column => "{column}"), columns = List<Text>()
  while not left.is_empty() { columns.push(left.remove(each(0..left.size))) }
  written = "{each("", "\u{feff}")}{each("", " ")}{columns.join(each(",", " , "))}"
  text = "{header}{row}{each(written, written.upper_ascii())}{each("\n", "\r\n")}"
  expect problem_in(format, text).starts_with("line 3: ")
}

test "a name may be the same as a column's" {
  expect problem_in(:load, "{load_header}unit,item,primary,\nunit,primary,gas,subsidiary\n")
    == "read"
  expect problem_in(:table, "{table_header}first,second,allowed\n") == "read"
}

test "a bad row of a load is refused, with its line" {
  (row, problem) = each(
    ("P1,jar,gas", "expected 4 cells, but found 3"),
    ("P1,jar,gas,toxic,acid", "expected 4 cells, but found 5"),
    (",jar,gas,", "the unit is blank"),
    ("P1,,gas,", "the item is blank"),
    ("P1,jar,,toxic", "the primary class is blank"),
    ("P1,jar,gas;toxic,", "the primary class has a semicolon, but has to be a single class"),
    ("P1,jar,gas,toxic;", "a subsidiary class is blank"),
    (
      "P1,jar,gas,\"toxic\nP1,tin,acid,gas\"",
      "a subsidiary class has a line break or another control character",
    ),
    ("P1,drum,acid,", `there's already an item called "drum"`),
  )
  expect problem_in(:load, "{load_header}P1,drum,gas,\n{row}\n") == "line 3: {problem}"
}

test "ditto marks can't swallow a row" {
  (rows, what) = each(
    ("P1,fuel,gas,\"\nP1,bleach,acid,\"\n", "a subsidiary class"),
    ("P1,fuel,gas,\"\r\nP1,bleach,acid,\"\r\n", "a subsidiary class"),
    ("P1,fuel,gas,\"toxic;\nP1,bleach,acid,toxic\"\n", "a subsidiary class"),
    ("\",fuel,gas,\n\",bleach,acid,\n", "the unit"),
  )
  expect problem_in(:load, "{load_header}{rows}")
    == "line 2: {what} has a line break or another control character"
}

test "ditto marks can't swallow a ruling" {
  expect problem_in(:table, "{table_header}\",acid,forbidden\n\",gas,allowed\n")
    == "line 2: the first class has a line break or another control character"
}

// A spreadsheet saves a cell that holds a ditto mark as four quotes.
test "a ditto mark or an invisible cell isn't a unit of its own" {
  unit = each(`""""`, "\u{201d}", "\u{3003}", "''", "-", "\u{200b}")
  expect problem_in(:load, "{load_header}Pallet 1,fuel,gas,\n{unit},bleach,acid,\n")
    == "line 3: the unit has no letter or digit"
}

test "a ditto mark isn't a class of its own, which could hide a contradiction" {
  rows = "acid,gas,allowed\nacid,base,forbidden\n\"\"\"\",gas,forbidden\n"
  expect problem_in(:table, "{table_header}{rows}")
    == "line 4: the first class has no letter or digit"
}

// Whether it's accepted, for each cell of either format that holds a name.
fn acceptances(name: Str) -> List<Bool> {
  cell = quoted(name)
  table_rows = ["{cell},gas,allowed", "gas,{cell},allowed"]
  load_rows = [
    "{cell},jar,gas,",
    "P1,{cell},gas,",
    "P1,jar,{cell},",
    "P1,jar,gas,{quoted("acid;{name}")}",
  ]
  table_rows.map(row => problem_in(:table, "{table_header}{row}") == "read")
    + load_rows.map(row => problem_in(:load, "{load_header}{row}") == "read")
}

test "no sign or invisible character is taken for a name, in any cell" {
  property = each("Punctuation", "Symbol", "Modifier_Letter", "Default_Ignorable_Code_Point")
  for c in chars_with(property) {
    // A table's two cells may hold a *, but a load's four may not.
    expect (c, acceptances("{c}")) == (c, [c == '*', c == '*', false, false, false, false])
  }
}

test "a name may be in any script, and have signs in it" {
  name = each("x", "3", "Ж", "ق", "箱", "क", "Ⅳ", "٣", "パレット", "no. #1", "6\" (-)", "☢ 7")
  expect not acceptances(name).has(false)
}

test "one damaged byte is an error, or leaves every item in the load" (position: u8, byte: u8) {
  var bytes = concat([load_header, "P1,drum,gas,\nP1,\"tin, red\",acid,toxic;gas\nP2,jar,acid,\n"])
  bytes[Int(position) % bytes.size] = byte
  text = bytes.utf8() else return
  load = read_load(text) catch _ { return }
  expect load.units.values().sum(items => items.size) == 3
}

test "a list of units is read as a spreadsheet saves it" {
  units = read_units("\u{feff}Unit, Inside\r\n P1 ,\"Hold, aft\"\r\n,\r\n\"Hold, aft\", \r\nC2,")
  expect units.places.map(place => (place.name, place.depth))
    == [("Hold, aft", 0), ("P1", 1), ("C2", 0)]
}

test "a list of units needs its header, and may have nothing else" {
  expect read_units(units_header).places.is_empty()
  expect problem_in(:units, each("", "C1,\n", "unit\n", "inside,unit\n", "unit,inside,note\n"))
    == "line 1: expected the header unit,inside"
}

test "a bad row of a list is refused, with its line" {
  (rows, problem) = each(
    ("P1", "expected 2 cells, but found 1"),
    ("P1,C1,C2", "expected 2 cells, but found 3"),
    (",C1", "the unit is blank"),
    ("-,C1", "the unit has no letter or digit"),
    ("*,C1", "the unit has no letter or digit"),
    ("P1,*", "the unit that it's inside has no letter or digit"),
    (`P1,""""`, "the unit that it's inside has no letter or digit"),
    ("P1,\u{200b}", "the unit that it's inside has no letter or digit"),
    ("P1,\"\nP2,\"", "the unit that it's inside has a line break or another control character"),
    ("Inside,Unit", "this is a second header, but a file may only have one"),
    ("c 1,", too_alike("c 1", "C1")),
    ("C1,", `"C1" is listed twice`),
    ("P1,C9", `"C9" isn't listed as a unit`),
    ("P1,c2\nC2,", `"c2" isn't listed as a unit`),
    ("P1,P2\nP2,P1", `"P1" is inside itself`),
  )
  expect problem_in(:units, "{units_header}C1,\n\n{rows}\n") == "line 4: {problem}"
}

test "with a list, a load is refused at its first row whose unit isn't listed" {
  units = read_units("{units_header}C1,\nP1,C1\n")
  good = "P1,fuel,gas,\nC1,jar,acid,gas\n"
  expect read_load_in("{load_header}{good}", units) == read_load("{load_header}{good}")
  (unit, before) = (each("P01", "p1"), each("", good))
  _ = read_load_in(
    "{load_header}{before}{unit},a,gas,\nP1,b,gas,\n{unit},c,gas,\n",
    units,
  ) catch e {
    expect "{e}" == "line {2 + before.count("\n")}: \"{unit}\" isn't listed as a unit"
    return
  }

  panic("the load was accepted")
}

// Each ~ is at the edge of a cell or of a subsidiary class, or in a row that's otherwise blank.
const table_edges = """
  "~first~","~second~","~ruling~"
  "~gas~","~*~","~allowed~"
  "~","~","~"
  """

const load_edges = """
  "~unit~",item,primary,"~subsidiary~"
  "~P1~","~jar~","~gas~","~acid~;~toxic~"
  "~"
  P1,tin,gas,"~"
  """

const units_edges = """
  "~unit~","~inside~"
  C1,"~"
  "~P1~","~C1~"
  """

test "at any edge of any cell, a space or a tab is ignored, and other white space is refused" {
  (format, edges) =
    each((Format.table, table_edges), (Format.load, load_edges), (Format.units, units_edges))
  spaces = chars_with("Space_Separator") + ['\t']
  for at in 0..edges.size {
    if edges[at] != '~' { continue }
    line = edges[..at].count("\n") + 1
    for c in chars_with("White_Space") {
      problem = problem_in(format, "{edges[..at]}{c}{edges[at..]}".replace("~", ""))
      expected = if spaces.has(c) { "read" } else { "line {line}" }
      expect (at, c, problem.cut(':').0) == (at, c, expected)
    }
  }
}
