import ../helpers { file_of, problem_in, table_header, too_alike }

test "a table is read as a spreadsheet saves it" {
  rules = read_table(
    "\u{feff}First, Second ,Ruling\r\n\r\n gas ,\"acid, weak\",Allowed\r\n,,\r\ngas,gas,forbidden"
  )
  expect rules.ruling("acid, weak", "gas") == :allowed
  expect rules.ruling("gas", "gas") == :forbidden
  expect rules.ruling("Gas", "acid, weak") is none
}

test "a table needs its header, and may have nothing else" {
  expect problem_in(:table, table_header) == "read"
  expect problem_in(
    :table,
    each("", "a,b,forbidden\n", "first,second\n", "first,second,ruling,note\n"),
  ) == "line 1: expected the header first,second,ruling"
}

test "a table that contradicts itself is refused" {
  expect problem_in(:table, "{table_header}a,b,allowed\nb,a,allowed\n") == "read"
  expect problem_in(:table, "{table_header}a,b,forbidden\n\nb,a,allowed\n")
    == `line 4: "b" with "a" is both allowed and forbidden`
}

test "a bad row of a table is refused, with its line" {
  (row, problem) = each(
    ("a,b", "expected 3 cells, but found 2"),
    ("a,b,allowed,if dry", "expected 3 cells, but found 4"),
    ("a,b,", "the ruling has to be allowed or forbidden"),
    ("a,b,not allowed", "the ruling has to be allowed or forbidden"),
    (" ,b,allowed", "the first class is blank"),
    ("a,b;c,allowed", "the second class has a semicolon, but has to be a single class"),
    (
      "\"a,b,forbidden\nc\",d,allowed",
      "the first class has a line break or another control character",
    ),
    ("a,\"b,allowed", "a quote isn't closed"),
    ("*, * ,allowed", "only one of the two classes may be *"),
    ("*,,allowed", "the second class is blank"),
    ("a,*,*", "the ruling has to be allowed or forbidden"),
    ("a,**,allowed", "the second class has no letter or digit"),
    ("a,*;b,allowed", "the second class has a semicolon, but has to be a single class"),
    ("\"*\n\",a,allowed", "the first class has a line break or another control character"),
    ("*,X,allowed", too_alike("X", "x")),
  )
  expect problem_in(:table, "{table_header}x,y,allowed\n{row}\n") == "line 3: {problem}"
}

test "a * row covers each class that's named before it, in it or after it" {
  row = each("c,*", "*,c", "c, * ", "\"*\",c")
  ruling = each("allowed", "forbidden")
  written_out = "c,a,{ruling} / c,b,{ruling} / c,c,{ruling} / c,d,{ruling} / c,e,{ruling}"
  expect read_table(file_of(table_header, "a,b,allowed / {row},{ruling} / d,e,forbidden"))
    == read_table(file_of(table_header, "a,b,allowed / {written_out} / d,e,forbidden"))
}

test "a class is named even if it's only in a * row" {
  expect read_table(file_of(table_header, "a,*,allowed / *,b,allowed"))
    == read_table(file_of(table_header, "a,a,allowed / a,b,allowed / b,b,allowed"))
}

test "a * that isn't alone in its cell is part of an ordinary name" {
  rules = read_table(file_of(table_header, "5.*,gas,allowed / 5.1,acid,allowed"))
  expect rules.ruling("5.*", "gas") == :allowed
  expect rules.ruling("5.1", "gas") is none
  expect rules.ruling("acid", "gas") is none
}

test "a * row that contradicts another is refused at the later one, with two real classes" {
  (rows, first, second) = each(
    ("general,*,allowed / *,explosive,forbidden", "general", "explosive"),
    ("*,explosive,forbidden / general,*,allowed", "general", "explosive"),
    ("general,*,allowed / explosive,general,forbidden", "explosive", "general"),
    ("explosive,general,forbidden / general,*,allowed", "general", "explosive"),
    ("*,explosive,forbidden / explosive,explosive,allowed", "explosive", "explosive"),
    ("general,*,allowed / general,*,forbidden / -,,allowed", "general", "general"),
  )
  expect problem_in(:table, file_of(table_header, rows))
    == "line 3: \"{first}\" with \"{second}\" is both allowed and forbidden"
}

test "in code, * is a class like any other, and a class that's added later isn't covered" {
  var rules = read_table(
    file_of(
      table_header,
      "general,*,allowed / flammable,oxidizer,forbidden / flammable,flammable,allowed",
    )
  )
  expect rules.ruling("oxidizer", "general") == :allowed
  expect rules.ruling("general", "*") is none
  rules.add("toxic", "toxic", :allowed)
  expect rules.ruling("general", "toxic") is none
  rules.add("toxic", "*", :allowed)
  expect rules.ruling("*", "toxic") == :allowed
  expect rules.ruling("toxic", "flammable") is none
}
