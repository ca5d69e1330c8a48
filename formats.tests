const table_header = "first,second,ruling\n"

// Returns the failure's message, or "read" if there's none.
fn table_problem(text: Str) -> Text {
  _ = read_table(text) catch e { return "{e}" }
  "read"
}

test "a table is read as a spreadsheet saves it" {
  rules = read_table(
    "\u{feff}First, Second ,Ruling\r\n\r\n gas ,\"acid, weak\",Allowed\r\n,,\r\ngas,gas,forbidden"
  )
  expect rules.ruling("acid, weak", "gas") == :allowed
  expect rules.ruling("gas", "gas") == :forbidden
  expect rules.ruling("Gas", "acid, weak") is none
}

test "a table needs its header, and may have nothing else" {
  expect table_problem(table_header) == "read"
  expect table_problem(each("", "a,b,forbidden\n", "first,second\n", "first,second,ruling,note\n"))
    == "line 1: expected the header first,second,ruling"
}

test "a table that contradicts itself is refused" {
  expect table_problem("{table_header}a,b,allowed\nb,a,allowed\n") == "read"
  expect table_problem("{table_header}a,b,forbidden\n\nb,a,allowed\n")
    == `line 4: "b" with "a" is both allowed and forbidden`
}

test "a bad row of a table is refused, with its line" {
  (row, problem) = each(
    ("a,b", "expected 3 cells, but found 2"),
    ("a,b,allowed,if dry", "expected 3 cells, but found 4"),
    ("a,b,", "the ruling has to be allowed or forbidden"),
    ("a,b,not allowed", "the ruling has to be allowed or forbidden"),
    (" ,b,allowed", "the first class is blank"),
    ("a,b;c,allowed", "the second class has a semicolon, but has to be a single class"),
    (
      "\"a,b,forbidden\nc\",d,allowed",
      "the first class has a line break or another control character",
    ),
    ("a,\"b,allowed", "a quote isn't closed"),
  )
  expect table_problem("{table_header}x,y,allowed\n{row}\n") == "line 3: {problem}"
}
