import ../helpers { Format, chars_with, load_header, problem_in, table_header }

test "the header of a second load that's joined on isn't read as an item" {
  second = each("{load_header}P2,bleach,acid,\n", "item,unit,primary,subsidiary\nbleach,P1,acid,\n")
  expect problem_in(:load, "{load_header}P1,fuel,gas,\n{second}")
    == "line 3: this is a second header, but a file may only have one"
}

test "two files that are joined are refused where the second starts, however it was saved" {
  (format, header, row) = each(
    (Format.table, table_header, "gas,acid,allowed\n"),
    (Format.load, load_header, "P1,jar,gas,\n"),
  )
  var left = header.trim().split(',').map(column => "{column}"), columns = List<Text>()
  while not left.is_empty() { columns.push(left.remove(each(0..left.size))) }
  written = "{each("", "\u{feff}")}{each("", " ")}{columns.join(each(",", " , "))}"
  text = "{header}{row}{each(written, written.upper_ascii())}{each("\n", "\r\n")}"
  expect problem_in(format, text).starts_with("line 3: ")
}

test "a name may be the same as a column's" {
  expect problem_in(:load, "{load_header}unit,item,primary,\nunit,primary,gas,subsidiary\n")
    == "read"
  expect problem_in(:table, "{table_header}first,second,allowed\n") == "read"
}

test "ditto marks can't swallow a row" {
  (rows, what) = each(
    ("P1,fuel,gas,\"\nP1,bleach,acid,\"\n", "a subsidiary class"),
    ("P1,fuel,gas,\"\r\nP1,bleach,acid,\"\r\n", "a subsidiary class"),
    ("P1,fuel,gas,\"toxic;\nP1,bleach,acid,toxic\"\n", "a subsidiary class"),
    ("\",fuel,gas,\n\",bleach,acid,\n", "the unit"),
  )
  expect problem_in(:load, "{load_header}{rows}")
    == "line 2: {what} has a line break or another control character"
}

test "ditto marks can't swallow a ruling" {
  expect problem_in(:table, "{table_header}\",acid,forbidden\n\",gas,allowed\n")
    == "line 2: the first class has a line break or another control character"
}

// Each ~ is at the edge of a cell or of a subsidiary class, or in a row that's otherwise blank.
const table_edges = """
  "~first~","~second~","~ruling~"
  "~gas~","~*~","~allowed~"
  "~","~","~"
  """

const load_edges = """
  "~unit~",item,primary,"~subsidiary~"
  "~P1~","~jar~","~gas~","~acid~;~toxic~"
  "~"
  P1,tin,gas,"~"
  """

const units_edges = """
  "~unit~","~inside~"
  C1,"~"
  "~P1~","~C1~"
  """

test "at any edge of any cell, a space or a tab is ignored, and other white space is refused" {
  (format, edges) =
    each((Format.table, table_edges), (Format.load, load_edges), (Format.units, units_edges))
  spaces = chars_with("Space_Separator") + ['\t']
  for at in 0..edges.size {
    if edges[at] != '~' { continue }
    line = edges[..at].count("\n") + 1
    for c in chars_with("White_Space") {
      problem = problem_in(format, "{edges[..at]}{c}{edges[at..]}".replace("~", ""))
      expected = if spaces.has(c) { "read" } else { "line {line}" }
      expect (at, c, problem.cut(':').0) == (at, c, expected)
    }
  }
}
