// Splits CSV into rows, and checks what every file needs: one header, and a cell for each column.

part of formats

// A row that has one cell for each column, with no spaces around it.
data Row { line: Int, cells: List<Text> }

// Returns the cells as an array, so that a pattern can name them all.
fn Row.cells_under<n>(self, columns: [Str; n]) -> [Str; n] {
  proved require @cells.size == columns.size
  claim every i in 0..n { result[i] == @cells[i] }

  var cells: [Str; n] = [""; n]
  for i in 0..n { cells[i] = @cells[i] }
  cells
}

fn Row.invalid(self, problem: Str) -> InvalidInput { InvalidInput { line: @line, problem } }

// Returns the rows below the header, apart from blank ones. The header has to have just these
// columns, since one that we ignored might hold a hazard.
fn read_rows(text: Str, columns: [Str]) -> List<Row> fails InvalidInput {
  claim if succeeds {
    filled_rows(text).size > 0 and result == filled_rows(text)[1..]
  }

  claim if succeeds {
    filled_rows(text)[0].cells.map(cell => cell.lower_ascii()) == columns
  }

  claim if succeeds {
    every row in result { row.cells.size == columns.size }
  }

  var rows = filled_rows(text)
  wrong_header = "expected the header {columns.join(",")}"
  if rows.is_empty() { fail InvalidInput { line: 1, problem: wrong_header } }
  header = rows.remove(0)
  if header.cells.map(cell => cell.lower_ascii()) != columns.map(column => "{column}") {
    fail header.invalid(wrong_header)
  }

  if rows.first_where(row => row.cells.size != columns.size) is some(row) {
    fail row.invalid("expected {columns.size} cells, but found {row.cells.size}")
  }

  if rows.first_where(row => row.is_header(columns)) is some(row) {
    fail row.invalid("this is a second header, but a file may only have one")
  }

  rows
}

// Returns the rows that aren't blank, including the header.
fn filled_rows(text: Str) -> List<Row> fails InvalidInput {
  spec records = csv.table_of(csv.without_bom(text, true), ',')
  claim if succeeds { result.map(row => row.cells) == filled_cells(records) }

  var reader = csv.reader(text, ','), rows = List<Row>()
  spec var done: List<List<List<u8>>> = []
  while reader.next() catch e {
    fail InvalidInput { line: e.line, problem: "{e.kind.message()}" }
  } {
    invariant reader.separator_byte() == ',' and not reader.is_exact()
    invariant records == done + csv.table_of(reader.remaining(), ',')
    invariant rows.map(row => row.cells) == filled_cells(done)

    row = Row { line: reader.line, cells: reader.row.map(cell => trimmed(cell)) }
    spec done += [reader.row]
    if row.cells.any(cell => not cell.is_empty()) { rows.push(row) }
  }

  rows
}

// Where two files were joined, the second may have other columns first, and a byte-order mark.
fn Row.is_header(self, columns: [Str]) -> Bool {
  columns.all(column => {
    @cells.any(cell => unicode.trim(cell.trim_prefix("\u{feff}")).equals_no_case_ascii(column))
  })
}

// Removes the spaces around a name. A line break stays for `check_name` to refuse, since it may be
// the only sign that stray quotes have swallowed a row.
fn trimmed(name: Str) -> Text {
  unicode.trim_where(name, c => c.is_space() and not is_line_break(c))
}

// The range has LF, the vertical tab, the form feed and CR.
fn is_line_break(c: Char) -> Bool { c is '\n'..='\r' | '\u{85}' | '\u{2028}' | '\u{2029}' }

// What a file's cells are, for the claims above and for those on the readers.

spec fn Row.cell(self, column: Int) -> Text { @cells.get(column) else "" }

// The trimmed cells of each record that has anything in it.
spec fn filled_cells(records: [List<List<u8>>]) -> [List<List<u8>>] {
  records
    .map(cells => cells.map(cell => trimmed_bytes(cell)))
    .filter(cells => cells.any(cell => cell != ""))
}

// A proof's bytes may not be text, though a cell's always are.
spec fn trimmed_bytes(written: [u8]) -> [u8] {
  if written.size <= Size.max_items() and is_utf8(written) { trimmed(written) } else { written }
}
