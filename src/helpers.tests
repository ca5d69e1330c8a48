// What the tests of the readers and of the command share. None of it comes from the code they test.

pub const table_header = "first,second,ruling\n"
pub const load_header = "unit,item,primary,subsidiary\n"
pub const units_header = "unit,inside\n"

// Returns a file's text. The rows have " / " between them.
pub fn file_of(header: Str, rows: Str) -> Text { "{header}{rows.replace(" / ", "\n")}" }

pub fn quoted(cell: Str) -> Text { "\"{cell.replace("\"", "\"\"")}\"" }

pub fn too_alike(later: Str, earlier: Str) -> Text {
  "\"{later}\" and \"{earlier}\" are too alike: spell them the same, or rename one"
}
