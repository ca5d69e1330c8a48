// What the tests of the readers and of the command share.
import unicode
import ../formats

pub const table_header = "first,second,ruling\n"
pub const load_header = "unit,item,primary,subsidiary\n"
pub const units_header = "unit,inside\n"

// Returns a file's text. The rows have " / " between them.
pub fn file_of(header: Str, rows: Str) -> Text { "{header}{rows.replace(" / ", "\n")}" }

pub fn quoted(cell: Str) -> Text { "\"{cell.replace("\"", "\"\"")}\"" }

pub fn too_alike(later: Str, earlier: Str) -> Text {
  "\"{later}\" and \"{earlier}\" are too alike: spell them the same, or rename one"
}

pub type Format = table | load | units

// Reads a text, and returns the failure's message, or "read" if there's none.
pub fn problem_in(format: Format, text: Str) -> Text {
  {
    match format {
      :table => _ = formats.read_table(text)
      :load => _ = formats.read_load(text)
      :units => _ = formats.read_units(text)
    }
  } catch e {
    return "{e}"
  }

  "read"
}

// Every character that has a Unicode property.
pub fn chars_with(property: Str) -> List<Char> {
  ranges = unicode.property_ranges(property) else panic("Unicode has this property")
  var chars = List<Char>()
  for ends in ranges.chunks(2) {
    for code in ends[0]..=ends[1] {
      chars.push(Char.of(u32(code)) else panic("it's a character"))
    }
  }

  chars
}
