// Reads tables, loads and lists of units from CSV.

pub module

// The three readers, and then what they share.
part src/formats/table_file, src/formats/load_file, src/formats/units_file
part src/formats/rows, src/formats/names

import csv
import unicode
import ./segregation { Item, Load, Ruling, Table, Unit, Units, UnlistedUnit }
import ./src/loads
import ./src/nesting
import ./src/spellings { Spellings }

// The failure for a text that can't be read in full. Lines are counted from 1.
pub data InvalidInput { line: Int, problem: Text }

InvalidInput is Shown {
  fn text(self) -> Text { "line {@line}: {@problem}" }
}
