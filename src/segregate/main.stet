// segregate [--units UNITS] TABLE LOAD
//
// Prints a verdict for each unit of a load.
import cli
import formats
import io
import segregation { Load, Table, Units }
import system
import ./report { Verdicts, print_report }

const exit_refused: u8 = 1
const exit_bad_input: u8 = 2
const exit_output_lost: u8 = 3

// Checks whether dangerous goods may share their units. Exits with 0 if every unit passes, 1 if any
// is refused, 2 for bad input and 3 if the output was lost.
data Options {
  table_file: cli.File,   // CSV with the header first,second,ruling
  load_file: cli.File,    // CSV with the header unit,item,primary,subsidiary
  units_file: cli.File?,  // CSV with the header unit,inside: every unit, and what it's inside
}

Options is cli.Cli {
  table_file as "TABLE"
  load_file as "LOAD"
  units_file as "--units UNITS"
}

data BadInput { message: Text }

fn main() -> u8 {
  claim before segregation.check(rules, load) { were_read(rules, load) }
  claim before segregation.check_nested(rules, units, load) { were_read_nested(rules, units, load) }
  claim before print_report(printed) { came_from_the_check(printed) }
  claim is_exit_code_of_the_check(result)

  // Bad input gets no verdicts, and any other input is checked.
  claim if input_was_bad() {
    result == 2 and print_report never called
  } else {
    cli.read failed _ or was_checked_as_asked()
  }

  // With two lists, one would be ignored, and a clash in its containers with it.
  options = cli.read<Options>("segregate", reject_repeats: true) catch e { return cli.report(e) }
  verdicts = check_files(options) catch e {
    return io.report(exit_bad_input, "segregate: {system.unquoted_line(e.message)}")
  }

  print_report(verdicts) catch e { return io.report(exit_output_lost, "segregate: {e}") }

  if verdicts.all_pass() { 0 } else { exit_refused }
}

fn check_files(options: Options) -> Verdicts fails BadInput {
  // No input leads to the panic below.
  claim segregation.check_nested never failed _

  rules = read_file(options.table_file.path(), formats.read_table)
  list: Units? = if options.units_file is some(file) {
    read_file(file.path(), formats.read_units)
  } else {
    none
  }

  load = read_file(options.load_file.path(), text => match list {
    some(units) => formats.read_load_in(text, units)
    none => formats.read_load(text)
  })

  units = list else return :flat(segregation.check(rules, load))
  verdicts = segregation.check_nested(rules, units, load) catch _ {
    panic("the reader refuses a unit that isn't listed")
  }

  :nested(verdicts)
}

fn read_file<T: Owned>(path: Path, parse: fn(Str) -> T fails formats.InvalidInput) -> T {
  contents = io.read(path) catch e { fail BadInput { message: "{e.unquoted()}" } }
  parse(as_text(contents)) catch e { fail BadInput { message: "{path}: {e}" } }
}

fn as_text(contents: [u8]) -> Str fails formats.InvalidInput {
  if contents.utf8() is some(text) { return text }
  at = contents.find_invalid_utf8() else panic("some byte isn't UTF-8")
  line = contents[..at].count(byte => byte == '\n') + 1
  fail formats.InvalidInput { line, problem: "it isn't UTF-8 text" }
}

// The terms of main's claims. Each is about the calls that main has made.

spec fn were_read(rules: Table, load: Load) -> Bool {
  (any formats.read_table(_) returned given { identical(given, rules) })
    and any formats.read_load(_) returned given { identical(given, load) }
}

spec fn were_read_nested(rules: Table, units: Units, load: Load) -> Bool {
  (any formats.read_table(_) returned given { identical(given, rules) })
    and (any formats.read_units(_) returned given { identical(given, units) })
    and any formats.read_load_in(_, _) returned given { identical(given, load) }
}

spec fn came_from_the_check(verdicts: Verdicts) -> Bool {
  (any segregation.check(_, _) returned flat { identical(verdicts, :flat(flat)) })
    or any segregation.check_nested(_, _, _) returned nested {
      identical(verdicts, :nested(nested))
    }
}

// Once a load is checked, 0 means just that every unit passes and that the report was written.
spec fn is_exit_code_of_the_check(code: u8) -> Bool {
  (every segregation.check(_, _) returned verdicts {
    is_exit_code(code, all_pass: every verdict in verdicts { verdict.refusals.is_empty() })
  })
    and every segregation.check_nested(_, _, _) returned verdicts {
      is_exit_code(code, all_pass: every verdict in verdicts { not verdict.has_clash })
    }
}

spec fn is_exit_code(code: u8, all_pass: Bool) -> Bool {
  if print_report returned _ {
    code == if all_pass { 0 } else { 1 }
  } else {
    code == 3
  }
}

spec fn input_was_bad() -> Bool {
  read_file failed _
    or formats.read_table failed _
    or formats.read_load failed _
    or formats.read_units failed _
    or formats.read_load_in failed _
}

// The load was checked against the list if there is one, and otherwise by itself.
spec fn was_checked_as_asked() -> Bool {
  any cli.read<Options> returned options {
    if options.units_file is none {
      segregation.check called
    } else {
      segregation.check_nested returned _ and segregation.check never called
    }
  }
}
