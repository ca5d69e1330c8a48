// segregate [--units UNITS] TABLE LOAD
//
// Prints a verdict for each unit of a load.
import cli
import formats
import io
import segregation { Hazard, NestedHazard, NestedVerdict, Verdict }
import system

const exit_refused: u8 = 1
const exit_bad_input: u8 = 2
const exit_output_lost: u8 = 3

// Checks whether dangerous goods may share their units. Exits with 0 if every unit passes, 1 if any
// is refused, 2 for bad input and 3 if the output was lost.
data Options {
  table_file: cli.File,   // CSV with the header first,second,ruling
  load_file: cli.File,    // CSV with the header unit,item,primary,subsidiary
  units_file: cli.File?,  // CSV with the header unit,inside: every unit, and what it's inside
}

Options is cli.Cli {
  table_file as "TABLE"
  load_file as "LOAD"
  units_file as "--units UNITS"
}

data BadInput { message: Text }

fn main() -> u8 {
  // What's checked is what the readers returned, and what's reported is what the check returned.
  claim before segregation.check(checked_rules, checked_load) {
    (any formats.read_table(_) returned rules { identical(rules, checked_rules) })
      and any formats.read_load(_) returned load { identical(load, checked_load) }
  }

  claim before print_report(printed) {
    any segregation.check(_, _) returned verdicts { printed == verdicts }
  }

  // Once a load is checked, 0 means just that every unit passes and that the report was written.
  claim every segregation.check(_, _) returned verdicts {
    if print_report returned _ {
      result == if every verdict in verdicts { verdict.refusals.is_empty() } { 0 } else { 1 }
    } else {
      result == 3
    }
  }

  // The same holds with a list of units.
  claim before segregation.check_nested(checked_rules, checked_units, checked_load) {
    (any formats.read_table(_) returned rules { identical(rules, checked_rules) })
      and (any formats.read_units(_) returned units { identical(units, checked_units) })
      and any formats.read_load_in(_, _) returned load { identical(load, checked_load) }
  }

  claim before print_nested_report(printed) {
    any segregation.check_nested(_, _, _) returned verdicts { printed == verdicts }
  }

  claim every segregation.check_nested(_, _, _) returned verdicts {
    if print_nested_report returned _ {
      result == if every verdict in verdicts { not verdict.has_clash } { 0 } else { 1 }
    } else {
      result == 3
    }
  }

  // Bad input gets no verdicts, and any other input is checked, against the list if there is one.
  claim if read_file failed _
      or formats.read_table failed _
      or formats.read_load failed _
      or formats.read_units failed _
      or formats.read_load_in failed _ {
    result == 2 and print_report never called and print_nested_report never called
  } else {
    cli.read failed _ or any cli.read<Options> returned given {
      if given.units_file is none {
        segregation.check called
      } else {
        segregation.check_nested returned _ and segregation.check never called
      }
    }
  }

  // With two lists, one would be ignored, and a clash in its containers with it.
  options = cli.read<Options>("segregate", reject_repeats: true) catch e { return cli.report(e) }
  rules = read_file(options.table_file.path(), formats.read_table) catch e { return e.report() }
  if options.units_file is some(units_file) {
    units = read_file(units_file.path(), formats.read_units) catch e { return e.report() }
    load = read_file(options.load_file.path(), text => formats.read_load_in(text, units)) catch e {
      return e.report()
    }

    verdicts = segregation.check_nested(rules, units, load) catch _ {
      // No input leads here.
      prove false
      panic("the reader refuses a unit that isn't listed")
    }

    print_nested_report(verdicts) catch e { return io.report(exit_output_lost, "segregate: {e}") }
    return if verdicts.all(verdict => verdict.passes()) { 0 } else { exit_refused }
  }

  load = read_file(options.load_file.path(), formats.read_load) catch e { return e.report() }
  verdicts = segregation.check(rules, load)
  print_report(verdicts) catch e { return io.report(exit_output_lost, "segregate: {e}") }

  if verdicts.all(verdict => verdict.passes()) { 0 } else { exit_refused }
}

fn read_file<T: Owned>(path: Path, parse: fn(Str) -> T fails formats.InvalidInput) -> T {
  contents = io.read(path) catch e { fail BadInput { message: "{e.unquoted()}" } }
  parse(as_text(contents)) catch e { fail BadInput { message: "{path}: {e}" } }
}

fn as_text(contents: [u8]) -> Str fails formats.InvalidInput {
  if contents.utf8() is some(text) { return text }
  at = contents.find_invalid_utf8() else panic("some byte isn't UTF-8")
  line = contents[..at].count(byte => byte == '\n') + 1
  fail formats.InvalidInput { line, problem: "it isn't UTF-8 text" }
}

fn BadInput.report(self) -> u8 {
  io.report(exit_bad_input, "segregate: {system.unquoted_line(@message)}")
}

fn print_report(verdicts: [Verdict]) {
  io.with_stdout(add => {
    for verdict in verdicts {
      add("{verdict.unit}: {if verdict.passes() { "ok" } else { "REFUSED" }}\n")
      for refusal in verdict.refusals {
        add("  {refusal.reason.name}: {describe(refusal.first)} with {describe(refusal.second)}\n")
      }
    }

    add(last_line(verdicts.size, verdicts.count(verdict => not verdict.passes())))
  })
}

fn describe(hazard: Hazard) -> Text { "{hazard.item} ({hazard.class})" }

fn print_nested_report(verdicts: [NestedVerdict]) {
  io.with_stdout(add => {
    for verdict in verdicts {
      indent = "  ".repeat(verdict.depth)
      add("{indent}{verdict.unit}: {outcome(verdict)}\n")
      for refusal in verdict.refusals {
        first = describe_in(verdict.unit, refusal.first)
        second = describe_in(verdict.unit, refusal.second)
        add("{indent}  {refusal.reason.name}: {first} with {second}\n")
      }
    }

    add(last_line(verdicts.size, verdicts.count(verdict => not verdict.passes())))
  })
}

fn outcome(verdict: NestedVerdict) -> Str {
  if not verdict.passes() { "REFUSED" } else if verdict.has_items { "ok" } else { "ok (empty)" }
}

fn describe_in(reported_unit: Str, hazard: NestedHazard) -> Text {
  described = describe(Hazard { item: hazard.item, class: hazard.class })
  if hazard.unit == reported_unit { described } else { "{described} in {hazard.unit}" }
}

fn last_line(checked: Int, refused: Int) -> Text {
  "{checked.with_noun("unit", "units")} checked, {refused.with_commas()} refused\n"
}
