// These tests run the real main on a simulated machine.
import server/scenarios { CommandResult, run_command, write_file }

const rules_csv = "first,second,ruling\ngas,toxic,allowed\ngas,acid,forbidden\n"

// Runs the command with the table above, on a load that has these rows.
fn expect_run(arguments: Str, rows: Str, expected: CommandResult) {
  scenarios.run(main, autostart: false, files: [("table", rules_csv)], () => {
    write_file("load", "unit,item,primary,subsidiary\n{rows}")
    write_file("binary", [0xff, 0xfe])
    expect run_command(arguments) == expected
  })
}

test "it exits with 0 if every unit passes" with scenarios {
  expect_run("table load", "P1,tank,gas,\nP1,jar,toxic,\n", CommandResult {
    stdout: "P1: ok\n1 unit checked, 0 refused\n",
  })
}

test "an empty load has nothing to refuse" with scenarios {
  expect_run("table load", "", CommandResult { stdout: "0 units checked, 0 refused\n" })
}

test "it lists every refusal, and exits with 1" with scenarios {
  expect_run("table load", "P1,tank,gas,\nP2,tin,acid,\nP1,jar,toxic,acid;gas\n", CommandResult {
    exit_code: 1,
    stdout: """
      P1: REFUSED
        forbidden: tank (gas) with jar (acid)
        unlisted: tank (gas) with jar (gas)
      P2: ok
      2 units checked, 1 refused

      """,
  })
}

test "one name may stand in two units" with scenarios {
  expect_run("table load", "P1,tank,gas,\nP2,tank,acid,\n", CommandResult {
    stdout: "P1: ok\nP2: ok\n2 units checked, 0 refused\n",
  })
}

test "bad input gives no verdicts, and exits with 2" with scenarios {
  (arguments, message) = each(
    ("table load", `load: line 3: there's already an item called "tank"`),
    ("load table", "load: line 1: expected the header first,second,ruling"),
    ("table missing", "missing: no such file or folder"),
    ("binary load", "binary: it isn't UTF-8 text"),
  )
  expect_run(arguments, "P1,tank,gas,\nP1,tank,gas,\n", CommandResult {
    exit_code: 2,
    stderr: "segregate: {message}\n",
  })
}

// The generated files use few classes and units, so that they often meet.
table Class | label: Str {
  gas       | "gas"
  acid      | "acid, \"weak\""
  toxic     | "très toxique"
}

table UnitName | label: Str {
  pallet       | "Pallet 2"
  crate        | "Crate, 1"
  hold         | "Hold"
}

table Style   | start: Str | padding: Str | line_end: Str {
  plain       | ""         | ""           | "\n"
  spreadsheet | "\u{feff}" | ""           | "\r\n,,\r\n"
  by_hand     | "\n"       | " \u{a0}"    | "\n\n"
}

data Rule { first: Class, second: Class, is_allowed: Bool }
type Subsidiary = List<Class> where it.size <= 4
data Placed { unit: UnitName, primary: Class, subsidiary: Subsidiary }

// The model is slow. test/run.sh has large loads.
type SmallLoad = List<Placed> where it.size <= 16

fn Rule.covers(self, a: Class, b: Class) -> Bool {
  (@first, @second) == (a, b) or (@first, @second) == (b, a)
}

fn Style.row(self, cells: [Str]) -> Text {
  written = cells.map(cell => {
    padded = "{@padding}{cell}{@padding}"
    if cell.has(',') { "\"{padded.replace("\"", "\"\"")}\"" } else { padded }
  })

  "{written.join(",")}{@line_end}"
}

fn table_file(rules: [Rule], style: Style) -> Text {
  var text = "{style.start}{style.row(["first", "second", "ruling"])}"
  for rule in rules {
    word = if rule.is_allowed { "allowed" } else { "forbidden" }
    text.add(style.row([rule.first.label, rule.second.label, word]))
  }

  text
}

// The names count down, so that their order isn't the order of the rows.
fn item_name(row: Int) -> Text { "drum {9999 - row}" }

fn load_file(placed: [Placed], style: Style) -> Text {
  var text = "{style.start}{style.row(["unit", "item", "primary", "subsidiary"])}"
  for i, x in placed {
    subsidiary = x.subsidiary.map(class => class.label).join(";{style.padding}")
    text.add(style.row([x.unit.label, item_name(i), x.primary.label, subsidiary]))
  }

  text
}

// The report's lines for one unit's clashes, from the spec's words.
fn clash_lines(rules: [Rule], placed: [Placed], unit: UnitName) -> List<Text> {
  var lines = List<Text>()
  for i, x in placed {
    for j, y in placed {
      if i >= j or x.unit != unit or y.unit != unit { continue }
      for a in [x.primary] + x.subsidiary {
        for b in [y.primary] + y.subsidiary {
          listed = rules.filter(rule => rule.covers(a, b))
          pair = "{item_name(i)} ({a.label}) with {item_name(j)} ({b.label})"
          if listed.is_empty() { lines.push_unique("  unlisted: {pair}\n") }
          if listed.any(rule => not rule.is_allowed) { lines.push_unique("  forbidden: {pair}\n") }
        }
      }
    }
  }

  lines
}

fn expected_report(rules: [Rule], placed: [Placed]) -> CommandResult {
  var stdout = "", units = List<UnitName>(), refused = 0
  for x in placed { units.push_unique(x.unit) }
  for unit in units {
    lines = clash_lines(rules, placed, unit)
    if lines.is_empty() {
      stdout.add("{unit.label}: ok\n")
    } else {
      stdout.add("{unit.label}: REFUSED\n{lines.join("")}")
      refused += 1
    }
  }

  noun = if units.size == 1 { "unit" } else { "units" }
  stdout.add("{units.size} {noun} checked, {refused} refused\n")
  CommandResult { exit_code: if refused == 0 { 0 } else { 1 }, stdout }
}

fn Rule.contradicts(self, others: [Rule]) -> Bool {
  others.any(other => other.covers(@first, @second) and other.is_allowed != @is_allowed)
}

fn run_on(rules: [Rule], placed: [Placed], style: Style) -> CommandResult {
  write_file("table", table_file(rules, style))
  write_file("load", load_file(placed, style))
  run_command("table load")
}

test "generated files get the model's report and exit code" (
  drawn: List<Rule>,
  placed: SmallLoad,
  style: Style,
) with scenarios {
  scenarios.run(main, autostart: false, () => {
    var rules = List<Rule>()
    for rule in drawn {
      if not rule.contradicts(rules) { rules.push(rule) }
    }

    expect run_on(rules, placed, style) == expected_report(rules, placed)

    // One row that contradicts the others takes away every verdict.
    if drawn.first_where(rule => rule.contradicts(rules)) is some(rule) {
      line = table_file(rules, style).count("\n") + 1
      pair = "\"{rule.first.label}\" with \"{rule.second.label}\""
      expect run_on(rules + [rule], placed, style) == CommandResult {
        exit_code: 2,
        stderr: "segregate: table: line {line}: {pair} is both allowed and forbidden\n",
      }
    }
  })
}
