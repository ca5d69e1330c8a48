// These tests run the real main on a simulated machine. They're grouped by subject: the report,
// units inside units, * rows, names, arguments and errors, encodings, and generated files. A new
// case is usually `expect run_on(…) ==`, followed by `reported(…)` or `rejected(…)`.
import server/scenarios { CommandResult, run_command, write_file }
import ../helpers { file_of, load_header, quoted, table_header, too_alike, units_header }
import ./model { Crates, Rule, Shipment, SmallCargo, SmallLoad, Style }

// Runs the command on files called table, load and units, which have these rows under their
// headers, with " / " between them. Unless there are other arguments, it's given each of the files.
fn run_on(rules: Str, load: Str, units: Str? = none, arguments: Str? = none) -> CommandResult {
  var files = Files()
  files["table"] = file_of(table_header, rules).into_bytes()
  files["load"] = file_of(load_header, load).into_bytes()
  if units is some(rows) { files["units"] = file_of(units_header, rows).into_bytes() }
  run_on_files(files, arguments)
}

type Files = Map<Text, List<u8>>

// The same, for a test that has to choose every byte.
fn run_on_files(files: Files, arguments: Str? = none) -> CommandResult {
  each_file = if files.has("units") { "--units units table load" } else { "table load" }
  var outcome: CommandResult? = none
  scenarios.run(main, autostart: false, () => {
    for name, contents in files { write_file(name, contents) }
    outcome = run_command(arguments else each_file)
  })

  outcome else panic("the command was run")
}

fn reported(exit_code: u8, report: Str) -> CommandResult {
  CommandResult { exit_code, stdout: "{report}\n" }
}

fn rejected(message: Str) -> CommandResult {
  CommandResult { exit_code: 2, stderr: "segregate: {message}\n" }
}

// Each table is named for the rulings that set it apart.
const gas_with_toxic = "gas,toxic,allowed / gas,acid,forbidden"
const no_fuel_with_bleach = "flammable,oxidizer,forbidden"
const fuel_with_fuel: Text = "{no_fuel_with_bleach} / flammable,flammable,allowed"
const general_with_all: Text = "general,*,allowed / {fuel_with_fuel}"

const toxic_with_others: Text =
  "{fuel_with_fuel} / flammable,toxic,allowed / oxidizer,toxic,allowed"

const two_pallets = "C1, / P1,C1 / P2,C1"
const fuel_and_bleach = "P1,fuel,flammable, / P2,bleach,oxidizer,"

const one_pallet_passes = "P1: ok\n1 unit checked, 0 refused"
const both_pallets_pass = "P1: ok\nP2: ok\n2 units checked, 0 refused"
const container_is_refused = """
  C1: REFUSED
    forbidden: fuel (flammable) in P1 with bleach (oxidizer) in P2
    P1: ok
    P2: ok
  3 units checked, 1 refused
  """

// The report, without a list.

test "it exits with 0 if every unit passes" with scenarios {
  expect run_on(gas_with_toxic, "P1,tank,gas, / P1,jar,toxic,") == reported(0, one_pallet_passes)
}

test "an empty load has nothing to refuse" with scenarios {
  expect run_on(gas_with_toxic, "") == reported(0, "0 units checked, 0 refused")
}

test "it lists every refusal, and exits with 1" with scenarios {
  load = "P1,tank,gas, / P2,tin,acid, / P1,jar,toxic,acid;gas"
  expect run_on(gas_with_toxic, load) == reported(1, """
      P1: REFUSED
        forbidden: tank (gas) with jar (acid)
        unlisted: tank (gas) with jar (gas)
      P2: ok
      2 units checked, 1 refused
      """)
}

test "one name may stand in two units" with scenarios {
  expect run_on(gas_with_toxic, "P1,tank,gas, / P2,tank,acid,") == reported(0, both_pallets_pass)
}

test "without the option, two pallets aren't checked together" with scenarios {
  load = each(fuel_and_bleach, "P1,bait,toxic, / P2,bait,toxic,")
  expect run_on(toxic_with_others, load) == reported(0, both_pallets_pass)
}

// Units inside units.

test "two pallets that share a container are checked together" with scenarios {
  expect run_on(toxic_with_others, fuel_and_bleach, units: two_pallets)
    == reported(1, container_is_refused)
}

test "pallets that travel apart pass, and an empty unit says so" with scenarios {
  units = "P2,C2 / C2, / C1, / P3,C1 / Box,P3 / P1,C1"
  expect run_on(toxic_with_others, fuel_and_bleach, units: units) == reported(0, """
    C2: ok
      P2: ok
    C1: ok
      P3: ok (empty)
        Box: ok (empty)
      P1: ok
    6 units checked, 0 refused
    """)
}

test "a load with only its header leaves each listed unit empty" with scenarios {
  expect run_on(no_fuel_with_bleach, "", units: "P1,C1 / C1,") == reported(0, """
    C1: ok (empty)
      P1: ok (empty)
    2 units checked, 0 refused
    """)
  expect run_on(no_fuel_with_bleach, "", units: "") == reported(0, "0 units checked, 0 refused")
}

test "a clash within one pallet is listed once" with scenarios {
  load = "P1,fuel,flammable, / P2,bait,toxic, / P1,bleach,oxidizer,"
  expect run_on(toxic_with_others, load, units: two_pallets) == reported(1, """
    C1: REFUSED
      P1: REFUSED
        forbidden: fuel (flammable) with bleach (oxidizer)
      P2: ok
    3 units checked, 2 refused
    """)
}

test "three levels are checked, with loose items first" with scenarios {
  load = "Box,etchant,toxic,oxidizer / P1,fuel,flammable, / P2,paint,flammable, / C1,bait,toxic,"
  units = "C1, / P2,C1 / P1,C1 / Box,P1"
  expect run_on(toxic_with_others, load, units: units) == reported(1, """
    C1: REFUSED
      unlisted: bait (toxic) with etchant (toxic) in Box
      forbidden: paint (flammable) in P2 with etchant (oxidizer) in Box
      P2: ok
      P1: REFUSED
        forbidden: fuel (flammable) with etchant (oxidizer) in Box
        Box: ok
    4 units checked, 2 refused
    """)
}

test "items that share a name are checked against each other" with scenarios {
  load = "P1,bait,toxic, / P2,bait,toxic,"
  expect run_on(toxic_with_others, load, units: two_pallets) == reported(1, """
      C1: REFUSED
        unlisted: bait (toxic) in P1 with bait (toxic) in P2
        P1: ok
        P2: ok
      3 units checked, 1 refused
      """)
}

test "a bad list, or a load that doesn't keep to it, gives no verdicts" with scenarios {
  fuel = "P1,fuel,flammable,"
  (units, load, message) = each(
    (
      two_pallets,
      "P1,bait,toxic, / P1,bait,toxic,",
      `load: line 3: there's already an item called "bait"`,
    ),
    (
      "C1, / P1,C1",
      "P1,fuel,flammable, / P01,bleach,oxidizer,",
      `load: line 3: "P01" isn't listed as a unit`,
    ),
    ("", fuel, `load: line 2: "P1" isn't listed as a unit`),
    ("C1, / P1,C1 / P1,C1", fuel, `units: line 4: "P1" is listed twice`),
    ("C1, / P1,C9", fuel, `units: line 3: "C9" isn't listed as a unit`),
    ("P1,C1 / C1,C2 / C2,C1", fuel, `units: line 3: "C1" is inside itself`),
    ("P1, / C1,C1", fuel, `units: line 3: "C1" is inside itself`),
  )
  expect run_on(toxic_with_others, load, units: units) == rejected(message)
}

// A table's * rows.

test "general cargo travels with each class, and with itself" with scenarios {
  rules = each(general_with_all, "{fuel_with_fuel} / *,general,allowed")
  first_pallet = "P1,towels,general, / P1,fuel,flammable,"
  second_pallet = "P2,soap,general, / P2,bleach,oxidizer, / P2,rags,general,"
  expect run_on(rules, "{first_pallet} / {second_pallet}") == reported(0, both_pallets_pass)
}

test "explosives travel with nothing" with scenarios {
  load =
    "P1,flares,explosive, / P1,solvent,flammable,toxic / P2,flares,explosive, / P2,caps,explosive,"
  expect run_on("flammable,toxic,allowed / *,explosive,forbidden", load) == reported(1, """
    P1: REFUSED
      forbidden: flares (explosive) with solvent (flammable)
      forbidden: flares (explosive) with solvent (toxic)
    P2: REFUSED
      forbidden: flares (explosive) with caps (explosive)
    2 units checked, 2 refused
    """)
}

test "a * row covers neither a mistyped class nor a pair of two others" with scenarios {
  load = "P1,towels,general, / P1,fuel,flamable, / P2,bleach,oxidizer, / P2,peroxide,oxidizer,"
  expect run_on(general_with_all, load) == reported(1, """
    P1: REFUSED
      unlisted: towels (general) with fuel (flamable)
    P2: REFUSED
      unlisted: bleach (oxidizer) with peroxide (oxidizer)
    2 units checked, 2 refused
    """)
}

test "a * row covers two pallets that share a container" with scenarios {
  expect run_on(general_with_all, "P1,towels,general, / {fuel_and_bleach}", units: two_pallets)
    == reported(1, container_is_refused)
}

test "a * that's misplaced or contradicted gives no verdicts" with scenarios {
  (rules, load, message) = each(
    (
      "flammable,toxic,allowed / *,*,allowed",
      fuel_and_bleach,
      "table: line 3: only one of the two classes may be *",
    ),
    (
      general_with_all,
      "P1,fuel,flammable,*",
      "load: line 2: a subsidiary class has no letter or digit",
    ),
    (
      "general,*,allowed / *,explosive,forbidden",
      "P1,towels,general, / P1,flares,explosive,",
      `table: line 3: "general" with "explosive" is both allowed and forbidden`,
    ),
  )
  expect run_on(rules, load, units: each(none, two_pallets)) == rejected(message)
}

// Names that are alike, that look like comments, or that have something at their edges.

fn fuel_and_bleach_in(first: Str, second: Str) -> Text {
  "{quoted(first)},fuel,flammable, / {quoted(second)},bleach,oxidizer,"
}

fn expect_units_too_alike(a: Str, b: Str) {
  (first, second) = each((a, b), (b, a))
  expect run_on(no_fuel_with_bleach, fuel_and_bleach_in(first, second))
    == rejected("load: line 3: {too_alike(second, first)}")
}

test "one name in two Unicode forms doesn't split a pallet" with scenarios {
  expect_units_too_alike("D\u{b4}Or 1", each("D\u{1ffd}Or 1", "D \u{301}Or 1", "D'Or 1"))
}

test "two styles of quote don't split a pallet" with scenarios {
  (a, b) = each(
    ("Pallet “A”", "Pallet «A»"),
    ("„A“", "»A«"),
    ("‘A’", "‹A›"),
    ("“A”", "「A」"),
    ("'A'", "“A”"),
    ("“A”", "« A »"),
    ("Qo\u{2018}qon 1", "Qo\u{2bb}qon 1"),
    ("A'1", "A\u{5f3}1"),
    ("A'1", "A\u{384}1"),
    ("A\"1", "A\u{5f4}1"),
    ("20'", "20\""),
    ("20''", "20\""),
  )
  expect_units_too_alike(a, b)
}

test "a name with a quote isn't the name without it" with scenarios {
  expect run_on(no_fuel_with_bleach, fuel_and_bleach_in("A", "A'"))
    == reported(0, "A: ok\nA': ok\n2 units checked, 0 refused")
}

test "two styles of quote don't hide a contradiction, or a unit that's listed twice"
    with scenarios {
  rules = "class “A”,toxic,allowed / class «A»,toxic,forbidden"
  expect run_on(rules, fuel_and_bleach)
    == rejected("table: line 3: {too_alike("class «A»", "class “A”")}")
  expect run_on(no_fuel_with_bleach, "", units: "Pallet “A”, / Pallet «A»,")
    == rejected("units: line 3: {too_alike("Pallet «A»", "Pallet “A”")}")
}

test "a load's class in another case is unlisted, and isn't an error" with scenarios {
  expect run_on("toxic,toxic,allowed", "P1,bait,toxic, / P1,pellets,Toxic,") == reported(1, """
    P1: REFUSED
      unlisted: bait (toxic) with pellets (Toxic)
    1 unit checked, 1 refused
    """)
}

test "items whose names are alike are two items" with scenarios {
  expect run_on(no_fuel_with_bleach, "P1,Drum 1,flammable, / P1,drum1,oxidizer,")
    == reported(1, """
      P1: REFUSED
        forbidden: Drum 1 (flammable) with drum1 (oxidizer)
      1 unit checked, 1 refused
      """)
}

test "without a list, P1 and P01 are two units" with scenarios {
  expect run_on(no_fuel_with_bleach, "P1,fuel,flammable, / P01,bleach,oxidizer,")
    == reported(0, "P1: ok\nP01: ok\n2 units checked, 0 refused")
}

test "a note in a table isn't skipped" with scenarios {
  expect run_on("{no_fuel_with_bleach} / # my notes", "P1,fuel,flammable,")
    == rejected("table: line 3: expected 3 cells, but found 1")
}

test "a row that's commented out lets no goods through" with scenarios {
  (rules, which) = each(
    ("general,*,allowed / #flammable,explosive,allowed", "first"),
    ("general,*,allowed / # flammable,explosive,allowed", "first"),
    ("general,*,allowed /  #flammable,explosive,allowed", "first"),
    ("general,*,allowed / #*,explosive,forbidden", "first"),
    ("flammable,toxic,allowed / toxic,#3,allowed", "second"),
  )
  expect run_on(rules, "P1,towels,general, / P1,flares,explosive,")
    == rejected("table: line 3: the {which} class begins with #, but a table has no comments")
}

test "a # is ordinary later in a class, and anywhere in a load" with scenarios {
  load = "#1,#2 drum,class #3, / #1,bait,toxic, / #2,fuel,#3, / #2,bait,toxic,"
  expect run_on("class #3,toxic,allowed", load) == reported(1, """
    #1: ok
    #2: REFUSED
      unlisted: fuel (#3) with bait (toxic)
    2 units checked, 1 refused
    """)
}

// A load's row with this at the edge of a cell, and what an error calls that cell.
fn row_with_edge(x: Str) -> (Text, Text) {
  each(
    ("P1,\"fuel{x}\",flammable,", "the item"),
    ("{x}P1,fuel,flammable,", "the unit"),
    ("P1,fuel,flammable,{x}", "a subsidiary class"),
  )
}

test "a line break of any kind is refused at a cell's edge" with scenarios {
  (load, what) = row_with_edge(each("\u{2028}", "\u{2029}", "\u{85}", "\u{b}", "\u{c}"))
  expect run_on(no_fuel_with_bleach, load)
    == rejected("load: line 2: {what} has a line break or another control character")
}

test "a tab or a no-break space is ignored at a cell's edge" with scenarios {
  (load, _) = row_with_edge(each("\t", "\u{a0}"))
  expect run_on(no_fuel_with_bleach, load) == reported(0, one_pallet_passes)
}

// The arguments, and which error is reported.

test "the list may be named before or after the other files" with scenarios {
  arguments = each("--units units table load", "table load --units units")
  expect run_on(toxic_with_others, fuel_and_bleach, units: two_pallets, arguments: arguments)
    == reported(1, container_is_refused)
}

test "a second list doesn't replace the first" with scenarios {
  arguments = "table load --units units --units units"
  expect run_on(toxic_with_others, fuel_and_bleach, units: two_pallets, arguments: arguments)
    == rejected("--units was given twice (see --help)")
}

test "a list that can't be read isn't taken for no list" with scenarios {
  arguments = "table load --units missing"
  expect run_on(toxic_with_others, fuel_and_bleach, units: two_pallets, arguments: arguments)
    == rejected("missing: no such file or folder")
}

test "bad input gives no verdicts, and exits with 2" with scenarios {
  (arguments, message) = each(
    ("table load", `load: line 3: there's already an item called "tank"`),
    ("load table", "load: line 1: expected the header first,second,ruling"),
    ("table missing", "missing: no such file or folder"),
  )
  expect run_on(gas_with_toxic, "P1,tank,gas, / P1,tank,gas,", arguments: arguments)
    == rejected(message)
}

test "the table is read first, then the list, and then the load" with scenarios {
  (ruling, units, message) = each(
    ("maybe", "P1,C9", "table: line 2: the ruling has to be allowed or forbidden"),
    ("forbidden", "P1,C9", `units: line 2: "C9" isn't listed as a unit`),
    ("forbidden", "P1,", "load: line 2: the primary class is blank"),
  )
  expect run_on("flammable,oxidizer,{ruling}", "P1,fuel,,", units: units) == rejected(message)
}

test "a row with too few cells is found ahead of an earlier row's bad name" with scenarios {
  expect run_on(no_fuel_with_bleach, "P1,fuel,, / P1,bleach,oxidizer")
    == rejected("load: line 3: expected 4 cells, but found 3")
}

// Other encodings, and damaged bytes.

const good_files = [
  ("table", "{table_header}flammable,toxic,allowed\n"),
  ("units", "{units_header}P1,\nP2,\n"),
  ("load", "{load_header}P1,fuel,flammable,\n"),
]

fn good_files_but(file: Str, contents: [u8]) -> Files {
  var files = Files()
  for (name, text) in good_files {
    files[name] = if name == file { contents } else { text.bytes }
  }

  files
}

fn expect_not_utf8(file: Str, contents: [u8], line: Int) {
  files = good_files_but(file, contents)
  expected = rejected("{file}: line {line}: it isn't UTF-8 text")
  expect run_on_files(files) == expected
  if file != "units" {
    expect run_on_files(files, arguments: "table load") == expected
  }
}

test "a table that isn't text at all is rejected at its first line" with scenarios {
  expect_not_utf8("table", [0xff, 0xfe], 1)
}

test "a file that's saved as Windows-1252 is rejected at its first accent" with scenarios {
  (file, text, line) = each(
    ("load", "unit,item,primary,subsidiary / P1,fuel,flammable, / P2,café syrup,toxic,", 3),
    ("load", "unit,item,primary,subsidiary / P1,fuel,, / P2,café syrup,toxic,", 3),
    ("table", "first,second,ruling / flammable,toxic,allowed /  / éther,toxic,allowed", 4),
    ("units", "unit,inside / Cé, / Pé,", 2),
  )
  lines = text.replace(" / ", each("\n", "\r\n"))
  expect_not_utf8(file, lines.chars.map(c => u8(Int(c))), line)
}

test "a load that's saved as UTF-16 is rejected at its first line" with scenarios {
  text =
    "\u{feff}unit,item,primary,subsidiary / P1,fuel,flammable,".replace(" / ", each("\n", "\r\n"))
  var contents = List<u8>()
  for c in text.chars { contents.put_le16(u16(Int(c))) }
  expect_not_utf8("load", contents, 1)
}

data Damage { at: u8, bytes: List<u8> }

test "whatever bytes get into a file, an error in its contents gives its line" (
  which: u8,
  damages: List<Damage>,
) with scenarios {
  (file, text) = good_files[Int(which) % good_files.size]
  var contents = copy text.bytes
  for damage in damages {
    at = Int(damage.at) % (contents.size + 1)
    contents = concat([contents[..at], damage.bytes, contents[at..]])
  }

  if contents.split('\n').list().find_where(line => line.utf8() is none) is some(i) {
    return expect_not_utf8(file, contents, i + 1)
  }

  run = run_on_files(good_files_but(file, contents))
  if run.exit_code != 2 { return }
  [_, named, place, ..] = run.stderr.split_text(": ").list() else panic("{run.stderr}")
  expect good_files.any(((name, _)) => name == named)
  expect place.strip_prefix("line ") is some(number) and number.to_int() is some(1..)
}

// Generated files, whose reports are compared with those of model.tests.

fn table_and_load(shipment: Shipment, style: Style) -> Files {
  var files = Files()
  files["table"] = shipment.table_file(style).into_bytes()
  files["load"] = shipment.load_file(style).into_bytes()
  files
}

test "generated files get the model's report and exit code" (
  drawn: List<Rule>,
  placed: SmallLoad,
  style: Style,
) with scenarios {
  var shipment = Shipment.flat(drawn, placed)
  (exit_code, expected) = shipment.outcome()
  expect run_on_files(table_and_load(shipment, style)) == reported(exit_code, expected)

  // One row that contradicts the others takes away every verdict.
  if drawn.first_where(rule => rule.contradicts(shipment.rules)) is some(rule) {
    line = shipment.table_file(style).count("\n") + 1
    pair = "\"{rule.first.label}\" with \"{rule.second.label}\""
    shipment.rules.push(rule)
    expect run_on_files(table_and_load(shipment, style))
      == rejected("table: line {line}: {pair} is both allowed and forbidden")
  }
}

test "generated units inside units get the model's report and exit code" (
  rules: List<Rule>,
  crates: Crates,
  cargo: SmallCargo,
  style: Style,
) with scenarios {
  shipment = Shipment.nested(rules, crates, cargo)
  var files = table_and_load(shipment, style)
  files["units"] = shipment.units_file(style).into_bytes()
  (exit_code, expected) = shipment.outcome()
  expect run_on_files(files) == reported(exit_code, expected)
}
