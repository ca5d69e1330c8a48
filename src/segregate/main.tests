// These tests run the real main on a simulated machine.
import server/scenarios { CommandResult, run_command, write_file }
import ../helpers { file_of, load_header, quoted, table_header, too_alike, units_header }

// Runs the command on files called table, load and units, which have these rows under their
// headers, with " / " between them. Unless there are other arguments, it's given each of the files.
fn run_on(rules: Str, load: Str, units: Str? = none, arguments: Str? = none) -> CommandResult {
  var files = Files()
  files["table"] = file_of(table_header, rules).into_bytes()
  files["load"] = file_of(load_header, load).into_bytes()
  if units is some(rows) { files["units"] = file_of(units_header, rows).into_bytes() }
  run_on_files(files, arguments)
}

type Files = Map<Text, List<u8>>

// The same, for a test that has to choose every byte.
fn run_on_files(files: Files, arguments: Str? = none) -> CommandResult {
  each_file = if files.has("units") { "--units units table load" } else { "table load" }
  var outcome: CommandResult? = none
  scenarios.run(main, autostart: false, () => {
    for name, contents in files { write_file(name, contents) }
    outcome = run_command(arguments else each_file)
  })

  outcome else panic("the command was run")
}

fn reported(exit_code: u8, report: Str) -> CommandResult {
  CommandResult { exit_code, stdout: "{report}\n" }
}

fn rejected(message: Str) -> CommandResult {
  CommandResult { exit_code: 2, stderr: "segregate: {message}\n" }
}

// Each table is named for the rulings that set it apart.
const gas_with_toxic = "gas,toxic,allowed / gas,acid,forbidden"
const no_fuel_with_bleach = "flammable,oxidizer,forbidden"
const fuel_with_fuel: Text = "{no_fuel_with_bleach} / flammable,flammable,allowed"

const toxic_with_others: Text =
  "{fuel_with_fuel} / flammable,toxic,allowed / oxidizer,toxic,allowed"

const general_with_all: Text = "general,*,allowed / {fuel_with_fuel}"

const two_pallets = "C1, / P1,C1 / P2,C1"
const fuel_and_bleach = "P1,fuel,flammable, / P2,bleach,oxidizer,"

const one_pallet_passes = "P1: ok\n1 unit checked, 0 refused"
const both_pallets_pass = "P1: ok\nP2: ok\n2 units checked, 0 refused"
const container_is_refused = """
  C1: REFUSED
    forbidden: fuel (flammable) in P1 with bleach (oxidizer) in P2
    P1: ok
    P2: ok
  3 units checked, 1 refused
  """

test "it exits with 0 if every unit passes" with scenarios {
  expect run_on(gas_with_toxic, "P1,tank,gas, / P1,jar,toxic,") == reported(0, one_pallet_passes)
}

test "an empty load has nothing to refuse" with scenarios {
  expect run_on(gas_with_toxic, "") == reported(0, "0 units checked, 0 refused")
}

test "it lists every refusal, and exits with 1" with scenarios {
  load = "P1,tank,gas, / P2,tin,acid, / P1,jar,toxic,acid;gas"
  expect run_on(gas_with_toxic, load) == reported(1, """
      P1: REFUSED
        forbidden: tank (gas) with jar (acid)
        unlisted: tank (gas) with jar (gas)
      P2: ok
      2 units checked, 1 refused
      """)
}

test "one name may stand in two units" with scenarios {
  expect run_on(gas_with_toxic, "P1,tank,gas, / P2,tank,acid,") == reported(0, both_pallets_pass)
}

test "bad input gives no verdicts, and exits with 2" with scenarios {
  (arguments, message) = each(
    ("table load", `load: line 3: there's already an item called "tank"`),
    ("load table", "load: line 1: expected the header first,second,ruling"),
    ("table missing", "missing: no such file or folder"),
  )
  expect run_on(gas_with_toxic, "P1,tank,gas, / P1,tank,gas,", arguments: arguments)
    == rejected(message)
}

test "a table that isn't text at all is rejected at its first line" with scenarios {
  expect_not_utf8("table", [0xff, 0xfe], 1)
}

test "the list may be named before or after the other files" with scenarios {
  arguments = each("--units units table load", "table load --units units")
  expect run_on(toxic_with_others, fuel_and_bleach, units: two_pallets, arguments: arguments)
    == reported(1, container_is_refused)
}

test "a list that can't be read isn't taken for no list" with scenarios {
  arguments = "table load --units missing"
  expect run_on(toxic_with_others, fuel_and_bleach, units: two_pallets, arguments: arguments)
    == rejected("missing: no such file or folder")
}

test "a second list doesn't replace the first" with scenarios {
  arguments = "table load --units units --units units"
  expect run_on(toxic_with_others, fuel_and_bleach, units: two_pallets, arguments: arguments)
    == rejected("--units was given twice (see --help)")
}

// The generated files use few classes and units, so that they often meet.
table Class | label: Str {
  gas       | "gas"
  acid      | "acid, \"weak\""
  toxic     | "très toxique"
}

table UnitName | label: Str {
  pallet       | "Pallet 2"
  crate        | "Crate, 1"
  hold         | "Hold"
}

table Style   | start: Str | padding: Str | line_end: Str {
  plain       | ""         | ""           | "\n"
  spreadsheet | "\u{feff}" | ""           | "\r\n,,\r\n"
  by_hand     | "\n"       | " \u{a0}"    | "\n\n"
}

data Rule { first: Class, second: Class, is_allowed: Bool }
type Subsidiary = List<Class> where it.size <= 4
data Placed { unit: UnitName, primary: Class, subsidiary: Subsidiary }

// The model is slow. test/run.sh has large loads.
type SmallLoad = List<Placed> where it.size <= 16

fn Rule.covers(self, a: Class, b: Class) -> Bool {
  (@first, @second) == (a, b) or (@first, @second) == (b, a)
}

fn Style.row(self, cells: [Str]) -> Text {
  written = cells.map(cell => {
    padded = "{@padding}{cell}{@padding}"
    if cell.has(',') { quoted(padded) } else { padded }
  })

  "{written.join(",")}{@line_end}"
}

fn table_file(rules: [Rule], style: Style) -> Text {
  var text = "{style.start}{style.row(["first", "second", "ruling"])}"
  for rule in rules {
    word = if rule.is_allowed { "allowed" } else { "forbidden" }
    text.add(style.row([rule.first.label, rule.second.label, word]))
  }

  text
}

// The names count down, so that their order isn't the order of the rows.
fn item_name(row: Int) -> Text { "drum {9999 - row}" }

fn load_file(placed: [Placed], style: Style) -> Text {
  var text = "{style.start}{style.row(["unit", "item", "primary", "subsidiary"])}"
  for i, x in placed {
    subsidiary = x.subsidiary.map(class => class.label).join(";{style.padding}")
    text.add(style.row([x.unit.label, item_name(i), x.primary.label, subsidiary]))
  }

  text
}

// The report's lines for one unit's clashes, from the spec's words.
fn clash_lines(rules: [Rule], placed: [Placed], unit: UnitName) -> List<Text> {
  var lines = List<Text>()
  for i, x in placed {
    for j, y in placed {
      if i >= j or x.unit != unit or y.unit != unit { continue }
      for a in [x.primary] + x.subsidiary {
        for b in [y.primary] + y.subsidiary {
          listed = rules.filter(rule => rule.covers(a, b))
          pair = "{item_name(i)} ({a.label}) with {item_name(j)} ({b.label})"
          if listed.is_empty() { lines.push_unique("  unlisted: {pair}\n") }
          if listed.any(rule => not rule.is_allowed) { lines.push_unique("  forbidden: {pair}\n") }
        }
      }
    }
  }

  lines
}

fn expected_report(rules: [Rule], placed: [Placed]) -> CommandResult {
  var stdout = "", units = List<UnitName>(), refused = 0
  for x in placed { units.push_unique(x.unit) }
  for unit in units {
    lines = clash_lines(rules, placed, unit)
    if lines.is_empty() {
      stdout.add("{unit.label}: ok\n")
    } else {
      stdout.add("{unit.label}: REFUSED\n{lines.join("")}")
      refused += 1
    }
  }

  noun = if units.size == 1 { "unit" } else { "units" }
  stdout.add("{units.size} {noun} checked, {refused} refused\n")
  CommandResult { exit_code: if refused == 0 { 0 } else { 1 }, stdout }
}

fn Rule.contradicts(self, others: [Rule]) -> Bool {
  others.any(other => other.covers(@first, @second) and other.is_allowed != @is_allowed)
}

fn run_generated(rules: [Rule], placed: [Placed], style: Style) -> CommandResult {
  write_file("table", table_file(rules, style))
  write_file("load", load_file(placed, style))
  run_command("table load")
}

test "generated files get the model's report and exit code" (
  drawn: List<Rule>,
  placed: SmallLoad,
  style: Style,
) with scenarios {
  scenarios.run(main, autostart: false, () => {
    var rules = List<Rule>()
    for rule in drawn {
      if not rule.contradicts(rules) { rules.push(rule) }
    }

    expect run_generated(rules, placed, style) == expected_report(rules, placed)

    // One row that contradicts the others takes away every verdict.
    if drawn.first_where(rule => rule.contradicts(rules)) is some(rule) {
      line = table_file(rules, style).count("\n") + 1
      pair = "\"{rule.first.label}\" with \"{rule.second.label}\""
      expect run_generated(rules + [rule], placed, style) == CommandResult {
        exit_code: 2,
        stderr: "segregate: table: line {line}: {pair} is both allowed and forbidden\n",
      }
    }
  })
}

// With a list of units.

test "two pallets that share a container are checked together" with scenarios {
  expect run_on(toxic_with_others, fuel_and_bleach, units: two_pallets)
    == reported(1, container_is_refused)
}

test "without the option, two pallets aren't checked together" with scenarios {
  load = each(fuel_and_bleach, "P1,bait,toxic, / P2,bait,toxic,")
  expect run_on(toxic_with_others, load) == reported(0, both_pallets_pass)
}

test "pallets that travel apart pass, and an empty unit says so" with scenarios {
  units = "P2,C2 / C2, / C1, / P3,C1 / Box,P3 / P1,C1"
  expect run_on(toxic_with_others, fuel_and_bleach, units: units) == reported(0, """
    C2: ok
      P2: ok
    C1: ok
      P3: ok (empty)
        Box: ok (empty)
      P1: ok
    6 units checked, 0 refused
    """)
}

test "a clash within one pallet is listed once" with scenarios {
  load = "P1,fuel,flammable, / P2,bait,toxic, / P1,bleach,oxidizer,"
  expect run_on(toxic_with_others, load, units: two_pallets) == reported(1, """
    C1: REFUSED
      P1: REFUSED
        forbidden: fuel (flammable) with bleach (oxidizer)
      P2: ok
    3 units checked, 2 refused
    """)
}

test "three levels are checked, with loose items first" with scenarios {
  load = "Box,etchant,toxic,oxidizer / P1,fuel,flammable, / P2,paint,flammable, / C1,bait,toxic,"
  units = "C1, / P2,C1 / P1,C1 / Box,P1"
  expect run_on(toxic_with_others, load, units: units) == reported(1, """
    C1: REFUSED
      unlisted: bait (toxic) with etchant (toxic) in Box
      forbidden: paint (flammable) in P2 with etchant (oxidizer) in Box
      P2: ok
      P1: REFUSED
        forbidden: fuel (flammable) with etchant (oxidizer) in Box
        Box: ok
    4 units checked, 2 refused
    """)
}

test "items that share a name are checked against each other" with scenarios {
  load = "P1,bait,toxic, / P2,bait,toxic,"
  expect run_on(toxic_with_others, load, units: two_pallets) == reported(1, """
      C1: REFUSED
        unlisted: bait (toxic) in P1 with bait (toxic) in P2
        P1: ok
        P2: ok
      3 units checked, 1 refused
      """)
}

test "a bad list, or a load that doesn't keep to it, gives no verdicts" with scenarios {
  fuel = "P1,fuel,flammable,"
  (units, load, message) = each(
    (
      two_pallets,
      "P1,bait,toxic, / P1,bait,toxic,",
      `load: line 3: there's already an item called "bait"`,
    ),
    (
      "C1, / P1,C1",
      "P1,fuel,flammable, / P01,bleach,oxidizer,",
      `load: line 3: "P01" isn't listed as a unit`,
    ),
    ("", fuel, `load: line 2: "P1" isn't listed as a unit`),
    ("C1, / P1,C1 / P1,C1", fuel, `units: line 4: "P1" is listed twice`),
    ("C1, / P1,C9", fuel, `units: line 3: "C9" isn't listed as a unit`),
    ("P1,C1 / C1,C2 / C2,C1", fuel, `units: line 3: "C1" is inside itself`),
    ("P1, / C1,C1", fuel, `units: line 3: "C1" is inside itself`),
  )
  expect run_on(toxic_with_others, load, units: units) == rejected(message)
}

// A generated unit can only be inside one that was drawn before it, so there's no loop. `rank`
// gives its place in the list.
data Crate { inside: u8?, rank: u8 }
type Crates = List<Crate> where 1 <= it.size <= 8
data Packed { crate: u8, primary: Class, subsidiary: Subsidiary }
type SmallCargo = List<Packed> where it.size <= 10

// A unit's number is its index in `holders`, and an item's is its row's index in the load.
data Shipment { rules: List<Rule>, holders: List<Int?>, listed: List<Int>, cargo: List<Packed> }

fn Shipment.of(rules: [Rule], crates: [Crate], cargo: [Packed]) -> Shipment {
  var consistent = List<Rule>()
  for rule in rules {
    if not rule.contradicts(consistent) { consistent.push(rule) }
  }

  Shipment {
    rules: consistent,
    holders: List.filled_by(crates.size, i => if i == 0 {
      none
    } else {
      crates[i].inside.map(n => Int(n) % i)
    }),
    listed: List.filled_by(crates.size, i => i).sorted_by(i => crates[i].rank),
    cargo,
  }
}

fn Shipment.unit_of(self, item: Int) -> Int { Int(@cargo[item].crate) % @holders.size }

fn Shipment.loose_in(self, unit: Int) -> List<Int> {
  List.filled_by(@cargo.size, item => item).filter(item => @unit_of(item) == unit)
}

// Each unit numbers its own items, so the same names stand in many.
fn Shipment.name_of(self, item: Int) -> Text {
  item_name(@loose_in(@unit_of(item)).count(other => other < item))
}

fn Shipment.units_file(self, style: Style) -> Text {
  rows = @listed.map(unit => style.row(["U{unit}", @holders[unit].map(n => "U{n}") else ""]))
  "{style.start}{style.row(["unit", "inside"])}{rows.join("")}"
}

fn Shipment.load_file(self, style: Style) -> Text {
  var text = "{style.start}{style.row(["unit", "item", "primary", "subsidiary"])}"
  for item, x in @cargo {
    subsidiary = x.subsidiary.map(class => class.label).join(";")
    text.add(style.row(["U{@unit_of(item)}", @name_of(item), x.primary.label, subsidiary]))
  }

  text
}

// The rest is the report, from the ticket's words.

fn Shipment.directly_in(self, unit: Int?) -> List<Int> {
  @listed.filter(inner => @holders[inner] == unit)
}

fn Shipment.items_in(self, unit: Int) -> List<Int> {
  @loose_in(unit) + @directly_in(unit).flat_map(inner => @items_in(inner))
}

fn Shipment.mention(self, item: Int, class: Class, unit: Int) -> Text {
  place = if @unit_of(item) == unit { "" } else { " in U{@unit_of(item)}" }
  "{@name_of(item)} ({class.label}){place}"
}

fn Shipment.clashes(self, x: Int, y: Int, unit: Int) -> List<Text> {
  var lines = List<Text>()
  for a in [@cargo[x].primary] + @cargo[x].subsidiary {
    for b in [@cargo[y].primary] + @cargo[y].subsidiary {
      listed = @rules.filter(rule => rule.covers(a, b))
      pair = "{@mention(x, a, unit)} with {@mention(y, b, unit)}"
      if listed.is_empty() { lines.push_unique("unlisted: {pair}") }
      if listed.any(rule => not rule.is_allowed) { lines.push_unique("forbidden: {pair}") }
    }
  }

  lines
}

fn Shipment.report_on(self, unit: Int) -> List<Text> {
  items = @items_in(unit)
  inner_items = @directly_in(unit).map(inner => @items_in(inner))
  var word = if items.is_empty() { "ok (empty)" } else { "ok" }, below = List<Text>()
  for i, x in items {
    for y in items[i + 1..] {
      lines = @clashes(x, y, unit)
      if not lines.is_empty() { word = "REFUSED" }
      if not inner_items.any(inner => inner.has(x) and inner.has(y)) { below.append(lines) }
    }
  }

  for inner in @directly_in(unit) { below.append(@report_on(inner)) }
  ["U{unit}: {word}"] + below.map(line => "  {line}")
}

test "generated units inside units get the model's report and exit code" (
  rules: List<Rule>,
  crates: Crates,
  cargo: SmallCargo,
  style: Style,
) with scenarios {
  shipment = Shipment.of(rules, crates, cargo)
  lines = shipment.directly_in(none).flat_map(unit => shipment.report_on(unit))
  refused = lines.count(line => line.ends_with("REFUSED"))
  total =
    "{crates.size} {if crates.size == 1 { "unit" } else { "units" }} checked, {refused} refused"
  scenarios.run(main, autostart: false, () => {
    write_file("table", table_file(shipment.rules, style))
    write_file("units", shipment.units_file(style))
    write_file("load", shipment.load_file(style))
    expect run_command("--units units table load")
      == reported(if refused == 0 { 0 } else { 1 }, "{lines.join("\n")}\n{total}")
  })
}

// With a * row in the table.

test "general cargo travels with each class, and with itself" with scenarios {
  rules = each(general_with_all, "{fuel_with_fuel} / *,general,allowed")
  first_pallet = "P1,towels,general, / P1,fuel,flammable,"
  second_pallet = "P2,soap,general, / P2,bleach,oxidizer, / P2,rags,general,"
  expect run_on(rules, "{first_pallet} / {second_pallet}") == reported(0, both_pallets_pass)
}

test "explosives travel with nothing" with scenarios {
  load =
    "P1,flares,explosive, / P1,solvent,flammable,toxic / P2,flares,explosive, / P2,caps,explosive,"
  expect run_on("flammable,toxic,allowed / *,explosive,forbidden", load) == reported(1, """
    P1: REFUSED
      forbidden: flares (explosive) with solvent (flammable)
      forbidden: flares (explosive) with solvent (toxic)
    P2: REFUSED
      forbidden: flares (explosive) with caps (explosive)
    2 units checked, 2 refused
    """)
}

test "a * row covers neither a mistyped class nor a pair of two others" with scenarios {
  load = "P1,towels,general, / P1,fuel,flamable, / P2,bleach,oxidizer, / P2,peroxide,oxidizer,"
  expect run_on(general_with_all, load) == reported(1, """
    P1: REFUSED
      unlisted: towels (general) with fuel (flamable)
    P2: REFUSED
      unlisted: bleach (oxidizer) with peroxide (oxidizer)
    2 units checked, 2 refused
    """)
}

test "a * row covers two pallets that share a container" with scenarios {
  expect run_on(general_with_all, "P1,towels,general, / {fuel_and_bleach}", units: two_pallets)
    == reported(1, container_is_refused)
}

test "a * that's misplaced or contradicted gives no verdicts" with scenarios {
  (rules, load, message) = each(
    (
      "flammable,toxic,allowed / *,*,allowed",
      fuel_and_bleach,
      "table: line 3: only one of the two classes may be *",
    ),
    (
      general_with_all,
      "P1,fuel,flammable,*",
      "load: line 2: a subsidiary class has no letter or digit",
    ),
    (
      "general,*,allowed / *,explosive,forbidden",
      "P1,towels,general, / P1,flares,explosive,",
      `table: line 3: "general" with "explosive" is both allowed and forbidden`,
    ),
  )
  expect run_on(rules, load, units: each(none, two_pallets)) == rejected(message)
}

// With names that are alike, and files that are slightly wrong.

fn fuel_and_bleach_in(first: Str, second: Str) -> Text {
  "{quoted(first)},fuel,flammable, / {quoted(second)},bleach,oxidizer,"
}

fn expect_units_too_alike(a: Str, b: Str) {
  (first, second) = each((a, b), (b, a))
  expect run_on(no_fuel_with_bleach, fuel_and_bleach_in(first, second))
    == rejected("load: line 3: {too_alike(second, first)}")
}

test "one name in two Unicode forms doesn't split a pallet" with scenarios {
  expect_units_too_alike("D\u{b4}Or 1", each("D\u{1ffd}Or 1", "D \u{301}Or 1", "D'Or 1"))
}

test "two styles of quote don't split a pallet" with scenarios {
  (a, b) = each(
    ("Pallet “A”", "Pallet «A»"),
    ("„A“", "»A«"),
    ("‘A’", "‹A›"),
    ("“A”", "「A」"),
    ("'A'", "“A”"),
    ("“A”", "« A »"),
    ("Qo\u{2018}qon 1", "Qo\u{2bb}qon 1"),
    ("A'1", "A\u{5f3}1"),
    ("A'1", "A\u{384}1"),
    ("A\"1", "A\u{5f4}1"),
    ("20'", "20\""),
    ("20''", "20\""),
  )
  expect_units_too_alike(a, b)
}

test "a name with a quote isn't the name without it" with scenarios {
  expect run_on(no_fuel_with_bleach, fuel_and_bleach_in("A", "A'"))
    == reported(0, "A: ok\nA': ok\n2 units checked, 0 refused")
}

test "two styles of quote don't hide a contradiction, or a unit that's listed twice"
    with scenarios {
  rules = "class “A”,toxic,allowed / class «A»,toxic,forbidden"
  expect run_on(rules, fuel_and_bleach)
    == rejected("table: line 3: {too_alike("class «A»", "class “A”")}")
  expect run_on(no_fuel_with_bleach, "", units: "Pallet “A”, / Pallet «A»,")
    == rejected("units: line 3: {too_alike("Pallet «A»", "Pallet “A”")}")
}

test "a row that's commented out lets no goods through" with scenarios {
  (rules, which) = each(
    ("general,*,allowed / #flammable,explosive,allowed", "first"),
    ("general,*,allowed / # flammable,explosive,allowed", "first"),
    ("general,*,allowed /  #flammable,explosive,allowed", "first"),
    ("general,*,allowed / #*,explosive,forbidden", "first"),
    ("flammable,toxic,allowed / toxic,#3,allowed", "second"),
  )
  expect run_on(rules, "P1,towels,general, / P1,flares,explosive,")
    == rejected("table: line 3: the {which} class begins with #, but a table has no comments")
}

test "a # is ordinary later in a class, and anywhere in a load" with scenarios {
  load = "#1,#2 drum,class #3, / #1,bait,toxic, / #2,fuel,#3, / #2,bait,toxic,"
  expect run_on("class #3,toxic,allowed", load) == reported(1, """
    #1: ok
    #2: REFUSED
      unlisted: fuel (#3) with bait (toxic)
    2 units checked, 1 refused
    """)
}

const good_files = [
  ("table", "{table_header}flammable,toxic,allowed\n"),
  ("units", "{units_header}P1,\nP2,\n"),
  ("load", "{load_header}P1,fuel,flammable,\n"),
]

fn good_files_but(file: Str, contents: [u8]) -> Files {
  var files = Files()
  for (name, text) in good_files {
    files[name] = if name == file { contents } else { text.bytes }
  }

  files
}

fn expect_not_utf8(file: Str, contents: [u8], line: Int) {
  files = good_files_but(file, contents)
  expected = rejected("{file}: line {line}: it isn't UTF-8 text")
  expect run_on_files(files) == expected
  if file != "units" {
    expect run_on_files(files, arguments: "table load") == expected
  }
}

test "a file that's saved as Windows-1252 is rejected at its first accent" with scenarios {
  (file, text, line) = each(
    ("load", "unit,item,primary,subsidiary / P1,fuel,flammable, / P2,café syrup,toxic,", 3),
    ("load", "unit,item,primary,subsidiary / P1,fuel,, / P2,café syrup,toxic,", 3),
    ("table", "first,second,ruling / flammable,toxic,allowed /  / éther,toxic,allowed", 4),
    ("units", "unit,inside / Cé, / Pé,", 2),
  )
  lines = text.replace(" / ", each("\n", "\r\n"))
  expect_not_utf8(file, lines.chars.map(c => u8(Int(c))), line)
}

test "a load that's saved as UTF-16 is rejected at its first line" with scenarios {
  text =
    "\u{feff}unit,item,primary,subsidiary / P1,fuel,flammable,".replace(" / ", each("\n", "\r\n"))
  var contents = List<u8>()
  for c in text.chars { contents.put_le16(u16(Int(c))) }
  expect_not_utf8("load", contents, 1)
}

data Damage { at: u8, bytes: List<u8> }

test "whatever bytes get into a file, an error in its contents gives its line" (
  which: u8,
  damages: List<Damage>,
) with scenarios {
  (file, text) = good_files[Int(which) % good_files.size]
  var contents = copy text.bytes
  for damage in damages {
    at = Int(damage.at) % (contents.size + 1)
    contents = concat([contents[..at], damage.bytes, contents[at..]])
  }

  if contents.split('\n').list().find_where(line => line.utf8() is none) is some(i) {
    return expect_not_utf8(file, contents, i + 1)
  }

  run = run_on_files(good_files_but(file, contents))
  if run.exit_code != 2 { return }
  [_, named, place, ..] = run.stderr.split_text(": ").list() else panic("{run.stderr}")
  expect good_files.any(((name, _)) => name == named)
  expect place.strip_prefix("line ") is some(number) and number.to_int() is some(1..)
}

// A load's row with this at the edge of a cell, and what an error calls that cell.
fn row_with_edge(x: Str) -> (Text, Text) {
  each(
    ("P1,\"fuel{x}\",flammable,", "the item"),
    ("{x}P1,fuel,flammable,", "the unit"),
    ("P1,fuel,flammable,{x}", "a subsidiary class"),
  )
}

test "a line break of any kind is refused at a cell's edge" with scenarios {
  (load, what) = row_with_edge(each("\u{2028}", "\u{2029}", "\u{85}", "\u{b}", "\u{c}"))
  expect run_on(no_fuel_with_bleach, load)
    == rejected("load: line 2: {what} has a line break or another control character")
}

test "a tab or a no-break space is ignored at a cell's edge" with scenarios {
  (load, _) = row_with_edge(each("\t", "\u{a0}"))
  expect run_on(no_fuel_with_bleach, load) == reported(0, one_pallet_passes)
}
