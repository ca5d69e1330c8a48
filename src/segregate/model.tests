// A slow, plain model of the command, written from SPEC.md, README.md and NOTES.md. It turns drawn
// values into files, and says what their report should be. It shares no code with the program.
import ../helpers { quoted }

// What's drawn.

// The generated files use few classes and units, so that they often meet.
pub table Class | label: Str {
  gas           | "gas"
  acid          | "acid, \"weak\""
  toxic         | "très toxique"
}

pub table UnitName | label: Str {
  pallet           | "Pallet 2"
  crate            | "Crate, 1"
  hold             | "Hold"
}

pub table Style | start: Str | padding: Str | line_end: Str {
  plain         | ""         | ""           | "\n"
  spreadsheet   | "\u{feff}" | ""           | "\r\n,,\r\n"
  by_hand       | "\n"       | " \u{a0}"    | "\n\n"
}

pub data Rule { first: Class, second: Class, is_allowed: Bool }
type Subsidiary = List<Class> where it.size <= 4

// A load that has no list. It's small because the model is slow, and test/run.sh has large ones.
data Placed { unit: UnitName, primary: Class, subsidiary: Subsidiary }
pub type SmallLoad = List<Placed> where it.size <= 16

// A list and its load. A unit can only be inside one that was drawn before it, so there's no loop.
// `rank` gives its place in the list.
data Crate { inside: u8?, rank: u8 }
pub type Crates = List<Crate> where 1 <= it.size <= 8
data Packed { crate: u8, primary: Class, subsidiary: Subsidiary }
pub type SmallCargo = List<Packed> where it.size <= 10

// The shipment that's made of it.

data Unit { name: Text, inside: Text? }
data Item { unit: Text, name: Text, primary: Class, subsidiary: Subsidiary }
pub data Shipment { rules: List<Rule>, units: List<Unit>, items: List<Item> }

// Without a list, the units are those that the load names, and none is inside another.
pub fn Shipment.flat(rules: [Rule], placed: [Placed]) -> Shipment {
  var units = List<Unit>(), items = List<Item>()
  for row, x in placed {
    unit = x.unit.label
    units.push_unique(Unit { name: unit, inside: none })
    items.push(Item { unit, name: item_name(row), primary: x.primary, subsidiary: x.subsidiary })
  }

  Shipment { rules: without_contradictions(rules), units, items }
}

pub fn Shipment.nested(rules: [Rule], crates: [Crate], cargo: [Packed]) -> Shipment {
  listed = List.filled_by(crates.size, i => i).sorted_by(i => crates[i].rank)
  units = listed.map(i => Unit {
    name: "U{i}",
    inside: if i == 0 { none } else { crates[i].inside.map(n => "U{Int(n) % i}") },
  })

  var items = List<Item>()
  for x in cargo {
    unit = "U{Int(x.crate) % crates.size}"

    // Each unit numbers its own items, so the same names stand in many.
    name = item_name(items.count(item => item.unit == unit))
    items.push(Item { unit, name, primary: x.primary, subsidiary: x.subsidiary })
  }

  Shipment { rules: without_contradictions(rules), units, items }
}

// The names count down, so that their order isn't the order of the rows.
fn item_name(row: Int) -> Text { "drum {9999 - row}" }

fn without_contradictions(drawn: [Rule]) -> List<Rule> {
  var rules = List<Rule>()
  for rule in drawn {
    if not rule.contradicts(rules) { rules.push(rule) }
  }

  rules
}

pub fn Rule.contradicts(self, others: [Rule]) -> Bool {
  others.any(other => other.covers(@first, @second) and other.is_allowed != @is_allowed)
}

fn Rule.covers(self, a: Class, b: Class) -> Bool {
  (@first, @second) == (a, b) or (@first, @second) == (b, a)
}

// Its files.

pub fn Shipment.table_file(self, style: Style) -> Text {
  style.file(["first", "second", "ruling"], @rules.map(rule => {
    word = if rule.is_allowed { "allowed" } else { "forbidden" }
    style.row([rule.first.label, rule.second.label, word])
  }))
}

pub fn Shipment.units_file(self, style: Style) -> Text {
  style.file(["unit", "inside"], @units.map(unit => style.row([unit.name, unit.inside else ""])))
}

pub fn Shipment.load_file(self, style: Style) -> Text {
  style.file(["unit", "item", "primary", "subsidiary"], @items.map(item => {
    subsidiary = item.subsidiary.map(class => class.label).join(";{style.padding}")
    style.row([item.unit, item.name, item.primary.label, subsidiary])
  }))
}

fn Style.file(self, columns: [Str], rows: [Text]) -> Text {
  "{@start}{@row(columns)}{rows.join("")}"
}

fn Style.row(self, cells: [Str]) -> Text {
  written = cells.map(cell => {
    padded = "{@padding}{cell}{@padding}"
    if cell.has(',') { quoted(padded) } else { padded }
  })

  "{written.join(",")}{@line_end}"
}

// Its report.

// Returns the exit code and the report.
pub fn Shipment.outcome(self) -> (u8, Text) {
  lines = @directly_in(none).flat_map(unit => @report_on(unit))
  refused = lines.count(line => line.ends_with("REFUSED"))
  noun = if @units.size == 1 { "unit" } else { "units" }
  total = "{@units.size} {noun} checked, {refused} refused"
  (if refused == 0 { 0 } else { 1 }, (lines + [total]).join("\n"))
}

fn Shipment.report_on(self, unit: Text) -> List<Text> {
  items = @items_in(unit)
  inner_items = @directly_in(unit).map(inner => @items_in(inner))
  var word = if items.is_empty() { "ok (empty)" } else { "ok" }, below = List<Text>()
  for i, x in items {
    for y in items[i + 1..] {
      lines = @clashes(x, y, unit)
      if not lines.is_empty() { word = "REFUSED" }
      if not inner_items.any(inner => inner.has(x) and inner.has(y)) { below.append(lines) }
    }
  }

  for inner in @directly_in(unit) { below.append(@report_on(inner)) }
  ["{unit}: {word}"] + below.map(line => "  {line}")
}

fn Shipment.directly_in(self, holder: Text?) -> List<Text> {
  @units.filter(unit => unit.inside == holder).map(unit => unit.name)
}

fn Shipment.items_in(self, unit: Text) -> List<Item> {
  @items.filter(item => item.unit == unit) + @directly_in(unit).flat_map(inner => @items_in(inner))
}

fn Shipment.clashes(self, x: Item, y: Item, unit: Str) -> List<Text> {
  var lines = List<Text>()
  for a in [x.primary] + x.subsidiary {
    for b in [y.primary] + y.subsidiary {
      listed = @rules.filter(rule => rule.covers(a, b))
      pair = "{x.mention(a, unit)} with {y.mention(b, unit)}"
      if listed.is_empty() { lines.push_unique("unlisted: {pair}") }
      if listed.any(rule => not rule.is_allowed) { lines.push_unique("forbidden: {pair}") }
    }
  }

  lines
}

fn Item.mention(self, class: Class, reported_unit: Str) -> Text {
  place = if @unit == reported_unit { "" } else { " in {@unit}" }
  "{@name} ({class.label}){place}"
}
