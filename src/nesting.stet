// Which units exist, and what each is inside.
import graph

// A container, pallet or box. `inside` names the unit that directly holds it, if any does.
pub data Unit { name: Text, inside: Text? = none }

pub type ListProblem = listed_twice | not_listed | inside_itself

// The failure for a list that leaves a unit's place unclear. `position` is the index of the entry
// that's at fault. For `not_listed`, `unit` is that entry's `inside`, and otherwise it's its name.
pub data BadUnitList { position: Size, unit: Text, problem: ListProblem }

BadUnitList is Shown {
  fn text(self) -> Text {
    match @problem {
      :listed_twice => "\"{@unit}\" is listed twice"
      :not_listed => "{UnlistedUnit { unit: @unit }}"
      :inside_itself => "\"{@unit}\" is inside itself"
    }
  }
}

// The failure for a load that assigns an item to a unit that isn't in the list.
pub data UnlistedUnit { unit: Text }

UnlistedUnit is Shown {
  fn text(self) -> Text { "\"{@unit}\" isn't listed as a unit" }
}

// A unit in the report's order. `holder` is the position of the unit that directly holds it, and
// `depth` is how many units it's inside.
pub data Place { name: Text, holder: Size?, depth: Size }

// Each unit is followed by all that's inside it. Otherwise the units keep the list's order.
pub type Units { pub readonly places: List<Place>, names: Set<Text> }

// Arranges a list of units, which may be in any order.
pub fn Units.of(listed: [Unit]) -> Units fails BadUnitList {
  var names = Set<Text>()
  for position, unit in listed {
    if not names.add(unit.name) {
      fail BadUnitList { position, unit: unit.name, problem: :listed_twice }
    }
  }

  var outermost = List<Size>(), contents = List.filled(listed.size, List<Size>())
  for position, unit in listed {
    if unit.inside is some(inside) {
      holder = names.position(inside)
        else fail BadUnitList { position, unit: inside, problem: :not_listed }
      contents[holder].push(position)
    } else {
      outermost.push(position)
    }
  }

  // No outermost unit leads to a loop, so the units of one are left without a place.
  places = arrange(listed, outermost, contents)
  if places.size < listed.size {
    position = first_in_a_loop(contents)
    fail BadUnitList { position, unit: listed[position].name, problem: :inside_itself }
  }

  Units { places, names }
}

pub fn Units.has(self, name: Str) -> Bool { @names.has(name) }

// Returns the innermost unit that is or holds each of two units, or none if they travel apart.
pub fn Units.innermost(self, first: Size, second: Size) -> Size? {
  require first <= second < @places.size

  var around = second
  while around > first { around = try @places[around].holder }
  around
}

// Takes a flag for each unit, and also sets it for every unit around one that has it set.
pub fn Units.spread_outward(self, take flags: List<Bool>) -> List<Bool> {
  require flags.size == @places.size

  for at, place in reverse @places {
    if flags[at] and place.holder is some(holder) { flags[holder] = true }
  }

  flags
}

// An entry of the list that's still to be placed, and the place of the unit that holds it.
data Waiting { entry: Size, holder: Size? }

// Places the outermost entries and all that they hold. It keeps its own stack, since units nest to
// any depth.
fn arrange(listed: [Unit], outermost: [Size], contents: [List<Size>]) -> List<Place> {
  var places = List<Place>()
  var stack = outermost.reversed().map(entry => Waiting { entry, holder: none })
  while stack.pop() is some(next) {
    for entry in reverse contents[next.entry] { stack.push(Waiting { entry, holder: places.size }) }
    depth = if next.holder is some(holder) { places[holder].depth + 1 } else { 0 }
    places.push(Place { name: listed[next.entry].name, holder: next.holder, depth })
  }

  places
}

fn first_in_a_loop(contents: [List<Size>]) -> Size {
  holding = graph.Graph.of(contents, (edges, inner) => for entry in inner { edges.add(entry) })
  components = holding.strongly_connected_components()
  for entry in 0..contents.size {
    if holding.is_on_cycle(components, entry) { return entry }
  }

  panic("only a loop leaves a unit without a place")
}
