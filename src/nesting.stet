// Which units exist, and what each is inside.

part proofs/nesting

import graph

// A container, pallet or box. `inside` names the unit that directly holds it, if any does.
pub data Unit { name: Text, inside: Text? = none }

pub type ListProblem = listed_twice | not_listed | inside_itself

// The failure for a list that leaves a unit's place unclear. `position` is the index of the entry
// that's at fault. For `not_listed`, `unit` is that entry's `inside`, and otherwise it's its name.
pub data BadUnitList { position: Size, unit: Text, problem: ListProblem }

BadUnitList is Shown {
  fn text(self) -> Text {
    match @problem {
      :listed_twice => "\"{@unit}\" is listed twice"
      :not_listed => "{UnlistedUnit { unit: @unit }}"
      :inside_itself => "\"{@unit}\" is inside itself"
    }
  }
}

// The failure for a load that assigns an item to a unit that isn't in the list.
pub data UnlistedUnit { unit: Text }

UnlistedUnit is Shown {
  fn text(self) -> Text { "\"{@unit}\" isn't listed as a unit" }
}

// A unit in the report's order. `holder` is the position of the unit that directly holds it, and
// `depth` is how many units it's inside.
pub data Place { name: Text, holder: Size?, depth: Size }

// Each unit is followed by all that's inside it. Otherwise the units keep the list's order.
pub type Units { pub readonly places: List<Place>, names: Set<Text> }
  claim every name: Text {
    @names.has(name) == any place in @places { place.name == name }
  }
  claim @places.all_distinct(place => place.name)
  claim is_outline(@places)

// Arranges a list of units, which may be in any order.
pub fn Units.of(listed: [Unit]) -> Units fails BadUnitList {
  claim if succeeds { are_places_of(listed, result.places) }

  var names = Set<Text>()
  for position, unit in listed {
    invariant names.keys() == listed[..position].map(done => done.name)
    invariant listed[..position].all_distinct(done => done.name)

    if not names.add(unit.name) {
      fail BadUnitList { position, unit: unit.name, problem: :listed_twice }
    }
  }

  var outermost = List<Size>(), contents = List.filled(listed.size, List<Size>())
  for position, unit in listed {
    invariant are_all_inside(listed[..position], outermost, none)
    invariant every at, inner in contents {
      are_all_inside(listed[..position], inner, listed[at].name)
    }

    if unit.inside is some(inside) {
      holder = names.position(inside)
        else fail BadUnitList { position, unit: inside, problem: :not_listed }
      contents[holder].push(position)
    } else {
      outermost.push(position)
    }
  }

  // No outermost unit leads to a loop, so the units of one are left without a place.
  places = arrange(listed, outermost, contents)
  if places.size < listed.size {
    position = first_in_a_loop(contents)
    fail BadUnitList { position, unit: listed[position].name, problem: :inside_itself }
  }

  proof none_is_left_out(listed, places)
  Units { places, names }
}

pub fn Units.has(self, name: Str) -> Bool { @names.has(name) }

// Returns the innermost unit that is or holds each of two units, or none if they travel apart.
pub fn Units.innermost(self, first: Size, second: Size) -> Size? {
  require first <= second < @places.size
  claim (result else -1) == innermost_of(@places, first, second)

  var around = second
  while around > first {
    invariant every outer in 0..=first {
      holds(@places, outer, around) == holds(@places, outer, second)
    }

    around = try @places[around].holder
  }

  proof holds_all_between(@places, around, first, second)
  around
}

// Takes a flag for each unit, and also sets it for every unit around one that has it set.
pub fn Units.spread_outward(self, take flags: List<Bool>) -> List<Bool> {
  require flags.size == @places.size
  claim result.size == @places.size
  claim every outer, flag in result {
    flag == any inner in 0..@places.size { holds(@places, outer, inner) and (old flags)[inner] }
  }

  for at, place in reverse @places {
    // A unit comes after its holder, so those that are done have passed their flags on for good.
    invariant every k in at..flags.size {
      if flags[k] and @places[k].holder is some(holder) { flags[holder] }
    }

    invariant every outer, flag in flags {
      if flag {
        any inner in 0..@places.size { holds(@places, outer, inner) and (old flags)[inner] }
      }
    }

    prove every inner in 0..@places.size {
      if holds(@places, at, inner) and place.holder is some(holder) {
        holds(@places, holder, inner)
      }
    } by {
      holds_what_its_units_hold(@places, at, inner)
    }

    if flags[at] and place.holder is some(holder) { flags[holder] = true }
  }

  prove every outer in 0..flags.size {
    every inner in 0..flags.size {
      if holds(@places, outer, inner) and flags[inner] { flags[outer] }
    }
  } by {
    reaches_every_holder(@places, flags, outer)
  }

  flags
}

// An entry of the list that's still to be placed, and the place of the unit that holds it.
data Waiting { entry: Size, holder: Size? }

// Places the outermost entries and all that they hold. It keeps its own stack, since units nest to
// any depth.
fn arrange(listed: [Unit], outermost: [Size], contents: [List<Size>]) -> List<Place> {
  proved require listed.all_distinct(unit => unit.name) and contents.size == listed.size
  proved require are_all_inside(listed, outermost, none)
  proved require every at, inner in contents { are_all_inside(listed, inner, listed[at].name) }
  claim is_outline(result) and result.all_distinct(place => place.name)
  claim every place in result {
    any unit in listed { is_place_of(result, place, unit) }
  }

  spec var placed: List<Size> = []
  var places = List<Place>()
  var stack = outermost.reversed().map(entry => Waiting { entry, holder: none })
  while stack.pop() is some(next) {
    invariant is_outline(places) and placed.size == places.size
    invariant every at, entry in placed {
      entry < listed.size and is_place_of(places, places[at], listed[entry])
    }

    invariant every waiting in stack {
      waiting.entry < listed.size
        and names_holder(places, waiting.holder, listed[waiting.entry].inside)
    }

    // No entry is placed twice.
    invariant placed.all_distinct(entry => entry) and stack.all_distinct(waiting => waiting.entry)
    invariant every waiting in stack { not placed.has(waiting.entry) }

    // The units that still have something to place are the last one and those around it.
    invariant every j in 0..stack.size {
      every i in 0..j { (stack[i].holder else -1) <= (stack[j].holder else -1) }
    }

    invariant every waiting in stack { is_unbroken(places, waiting.holder else -1, places.size) }

    spec placed += [next.entry]
    stack.append(contents[next.entry].reversed()
      .map(entry => Waiting { entry, holder: places.size }))
    depth = if next.holder is some(holder) { places[holder].depth + 1 } else { 0 }
    places.push(Place { name: listed[next.entry].name, holder: next.holder, depth })
  }

  places
}

fn first_in_a_loop(contents: [List<Size>]) -> Size {
  holding = graph.Graph.of(contents, (edges, inner) => for entry in inner { edges.add(entry) })
  components = holding.strongly_connected_components()
  for entry in 0..contents.size {
    if holding.is_on_cycle(components, entry) { return entry }
  }

  panic("only a loop leaves a unit without a place")
}

// What it means for one unit to be inside another, for the claims above and for those on the check.
// A position of -1 is no unit.

// Each entry of the list has a place, inside the unit that it names, and there are no other places.
pub spec fn are_places_of(listed: [Unit], places: [Place]) -> Bool {
  places.size == listed.size
    and (every unit in listed {
      any place in places { is_place_of(places, place, unit) }
    })
    and every place in places {
      any unit in listed { is_place_of(places, place, unit) }
    }
}

spec fn is_place_of(places: [Place], place: Place, unit: Unit) -> Bool {
  place.name == unit.name and names_holder(places, place.holder, unit.inside)
}

spec fn names_holder(places: [Place], holder: Size?, inside: Text?) -> Bool {
  match holder {
    some(at) => at < places.size and inside == places[at].name
    none => inside is none
  }
}

// The entries are different ones of the list, which all have this `inside`.
spec fn are_all_inside(listed: [Unit], entries: [Size], inside: Text?) -> Bool {
  entries.all_distinct(entry => entry)
    and every entry in entries { entry < listed.size and listed[entry].inside == inside }
}

// The outer unit is the inner one, or holds it, directly or through others.
pub spec fn holds(places: [Place], outer: Int, inner: Int) -> Bool {
  decreases max(inner + 1, 0)
  claim if result { 0 <= outer <= inner < places.size }

  if not (0 <= inner < places.size) { return false }
  holder = holder_of(places, inner)
  inner == outer or (holder < inner and holds(places, outer, holder))
}

spec fn holder_of(places: [Place], at: Int) -> Int {
  if 0 <= at < places.size and places[at].holder is some(holder) { holder } else { -1 }
}

// Each unit comes after its holder and is one deeper, and only what that holds comes between them.
pub spec fn is_outline(places: [Place]) -> Bool {
  every at, place in places {
    holder = holder_of(places, at)
    holder < at
      and place.depth == (if holder < 0 { 0 } else { places[holder].depth + 1 })
      and is_unbroken(places, holder, at)
  }
}

// No unit after `outer`, and before `end`, is directly inside one that comes before `outer`.
spec fn is_unbroken(places: [Place], outer: Int, end: Int) -> Bool {
  every between in outer + 1..end { holder_of(places, between) >= outer }
}

// The innermost unit that holds both, which is the last that does, or -1 if they travel apart.
pub spec fn innermost_of(places: [Place], first: Int, second: Int) -> Int {
  opaque

  claim result == -1 or (holds(places, result, first) and holds(places, result, second))
  claim every outer in 0..places.size {
    if holds(places, outer, first) and holds(places, outer, second) { outer <= result }
  }

  range_list(0, places.size)
      .find_last_where(outer => holds(places, outer, first) and holds(places, outer, second))
    else -1
}
