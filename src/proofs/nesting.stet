// Lemmas about units inside units.

part of nesting

proof fn none_is_left_out(listed: [Unit], places: [Place]) {
  require places.size >= listed.size and places.all_distinct(place => place.name)
  require listed.all_distinct(unit => unit.name)
  require every place in places {
    any unit in listed { is_place_of(places, place, unit) }
  }

  claim are_places_of(listed, places)

  names = listed.map(unit => unit.name)
  pigeonhole(places, place => place.name, names)
}

proof fn reaches_every_holder(places: [Place], flags: [Bool], outer: Int) {
  require flags.size == places.size and is_outline(places) and 0 <= outer < places.size
  require every k in 0..flags.size {
    if flags[k] and places[k].holder is some(holder) { flags[holder] }
  }

  claim every inner in 0..flags.size {
    if holds(places, outer, inner) and flags[inner] { flags[outer] }
  }
}

proof fn holds_what_its_units_hold(places: [Place], middle: Int, inner: Int) {
  claim every outer in 0..places.size {
    if holds(places, outer, middle) and holds(places, middle, inner) { holds(places, outer, inner) }
  }
}

// All that's inside a unit comes straight after it.
proof fn holds_all_between(places: [Place], outer: Int, between: Int, inner: Int) {
  require is_outline(places)
  claim if holds(places, outer, inner) and outer <= between <= inner {
    holds(places, outer, between)
  }
}

// The units that hold both are just the innermost one and those around it.
pub proof fn around_the_innermost(places: [Place], outer: Int, first: Int, second: Int) {
  require is_outline(places) and 0 <= outer < places.size
  claim (holds(places, outer, first) and holds(places, outer, second))
    == holds(places, outer, innermost_of(places, first, second))
}

pub proof fn innermost_across(places: [Place], a: Int, b: Int, c: Int) {
  require is_outline(places) and 0 <= a <= b <= c < places.size
  claim innermost_of(places, a, c) == min(innermost_of(places, a, b), innermost_of(places, b, c))

  (left, right) = (innermost_of(places, a, b), innermost_of(places, b, c))
  holds_all_between(places, left, right, b)
  holds_what_its_units_hold(places, right, c)
}
