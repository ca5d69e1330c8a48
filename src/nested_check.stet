// Checks a load whose units may be inside one another.

part of segregation

// One hazard class of one item, and the unit that the load assigns the item to.
pub data NestedHazard { item: Text, class: Text, unit: Text }

// A clash between two items inside a unit. `first` is of the item whose own unit comes first, or if
// they're assigned to the same one, of the item that was added first.
pub data NestedRefusal { first: NestedHazard, second: NestedHazard, reason: Reason }

// A clash is only among the refusals of the innermost unit that holds both items. So a unit may
// have no refusals and still not pass: ask `passes`.
pub data NestedVerdict {
  unit: Text,
  depth: Size,  // how many units it's inside
  refusals: List<NestedRefusal>,
  has_clash: Bool,  // at any depth
  has_items: Bool,  // at any depth
}

pub fn NestedVerdict.passes(self) -> Bool { not @has_clash }

// Returns a verdict for each listed unit, in the order of `units.places`.
pub fn check_nested(rules: Table, units: Units, load: Load) -> List<NestedVerdict>
    fails UnlistedUnit {
  spec places = units.places
  spec items = items_in_order(places, load)

  // No item drops out: either its unit is listed, or there are no verdicts.
  claim fails == any unit, _ in load.units { not places.any(place => place.name == unit) }
  claim if succeeds {
    result.size == places.size and every at, verdict in result {
      verdict.unit == places[at].name and verdict.depth == places[at].depth
    }
  }

  // Nothing passes unless the table allows it, and nothing that it allows is held back.
  claim if succeeds {
    every at, verdict in result {
      verdict.passes() == may_all_share_in(rules, places, load, at)
    }
  }

  // Each clash is under the innermost unit that holds both items, once, and nothing else is.
  claim if succeeds {
    every at, verdict in result {
      are_the_clashes_under(rules, places, items, at, verdict.refusals)
    }
  }

  claim if succeeds {
    every verdict in result { has_no_repeats(verdict.refusals) }
  }

  claim if succeeds {
    every at, verdict in result {
      verdict.refusals == clashes_under(rules, places, items, at, items.size)
    }
  }

  claim if succeeds {
    every at, verdict in result {
      verdict.has_items == any inner in 0..places.size {
        holds(places, at, inner) and items_at(places, load, inner).size > 0
      }
    }
  }

  for unit, _ in load.units {
    if not units.has(unit) { fail UnlistedUnit { unit } }
  }

  proof each_item_is_stowed_once(places, load, places.size)
  var refusals = check_stowed(rules, units, stow(units, load))
  spec all_refusals = refusals
  prove every at, own in refusals {
    are_the_clashes_under(rules, places, items, at, own) and has_no_repeats(own)
  } by {
    clashes_under_are_exact(rules, places, items, at, items.size)
  }

  has_clash = units.spread_outward(refusals.map(own => not own.is_empty()))
  has_items = units.spread_outward(units.places.map(place => load.units.has(place.name)))
  prove every at in 0..places.size {
    has_clash[at] != may_all_share_in(rules, places, load, at)
  } by {
    no_clash_inside_means_allowed(rules, places, load, items, all_refusals, at)
  }

  var verdicts = List<NestedVerdict>()
  for at, own in take refusals {
    invariant verdicts.size == at and every k, verdict in verdicts {
      verdict.unit == places[k].name
        and verdict.depth == places[k].depth
        and verdict.refusals == all_refusals[k]
        and verdict.has_clash == has_clash[k]
        and verdict.has_items == has_items[k]
    }

    verdicts.push(NestedVerdict {
      unit: units.places[at].name,
      depth: units.places[at].depth,
      refusals: own,
      has_clash: has_clash[at],
      has_items: has_items[at],
    })
  }

  verdicts
}

// An item, and the position of the unit that it's assigned to.
data Stowed { place: Int, item: Item }

// Returns all the items, in the order of their units and then of the load.
fn stow(units: Units, load: Load) -> List<Stowed> {
  claim result == items_in_order(units.places, load)

  var stowed = List<Stowed>()
  for place, unit in units.places {
    if load.units.get(unit.name) is some(items) {
      stowed.append(items.map(item => Stowed { place, item }))
    }
  }

  stowed
}

// Checks each pair of items that share a unit, once. Returns each unit's own refusals.
fn check_stowed(rules: Table, units: Units, stowed: [Stowed]) -> List<List<NestedRefusal>> {
  spec places = units.places
  proved require is_in_order(places, stowed)
  claim result.size == places.size
  claim every at, own in result { own == clashes_under(rules, places, stowed, at, stowed.size) }

  hazards = stowed.map(x => hazards_of(x.item))

  // All that's inside a unit is stowed together. So the innermost unit that two items share is the
  // outermost of those that the neighbors between them share, and no pair needs a search.
  var shared_with_next = List<Size?>()
  for j in 1..stowed.size {
    invariant shared_with_next.size == j - 1 and every k, shared in shared_with_next {
      (shared else -1) == innermost_of(places, stowed[k].place, stowed[k + 1].place)
    }

    shared_with_next.push(units.innermost(stowed[j - 1].place, stowed[j].place))
  }

  var refusals = List.filled(units.places.size, List<NestedRefusal>())
  for i, x in stowed {
    invariant refusals.size == places.size
    invariant every at, own in refusals { own == clashes_under(rules, places, stowed, at, i) }

    spec before = refusals
    var around = x.place
    for j in i + 1..stowed.size {
      invariant around >= 0 and around == innermost_of(places, x.place, stowed[j - 1].place)
      invariant refusals.size == places.size
      invariant every at, own in refusals {
        own == before[at] + clashes_with(rules, places, x, stowed[i + 1..j], at)
      }

      proof nesting.innermost_across(places, x.place, stowed[j - 1].place, stowed[j].place)
      shared = shared_with_next[j - 1] else {
        prove every at, own in refusals {
          own == before[at] + clashes_with(rules, places, x, stowed[i + 1..], at)
        } by {
          the_rest_travel_apart(rules, places, stowed, i, j, at)
        }

        break
      }

      around = min(around, shared)
      (first_unit, second_unit) = (units.places[x.place].name, units.places[stowed[j].place].name)
      found = check_pair(rules, hazards[i], hazards[j])
      refusals[around].append(found.map(refusal => refusal.between(first_unit, second_unit)))
    }
  }

  refusals
}

fn Refusal.between(self, first_unit: Str, second_unit: Str) -> NestedRefusal {
  NestedRefusal {
    first: NestedHazard { item: @first.item, class: @first.class, unit: first_unit },
    second: NestedHazard { item: @second.item, class: @second.class, unit: second_unit },
    reason: @reason,
  }
}

// The rules for nested units, for the claims above. They don't call the code that they judge.

spec fn items_at(places: [Place], load: Load, at: Int) -> [Item] {
  load.units.get(name_at(places, at)) else []
}

spec fn name_at(places: [Place], at: Int) -> Text { places.get(at)?.name else "" }

// Any two items inside the unit, at any depth, may share it.
spec fn may_all_share_in(rules: Table, places: [Place], load: Load, at: Int) -> Bool {
  every a in 0..places.size {
    every b in 0..places.size {
      if holds(places, at, a) and holds(places, at, b) {
        every i, x in items_at(places, load, a) {
          every j, y in items_at(places, load, b) { (a == b and i == j) or may_share(rules, x, y) }
        }
      }
    }
  }
}

// The items by their units, in the report's order, and then in the load's.
spec fn items_in_order(places: [Place], load: Load) -> [Stowed] {
  stowed_before(places, load, places.size)
}

spec fn stowed_before(places: [Place], load: Load, end: Int) -> [Stowed] {
  if not (0 < end <= Int.max_value()) { return [] }
  stowed_before(places, load, end - 1)
    + items_at(places, load, end - 1).map(item => Stowed { place: end - 1, item })
}

spec fn is_in_order(places: [Place], items: [Stowed]) -> Bool {
  every j, y in items {
    0 <= y.place < places.size and every i in 0..j { items[i].place <= y.place }
  }
}

// The refusals include every clash whose innermost unit is this one, and nothing else.
spec fn are_the_clashes_under(
  rules: Table,
  places: [Place],
  items: [Stowed],
  at: Int,
  refusals: [NestedRefusal],
) -> Bool {
  every refusal: NestedRefusal {
    refusals.has(refusal) == any i in 0..items.size {
      any j in i + 1..items.size {
        is_clash_under(rules, places, items[i], items[j], at, refusal)
      }
    }
  }
}

spec fn is_clash_under(
  rules: Table,
  places: [Place],
  x: Stowed,
  y: Stowed,
  at: Int,
  refusal: NestedRefusal,
) -> Bool {
  innermost_of(places, x.place, y.place) == at
    and refusal.first.unit == name_at(places, x.place)
    and refusal.second.unit == name_at(places, y.place)
    and is_clash(rules, x.item, y.item, without_units(refusal))
}

spec fn without_units(refusal: NestedRefusal) -> Refusal {
  Refusal {
    first: Hazard { item: refusal.first.item, class: refusal.first.class },
    second: Hazard { item: refusal.second.item, class: refusal.second.class },
    reason: refusal.reason,
  }
}

// The same clashes by first item, up to position `end`, then by second item, and then by class.
spec fn clashes_under(
  rules: Table,
  places: [Place],
  items: [Stowed],
  at: Int,
  end: Int,
) -> [NestedRefusal] {
  if not (0 < end <= items.size) { return [] }
  clashes_under(rules, places, items, at, end - 1)
    + clashes_with(rules, places, items[end - 1], items[end..], at)
}

spec fn clashes_with(
  rules: Table,
  places: [Place],
  x: Stowed,
  later: [Stowed],
  at: Int,
) -> [NestedRefusal] {
  later.flat_map(y => clashes_of_pair(rules, places, x, y, at))
}

spec fn clashes_of_pair(
  rules: Table,
  places: [Place],
  x: Stowed,
  y: Stowed,
  at: Int,
) -> [NestedRefusal] {
  if innermost_of(places, x.place, y.place) != at { return [] }
  clashes_between(rules, x.item, y.item)
    .map(clash => with_units(clash, name_at(places, x.place), name_at(places, y.place)))
}

spec fn with_units(clash: Refusal, first_unit: Text, second_unit: Text) -> NestedRefusal {
  NestedRefusal {
    first: NestedHazard { item: clash.first.item, class: clash.first.class, unit: first_unit },
    second: NestedHazard { item: clash.second.item, class: clash.second.class, unit: second_unit },
    reason: clash.reason,
  }
}
