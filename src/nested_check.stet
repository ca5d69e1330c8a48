// Checks a load whose units may be inside one another.

part of segregation

// One hazard class of one item, and the unit that the load assigns the item to.
pub data NestedHazard { item: Text, class: Text, unit: Text }

// A clash between two items inside a unit. `first` is of the item whose own unit comes first, or if
// they're assigned to the same one, of the item that was added first.
pub data NestedRefusal { first: NestedHazard, second: NestedHazard, reason: Reason }

// A clash is only among the refusals of the innermost unit that holds both items. So a unit may
// have no refusals and still not pass: ask `passes`.
pub data NestedVerdict {
  unit: Text,
  depth: Size,  // how many units it's inside
  refusals: List<NestedRefusal>,
  has_clash: Bool,  // at any depth
  has_items: Bool,  // at any depth
}

pub fn NestedVerdict.passes(self) -> Bool { not @has_clash }

// Returns a verdict for each listed unit, in the order of `units.places`.
pub fn check_nested(rules: Table, units: Units, load: Load) -> List<NestedVerdict>
    fails UnlistedUnit {
  for unit, _ in load.units {
    if not units.has(unit) { fail UnlistedUnit { unit } }
  }

  var refusals = check_stowed(rules, units, stow(units, load))
  has_clash = units.spread_outward(refusals.map(own => not own.is_empty()))
  has_items = units.spread_outward(units.places.map(place => load.units.has(place.name)))
  var verdicts = List<NestedVerdict>()
  for at, own in take refusals {
    verdicts.push(NestedVerdict {
      unit: units.places[at].name,
      depth: units.places[at].depth,
      refusals: own,
      has_clash: has_clash[at],
      has_items: has_items[at],
    })
  }

  verdicts
}

// An item, and the position of the unit that it's assigned to.
data Stowed { place: Size, item: Item }

// Returns all the items, in the order of their units and then of the load.
fn stow(units: Units, load: Load) -> List<Stowed> {
  var stowed = List<Stowed>()
  for place, unit in units.places {
    if load.units.get(unit.name) is some(items) {
      for item in items { stowed.push(Stowed { place, item }) }
    }
  }

  stowed
}

// Checks each pair of items that share a unit, once. Returns each unit's own refusals.
fn check_stowed(rules: Table, units: Units, stowed: [Stowed]) -> List<List<NestedRefusal>> {
  hazards = stowed.map(x => hazards_of(x.item))

  // All that's inside a unit is stowed together. So the innermost unit that two items share is the
  // outermost of those that the neighbors between them share, and no pair needs a search.
  var shared_with_next = List<Size?>()
  for j in 1..stowed.size {
    shared_with_next.push(units.innermost(stowed[j - 1].place, stowed[j].place))
  }

  var refusals = List.filled(units.places.size, List<NestedRefusal>())
  for i, x in stowed {
    var around = x.place
    for j in i + 1..stowed.size {
      around = min(around, shared_with_next[j - 1] else break)
      for refusal in check_pair(rules, hazards[i], hazards[j]) {
        refusals[around].push(
          refusal.between(units.places[x.place].name, units.places[stowed[j].place].name)
        )
      }
    }
  }

  refusals
}

fn Refusal.between(self, first_unit: Str, second_unit: Str) -> NestedRefusal {
  NestedRefusal {
    first: NestedHazard { item: @first.item, class: @first.class, unit: first_unit },
    second: NestedHazard { item: @second.item, class: @second.class, unit: second_unit },
    reason: @reason,
  }
}
