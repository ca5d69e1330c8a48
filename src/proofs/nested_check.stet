// Lemmas about the check of units inside units.

part of segregation

// The list has each item of the units before `end` once, with its unit's position.
spec fn has_each_item(places: [Place], load: Load, items: [Stowed], end: Int) -> Bool {
  items.all_distinct(x => (x.place, x.item.name))
    and (every x in items {
      x.place < end and items_at(places, load, x.place).has(x.item)
    })
    and every at in 0..end {
      every item in items_at(places, load, at) {
        any x in items { x.place == at and x.item == item }
      }
    }
}

proof fn each_item_is_stowed_once(places: [Place], load: Load, end: Size) {
  require end <= places.size
  decreases end
  claim is_in_order(places, stowed_before(places, load, end))
  claim has_each_item(places, load, stowed_before(places, load, end), end)

  if end > 0 { each_item_is_stowed_once(places, load, end - 1) }
}

proof fn the_rest_travel_apart(
  rules: Table,
  places: [Place],
  items: [Stowed],
  i: Int,
  j: Int,
  at: Int,
) {
  require nesting.is_outline(places) and is_in_order(places, items) and 0 <= i < j < items.size
  require innermost_of(places, items[i].place, items[j].place) == -1 and at >= 0
  claim clashes_with(rules, places, items[i], items[i + 1..], at)
    == clashes_with(rules, places, items[i], items[i + 1..j], at)

  prove every k in j..items.size { innermost_of(places, items[i].place, items[k].place) == -1 } by {
    nesting.innermost_across(places, items[i].place, items[j].place, items[k].place)
  }
}

proof fn clashes_of_are_exact(rules: Table, first: Hazard, seconds: [Hazard]) {
  require has_no_repeats(seconds)
  decreases seconds.size
  claim has_no_repeats(clashes_of(rules, first, seconds))
  claim every refusal: Refusal {
    clashes_of(rules, first, seconds).has(refusal)
      == (refusal.first == first
        and seconds.has(refusal.second)
        and has_true_reason(rules, refusal))
  }

  if seconds.size > 0 {
    clashes_of_are_exact(rules, first, seconds[..seconds.size - 1])
  }
}

proof fn clashes_of_all_are_exact(rules: Table, firsts: [Hazard], seconds: [Hazard]) {
  require has_no_repeats(firsts) and has_no_repeats(seconds)
  decreases firsts.size

  spec clashes = firsts.flat_map(first => clashes_of(rules, first, seconds))
  claim has_no_repeats(clashes)
  claim every refusal: Refusal {
    clashes.has(refusal)
      == (firsts.has(refusal.first)
        and seconds.has(refusal.second)
        and has_true_reason(rules, refusal))
  }

  if firsts.last() is some(last) {
    clashes_of_all_are_exact(rules, firsts[..firsts.size - 1], seconds)
    clashes_of_are_exact(rules, last, seconds)
  }
}

proof fn hazards_are_exact(item: Item) {
  claim has_no_repeats(hazards_in_order(item))
  claim every hazard: Hazard {
    hazards_in_order(item).has(hazard) == is_hazard_of(item, hazard)
  }
}

proof fn clashes_of_pair_are_exact(rules: Table, places: [Place], x: Stowed, y: Stowed, at: Int) {
  claim has_no_repeats(clashes_of_pair(rules, places, x, y, at))
  claim every refusal: NestedRefusal {
    clashes_of_pair(rules, places, x, y, at).has(refusal)
      == is_clash_under(rules, places, x, y, at, refusal)
  }

  hazards_are_exact(x.item)
  hazards_are_exact(y.item)
  clashes_of_all_are_exact(rules, hazards_in_order(x.item), hazards_in_order(y.item))
}

// A refusal names an item by its unit and its own name.
spec fn are_told_apart(places: [Place], items: [Stowed]) -> Bool {
  items.all_distinct(x => (name_at(places, x.place), x.item.name))
}

proof fn clashes_with_are_exact(
  rules: Table,
  places: [Place],
  x: Stowed,
  later: [Stowed],
  at: Int,
) {
  require are_told_apart(places, later)
  decreases later.size
  claim has_no_repeats(clashes_with(rules, places, x, later, at))
  claim every refusal: NestedRefusal {
    clashes_with(rules, places, x, later, at).has(refusal)
      == any y in later { is_clash_under(rules, places, x, y, at, refusal) }
  }

  if later.last() is some(last) {
    clashes_with_are_exact(rules, places, x, later[..later.size - 1], at)
    clashes_of_pair_are_exact(rules, places, x, last, at)
  }
}

proof fn clashes_under_are_exact(
  rules: Table,
  places: [Place],
  items: [Stowed],
  at: Int,
  end: Int,
) {
  require are_told_apart(places, items) and 0 <= end <= items.size
  decreases end
  claim has_no_repeats(clashes_under(rules, places, items, at, end))
  claim every refusal: NestedRefusal {
    clashes_under(rules, places, items, at, end).has(refusal) == any i in 0..end {
      any j in i + 1..items.size {
        is_clash_under(rules, places, items[i], items[j], at, refusal)
      }
    }
  }

  if end > 0 {
    clashes_under_are_exact(rules, places, items, at, end - 1)
    clashes_with_are_exact(rules, places, items[end - 1], items[end..], at)
  }
}

proof fn no_clash_inside_means_allowed(
  rules: Table,
  places: [Place],
  load: Load,
  items: [Stowed],
  refusals: [List<NestedRefusal>],
  at: Int,
) {
  require nesting.is_outline(places) and refusals.size == places.size and 0 <= at < places.size
  require has_each_item(places, load, items, places.size) and is_in_order(places, items)
  require every k, own in refusals { are_the_clashes_under(rules, places, items, k, own) }
  claim may_all_share_in(rules, places, load, at) == every inner, own in refusals {
    if holds(places, at, inner) { own.is_empty() }
  }

  if every inner, own in refusals {
    if holds(places, at, inner) { own.is_empty() }
  } {
    prove every i, x in items {
      every j in i + 1..items.size {
        if holds(places, at, x.place) and holds(places, at, items[j].place) {
          may_share(rules, x.item, items[j].item) and may_share(rules, items[j].item, x.item)
        }
      }
    } by {
      nesting.around_the_innermost(places, at, x.place, items[j].place)
      inner = innermost_of(places, x.place, items[j].place)
      allowed_unless_listed(rules, places, items, i, j, inner, refusals[inner])
    }
  } else if range_list(0, places.size)
        .first_where(k => holds(places, at, k) and not refusals[k].is_empty())
      is some(inner) {
    refused_if_listed(rules, places, load, items, at, inner, refusals[inner])
  }
}

proof fn allowed_unless_listed(
  rules: Table,
  places: [Place],
  items: [Stowed],
  i: Int,
  j: Int,
  at: Int,
  refusals: [NestedRefusal],
) {
  require 0 <= i < j < items.size and at == innermost_of(places, items[i].place, items[j].place)
  require are_the_clashes_under(rules, places, items, at, refusals) and refusals.is_empty()
  claim may_share(rules, items[i].item, items[j].item)
    and may_share(rules, items[j].item, items[i].item)

  (x, y) = (items[i], items[j])
  prove every clash: Refusal { not is_clash(rules, x.item, y.item, clash) } by {
    prove not is_clash_under(
      rules,
      places,
      x,
      y,
      at,
      with_units(clash, name_at(places, x.place), name_at(places, y.place)),
    )
  }

  allowed_unless_clash(rules, x.item, y.item)
}

proof fn refused_if_listed(
  rules: Table,
  places: [Place],
  load: Load,
  items: [Stowed],
  at: Int,
  inner: Int,
  refusals: [NestedRefusal],
) {
  require nesting.is_outline(places)
    and holds(places, at, inner)
    and has_each_item(places, load, items, places.size)
  require are_the_clashes_under(rules, places, items, inner, refusals) and not refusals.is_empty()
  claim not may_all_share_in(rules, places, load, at)

  prove every i, x in items {
    every j in i + 1..items.size {
      if is_clash_under(rules, places, x, items[j], inner, refusals[0]) {
        not may_all_share_in(rules, places, load, at)
      }
    }
  } by {
    nesting.around_the_innermost(places, at, x.place, items[j].place)
    prove not may_share(rules, x.item, items[j].item)
  }
}
