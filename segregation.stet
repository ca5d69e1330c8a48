// Checks whether dangerous goods may share a unit, which is one container or pallet.

pub module

part src/nested_check, src/proofs/nested_check

import ./src/compatibility
import ./src/loads
import ./src/nesting { holds, innermost_of }

pub type Place = nesting.Place

pub type Table = compatibility.Table
pub type Ruling = compatibility.Ruling
pub type Contradiction = compatibility.Contradiction
pub type Item = loads.Item
pub type Load = loads.Load
pub type DuplicateItem = loads.DuplicateItem
pub type Unit = nesting.Unit
pub type Units = nesting.Units
pub type BadUnitList = nesting.BadUnitList
pub type ListProblem = nesting.ListProblem
pub type UnlistedUnit = nesting.UnlistedUnit

// Why two classes may not travel together: the table forbids the pair, or doesn't list it.
pub type Reason = forbidden | unlisted

// One hazard class of one item.
pub data Hazard { item: Text, class: Text }

// A clash between two items of a unit. `first` is of the item that was added first.
pub data Refusal { first: Hazard, second: Hazard, reason: Reason }

pub data Verdict { unit: Text, refusals: List<Refusal> }

pub fn Verdict.passes(self) -> Bool { @refusals.is_empty() }

// Returns a verdict for each unit, in the load's order.
pub fn check(rules: Table, load: Load) -> List<Verdict> {
  claim result.size == load.units.size
  claim every k, unit in load.units.keys() {
    result[k].unit == unit and are_the_clashes(rules, load.units[unit], result[k].refusals)
  }

  claim every verdict in result {
    verdict.refusals == clashes_in_order(rules, load.units[verdict.unit])
  }

  // Nobody is told of the same clash twice.
  claim every verdict in result { has_no_repeats(verdict.refusals) }

  // Nothing passes unless the table allows it, and nothing that it allows is held back.
  claim every verdict in result {
    verdict.passes() == may_all_share(rules, load.units[verdict.unit])
  }

  load.units.map((unit, items) => Verdict { unit, refusals: check_unit(rules, items) })
}

// Returns every clash among items that would share a unit. They may share it if there's none.
pub fn check_unit(rules: Table, items: [Item]) -> List<Refusal> {
  claim are_the_clashes(rules, items, result)
  claim result.is_empty() == may_all_share(rules, items)
  claim result == clashes_in_order(rules, items)
  claim if items.all_distinct(item => item.name) { has_no_repeats(result) }

  hazards = items.map(hazards_of)
  var refusals = List<Refusal>()
  for i in 0..items.size {
    invariant refusals == range_list(0, i).flat_map(k => clashes_with_later(rules, items, k))
    invariant if items.all_distinct(item => item.name) { has_no_repeats(refusals) }
    invariant every refusal: Refusal {
      refusals.has(refusal) == is_clash_before(rules, items, i, refusal)
    }

    spec before = refusals
    for j in i + 1..items.size {
      invariant refusals
        == before + items[i + 1..j].flat_map(y => clashes_between(rules, items[i], y))
      invariant if items.all_distinct(item => item.name) { has_no_repeats(refusals) }
      invariant every refusal: Refusal {
        refusals.has(refusal)
          == (is_clash_before(rules, items, i, refusal)
            or any k in i + 1..j { is_clash(rules, items[i], items[k], refusal) })
      }

      refusals.append(check_pair(rules, hazards[i], hazards[j]))
    }
  }

  proof no_clash_means_allowed(rules, items, refusals)
  refusals
}

fn hazards_of(item: Item) -> List<Hazard> {
  claim every hazard: Hazard { result.has(hazard) == is_hazard_of(item, hazard) }
  claim result == hazards_in_order(item)
  claim has_no_repeats(result)

  item.hazards().map(class => Hazard { item: item.name, class })
}

// Checks each hazard of one item against each hazard of another.
fn check_pair(rules: Table, firsts: [Hazard], seconds: [Hazard]) -> List<Refusal> {
  claim result == firsts.flat_map(first => clashes_of(rules, first, seconds))
  claim if has_no_repeats(firsts) and has_no_repeats(seconds) { has_no_repeats(result) }
  claim every refusal: Refusal {
    result.has(refusal)
      == (firsts.has(refusal.first)
        and seconds.has(refusal.second)
        and has_true_reason(rules, refusal))
  }

  var refusals = List<Refusal>()
  for i, first in firsts {
    // The refusals so far are the clashes of the hazards that are done.
    invariant refusals == firsts[..i].flat_map(done => clashes_of(rules, done, seconds))
    invariant every refusal: Refusal {
      refusals.has(refusal)
        == (firsts[..i].has(refusal.first)
          and seconds.has(refusal.second)
          and has_true_reason(rules, refusal))
    }

    spec before = refusals
    for j, second in seconds {
      invariant refusals == before + clashes_of(rules, first, seconds[..j])
      invariant if has_no_repeats(firsts) and has_no_repeats(seconds) { has_no_repeats(refusals) }
      invariant every refusal: Refusal {
        refusals.has(refusal)
          == (before.has(refusal)
            or (refusal.first == first
              and seconds[..j].has(refusal.second)
              and has_true_reason(rules, refusal)))
      }

      if reason_to_refuse(rules.ruling(first.class, second.class)) is some(reason) {
        refusals.push(Refusal { first, second, reason })
      }
    }
  }

  refusals
}

fn reason_to_refuse(ruling: Ruling?) -> Reason? {
  match ruling {
    some(:allowed) => none
    some(:forbidden) => :forbidden
    none => :unlisted
  }
}

// The spec's words, for the claims above. They don't call the code that they judge.

spec fn classes_of(item: Item) -> [Text] { [item.primary] + item.subsidiary }

spec fn may_all_share(rules: Table, items: [Item]) -> Bool {
  every i, x in items {
    every j, y in items { i == j or may_share(rules, x, y) }
  }
}

// The table allows each hazard of one item with each hazard of the other.
spec fn may_share(rules: Table, x: Item, y: Item) -> Bool {
  every a in classes_of(x) {
    every b in classes_of(y) { rules.ruling(a, b) == :allowed }
  }
}

// The refusals include every clash between two of the items, and nothing else.
spec fn are_the_clashes(rules: Table, items: [Item], refusals: [Refusal]) -> Bool {
  every refusal: Refusal {
    refusals.has(refusal) == is_clash_before(rules, items, items.size, refusal)
  }
}

// The refusal is a clash between an item before position `end` and any item after that one.
spec fn is_clash_before(rules: Table, items: [Item], end: Int, refusal: Refusal) -> Bool {
  any i in 0..min(end, items.size) {
    any j in i + 1..items.size { is_clash(rules, items[i], items[j], refusal) }
  }
}

spec fn is_clash(rules: Table, x: Item, y: Item, refusal: Refusal) -> Bool {
  is_hazard_of(x, refusal.first)
    and is_hazard_of(y, refusal.second)
    and has_true_reason(rules, refusal)
}

spec fn is_hazard_of(item: Item, hazard: Hazard) -> Bool {
  hazard.item == item.name and classes_of(item).has(hazard.class)
}

spec fn has_true_reason(rules: Table, refusal: Refusal) -> Bool {
  ruling = rules.ruling(refusal.first.class, refusal.second.class)
  match refusal.reason {
    :forbidden => ruling == :forbidden
    :unlisted => ruling is none
  }
}

// The clashes by first item, then by second item, then by first class, and then by second class.
spec fn clashes_in_order(rules: Table, items: [Item]) -> [Refusal] {
  range_list(0, items.size).flat_map(i => clashes_with_later(rules, items, i))
}

spec fn clashes_with_later(rules: Table, items: [Item], i: Int) -> [Refusal] {
  if not (0 <= i < items.size) { return [] }
  items[i + 1..].flat_map(y => clashes_between(rules, items[i], y))
}

spec fn clashes_between(rules: Table, x: Item, y: Item) -> [Refusal] {
  hazards_in_order(x).flat_map(first => clashes_of(rules, first, hazards_in_order(y)))
}

spec fn hazards_in_order(item: Item) -> [Hazard] {
  loads.without_repeats(classes_of(item)).map(class => Hazard { item: item.name, class })
}

spec fn clashes_of(rules: Table, first: Hazard, seconds: [Hazard]) -> [Refusal] {
  seconds.flat_map(second => match rules.ruling(first.class, second.class) {
    some(:allowed) => []
    some(:forbidden) => [Refusal { first, second, reason: :forbidden }]
    none => [Refusal { first, second, reason: :unlisted }]
  })
}

spec fn has_no_repeats<T: Exact>(xs: [T]) -> Bool { xs.all_distinct(x => x) }

proof fn no_clash_means_allowed(rules: Table, items: [Item], refusals: [Refusal]) {
  require are_the_clashes(rules, items, refusals)
  claim refusals.is_empty() == may_all_share(rules, items)

  if refusals.is_empty() {
    prove every i in 0..items.size {
      every j in i + 1..items.size {
        may_share(rules, items[i], items[j]) and may_share(rules, items[j], items[i])
      }
    } by {
      allowed_unless_clash(rules, items[i], items[j])
    }
  }
}

proof fn allowed_unless_clash(rules: Table, x: Item, y: Item) {
  require every refusal: Refusal { not is_clash(rules, x, y, refusal) }
  claim may_share(rules, x, y) and may_share(rules, y, x)

  prove every a in classes_of(x) {
    every b in classes_of(y) { rules.ruling(a, b) == :allowed }
  } by {
    first = Hazard { item: x.name, class: a }
    second = Hazard { item: y.name, class: b }
    prove not is_clash(rules, x, y, Refusal { first, second, reason: :forbidden })
    prove not is_clash(rules, x, y, Refusal { first, second, reason: :unlisted })
  }
}
