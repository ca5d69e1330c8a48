// Checks whether dangerous goods may share a unit, which is one container or pallet.

pub module

import ./src/compatibility
import ./src/loads

pub type Table = compatibility.Table
pub type Ruling = compatibility.Ruling
pub type Contradiction = compatibility.Contradiction
pub type Item = loads.Item
pub type Load = loads.Load
pub type DuplicateItem = loads.DuplicateItem

// Why two classes may not travel together: the table forbids the pair, or doesn't list it.
pub type Reason = forbidden | unlisted

// One hazard class of one item.
pub data Hazard { item: Text, class: Text }

// A clash between two items of a unit. `first` is of the item that was added first.
pub data Refusal { first: Hazard, second: Hazard, reason: Reason }

pub data Verdict { unit: Text, refusals: List<Refusal> }

pub fn Verdict.passes(self) -> Bool { @refusals.is_empty() }

// Returns a verdict for each unit, in the load's order.
pub fn check(rules: Table, load: Load) -> List<Verdict> {
  load.units.map((unit, items) => Verdict { unit, refusals: check_unit(rules, items) })
}

// Returns every clash among items that would share a unit. They may share it if there's none.
pub fn check_unit(rules: Table, items: [Item]) -> List<Refusal> {
  hazards = items.map(item => item.hazards())
  var refusals = List<Refusal>()
  for i in 0..items.size {
    for j in i + 1..items.size {
      for a in hazards[i] {
        for b in hazards[j] {
          reason = reason_to_refuse(rules.ruling(a, b)) else continue
          refusals.push(Refusal {
            first: Hazard { item: items[i].name, class: a },
            second: Hazard { item: items[j].name, class: b },
            reason,
          })
        }
      }
    }
  }

  refusals
}

fn reason_to_refuse(ruling: Ruling?) -> Reason? {
  match ruling {
    some(:allowed) => none
    some(:forbidden) => :forbidden
    none => :unlisted
  }
}
