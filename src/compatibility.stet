// The user's table of which hazard classes may travel together.

pub type Ruling = allowed | forbidden

// The failure for a pair that a table would both allow and forbid.
pub data Contradiction { first: Text, second: Text }

Contradiction is Shown {
  fn text(self) -> Text {
    "\"{@first}\" with \"{@second}\" is both allowed and forbidden"
  }
}

// A pair is stored under both of its classes, so a lookup needn't put them in order.
pub type Table { rulings: Map<Text, Map<Text, Ruling>> }
  // It doesn't matter which way round a pair is written.
  claim every a: Text, b: Text { lookup(@rulings, a, b) == lookup(@rulings, b, a) }

// Returns a table that lists no pairs.
pub fn Table.new() -> Table {
  claim every a: Text, b: Text { result.ruling(a, b) is none }

  Table { rulings: Map() }
}

// Returns what the table says of two classes, or none if it doesn't list them as a pair.
pub fn Table.ruling(self, first: Str, second: Str) -> Ruling? { lookup(@rulings, first, second) }

// Lists a pair, in both orders. Repeating a ruling is harmless, and reversing one fails.
pub fn Table.add(edit self, first: Str, second: Str, ruling: Ruling) fails Contradiction {
  claim fails == ((old self).ruling(first, second) is some(earlier) and earlier != ruling)
  claim if fails { identical(self, old self) }
  claim if succeeds {
    every a: Text, b: Text {
      is_this_pair = (a == first and b == second) or (a == second and b == first)
      @ruling(a, b) == if is_this_pair { ruling } else { (old self).ruling(a, b) }
    }
  }

  // Nothing that's forbidden ever becomes allowed.
  claim every a: Text, b: Text {
    if (old self).ruling(a, b) == :forbidden { @ruling(a, b) == :forbidden }
  }

  if @ruling(first, second) is some(earlier) and earlier != ruling {
    fail Contradiction { first, second }
  }

  @rulings.get_or_insert(first, Map()).put(second, ruling)
  @rulings.get_or_insert(second, Map()).put(first, ruling)
}

fn lookup(rulings: Map<Text, Map<Text, Ruling>>, first: Str, second: Str) -> Ruling? {
  (try rulings.get(first)).get(second)
}
