// The user's table of which hazard classes may travel together.

pub type Ruling = allowed | forbidden

// The failure for a pair that a table would both allow and forbid.
pub data Contradiction { first: Text, second: Text }

Contradiction is Shown {
  fn text(self) -> Text {
    "\"{@first}\" with \"{@second}\" is both allowed and forbidden"
  }
}

// A pair is stored under both of its classes, so a lookup needn't put them in order.
pub type Table { rulings: Map<Text, Map<Text, Ruling>> }
  // It doesn't matter which way round a pair is written.
  claim every a: Text, b: Text { lookup(@rulings, a, b) == lookup(@rulings, b, a) }

// Returns a table that lists no pairs.
pub fn Table.new() -> Table {
  claim every a: Text, b: Text { result.ruling(a, b) is none }

  Table { rulings: Map() }
}

// Returns what the table says of two classes, or none if it doesn't list them as a pair.
pub fn Table.ruling(self, first: Str, second: Str) -> Ruling? { lookup(@rulings, first, second) }

// Lists a pair, in both orders. Repeating a ruling is harmless. Reversing one fails, and leaves the
// pair forbidden, so that a caller who catches the failure and carries on can't let it through.
pub fn Table.add(edit self, first: Str, second: Str, ruling: Ruling) fails Contradiction {
  claim fails == ((old self).ruling(first, second) is some(earlier) and earlier != ruling)
  claim @ruling(first, second) == if succeeds { ruling } else { Ruling.forbidden }
  claim every a: Text, b: Text {
    is_this_pair = (a == first and b == second) or (a == second and b == first)
    is_this_pair or @ruling(a, b) == (old self).ruling(a, b)
  }

  // Whatever anyone has forbidden, now or earlier, stays forbidden, even if the call fails.
  claim if ruling == :forbidden {
    @ruling(first, second) == :forbidden and @ruling(second, first) == :forbidden
  }

  claim every a: Text, b: Text {
    if (old self).ruling(a, b) == :forbidden { @ruling(a, b) == :forbidden }
  }

  contradicts = @ruling(first, second) is some(earlier) and earlier != ruling
  kept = if contradicts { Ruling.forbidden } else { ruling }
  @rulings.get_or_insert(first, Map()).put(second, kept)
  @rulings.get_or_insert(second, Map()).put(first, kept)
  if contradicts { fail Contradiction { first, second } }
}

fn lookup(rulings: Map<Text, Map<Text, Ruling>>, first: Str, second: Str) -> Ruling? {
  (try rulings.get(first)).get(second)
}
