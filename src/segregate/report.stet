// The report that the command prints.
import io
import segregation { NestedHazard, NestedVerdict, Reason, Verdict }

// What the check returned, without a list of units or with one. Neither kind is converted to the
// other, since the refusals may already fill most of the memory.
pub type Verdicts = flat(List<Verdict>) | nested(List<NestedVerdict>)

pub fn Verdicts.all_pass(self) -> Bool {
  claim result == match self {
    :flat(verdicts) => every verdict in verdicts { verdict.passes() }
    :nested(verdicts) => every verdict in verdicts { verdict.passes() }
  }

  @refused_count() == 0
}

fn Verdicts.refused_count(self) -> Int {
  match self {
    :flat(verdicts) => verdicts.count(verdict => not verdict.passes())
    :nested(verdicts) => verdicts.count(verdict => not verdict.passes())
  }
}

fn Verdicts.unit_count(self) -> Int {
  match self {
    :flat(verdicts) => verdicts.size
    :nested(verdicts) => verdicts.size
  }
}

pub fn print_report(verdicts: Verdicts) {
  io.with_stdout(add => {
    match verdicts {
      :flat(flat) => for verdict in flat { add_flat(verdict, add) }
      :nested(nested) => for verdict in nested { add_nested(verdict, add) }
    }

    add(last_line(verdicts.unit_count(), verdicts.refused_count()))
  })
}

fn add_flat(verdict: Verdict, add: fn([u8]) fails io.Error) {
  add(unit_line("", verdict.unit, verdict.passes(), has_items: true))
  for refusal in verdict.refusals {
    first = describe(refusal.first.item, refusal.first.class)
    second = describe(refusal.second.item, refusal.second.class)
    add(refusal_line("", refusal.reason, first, second))
  }
}

fn add_nested(verdict: NestedVerdict, add: fn([u8]) fails io.Error) {
  indent = "  ".repeat(verdict.depth)
  add(unit_line(indent, verdict.unit, verdict.passes(), verdict.has_items))
  for refusal in verdict.refusals {
    first = describe_in(verdict.unit, refusal.first)
    second = describe_in(verdict.unit, refusal.second)
    add(refusal_line(indent, refusal.reason, first, second))
  }
}

// The wording, which both kinds share.

fn unit_line(indent: Str, unit: Str, passes: Bool, has_items: Bool) -> Text {
  outcome = if not passes { "REFUSED" } else if has_items { "ok" } else { "ok (empty)" }
  "{indent}{unit}: {outcome}\n"
}

fn refusal_line(indent: Str, reason: Reason, first: Str, second: Str) -> Text {
  "{indent}  {reason.name}: {first} with {second}\n"
}

fn describe(item: Str, class: Str) -> Text { "{item} ({class})" }

fn describe_in(reported_unit: Str, hazard: NestedHazard) -> Text {
  described = describe(hazard.item, hazard.class)
  if hazard.unit == reported_unit { described } else { "{described} in {hazard.unit}" }
}

fn last_line(checked: Int, refused: Int) -> Text {
  "{checked.with_noun("unit", "units")} checked, {refused.with_commas()} refused\n"
}
