// Puts two pallets in a container, and prints what may not travel together, and where it is.
import segregation { Item, Load, Table, Unit, Units }

fn main() {
  var rules = Table.new()
  rules.add("flammable", "oxidizer", :forbidden)

  units = Units.of([
    Unit { name: "C1" },
    Unit { name: "P1", inside: "C1" },
    Unit { name: "P2", inside: "C1" },
  ])

  var load = Load.new()
  load.add("P1", Item { name: "fuel", primary: "flammable" })
  load.add("P2", Item { name: "bleach", primary: "oxidizer" })

  for verdict in segregation.check_nested(rules, units, load) {
    Console.print("{verdict.unit} passes: {verdict.passes()}")
    for refusal in verdict.refusals {
      (first, second) = (refusal.first, refusal.second)
      Console.print("{first.item} in {first.unit} with {second.item} in {second.unit}")
    }
  }
}
