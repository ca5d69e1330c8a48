// Builds a table and a load in code, and prints what may not travel together.
import segregation { Item, Load, Table }

fn main() {
  var rules = Table.new()
  rules.add("flammable", "toxic", :allowed)
  rules.add("flammable", "oxidizer", :forbidden)

  var load = Load.new()
  load.add("Pallet 1", Item { name: "paint", primary: "flammable" })
  load.add("Pallet 1", Item { name: "etchant", primary: "toxic", subsidiary: ["oxidizer"] })

  for verdict in segregation.check(rules, load) {
    Console.print("{verdict.unit} passes: {verdict.passes()}")
    for refusal in verdict.refusals {
      Console.print("{refusal.first.item} with {refusal.second.item}: {refusal.reason.name}")
    }
  }
}
