// A parcel service changes its order form. Ages become bands, two memberships merge, and weights go
// from pounds to kilograms. Its fee rules have to follow.

import carryover { Change, Field, Formula, Migration, Rule, Ruling, Table }

fn old_fees() -> Table {
  fields = [
    Field.numbers("age", 0, 120),
    Field.categories("member", ["none", "silver", "gold"]),
    Field.numbers("pounds", 0, 150, step: 0.1),
  ]

  rules = [
    Rule([:above("pounds", 50)], "freight"),
    Rule([:one_of("member", ["silver", "gold"])], "free"),
    Rule([:at_least("age", 65)], "reduced"),
  ]

  Table(fields, rules, otherwise: "standard")
}

const changes: List<Change> = [
  :band("age", "age_band", [("under 30", 0), ("30-59", 30), ("60+", 60)]),
  :regroup("member", "club", [("none", "no"), ("silver", "yes"), ("gold", "yes")]),
  :rescale("pounds", "kg", Formula { times: 45.359237, over: 100, step: 0.1, rounding: :half_up }),
]

fn main() {
  fees = old_fees()
  Console.print("The old table:\n{fees}\n")
  migration = Migration(fees, changes)
  Console.print("Rewritten:\n{migration}\n")

  // The service decides that a customer in doubt pays the lower fee.
  new_fees = migration.resolve([Ruling.prefer(["free", "reduced", "standard"])])
  Console.print("With the lower fee winning:\n{new_fees}\n")

  order =
    migration.convert([:number("age", 70), :category("member", "none"), :number("pounds", 12)])
  Console.print("{order.map(fact => "{fact}").join(", ")} -> {new_fees.decide(order)}")
}
