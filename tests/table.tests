// A table by itself, with no migration.

import carryover { Condition, Field, Number, Rule, Table }

fn table_of(rules: [Rule]) -> Table {
  fields = [Field.numbers("kg", -2, 2, step: 0.5), Field.categories("zone", ["near", "far"])]
  Table(fields, rules, "other")
}

test "the first rule that matches decides" {
  rates = table_of([
    Rule([:one_of("zone", ["far"]), :above("kg", 1)], "freight"),
    Rule([:at_least("kg", 1)], "van"),
    Rule([:none_of("zone", ["near"])], "post"),
  ])

  expect rates.decide([:number("kg", 1.5), :category("zone", "far")]) == "freight"
  expect rates.decide([:number("kg", 1), :category("zone", "far")]) == "van"
  expect rates.decide([:number("kg", 0.5), :category("zone", "far")]) == "post"
  expect rates.decide([:number("kg", 0.5), :category("zone", "near")]) == "other"
  expect "{rates}" == """
    zone = far and kg > 1 -> freight
    kg >= 1 -> van
    zone not in (near) -> post
    otherwise -> other
    """
}

fn matches(kg: Number, condition: Condition) -> Bool {
  table_of([Rule([condition], "yes")]).decide([:number("kg", kg), :category("zone", "far")])
    == "yes"
}

test "a limit can be any number, even between steps or out of range, unless that's a slip" {
  limit: Number = each(-9_000_000_000_000, -2, -0.75, 0, 0.000001, 1.5, 2.25, 9_000_000_000_000)
  kg: Number = each(-2, -1, -0.5, 0, 0.5, 1.5, 2)
  expect matches(kg, :below("kg", limit)) == (kg < limit)
  expect matches(kg, :at_most("kg", limit)) == (kg <= limit)
  expect matches(kg, :at_least("kg", limit)) == (kg >= limit)
  expect matches(kg, :above("kg", limit)) == (kg > limit)
  if limit % 0.5 == 0 {
    expect matches(kg, :equals("kg", limit)) == (kg == limit)
  } else {
    expect matches(kg, :equals("kg", limit)) fails :between_steps("kg", _)
  }

  if limit >= -0.5 {
    expect matches(kg, :between("kg", -0.5, limit)) == (-0.5 <= kg <= limit)
  } else {
    expect matches(kg, :between("kg", -0.5, limit)) fails :backwards("kg", _, _)
  }
}

test "a condition that doesn't fit the fields is refused" {
  expect table_of([Rule([:below("lb", 1)], "x")]) fails :unknown_field("lb")
  expect table_of([Rule([:below("zone", 1)], "x")]) fails :not_numeric("zone")
  expect table_of([Rule([:none_of("kg", [])], "x")]) fails :not_categorical("kg")
  expect table_of([Rule([:none_of("zone", ["mars"])], "x")]) fails :unknown_category("zone", "mars")
}
