// Migrates a table, and then migrates the table that `resolve` returns to a finer unit.

import carryover { Case, Change, Field, Formula, Migration, Rule, Table }

const kg = Field.numbers("kg", 0, 8)
const plan = Field.categories("plan", ["free", "gold"])
const size = Field.categories("size", ["light", "heavy"])
const to_grams = Change.rescale("kg", "g", Formula { times: 1000 })

fn in_stages(table: Table, first: Change) -> Migration {
  Migration(Migration(table, [first]).resolve([]), [to_grams])
}

test "a limit between two steps is still in doubt after another field is renamed" {
  table = Table([kg, plan], [Rule([:below("kg", 5.5)], "cheap")], "dear")
  migration = in_stages(table, :rename("plan", "tier"))
  expect migration.decide([:number("g", 5200), :category("tier", "free")])
    == :ambiguous(["cheap", "dear"])
}

test "a line that's drawn both ways is still in doubt after another field is renamed" {
  rules = [
    Rule([:below("kg", 6), :one_of("plan", ["gold"])], "free"),
    Rule([:at_most("kg", 5)], "cheap"),
  ]

  migration = in_stages(Table([kg, plan], rules, "dear"), :rename("plan", "tier"))
  expect migration.decide([:number("g", 5500), :category("tier", "gold")])
    == :ambiguous(["free", "dear"])
}

test "a line that a recode's cases draw is kept as they wrote it" {
  weigh = Change.recode(
    ["size"],
    [kg],
    [Case([:one_of("size", ["light"])], [:below("kg", 6)]), Case([], [:at_least("kg", 6)])],
  )

  table = Table([size], [Rule([:one_of("size", ["light"])], "cheap")], "dear")
  expect in_stages(table, weigh).decide([:number("g", 5500)]) == :decided("cheap")
}
