// The owner's cases of short tables and their trails.

import carryover {
  Change, Condition, Field, Formula, Migration, Number, Rule, Ruling, Shortened, Table, Verdict,
}

const kg = Field.numbers("kg", 0, 30)
const to_grams = Change.rescale("kg", "g", Formula { times: 1000 })

fn tidied(table: Table) -> Shortened { Migration(table, []).shorten([]) }

fn verdict_in_grams(table: Table, grams: Number) -> Verdict {
  Migration(table, [to_grams]).decide([:number("g", grams)])
}

fn small_or_large(large: [Condition]) -> Table {
  tidied(Table([kg], [Rule([:at_most("kg", 5)], "S"), Rule(large, "L")], "L")).table
}

test "a line stays in doubt when the rule that put it in doubt is deleted" {
  short = small_or_large([:between("kg", 6, 10)])
  expect short.rules == [Rule([:at_most("kg", 5), :below("kg", 6)], "S")]
  expect verdict_in_grams(short, 5000) == :decided("S")
  expect verdict_in_grams(short, 5500) == :ambiguous(["S", "L"])
  expect verdict_in_grams(short, 6000) == :decided("L")
}

test "a line that's only drawn one way isn't repeated" {
  short = small_or_large([:above("kg", 5), :at_most("kg", 10)])
  expect short.rules == [Rule([:at_most("kg", 5)], "S")]
  expect verdict_in_grams(short, 5500) == :decided("L")
}
