// Migrates a table, and then migrates the table that `resolve` returns to a finer unit.

import carryover { Case, Change, Condition, Field, Formula, Migration, Number, Rule, Ruling, Table }
import random
import ./helpers/migrations { ranked }
import ./helpers/model { all_inputs, fallback }
import ./helpers/worlds { pick, random_conditions, random_world }

const kg = Field.numbers("kg", 0, 8)
const plan = Field.categories("plan", ["free", "gold"])
const size = Field.categories("size", ["light", "heavy"])
const to_grams = Change.rescale("kg", "g", Formula { times: 1000 })

fn in_stages(table: Table, first: Change, policy: [Ruling] = []) -> Migration {
  Migration(Migration(table, [first]).resolve(policy), [to_grams])
}

test "a limit between two steps is still in doubt after another field is renamed" {
  table = Table([kg, plan], [Rule([:below("kg", 5.5)], "cheap")], "dear")
  migration = in_stages(table, :rename("plan", "tier"))
  expect migration.decide([:number("g", 5200), :category("tier", "free")])
    == :ambiguous(["cheap", "dear"])
}

test "a line that's drawn both ways is still in doubt after another field is renamed" {
  rules = [
    Rule([:below("kg", 6), :one_of("plan", ["gold"])], "free"),
    Rule([:at_most("kg", 5)], "cheap"),
  ]

  migration = in_stages(Table([kg, plan], rules, "dear"), :rename("plan", "tier"))
  expect migration.decide([:number("g", 5500), :category("tier", "gold")])
    == :ambiguous(["free", "dear"])
}

test "a line that a recode's cases draw is kept as they wrote it" {
  weigh = Change.recode(
    ["size"],
    [kg],
    [Case([:one_of("size", ["light"])], [:below("kg", 6)]), Case([], [:at_least("kg", 6)])],
  )

  table = Table([size], [Rule([:one_of("size", ["light"])], "cheap")], "dear")
  expect in_stages(table, weigh).decide([:number("g", 5500)]) == :decided("cheap")
}

// One ranking settles every stage, which makes their order irrelevant.
test "changes give the same outcomes whether a finer unit comes with them or later" (seed: u64) {
  var rng = random.new(seed), world = random_world(edit rng)
  weight = Field.numbers("kg", 0, 3)
  for edit rule in world.rules { rule.when.append(random_conditions(edit rng, [weight])) }
  table = Table(world.fields + [weight], world.rules, fallback)
  var ranking = Set.of(world.rules.map(rule => rule.outcome) + [table.otherwise]).keys()
  rng.shuffle(edit ranking)

  // The first stage keeps the weight, or puts it in another unit that has just as many values.
  factor = Number(pick(edit rng, [1, 1, 5, -5]))
  first: List<Change> = if factor == 1 {
    []
  } else {
    [:rescale("kg", "kg", Formula { times: factor, step: 5 })]
  }

  halves = Change.rescale("kg", "halves", Formula { times: 2, over: factor })
  staged = ranked(ranked(table, world.changes + first, ranking), [halves], ranking)
  direct =
    ranked(table, world.changes + [Change.rescale("kg", "halves", Formula { times: 2 })], ranking)
  for input in all_inputs(direct.fields()) { expect staged.decide(input) == direct.decide(input) }
}

// Each way to write the line between 5 and 6 kg, from below it and from above.
const lighter: List<Condition> = [:below("kg", 6), :at_most("kg", 5), :below("kg", 5.5)]
const heavier: List<Condition> = [:at_least("kg", 6), :above("kg", 5), :above("kg", 5.5)]

fn expect_as_for(rules: [Rule], staged: Migration) {
  direct = Migration(Table([kg], rules, "dear"), [to_grams])
  for grams in [5000, 5200, 5800, 6000] {
    expect staged.decide([:number("g", Number(grams))])
      == direct.decide([:number("g", Number(grams))])
  }
}

test "the lines of a recode's cases count in a later stage as a rule's would" {
  (light, heavy) = (lighter[each(0..3)], heavier[each(0..3)])
  weigh =
    Change.recode(["size"], [kg], [Case([:one_of("size", ["light"])], [light]), Case([], [heavy])])
  table = Table([size], [Rule([:one_of("size", ["light"])], "cheap")], "dear")
  expect_as_for([Rule([light], "cheap"), Rule([heavy], "dear")], in_stages(table, weigh))
}

test "a ruling's lines count in a later stage as a rule's would, even if its row implies them" {
  limits = each(lighter, heavier)
  (own, ruled) = (limits[each(0..3)], limits[each(0..3)])
  table = Table([kg, plan], [Rule([own, :one_of("plan", ["gold"])], "cheap")], "dear")
  staged = in_stages(table, :drop("plan"), [Ruling.prefer(["cheap"], when: [ruled])])
  expect_as_for([Rule([own, ruled], "cheap")], staged)
}

test "a resolved table only repeats a limit if it wouldn't otherwise draw that line both ways" {
  resolved =
    Migration(Table([kg], [Rule([:below("kg", 5.5)], "cheap")], "dear"), []).resolve([]).rules
  expect resolved == [Rule([:at_most("kg", 5), :below("kg", 6)], "cheap")]
  ranges = [Rule([:between("kg", 1, 5)], "cheap"), Rule([:between("kg", 6, 7)], "fair")]
  expect Migration(Table([kg], ranges, "dear"), []).resolve([]).rules == ranges
}
