// Small tables on forty yes-or-no fields, whose simple answers mustn't take a search of them all.

import carryover { Change, Condition, Fact, Field, Formula, Number, Rule, Table }
import random { Rng }
import tasks
import ./helpers/budgets { migrate_within }
import ./helpers/model { values_of }
import ./helpers/samples { categories, random_input }
import ./helpers/verdicts { possible_outcomes }
import ./helpers/worlds { pick }

const numbers = List.filled_by(40, n => n)
const flags = numbers.map(n => Field.categories("f{n}", ["no", "yes"]))
const region = categories("r", 50)
const age = Field.numbers("age", 0, 120)
const extras = [Field.categories("p", ["p0", "p1"]), Field.categories("q", ["q0", "q1"])]

fn is_set(n: Int) -> Condition { :one_of("f{n}", ["yes"]) }

fn only(set: [Int]) -> List<Fact> {
  numbers.map(n => Fact.category("f{n}", if set.has(n) { "yes" } else { "no" }))
}

const prices =
  List.filled_by(4, n => Rule([:one_of("p", ["p{n / 2}"]), :one_of("q", ["q{n % 2}"])], "price{n}"))

test "forty refusals migrate at once, before prices that leave nothing for otherwise" {
  refusals = numbers.map(n => Rule([is_set(n), :one_of("r", ["r{n}"])], "deny"))
  migration = migrate_within(Table(flags + [region] + extras, refusals + prices, "none"), [])
  expect migration.rows.size == 44 and migration.ambiguities.is_empty()
  input = only([39]) + [Fact.category("p", "p1"), Fact.category("q", "q0")]
  expect migration.decide(input + [Fact.category("r", "r39")]) == :decided("deny")
  expect migration.decide(input + [Fact.category("r", "r0")]) == :decided("price2")
}

// What a refusal tests, beside a flag of its own.
type Partner = a_region | a_flag | an_age

fn random_refusal(edit rng: Rng, n: Int, partner: Partner) -> Rule {
  own = Condition.one_of("f{n}", [if rng.below(8) > 0 { "yes" } else { "no" }])
  other: Condition = match partner {
    :a_region => :one_of("r", ["r{n}"])
    :a_flag => :one_of("f{rng.below(40)}", [if rng.below(2) > 0 { "yes" } else { "no" }])
    :an_age => :between("age", Number(n * 2), Number(n * 2 + rng.below(9)))
  }

  Rule([own, other], "deny")
}

// Prices that between them take every input. They may test the fields that the refusals do.
fn random_prices(edit rng: Rng) -> List<Rule> {
  parts: List<List<Condition>> = match rng.below(3) {
    0 => [[]]
    1 => List.filled_by(10, n => [Condition.one_of("r", List.filled_by(5, at => "r{n + at * 10}"))])
    else => [[:below("age", 30)], [:at_least("age", 30)]]
  }

  parts.flat_map(part => prices.map(price => Rule(part + price.when, price.outcome)))
}

test "refusals before prices migrate at once, whatever they test and in any order" (seed: u64) {
  var rng = random.new(seed), fields = flags + [region, age] + extras
  if rng.below(2) == 0 { rng.shuffle(edit fields) }
  partner = pick(edit rng, Partner.all)
  var rules = numbers.map(n => random_refusal(edit rng, n, partner))
  if rng.below(2) == 0 { rng.shuffle(edit rules) }
  rules.append(random_prices(edit rng))

  table = Table(fields, rules, "none")
  migration = migrate_within(table, [], tasks.Limits { cpu: :total(1s) })
  expect migration.ambiguities.is_empty() and migration.rows.all(row => row.origin is not none)
  for _ in 0..10 {
    input = random_input(edit rng, fields, odds: 40)
    expect migration.decide(input) == :decided(table.decide(input))
  }
}

const bands = Change.band("age", "band", [("child", 0), ("adult", 18), ("senior", 65)])

test "rules with one outcome migrate at once if each tests a flag and an age that's banded" {
  rules = numbers.map(n => Rule([is_set(n), :at_least("age", Number(64 - n))], "refer"))
  migration = migrate_within(Table(flags + [age], rules, "none"), [bands])
  expect migration.rows.size == 81
  for set in numbers.map(n => List.filled(1, n)) + [numbers] {
    expect migration.decide(only(set) + [Fact.category("band", "child")]) == :decided("none")
    expect migration.decide(only(set) + [Fact.category("band", "adult")])
      == :ambiguous(["refer", "none"])
    expect migration.decide(only(set) + [Fact.category("band", "senior")]) == :decided("refer")
  }

  for band in ["child", "adult", "senior"] {
    expect migration.decide(only([]) + [Fact.category("band", band)]) == :decided("none")
  }
}

test "rules with one outcome migrate at once if each tests a flag that unknown is merged into" {
  fields = numbers.map(n => Field.categories("f{n}", ["no", "yes", "unknown"]))
  merges = numbers.map(n => Change.regroup("f{n}", "f{n}", [("unknown", "yes")]))
  rules = numbers.map(n => Rule([is_set(n)], "refer"))
  migration = migrate_within(Table(fields, rules, "none"), merges)
  expect migration.rows.size == 41
  for set in numbers.map(n => List.filled(1, n)) + [numbers] {
    expect migration.decide(only(set)) == :ambiguous(["refer", "none"])
  }

  expect migration.decide(only([])) == :decided("none")
}

// Returns a field, a change that loses some of it, and a condition on it for each flag.
fn random_loss(edit rng: Rng) -> (Field, Change, List<Condition>) {
  if rng.below(3) == 0 {
    halves = Change.regroup("r", "r", List.filled_by(50, n => ("r{n}", "half{n % 2}")))
    count = pick(edit rng, [40, 50])  // With 40, the flags together take every region.
    field = categories("r", count)
    change = if count == 50 and rng.below(2) == 0 { halves } else { Change.drop("r") }
    return (field, change, numbers.map(n => Condition.one_of("r", ["r{n}"])))
  }

  rounded = Change.rescale("age", "age", Formula { over: 50, rounding: :floor })
  var limits = numbers.map(_ => Number(10 + rng.below(60)))
  if rng.below(2) == 0 { limits.sort_by(limit => -limit) }
  is_upper = rng.below(2) == 0
  conditions = limits.map(limit => {
    if is_upper { Condition.below("age", 80 - limit) } else { Condition.at_least("age", limit) }
  })

  (age, pick(edit rng, [bands, rounded, Change.drop("age")]), conditions)
}

test "rules with one outcome get the right verdicts at once, whatever is lost" (seed: u64) {
  var rng = random.new(seed)
  (field, change, conditions) = random_loss(edit rng)
  var rules = numbers.map(n => Rule([is_set(n), conditions[n]], "refer"))

  // Rules that hide another outcome need a row for each two of them, so there are fewer of those.
  if rng.below(2) == 0 {
    rules = rules[..24] + [Rule([pick(edit rng, conditions)], "other")]
  }

  table = Table(flags + [field], rules, "none")
  migration = migrate_within(table, [change], tasks.Limits { cpu: :total(2s) })
  for odds in [1, 2, 10, 40] {
    kept = only(numbers.filter(_ => rng.below(odds) == 0))
    var behind = Map<List<Fact>, Set<Text>>()
    for lost in values_of(field) {
      input = kept + [lost]
      behind.get_or_insert(migration.convert(input), Set()).add(table.decide(input))
    }

    for input, outcomes in behind {
      expect possible_outcomes(migration.decide(input)) == outcomes
    }
  }
}
