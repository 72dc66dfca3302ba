// The table that `shorten` gives has the same outcomes as the resolved one, and nothing needless.

import carryover {
  Change, Condition, Field, Formula, LostRule, Migration, Number, Rule, Ruling, Shortened, Table,
  Verdict,
}
import random
import ./helpers/migrations { migrate, random_job }
import ./helpers/model { World, all_inputs, fallback, meets, number_in, values_of }
import ./helpers/short_tables { fares, finer_units, trail, trail_of, verdicts }
import ./helpers/worlds { random_policy, random_world }

const kg = Field.numbers("kg", 0, 30)
const to_grams = Change.rescale("kg", "g", Formula { times: 1000 })

fn tidied(table: Table) -> Shortened { Migration(table, []).shorten([]) }

fn verdict_in_grams(table: Table, grams: Number) -> Verdict {
  Migration(table, [to_grams]).decide([:number("g", grams)])
}

fn small_or_large(large: [Condition]) -> Table {
  tidied(Table([kg], [Rule([:at_most("kg", 5)], "S"), Rule(large, "L")], "L")).table
}

test "a line stays in doubt when the rule that put it in doubt is deleted" {
  short = small_or_large([:between("kg", 6, 10)])
  expect short.rules == [Rule([:at_most("kg", 5), :below("kg", 6)], "S")]
  expect verdict_in_grams(short, 5000) == :decided("S")
  expect verdict_in_grams(short, 5500) == :ambiguous(["S", "L"])
  expect verdict_in_grams(short, 6000) == :decided("L")
}

test "a short table doesn't repeat a line that's only drawn one way" {
  short = small_or_large([:above("kg", 5), :at_most("kg", 10)])
  expect short.rules == [Rule([:at_most("kg", 5)], "S")]
  expect verdict_in_grams(short, 5500) == :decided("L")
}

fn parcels() -> Table {
  rules = [
    Rule([:one_of("zone", ["uk"]), :at_most("kg", 5)], "S"),
    Rule([:one_of("zone", ["eu"]), :at_least("kg", 0), :at_most("kg", 5)], "S"),
    Rule([:one_of("zone", ["uk"]), :at_most("kg", 3)], "M"),
    Rule([:above("kg", 20)], "L"),
  ]

  Table([kg, Field.categories("zone", ["uk", "eu", "us"])], rules, "L")
}

test "a table is tidied with no changes and no policy, and then stays as it is" {
  short = tidied(parcels())
  expect short.table.rules == [Rule([:at_most("kg", 5), :one_of("zone", ["uk", "eu"])], "S")]
  expect short.trails == [trail([0, 1]), trail([3, none])]
  expect short.lost == [LostRule { rule: 2, loss: :never_used }]
  expect tidied(short.table).table.rules == short.table.rules
}

test "two rules that cover everything become one with no conditions" {
  table = Table([kg], [Rule([:at_most("kg", 5)], "X"), Rule([:at_least("kg", 6)], "X")], "Y")
  short = Migration(table, [to_grams]).shorten([])
  expect short.table.rules == [Rule([], "X")] and short.table.otherwise == "Y"
  expect short.trails == [trail([0, 1]), trail([])]
  expect short.lost == [LostRule { rule: none, loss: :never_used }]
}

test "rules are joined at the later one's place, if a rule between them is in the way" {
  rules = [
    Rule([:at_most("kg", 5)], "S"),
    Rule([:between("kg", 6, 10)], "M"),
    Rule([:between("kg", 11, 15)], "S"),
  ]

  expect "{tidied(Table([kg], rules, "L")).table}" == """
    6 <= kg <= 10 and kg > 5 and kg < 11 -> M
    kg <= 15 -> S
    otherwise -> L
    """
}

test "a rule is deleted if deleting other rules' conditions leaves it nothing" {
  rules = [
    Rule([:above("kg", 2), :at_most("kg", 5)], "S"),
    Rule([:at_least("kg", 5)], "M"),
    Rule([], "S"),
  ]

  expect tidied(Table([kg], rules, "L")).table.rules.map(rule => rule.outcome) == ["S", "M"]
}

test "one of the conditions that put a line in doubt is kept, though no outcome needs it" {
  rules = [
    Rule([:at_most("kg", 5)], "S"),
    Rule([:at_least("kg", 6), :one_of("zone", ["uk"])], "M"),
    Rule([:at_least("kg", 6), :one_of("zone", ["eu"])], "L"),
  ]

  expect "{tidied(Table(parcels().fields(), rules, "XL")).table}" == """
    kg <= 5 -> S
    zone = uk -> M
    kg >= 6 and zone = eu -> L
    otherwise -> XL
    """
}

test "a short table forgets a line if no outcome changes across it" {
  rules = [
    Rule([:above("kg", 4), :at_most("kg", 5)], "L"),
    Rule([:above("kg", 1), :below("kg", 6)], "S"),
  ]

  expect tidied(Table([kg], rules, "L")).table.rules
    == [Rule([:above("kg", 4)], "L"), Rule([:above("kg", 1)], "S")]
}

fn underwriting() -> Migration {
  jobs = ["employed", "self_employed", "contractor", "retired", "student", "none"]
  fields = [
    Field.numbers("age", 18, 99),
    Field.categories("job", jobs),
    Field.numbers("income", 0, 1_000_000),
    Field.numbers("score", 300, 850),
  ]

  rules = [
    Rule([:below("score", 580)], "deny"),
    Rule([:below("age", 21), :one_of("job", ["student", "none"])], "deny"),
    Rule([:one_of("job", ["contractor"]), :below("income", 40_000)], "refer"),
    Rule([:at_least("age", 75)], "refer"),
    Rule([:at_least("score", 720), :at_least("income", 55_500)], "prime"),
    Rule([:at_least("income", 25_000)], "standard"),
  ]

  Migration(Table(fields, rules, "deny"), [
    :band("age", "age", [("young", 18), ("middle", 25), ("senior", 65)]),
    :regroup("job", "job", [("self_employed", "independent"), ("contractor", "independent")]),
    :rescale("income", "thousands", Formula { over: 1000, rounding: :floor }),
  ])
}

const strictest = Ruling.prefer(["deny", "refer", "standard", "prime"])

test "six underwriting rules resolve to 16, and shorten to six" {
  expect underwriting().resolve([strictest]).rules.size == 16
  short = underwriting().shorten([strictest])
  expect short.table.rules.size <= 6
  expect trail_of(short, "prime") == trail([4]) and trail_of(short, "standard") == trail([5], [0])
  expect short.lost.is_empty() and short.idle.is_empty()
}

test "shortening refuses a policy that's incomplete or misspelled" {
  expect fares().shorten([]) fails :unresolved(0, "group = teen")
  expect fares().shorten([Ruling.prefer(["hlaf"])]) fails :unknown_outcome("hlaf")
}

fn outcomes(fields: [Field], rules: [Rule]) -> List<Text> {
  world = World { fields: copy fields, rules: copy rules, changes: [] }
  all_inputs(fields).map(input => world.outcome(input))
}

fn without<T: Copy + Owned>(items: [T], at: Size) -> List<T> { items[..at] + items[at + 1..] }

fn has_needless_rule(table: Table) -> Bool {
  expected = outcomes(table.fields(), table.rules)
  any at in 0..table.rules.size {
    outcomes(table.fields(), without(table.rules, at)) == expected
  }
}

// Returns the narrowest conditions that are met wherever either rule's are.
fn joined(fields: [Field], a: Rule, b: Rule) -> List<Condition> {
  fields.map(field => {
    (name, all) = (field.name[..], values_of(field))
    values = all.filter(fact => [a, b].any(rule => {
      meets([fact], rule.when.filter(condition => condition.field() == name))
    }))

    if field.kind is :categories(categories) {
      Condition.one_of(name, categories.filter(each => values.has(:category(name, each))))
    } else {
      Condition.between(name, number_in(values, name), number_in(values.reversed(), name))
    }
  })
}

fn has_rules_to_join(table: Table) -> Bool {
  expected = outcomes(table.fields(), table.rules)
  for place, rule in table.rules {
    for at, other in table.rules {
      if at == place or other.outcome != rule.outcome { continue }
      var rules = copy table.rules
      rules[place].when = joined(table.fields(), rule, other)
      if outcomes(table.fields(), without(rules, at)) == expected { return true }
    }
  }

  false
}

fn has_needless_condition(table: Table) -> Bool {
  (expected, changes) = (outcomes(table.fields(), table.rules), finer_units(table.fields()))
  for place, rule in table.rules {
    for at in 0..rule.when.size {
      var rules = copy table.rules
      rules[place].when = without(rule.when, at)
      if outcomes(table.fields(), rules) == expected
          and verdicts(Table(table.fields(), rules, fallback), changes)
            == verdicts(table, changes) {
        return true
      }
    }
  }

  false
}

test "the short table has the resolved one's outcomes, and no more rules" (seed: u64) {
  job = random_job(seed)
  (resolved, short) = (job.migration.resolve(job.policy), job.migration.shorten(job.policy).table)
  expect short.fields() == resolved.fields() and short.otherwise == resolved.otherwise
  expect short.rules.size <= resolved.rules.size
  expected = outcomes(resolved.fields(), resolved.rules)
  expect outcomes(short.fields(), short.rules) == expected
  expect all_inputs(short.fields()).map(input => short.decide(input)) == expected
}

test "deleting any rule of a short table would change an outcome" (seed: u64) {
  job = random_job(seed)
  expect not has_needless_rule(job.migration.shorten(job.policy).table)
}

test "joining any two short rules, at the place of either, would change an outcome" (seed: u64) {
  job = random_job(seed)
  expect not has_rules_to_join(job.migration.shorten(job.policy).table)
}

test "deleting a short table's condition would change an outcome, now or in a finer unit" (
  seed: u64,
) {
  job = random_job(seed)
  expect not has_needless_condition(job.migration.shorten(job.policy).table)
}

test "shortening leaves a resolved table alone if it has nothing needless" (seed: u64) {
  job = random_job(seed)

  // A table that has been shortened once is likelier to resolve to such a table.
  again = Migration(job.migration.shorten(job.policy).table, [])
  for (migration, policy) in [(job.migration, job.policy), (again, List<Ruling>())] {
    resolved = migration.resolve(policy)
    is_needless =
      has_needless_rule(resolved) or has_rules_to_join(resolved) or has_needless_condition(resolved)
    expect (migration.shorten(policy).table.rules == resolved.rules) == not is_needless
  }
}

test "shortening refuses just what resolving does, with the same failure" (seed: u64) {
  var rng = random.new(seed)
  world = random_world(edit rng)
  migration = migrate(world)
  policy = random_policy(edit rng, world, migration.fields())
  _ = migration.resolve(policy) catch refusal {
    expect migration.shorten(policy) fails same and same == refusal
    return
  }

  _ = migration.shorten(policy)
}
