// Holds the short tables of many small worlds to the owner's rules, by trying every input.

import carryover { Change, Condition, Field, Formula, Migration, Rule, Ruling, Table }
import random { Rng }
import ./helpers/migrations { migrate, random_job, ranked }
import ./helpers/model { World, all_inputs, fallback, meets, number_in, values_of }
import ./helpers/verdicts { possible_outcomes }
import ./helpers/worlds {
  pick, random_change, random_conditions, random_formula, random_policy, random_world,
}

fn outcomes(fields: [Field], rules: [Rule]) -> List<Text> {
  world = World { fields: copy fields, rules: copy rules, changes: [] }
  all_inputs(fields).map(input => world.outcome(input))
}

// The possible outcomes of every input, in a later migration.
fn verdicts(table: Table, changes: [Change]) -> List<Set<Text>> {
  migration = Migration(table, changes)
  all_inputs(migration.fields()).map(input => possible_outcomes(migration.decide(input)))
}

// Each of these puts a new value between every two of one field's numbers.
fn finer_units(fields: [Field]) -> List<Change> {
  fields.filter_map(field => {
    :numbers(_, _, step) = field.kind else return none
    Change.rescale(field.name, field.name, Formula { times: 2, step })
  })
}

fn without<T: Copy + Owned>(items: [T], at: Size) -> List<T> { items[..at] + items[at + 1..] }

fn has_needless_rule(table: Table) -> Bool {
  expected = outcomes(table.fields(), table.rules)
  any at in 0..table.rules.size {
    outcomes(table.fields(), without(table.rules, at)) == expected
  }
}

// Returns the narrowest conditions that are met wherever either rule's are.
fn joined(fields: [Field], a: Rule, b: Rule) -> List<Condition> {
  fields.map(field => {
    (name, all) = (field.name[..], values_of(field))
    values = all.filter(fact => [a, b].any(rule => {
      meets([fact], rule.when.filter(condition => condition.field() == name))
    }))

    if field.kind is :categories(categories) {
      Condition.one_of(name, categories.filter(each => values.has(:category(name, each))))
    } else {
      Condition.between(name, number_in(values, name), number_in(values.reversed(), name))
    }
  })
}

fn has_rules_to_join(table: Table) -> Bool {
  expected = outcomes(table.fields(), table.rules)
  for place, rule in table.rules {
    for at, other in table.rules {
      if at == place or other.outcome != rule.outcome { continue }
      var rules = copy table.rules
      rules[place].when = joined(table.fields(), rule, other)
      if outcomes(table.fields(), without(rules, at)) == expected { return true }
    }
  }

  false
}

fn has_needless_condition(table: Table) -> Bool {
  (expected, changes) = (outcomes(table.fields(), table.rules), finer_units(table.fields()))
  for place, rule in table.rules {
    for at in 0..rule.when.size {
      var rules = copy table.rules
      rules[place].when = without(rule.when, at)
      if outcomes(table.fields(), rules) == expected
          and verdicts(Table(table.fields(), rules, fallback), changes)
            == verdicts(table, changes) {
        return true
      }
    }
  }

  false
}

test "the short table has the resolved one's outcomes, and no more rules" (seed: u64) {
  job = random_job(seed)
  (resolved, short) = (job.migration.resolve(job.policy), job.migration.shorten(job.policy).table)
  expect short.fields() == resolved.fields() and short.otherwise == resolved.otherwise
  expect short.rules.size <= resolved.rules.size
  expected = outcomes(resolved.fields(), resolved.rules)
  expect outcomes(short.fields(), short.rules) == expected
  expect all_inputs(short.fields()).map(input => short.decide(input)) == expected
}

test "a finer unit gives the same verdicts from either table" (seed: u64) {
  job = random_job(seed)
  (resolved, short) = (job.migration.resolve(job.policy), job.migration.shorten(job.policy).table)
  changes = finer_units(resolved.fields())
  expect verdicts(short, changes) == verdicts(resolved, changes)
}

test "a later change of any kind gives the same verdicts from either table" (seed: u64) {
  var rng = random.new(seed)
  job = random_job(seed)
  (resolved, short) = (job.migration.resolve(job.policy), job.migration.shorten(job.policy).table)
  if resolved.fields().is_empty() { return }
  changed = pick(edit rng, resolved.fields())
  others = resolved.fields().filter(field => field != changed)
  changes = finer_units(others) + [random_change(edit rng, changed, "later")]
  expect verdicts(short, changes) == verdicts(resolved, changes)
}

// Changes two tables alike in three stages, which mostly rescale. The second may be shortened
// again.
fn expect_alike_in_stages(edit rng: Rng, take resolved: Table, take short: Table) {
  var (a, b) = (resolved, short)
  var ranking = Set.of(a.rules.map(rule => rule.outcome) + [a.otherwise]).keys()
  for _ in 0..3 {
    if a.fields().is_empty() or all_inputs(a.fields()).size > 200 { return }
    field = pick(edit rng, a.fields())
    change = if field.kind is :numbers(_, _, _) and rng.below(5) > 0 {
      Change.rescale(field.name, field.name, random_formula(edit rng))
    } else {
      random_change(edit rng, field, field.name)
    }

    rng.shuffle(edit ranking)
    a = ranked(a, [change], ranking)
    b = ranked(b, [change], ranking)
    if rng.below(2) == 0 { b = Migration(b, []).shorten([]).table }
    expect verdicts(b, finer_units(b.fields())) == verdicts(a, finer_units(a.fields()))
  }
}

test "either table gives the same verdicts, however many migrations follow" (seed: u64) {
  var rng = random.new(seed)
  job = random_job(seed)
  (resolved, short) = (job.migration.resolve(job.policy), job.migration.shorten(job.policy).table)
  expect_alike_in_stages(edit rng, resolved, short)
}

test "so it does if many limits are crowded on one number" (seed: u64) {
  var rng = random.new(seed)
  fields = [Field.numbers("x", -6, 6), Field.categories("kind", ["a", "b"])]
  for _ in 0..5 {
    rules = List.filled_by(
      2 + rng.below(6),
      _ => Rule(random_conditions(edit rng, fields), ["p", "q", fallback][rng.below(3)]),
    )
    first = Migration(Table(fields, rules, fallback), [])
    expect_alike_in_stages(edit rng, first.resolve([]), first.shorten([]).table)
  }
}

test "deleting any rule would change an outcome" (seed: u64) {
  job = random_job(seed)
  expect not has_needless_rule(job.migration.shorten(job.policy).table)
}

test "joining any two rules, at the place of either, would change an outcome" (seed: u64) {
  job = random_job(seed)
  expect not has_rules_to_join(job.migration.shorten(job.policy).table)
}

test "deleting any condition would change an outcome, now or in a finer unit" (seed: u64) {
  job = random_job(seed)
  expect not has_needless_condition(job.migration.shorten(job.policy).table)
}

test "a resolved table that has nothing needless is the answer, unchanged" (seed: u64) {
  job = random_job(seed)

  // A table that has been shortened once is likelier to resolve to such a table.
  again = Migration(job.migration.shorten(job.policy).table, [])
  for (migration, policy) in [(job.migration, job.policy), (again, List<Ruling>())] {
    resolved = migration.resolve(policy)
    is_needless =
      has_needless_rule(resolved) or has_rules_to_join(resolved) or has_needless_condition(resolved)
    expect (migration.shorten(policy).table.rules == resolved.rules) == not is_needless
  }
}

test "shortening refuses just what resolving does, with the same failure" (seed: u64) {
  var rng = random.new(seed)
  world = random_world(edit rng)
  migration = migrate(world)
  policy = random_policy(edit rng, world, migration.fields())
  _ = migration.resolve(policy) catch refusal {
    expect migration.shorten(policy) fails same and same == refusal
    return
  }

  _ = migration.shorten(policy)
}
