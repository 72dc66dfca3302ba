// Recodes that merge dozens of fields, whose old inputs are too many to list.

import carryover {
  Case, Change, Condition, Fact, Field, LostRule, Migration, Number, Rule, Ruling, Table, Trail,
}
import random
import tasks
import ./helpers/budgets { migrate_and_finish, migrate_within, usual_budget }
import ./helpers/migrations { table_of }
import ./helpers/model { World, all_inputs, key_of, meets }
import ./helpers/verdicts { possible_outcomes }
import ./helpers/worlds { random_merge, widened, with_repeats }

const numbers = List.filled_by(50, at => at + 1)
const flags = numbers.map(n => Field.categories("f{n}", ["no", "yes"]))

fn is_set(n: Int) -> Condition { :one_of("f{n}", ["yes"]) }

// Merges the fifty flags into one reason, which is the first of them that's yes.
fn merge() -> Change {
  reason = Field { name: "reason", kind: :categories(numbers.map(n => "f{n}") + ["none"]) }
  cases = numbers.map(n => Case([is_set(n)], [:one_of("reason", ["f{n}"])]))
  :recode(flags.map(flag => flag.name), [reason], cases + [Case([], [:one_of("reason", ["none"])])])
}

// Returns the migration, and its table with every ambiguous input sent for review.
fn merged(rules: [Rule], kept: [Field] = []) -> (Migration, Table) {
  migrate_and_finish(Table(flags + kept, rules, "accept"), [merge()], usual_budget, made => {
    made.resolve([Ruling.assign("review")])
  })
}

fn reason(name: Str) -> List<Fact> { [:category("reason", name)] }

test "a rule on the last of fifty merged flags is lost behind each of the others" {
  (migration, resolved) = merged([Rule([is_set(50)], "deny")])
  expect migration.rows.size == 3
  expect migration.decide(reason("f50")) == :decided("deny")
  expect migration.decide(reason("none")) == :decided("accept")
  for n in 1..=49 {
    expect migration.decide(reason("f{n}")) == :ambiguous(["deny", "accept"])
  }

  [report] = migration.ambiguities else panic("there's one")
  expect report.cause is :lost_distinction
  for witness in [report.first, report.second] {
    expect migration.convert(witness.input) == report.example
  }

  expect resolved.decide(reason("f7")) == "review"
}

test "rules on merged flags lose nothing if they're in the order of the cases" {
  (migration, _) = merged(numbers.map(n => Rule([is_set(n)], "o{n}")))
  expect migration.ambiguities.is_empty()
  expect migration.decide(reason("f17")) == :decided("o17")
  input = numbers.map(n => Fact.category("f{n}", if n is 17 | 40 { "yes" } else { "no" }))
  expect migration.convert(input) == reason("f17")
}

test "rules in the opposite order to a merge's cases compete with each on a later flag" {
  (migration, _) = merged(numbers.reversed().map(n => Rule([is_set(n)], "o{n}")))
  expect migration.decide(reason("f50")) == :decided("o50")
  expect possible_outcomes(migration.decide(reason("f48"))) == Set.of([48, 49, 50].map(n => "o{n}"))
  expect possible_outcomes(migration.decide(reason("f1"))) == Set.of(numbers.map(n => "o{n}"))
  expect migration.decide(reason("none")) == :decided("accept")
}

test "rules on merged flags may also test a field that's kept" {
  rules = numbers.map(n => Rule([is_set(n), :at_least("age", Number(n))], "o{n}"))
  (migration, _) = merged(rules, [Field.numbers("age", 0, 120)])
  expect migration.ambiguities.is_empty()
  expect migration.decide(reason("f30") + [Fact.number("age", 30)]) == :decided("o30")
  expect migration.decide(reason("f30") + [Fact.number("age", 29)]) == :decided("accept")
}

test "preferring the rule on the last merged flag overrules those on all the others" {
  (migration, _) = merged(numbers.reversed().map(n => Rule([is_set(n)], "o{n}")))
  short = migration.shorten([Ruling.prefer(["o50"])])
  expect short.table.rules == [Rule([:none_of("reason", ["none"])], "o50")]
  expect short.trails[0] == Trail { carries_on: [0], rests_on: [0] }
  expect short.lost == List.filled_by(49, n => LostRule { rule: n + 1, loss: :overruled })
}

// Gives each recode of a small world dozens more flags to merge. Their cases come after one for
// anything, so the model's answers for the small world still hold.
fn migrate_widened(world: World) -> Migration {
  wide = widened(world)
  migrate_within(table_of(wide), wide.changes, tasks.Limits { memory: 100 << 20 })
}

test "a wide merge gives each new input just the outcomes of the old ones behind it" (seed: u64) {
  var rng = random.new(seed), used = Set<Size>()
  var world = random_merge(edit rng)
  if each(false, true) { world = with_repeats(edit rng, world) }
  migration = migrate_widened(world)
  sources = world.sources_by_key()
  for input in all_inputs(migration.fields()) {
    behind = sources[key_of(input)]
    expect possible_outcomes(migration.decide(input))
      == Set.of(behind.map(source => world.outcome(source)))

    at = try migration.rows.find_where(row => meets(input, row.when))
    expect migration.rows[at].origin
      == world.rules.find_where(rule => behind.any(each => meets(each, rule.when)))
    used.add(at)
  }

  expect used.size == migration.rows.size
}

test "a wide merge's reports show old inputs that disagree, and become the example" (seed: u64) {
  var rng = random.new(seed)
  world = random_merge(edit rng)
  migration = migrate_widened(world)
  converted = world.outcomes_by_key()
  sources = world.sources_by_key()
  for report in migration.ambiguities {
    expect migration.rows.find_where(row => meets(report.example, row.when)) == report.row
    expect (report.cause is :no_precedent) == not converted.has(key_of(report.example))
    expect report.cause is not :cut_down or world.has_mark()
    expect report.first.outcome != report.second.outcome
    for witness in [report.first, report.second] {
      own = witness.input.filter(fact => world.fields.any(field => field.name == fact.field()))
      expect witness.outcome == world.outcome(own) and report.outcomes.has(witness.outcome)
      expect sources[key_of(report.example)].map(key_of).has(key_of(own))
      if report.cause is :lost_distinction {
        expect migration.convert(witness.input, report.example) == report.example
      }
    }
  }
}
