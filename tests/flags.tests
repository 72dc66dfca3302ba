// Fifty yes-or-no fields are merged into one reason, which is the first of them that's yes.

import carryover {
  Case, Change, Condition, Fact, Field, LostRule, Migration, Number, Rule, Ruling, Table, Trail,
}
import ./helpers/budgets { migrate_and_finish, usual_budget }
import ./helpers/verdicts { possible_outcomes }

const numbers = List.filled_by(50, at => at + 1)
const flags = numbers.map(n => Field.categories("f{n}", ["no", "yes"]))

fn is_set(n: Int) -> Condition { :one_of("f{n}", ["yes"]) }

fn merge() -> Change {
  reason = Field { name: "reason", kind: :categories(numbers.map(n => "f{n}") + ["none"]) }
  cases = numbers.map(n => Case([is_set(n)], [:one_of("reason", ["f{n}"])]))
  :recode(flags.map(flag => flag.name), [reason], cases + [Case([], [:one_of("reason", ["none"])])])
}

// Returns the migration, and its table with every ambiguous input sent for review.
fn merged(rules: [Rule], kept: [Field] = []) -> (Migration, Table) {
  migrate_and_finish(Table(flags + kept, rules, "accept"), [merge()], usual_budget, made => {
    made.resolve([Ruling.assign("review")])
  })
}

fn reason(name: Str) -> List<Fact> { [:category("reason", name)] }

test "a rule on the last flag is lost behind each of the others" {
  (migration, resolved) = merged([Rule([is_set(50)], "deny")])
  expect migration.rows.size == 3
  expect migration.decide(reason("f50")) == :decided("deny")
  expect migration.decide(reason("none")) == :decided("accept")
  for n in 1..=49 {
    expect migration.decide(reason("f{n}")) == :ambiguous(["deny", "accept"])
  }

  [report] = migration.ambiguities else panic("there's one")
  expect report.cause is :lost_distinction
  for witness in [report.first, report.second] {
    expect migration.convert(witness.input) == report.example
  }

  expect resolved.decide(reason("f7")) == "review"
}

test "rules in the order of the cases lose nothing" {
  (migration, _) = merged(numbers.map(n => Rule([is_set(n)], "o{n}")))
  expect migration.ambiguities.is_empty()
  expect migration.decide(reason("f17")) == :decided("o17")
  input = numbers.map(n => Fact.category("f{n}", if n is 17 | 40 { "yes" } else { "no" }))
  expect migration.convert(input) == reason("f17")
}

test "rules in the opposite order compete with each one after their own flag" {
  (migration, _) = merged(numbers.reversed().map(n => Rule([is_set(n)], "o{n}")))
  expect migration.decide(reason("f50")) == :decided("o50")
  expect possible_outcomes(migration.decide(reason("f48"))) == Set.of([48, 49, 50].map(n => "o{n}"))
  expect possible_outcomes(migration.decide(reason("f1"))) == Set.of(numbers.map(n => "o{n}"))
  expect migration.decide(reason("none")) == :decided("accept")
}

test "rules may also test a field that's kept" {
  rules = numbers.map(n => Rule([is_set(n), :at_least("age", Number(n))], "o{n}"))
  (migration, _) = merged(rules, [Field.numbers("age", 0, 120)])
  expect migration.ambiguities.is_empty()
  expect migration.decide(reason("f30") + [Fact.number("age", 30)]) == :decided("o30")
  expect migration.decide(reason("f30") + [Fact.number("age", 29)]) == :decided("accept")
}

test "preferring the first of the opposite rules overrules all the others" {
  (migration, _) = merged(numbers.reversed().map(n => Rule([is_set(n)], "o{n}")))
  short = migration.shorten([Ruling.prefer(["o50"])])
  expect short.table.rules == [Rule([:none_of("reason", ["none"])], "o50")]
  expect short.trails[0] == Trail { carries_on: [0], rests_on: [0] }
  expect short.lost == List.filled_by(49, n => LostRule { rule: n + 1, loss: :overruled })
}
