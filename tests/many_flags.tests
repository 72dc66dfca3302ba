// Small tables on forty yes-or-no fields, whose simple answers mustn't take a search of them all.

import carryover { Change, Condition, Fact, Field, Migration, Rule, Table }
import tasks

const numbers = List.filled_by(40, n => n)
const flags = numbers.map(n => Field.categories("f{n}", ["no", "yes"]))
const region = Field { name: "r", kind: :categories(List.filled_by(50, n => "r{n}")) }
const extras = [Field.categories("p", ["p0", "p1"]), Field.categories("q", ["q0", "q1"])]

fn is_set(n: Int) -> Condition { :one_of("f{n}", ["yes"]) }

fn only(set: [Int]) -> List<Fact> {
  numbers.map(n => Fact.category("f{n}", if set.has(n) { "yes" } else { "no" }))
}

// The limit is the owner's.
fn migrated(fields: [Field], rules: [Rule], changes: [Change]) -> Migration {
  tasks.isolated(
    tasks.Limits { cpu: :total(10s) },
    () => Migration(Table(fields, rules, "none"), changes),
  )
}

const prices =
  List.filled_by(4, n => Rule([:one_of("p", ["p{n / 2}"]), :one_of("q", ["q{n % 2}"])], "price{n}"))

test "refusals may come before prices that leave nothing for otherwise" {
  refusals = numbers.map(n => Rule([is_set(n), :one_of("r", ["r{n}"])], "deny"))
  migration = migrated(flags + [region] + extras, refusals + prices, [])
  expect migration.rows.size == 44 and migration.ambiguities.is_empty()
  input = only([39]) + [Fact.category("p", "p1"), Fact.category("q", "q0")]
  expect migration.decide(input + [Fact.category("r", "r39")]) == :decided("deny")
  expect migration.decide(input + [Fact.category("r", "r0")]) == :decided("price2")
}
