// Migrates tables that have many rules and a simple answer, under limits on time and memory.
//
// Each call takes a second or two and a few megabytes. The limits leave room for a slow machine,
// but not for time that grows with the cube of the rules, or memory that grows with their square.

import carryover { Case, Change, Condition, Field, Formula, Migration, Number, Rule, Ruling, Table }
import random
import tasks

const count = 6_000
const limits = tasks.Limits { cpu: :total(20s), memory: 64 << 20 }

fn names(prefix: Str, size: Int) -> List<Text> { List.filled_by(size, n => "{prefix}{n}") }

fn categories(name: Str, size: Int) -> Field {
  Field { name, kind: :categories(names(name, size)) }
}

// Returns whether a table could be migrated, and then resolved with a ruling for each report.
fn is_within_limits(title: Str, table: Table, change: Change) -> Bool {
  start = Clock.monotonic()
  ambiguities = tasks.isolated(limits, () => {
    migration = Migration(table, [change])
    policy = migration.ambiguities.map(each => Ruling.assign(each.outcomes[0], when: each.when))
    _ = migration.resolve(policy)
    policy.size
  }) catch tasks.StopReport(report) {
    Console.print("{title}: FAILED, {report}")
    return false
  }

  Console.print("{title}: {ambiguities} ambiguities, {Clock.monotonic() - start}")
  true
}

fn main() -> u8 {
  var rng = random.new(1), products = names("product", count)
  rng.shuffle(edit products)
  prices = List.filled_by(count, n => Rule([:one_of("product", [products[n]])], "price{n}"))
  brackets = List.filled_by(count, n => Rule([:below("cents", Number(n * 1000 + 34))], "rate{n}"))
  pairs = List.filled_by(count, n => {
    Rule([:one_of("product", ["product{n / 2}"]), :one_of("region", ["region{n % 2}"])], "price{n}")
  })

  results = [
    is_within_limits(
      "a ruling for each bracket",
      Table([Field.numbers("cents", 0, Number(count * 1000))], brackets, "none"),
      :rescale("cents", "dollars", Formula { over: 100, rounding: :floor }),
    ),
    is_within_limits(
      "a price list without its products",
      Table([categories("product", count)], prices, "none"),
      :drop("product"),
    ),
    is_within_limits(
      "a price for each product in two regions",
      Table([categories("product", count / 2), categories("region", 2)], pairs, "none"),
      :rename("region", "zone"),
    ),
  ]

  if results.has(false) { 1 } else { 0 }
}
