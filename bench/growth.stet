// Migrates tables that have many rules and a simple answer, under limits on time and memory.
//
// Each job takes a few seconds and some tens of megabytes. The limits leave room for several times
// that, but not for time that grows with the cube of the rules, or memory with their square.

import carryover { Case, Change, Condition, Field, Formula, Migration, Number, Rule, Ruling, Table }
import random
import tasks
import ../tests/helpers/budgets { migrate_and_finish, timed }
import ../tests/helpers/samples { categories, names }

// Resolves a migration with a ruling for each report, and as many again that overlap them all.
fn resolve_each(migration: Migration) -> Table {
  policy = migration.ambiguities.map(each => Ruling.assign(each.outcomes[0], when: each.when))
  migration.resolve(policy + List.filled(policy.size, Ruling.assign("review")))
}

// A rule for each key in each region. The keys are products in no order, or rising brackets.
data Shape { key: Keys, keys: Size, regions: Size }
type Keys = products | brackets

// The conditions of each rule, which together cover every input.
fn Shape.conditions(self) -> List<List<Condition>> {
  var rng = random.new(1), products = names("key", @keys)
  rng.shuffle(edit products)
  List.filled_by(@keys * @regions, n => {
    own: Condition = match @key {
      :products => :one_of("key", [products[n / @regions]])
      :brackets => :below("key", Number(n / @regions * 10 + 10))
    }

    [own, :one_of("region", ["region{n % @regions}"])]
  })
}

fn Shape.table(self) -> Table {
  key = match @key {
    :products => categories("key", @keys)
    :brackets => Field.numbers("key", 0, Number(@keys * 10 - 1))
  }

  whens = @conditions()
  rules = List.filled_by(whens.size, n => Rule(whens[n], "price{n}"))
  Table([key, categories("region", @regions)], rules, "none")
}

// What a change does to the keys.
type Fate = renamed | paired | grouped | recoded | dropped

fn Shape.change(self, fate: Fate) -> Change {
  match (fate, @key) {
    (:renamed, _) => :rename("key", "code")
    (:paired, :products) =>
      :regroup("key", "code", List.filled_by(@keys, n => ("key{n}", "{n / 2}")))
    (:paired, :brackets) => :rescale("key", "code", Formula { over: 7, rounding: :floor })
    (:grouped, :products) =>
      :regroup("key", "code", List.filled_by(@keys, n => ("key{n}", "{n % 3}")))
    (:grouped, :brackets) =>
      :band("key", "code", List.filled_by(@keys, n => ("{n % 3}", Number(n * 10))))
    (:recoded, _) => {
      whens = @conditions()
      cases = List.filled_by(whens.size, n => Case(whens[n], [:one_of("zone", ["zone{n % 3}"])]))
      :recode(["key", "region"], [categories("zone", 3)], cases)
    }
    (:dropped, _) => :drop("key")
  }
}

// Brackets all overlap, which makes each one cost more. Recoding them along with a second field
// still outgrows the limits at a few thousand rules, as README.md says.
const shapes = [
  Shape { key: :products, keys: 10_000, regions: 1 },
  Shape { key: :products, keys: 5_000, regions: 2 },
  Shape { key: :brackets, keys: 3_000, regions: 1 },
  Shape { key: :brackets, keys: 600, regions: 2 },
]

// The time that this machine takes over a large table that doesn't change.
fn yardstick() -> Duration {
  table = shapes[0].table()
  start = Clock.monotonic()
  _ = Migration(table, [])
  Clock.monotonic() - start
}

fn main() {
  budget = tasks.Limits { cpu: :total(yardstick() * 10), memory: 100 << 20 }
  for shape in shapes {
    table = shape.table()
    for fate in Fate.all {
      title = "{shape.keys} {shape.key.name} by {shape.regions}, {fate.name}"
      change = shape.change(fate)
      _ = timed(title, () => migrate_and_finish(table, [change], budget, resolve_each))
    }
  }
}
