// Drops and merges the zones of price lists in which each zone has its own weight limits. A list
// that's kept zone by zone has to be about as quick as the same rules sorted by limit.

import carryover { Case, Change, Condition, Fact, Field, Formula, Number, Rule, Table }
import random
import tasks
import ../tests/helpers/budgets { migrate_within, timed }
import ../tests/helpers/samples { names }
import ../tests/helpers/verdicts { possible_outcomes }

const zone_count = 50
const zones = names("z", zone_count)

const merge =
  Change.regroup("zone", "zone", List.filled_by(zone_count, n => ("z{n}", "group{n / 10}")))

// Keeps every zone, and adds one that could be taken for any of them.
const addition = Change.recode(
  ["zone"],
  [Field { name: "zone", kind: :categories(zones + ["new"]) }],
  zones.map(zone => Case([:one_of("zone", [zone])], [:one_of("zone", [zone])])),
)

// How a bracket's limit goes from one zone to the next. Ranges rise, and have a lower limit too.
type Limits = rising | falling | scattered | ranges

// Each rule has a price of its own.
fn price_list(brackets: Size, limits: Limits, is_sorted: Bool = false) -> Table {
  var rng = random.new(1)
  var drafts = List.filled_by(zone_count * brackets, n => {
    (zone, bracket) = (n / brackets, n % brackets)
    limit = Number(
      zone_count * bracket + match limits {
        :rising | :ranges => zone
        :falling => zone_count - 1 - zone
        :scattered => rng.below(zone_count)
      }
    )

    var when: List<Condition> = [:one_of("zone", [zones[zone]]), :at_most("kg", limit)]
    if limits is :ranges { when.push(:above("kg", limit - Number(zone_count))) }
    (limit, Rule(when, "z{zone} price{bracket}"))
  })

  if is_sorted { drafts.sort_by(draft => draft.0) }
  kg = Field.numbers("kg", 0, Number(zone_count * brackets))
  Table(
    [Field { name: "zone", kind: :categories(zones) }, kg],
    drafts.map(draft => draft.1),
    "none",
  )
}

// Drops the zones of 2,000 rules, and merges those of 5,000.
fn check_large_lists() {
  dropped = timed("dropped", () => migrate_within(price_list(40, :rising), [:drop("zone")]))
  if dropped.rows.size != 2001
      or dropped.ambiguities.size != 2000
      or dropped.decide([Fact.number("kg", 1999)]) != :ambiguous(["z49 price39", "none"])
      or dropped.decide([Fact.number("kg", 2000)]) != :decided("none") {
    panic("dropping the zones gave the wrong answer")
  }

  merged = timed("merged", () => migrate_within(price_list(100, :rising), [merge]))
  if merged.rows.size != 5001 or merged.ambiguities.size != 5000 {
    panic("merging the zones gave the wrong answer")
  }
}

// Each product has a limit of its own in one zone, so grams leave a gap beside every one of those.
fn check_finer_unit() {
  products = names("p", 4000)
  rules = List.filled_by(products.size, n => {
    Rule(
      [:one_of("product", [products[n]]), :one_of("zone", ["z0"]), :at_most("kg", Number(3 * n))],
      "cheap",
    )
  })

  fields = [
    Field { name: "product", kind: :categories(products) },
    Field { name: "zone", kind: :categories(zones) },
    Field.numbers("kg", 0, 12_000),
  ]

  to_grams = Change.rescale("kg", "g", Formula { times: 1000 })
  table = Table(fields, rules, "none")
  if timed("merged, in grams", () => migrate_within(table, [merge, to_grams])).rows.size != 4001 {
    panic("merging the zones in grams gave the wrong answer")
  }
}

// The limit leaves room for a busy machine, but not for time that grows with the cube of the rules.
fn compare_orders(title: Str, limits: Limits, change: Change, zone: [Fact]) {
  start = Clock.monotonic()
  sorted = timed("{title}, sorted", () => {
    migrate_within(price_list(40, limits, is_sorted: true), [change], tasks.Limits {
      cpu: :total(1m),
    })
  })

  budget = tasks.Limits { cpu: :total((Clock.monotonic() - start) * 5 + 1s) }
  by_zone =
    timed("{title}, by zone", () => migrate_within(price_list(40, limits), [change], budget))
  for kg in 0..=2000 {
    input = zone + [Fact.number("kg", Number(kg))]
    if possible_outcomes(by_zone.decide(input)) != possible_outcomes(sorted.decide(input)) {
      panic("{title}: the order of the rules changed the verdict on {input}")
    }
  }
}

fn main() {
  for limits in Limits.all {
    compare_orders("{limits.name}, dropped", limits, :drop("zone"), [])
    compare_orders("{limits.name}, merged", limits, merge, [:category("zone", "group3")])
    compare_orders("{limits.name}, added to", limits, addition, [:category("zone", "new")])
  }

  check_large_lists()
  check_finer_unit()
}
