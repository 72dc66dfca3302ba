// Drops and merges the zones of price lists in which each zone has its own weight limits, within
// the owner's limit on time.

import carryover { Change, Fact, Field, Migration, Number, Rule, Table }
import tasks

const zone_count = 50
const zones = List.filled_by(zone_count, n => "z{n}")

const merge =
  Change.regroup("zone", "zone", List.filled_by(zone_count, n => ("z{n}", "group{n / 10}")))

// The rules come zone by zone, and each has a price of its own.
fn price_list(brackets: Size) -> Table {
  rules = List.filled_by(zone_count * brackets, n => {
    (zone, bracket) = (n / brackets, n % brackets)
    limit = Number(zone_count * bracket + zone)
    Rule([:one_of("zone", [zones[zone]]), :at_most("kg", limit)], "z{zone} price{bracket}")
  })

  kg = Field.numbers("kg", 0, Number(zone_count * brackets))
  Table([Field { name: "zone", kind: :categories(zones) }, kg], rules, "none")
}

fn migrated(title: Str, table: Table, change: Change) -> Migration {
  start = Clock.monotonic()
  migration = tasks.isolated(tasks.Limits { cpu: :total(10s) }, () => Migration(table, [change]))
  Console.print("{title}: {migration.rows.size} rows, {Clock.monotonic() - start}")
  migration
}

fn check_owners_cases() {
  dropped = migrated("dropped", price_list(40), :drop("zone"))
  if dropped.rows.size != 2001
      or dropped.ambiguities.size != 2000
      or dropped.decide([Fact.number("kg", 1999)]) != :ambiguous(["z49 price39", "none"])
      or dropped.decide([Fact.number("kg", 2000)]) != :decided("none") {
    panic("dropping the zones gave the wrong answer")
  }

  merged = migrated("merged", price_list(100), merge)
  if merged.rows.size != 5001 or merged.ambiguities.size != 5000 {
    panic("merging the zones gave the wrong answer")
  }
}

fn main() { check_owners_cases() }
