// Says what each rule of a short table stands on, and what's left that none of them does.

import ./policy { SettledRow }
import ./region { Region }
import ./remainder { Remainder }
import ./rule_table { Table }

// A finished migration whose table has nothing needless. Its lists are in the user's order.
pub data Shortened {
  table: Table,
  trails: List<Trail>,  // One for each of the table's rules, and then one for its `otherwise`.
  idle: List<Size>,     // The positions of the rulings that settled no input.
}

pub data Trail {
  rests_on: List<Size>,  // The rulings that settled some input that the rule decides.
}

internal fn with_trails(take table: Table, settled: [SettledRow], ruling_count: Size) -> Shortened {
  trails = rulings_behind(table, settled).map(rests_on => Trail { rests_on })
  used = Set.of(trails.flat_map(trail => trail.rests_on))
  idle = List<Size>.filled_by(ruling_count, ruling => ruling).filter(ruling => not used.has(ruling))
  Shortened { table, trails, idle }
}

// Returns the rulings that each rule rests on.
fn rulings_behind(table: Table, settled: [SettledRow]) -> List<List<Size>> {
  var rulings = List.filled(table.regions.size, Set<Size>())
  parts = settled.map(part => part.region)
  for at, part in settled {
    ruling = part.ruling else continue
    inputs = Remainder(part.region, parts[..at])
    for rule in deciders(inputs, table.regions, each => table.outcome(each) == part.outcome) {
      rulings[rule].add(ruling)
    }
  }

  rulings.map(own => own.keys().sorted())
}

// Returns the rules that are the first to match any of some points, among those that are wanted.
fn deciders(take rest: Remainder, rules: [Region], is_wanted: fn(Size) -> Bool) -> List<Size> {
  var found = List<Size>()
  for rule, region in rules {
    if is_wanted(rule) and rest.find_in(region) is not none { found.push(rule) }
    rest.remove(region)
  }

  found
}
