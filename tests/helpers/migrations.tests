// Migrates small worlds, and makes up policies that settle them.

import carryover { Change, Migration, Ruling, Table }
import random { Rng }
import ./model { World, fallback }
import ./worlds { pick, random_clutter, random_cut_down, random_merge, random_policy, random_world }

pub fn table_of(world: World) -> Table { Table(world.fields, world.rules, fallback) }

pub fn migrate(world: World) -> Migration { Migration(table_of(world), world.changes) }

// Migrates a table, and settles every ambiguous input by a ranking, which draws no line of its own.
pub fn ranked(table: Table, changes: [Change], ranking: [Text]) -> Table {
  known = table.rules.map(rule => rule.outcome) + [table.otherwise]
  ruling = Ruling { when: [], choice: :prefer(ranking.filter(outcome => known.has(outcome))) }
  Migration(table, changes).resolve([ruling])
}

// A world, its migration, and a policy that leaves nothing open.
pub data Job { world: World, migration: Migration, policy: List<Ruling> }

pub fn random_job(seed: u64) -> Job {
  var rng = random.new(seed)
  world = match rng.below(5) {
    0 => random_world(edit rng)
    1 => random_merge(edit rng)
    2 => random_cut_down(edit rng)
    else => random_clutter(edit rng)
  }

  migration = migrate(world)
  Job { world, migration, policy: full_policy(edit rng, world, migration) }
}

pub fn full_policy(edit rng: Rng, world: World, migration: Migration) -> List<Ruling> {
  var ranking = world.rules.map(rule => rule.outcome) + [Text(fallback)]
  rng.shuffle(edit ranking)
  last = pick(edit rng, [Ruling { when: [], choice: :prefer(ranking) }, Ruling.assign("review")])
  random_policy(edit rng, world, migration.fields()) + [last]
}
