// Makes up a small migration, and a policy that settles it.

import carryover { Migration, Ruling, Table }
import random { Rng }
import ./model { World, fallback }
import ./worlds { pick, random_clutter, random_cut_down, random_merge, random_policy, random_world }

pub data Job { world: World, migration: Migration, policy: List<Ruling> }

pub fn random_job(seed: u64) -> Job {
  var rng = random.new(seed)
  world = match rng.below(5) {
    0 => random_world(edit rng)
    1 => random_merge(edit rng)
    2 => random_cut_down(edit rng)
    else => random_clutter(edit rng)
  }

  migration = Migration(Table(world.fields, world.rules, fallback), world.changes)
  Job { world, migration, policy: full_policy(edit rng, world, migration) }
}

pub fn full_policy(edit rng: Rng, world: World, migration: Migration) -> List<Ruling> {
  var ranking = world.rules.map(rule => rule.outcome) + [Text(fallback)]
  rng.shuffle(edit ranking)
  last = pick(edit rng, [Ruling { when: [], choice: :prefer(ranking) }, Ruling.assign("review")])
  random_policy(edit rng, world, migration.fields()) + [last]
}
