// Compares the package with the model, on every input of many small worlds.

import carryover { Migration, Table, Verdict }
import random
import ./model { World, all_inputs, fallback, key_of, meets }
import ./worlds { random_world }

fn migrate(world: World) -> Migration {
  Migration(Table(world.fields, world.rules, fallback), world.changes)
}

fn possible_outcomes(verdict: Verdict) -> Set<Text> {
  match verdict {
    :decided(outcome) => Set.of([outcome])
    :ambiguous(outcomes) => Set.of(outcomes)
  }
}

test "a converted input keeps its outcome, or is ambiguous among just those behind it" (seed: u64) {
  var rng = random.new(seed)
  world = random_world(edit rng)
  migration = migrate(world)
  behind = world.outcomes_by_key()
  for input in all_inputs(world.fields) {
    for image in world.images(input) {
      expect key_of(migration.convert(input, image)) == key_of(image)
      expect possible_outcomes(migration.decide(image)) == behind[key_of(image)]
    }
  }
}

test "the rows as they're written give every verdict, and each row is needed" (seed: u64) {
  var rng = random.new(seed)
  migration = migrate(random_world(edit rng))
  var used = Set<Size>()
  for input in all_inputs(migration.fields()) {
    at = try migration.rows.find_where(row => meets(input, row.when))
    expect migration.decide(input) == migration.rows[at].verdict
    used.add(at)
  }

  expect used.size == migration.rows.size
}
