// Compares recodes of dozens of fields with the model. Each recode of a small world is given more
// flags to merge, in cases that come after one for anything, so the model's answers still hold.

import carryover { Migration }
import random
import tasks
import ./helpers/budgets { migrate_within }
import ./helpers/migrations { table_of }
import ./helpers/model { World, all_inputs, key_of, meets }
import ./helpers/verdicts { possible_outcomes }
import ./helpers/worlds { random_merge, widened, with_repeats }

fn migrate_widened(world: World) -> Migration {
  wide = widened(world)
  migrate_within(table_of(wide), wide.changes, tasks.Limits { memory: 100 << 20 })
}

test "every new input has just the outcomes of the old ones that it stands for" (seed: u64) {
  var rng = random.new(seed), used = Set<Size>()
  var world = random_merge(edit rng)
  if each(false, true) { world = with_repeats(edit rng, world) }
  migration = migrate_widened(world)
  sources = world.sources_by_key()
  for input in all_inputs(migration.fields()) {
    behind = sources[key_of(input)]
    expect possible_outcomes(migration.decide(input))
      == Set.of(behind.map(source => world.outcome(source)))

    at = try migration.rows.find_where(row => meets(input, row.when))
    expect migration.rows[at].origin
      == world.rules.find_where(rule => behind.any(each => meets(each, rule.when)))
    used.add(at)
  }

  expect used.size == migration.rows.size
}

test "a report's two old inputs get different outcomes, and become its example" (seed: u64) {
  var rng = random.new(seed)
  world = random_merge(edit rng)
  migration = migrate_widened(world)
  converted = world.outcomes_by_key()
  sources = world.sources_by_key()
  for report in migration.ambiguities {
    expect migration.rows.find_where(row => meets(report.example, row.when)) == report.row
    expect (report.cause is :no_precedent) == not converted.has(key_of(report.example))
    expect report.cause is not :cut_down or world.has_mark()
    expect report.first.outcome != report.second.outcome
    for witness in [report.first, report.second] {
      own = witness.input.filter(fact => world.fields.any(field => field.name == fact.field()))
      expect witness.outcome == world.outcome(own) and report.outcomes.has(witness.outcome)
      expect sources[key_of(report.example)].map(key_of).has(key_of(own))
      if report.cause is :lost_distinction {
        expect migration.convert(witness.input, report.example) == report.example
      }
    }
  }
}
