// Compares the package with the model, on every input of many small worlds.

import carryover { Ambiguity, Fact, Migration, Ruling, Verdict }
import random { Rng }
import ./helpers/migrations { migrate }
import ./helpers/model { World, all_inputs, key_of, meets }
import ./helpers/verdicts { possible_outcomes }
import ./helpers/worlds { random_cut_down, random_policy, random_world, with_repeats }

// The mark is too rare in most worlds for its corners to be reached, so it has some of its own. So
// do the rules that are skipped for repeating an outcome.
fn any_world(edit rng: Rng) -> World {
  match each(0..3) {
    0 => random_world(edit rng)
    1 => random_cut_down(edit rng)
    else => {
      world = random_world(edit rng)
      with_repeats(edit rng, world)
    }
  }
}

test "a converted input keeps its outcome, or is ambiguous among just those behind it" (seed: u64) {
  var rng = random.new(seed)
  world = any_world(edit rng)
  migration = migrate(world)
  behind = world.outcomes_by_key()
  for input in all_inputs(world.fields) {
    for image in world.images(input) {
      expect key_of(migration.convert(input, image)) == key_of(image)
      expect possible_outcomes(migration.decide(image)) == behind[key_of(image)]
    }
  }
}

test "every new input has just the outcomes of the old ones that it stands for" (seed: u64) {
  var rng = random.new(seed)
  world = any_world(edit rng)
  migration = migrate(world)
  sources = world.sources_by_key()
  inputs = all_inputs(migration.fields())
  expect inputs.map(key_of).sorted() == sources.keys().sorted()
  for input in inputs {
    expected = Set.of(sources[key_of(input)].map(source => world.outcome(source)))
    expect possible_outcomes(migration.decide(input)) == expected
  }
}

test "a row comes from the first rule that wins for something behind its inputs" (seed: u64) {
  var rng = random.new(seed)
  world = any_world(edit rng)
  migration = migrate(world)
  sources = world.sources_by_key()
  for input in all_inputs(migration.fields()) {
    row = try migration.rows.first_where(row => meets(input, row.when))
    behind = sources[key_of(input)]
    expect row.origin == world.rules.find_where(rule => behind.any(each => meets(each, rule.when)))
  }
}

test "the new fields are in the order of those that they replace" (seed: u64) {
  var rng = random.new(seed)
  world = any_world(edit rng)
  expect migrate(world).fields().map(field => field.name) == world.new_names()
}

test "the rows as they're written give every verdict, and each row is needed" (seed: u64) {
  var rng = random.new(seed)
  migration = migrate(any_world(edit rng))
  var used = Set<Size>()
  for input in all_inputs(migration.fields()) {
    at = try migration.rows.find_where(row => meets(input, row.when))
    expect migration.decide(input) == migration.rows[at].verdict
    used.add(at)
  }

  expect used.size == migration.rows.size
}

fn is_affected(input: [Fact], ambiguity: Ambiguity, migration: Migration) -> Bool {
  meets(input, ambiguity.when)
    and not ambiguity.unless.any(row => meets(input, migration.rows[row].when))
}

test "each ambiguous input is in exactly one report, and no other input is in any" (seed: u64) {
  var rng = random.new(seed)
  migration = migrate(any_world(edit rng))
  for input in all_inputs(migration.fields()) {
    reports = migration.ambiguities.filter(ambiguity => is_affected(input, ambiguity, migration))
    match migration.decide(input) {
      :decided(_) => expect reports.is_empty()
      :ambiguous(outcomes) => expect reports.map(report => report.outcomes) == [outcomes]
    }
  }
}

test "a report's exceptions are just the earlier rows that take some of its inputs" (seed: u64) {
  var rng = random.new(seed)
  migration = migrate(any_world(edit rng))
  inputs = all_inputs(migration.fields())
  for report in migration.ambiguities {
    own = inputs.filter(input => meets(input, report.when))
    earlier = List<Size>.filled_by(report.row, row => row)
    expect report.unless
      == earlier.filter(row => own.any(input => meets(input, migration.rows[row].when)))
  }
}

test "a report's two old inputs get different outcomes, and become its example" (seed: u64) {
  var rng = random.new(seed)
  world = any_world(edit rng)
  migration = migrate(world)
  behind = world.outcomes_by_key()
  sources = world.sources_by_key()
  inputs = all_inputs(migration.fields())
  for report in migration.ambiguities {
    expect is_affected(report.example, report, migration)
    expect report.first.outcome != report.second.outcome
    for witness in [report.first, report.second] {
      expect witness.outcome == world.outcome(witness.input)
        and report.outcomes.has(witness.outcome)
      expect witness.rule == world.rules.find_where(rule => meets(witness.input, rule.when))
      expect sources[key_of(report.example)].map(key_of).has(key_of(witness.input))
      if report.cause is :lost_distinction {
        expect world.images(witness.input).map(key_of).has(key_of(report.example))
      }
    }

    if report.cause is :cut_down {
      expect world.has_mark() and behind.has(key_of(report.example))
      expect [report.first, report.second].any(
        witness => not world.images(witness.input).map(key_of).has(key_of(report.example))
      )
    }

    if report.cause is :no_precedent {
      expect not inputs.any(
        input => is_affected(input, report, migration) and behind.has(key_of(input))
      )
    }
  }
}

fn ruled_outcome(input: [Fact], verdict: Verdict, policy: [Ruling]) -> Text? {
  if verdict is :decided(outcome) { return outcome }
  for ruling in policy {
    if not meets(input, ruling.when) { continue }
    match ruling.choice {
      :assign(outcome) => return outcome
      :prefer(ranking) => for outcome in ranking {
        if possible_outcomes(verdict).has(outcome) { return outcome }
      }
    }
  }

  none
}

test "a policy settles just the ambiguous inputs, and has to settle them all" (seed: u64) {
  var rng = random.new(seed)
  world = any_world(edit rng)
  migration = migrate(world)
  policy = random_policy(edit rng, world, migration.fields())
  inputs = all_inputs(migration.fields())
  expected = inputs.map(input => ruled_outcome(input, migration.decide(input), policy))
  if expected.has(none) {
    // The refusal names an input that has no ruling, and the row that it reaches.
    open = inputs.filter(input => ruled_outcome(input, migration.decide(input), policy) is none)
    expect migration.resolve(policy) fails :unresolved(row, text) and open.any(input => {
      input.map(fact => "{fact}").join(", ") == text
        and migration.rows.find_where(each => meets(input, each.when)) == row
    })
  } else {
    resolved = migration.resolve(policy)
    for at, input in inputs { expect resolved.decide(input) == expected[at] }
  }
}
