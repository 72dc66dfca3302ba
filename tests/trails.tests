// Compares the trails of many small worlds with what the model finds by trying every input.

import carryover { Fact, LostRule, Rule, Ruling, Verdict }
import random
import ./helpers/migrations { Job, full_policy, migrate, random_job }
import ./helpers/model { all_inputs, fallback, meets }
import ./helpers/worlds { random_merge, widened }

// The position of the rule that decides an input, where `otherwise` comes after the others.
fn decider(rules: [Rule], input: [Fact]) -> Size {
  rules.find_where(rule => meets(input, rule.when)) else rules.size
}

fn settler(policy: [Ruling], verdict: Verdict, input: [Fact]) -> Size? {
  :ambiguous(outcomes) = verdict else return none
  policy.find_where(
    ruling => meets(input, ruling.when) and match ruling.choice {
      :assign(_) => true
      :prefer(ranking) => ranking.any(outcome => outcomes.has(outcome))
    }
  )
}

test "a rule rests on the rulings that settled its inputs, and the others are idle" (seed: u64) {
  job = random_job(seed)
  short = job.migration.shorten(job.policy)
  var expected = List.filled(short.table.rules.size + 1, List<Size>())
  for input in all_inputs(short.table.fields()) {
    ruling = settler(job.policy, job.migration.decide(input), input) else continue
    expected[decider(short.table.rules, input)].push_unique(ruling)
  }

  expect short.trails.map(trail => trail.rests_on) == expected.map(own => own.sorted())
  all = List<Size>.filled_by(job.policy.size, ruling => ruling)
  expect short.idle == all.filter(ruling => not expected.any(own => own.has(ruling)))
}

fn expect_old_rules_traced(job: Job) {
  short = job.migration.shorten(job.policy)
  (olds, news) = (job.world.rules[..], short.table.rules[..])
  var carried = List.filled(news.size + 1, Set<Size>()), used = Set<Size>()
  for input in all_inputs(job.world.fields) {
    used.add(decider(olds, input))
    for image in job.world.images(input) {
      rule = decider(news, image)
      if (news.get(rule)?.outcome else fallback) == job.world.outcome(input) {
        carried[rule].add(decider(olds, input))
      }
    }
  }

  positions = List<Size?>.filled_by(olds.size, rule => rule) + [none]
  expect short.trails.map(trail => trail.carries_on)
    == carried.map(own => own.keys().sorted().map(rule => positions[rule]))

  var lost = List<LostRule>()
  for at, rule in positions {
    if carried.any(own => own.has(at)) { continue }
    lost.push(LostRule { rule, loss: if used.has(at) { :overruled } else { :never_used } })
  }

  expect short.lost == lost
}

test "a rule carries on the old rules behind it, and the others are lost" (seed: u64) {
  expect_old_rules_traced(random_job(seed))
}

test "old rules are traced through a merge of dozens of fields" (seed: u64) {
  var rng = random.new(seed)
  world = random_merge(edit rng)
  migration = migrate(widened(world))
  expect_old_rules_traced(Job { world, migration, policy: full_policy(edit rng, world, migration) })
}
