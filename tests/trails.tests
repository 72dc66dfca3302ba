// Compares the trails of many small worlds with what the model finds by trying every input.

import carryover { Fact, Rule, Ruling, Verdict }
import ./jobs { random_job }
import ./model { all_inputs, meets }

// The position of the rule that decides an input, where `otherwise` comes after the others.
fn decider(rules: [Rule], input: [Fact]) -> Size {
  rules.find_where(rule => meets(input, rule.when)) else rules.size
}

fn settler(policy: [Ruling], verdict: Verdict, input: [Fact]) -> Size? {
  :ambiguous(outcomes) = verdict else return none
  policy.find_where(
    ruling => meets(input, ruling.when) and match ruling.choice {
      :assign(_) => true
      :prefer(ranking) => ranking.any(outcome => outcomes.has(outcome))
    }
  )
}

test "a rule rests on the rulings that settled its inputs, and the others are idle" (seed: u64) {
  job = random_job(seed)
  short = job.migration.shorten(job.policy)
  var expected = List.filled(short.table.rules.size + 1, List<Size>())
  for input in all_inputs(short.table.fields()) {
    ruling = settler(job.policy, job.migration.decide(input), input) else continue
    expected[decider(short.table.rules, input)].push_unique(ruling)
  }

  expect short.trails.map(trail => trail.rests_on) == expected.map(own => own.sorted())
  all = List<Size>.filled_by(job.policy.size, ruling => ruling)
  expect short.idle == all.filter(ruling => not expected.any(own => own.has(ruling)))
}
