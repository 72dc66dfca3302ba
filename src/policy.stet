// The user's say on ambiguous cases. A policy is a list of rulings, and the first that applies
// wins.

import ./condition { Condition }
import ./region { Region }

// A ruling only ever applies to ambiguous inputs, and among them to those that meet `when`.
pub data Ruling { when: List<Condition>, choice: Choice }
pub type Choice = prefer(ranking: List<Text>) | assign(outcome: Text)

// Takes the first of these outcomes that competes. It doesn't apply if none of them does.
pub fn Ruling.prefer(ranking: [Str], when: [Condition] = []) -> Ruling {
  Ruling { when: copy when, choice: :prefer(ranking.map(outcome => Text(outcome))) }
}

// Gives this outcome whichever ones compete. It may be a new one, such as "review by hand".
pub fn Ruling.assign(outcome: Str, when: [Condition] = []) -> Ruling {
  Ruling { when: copy when, choice: :assign(outcome) }
}

// An ambiguous verdict lists the outcomes that compete.
pub type Verdict = decided(outcome: Text) | ambiguous(outcomes: List<Text>)

internal fn Choice.among(self, outcomes: [Text]) -> Text? {
  claim if self is :assign(outcome) { result == outcome }
  claim if self is :prefer(ranking) and result is some(chosen) {
    outcomes.has(chosen) and ranking.has(chosen)
  }

  // No outcome that competes is passed over for one that's ranked lower.
  claim if self is :prefer(ranking) {
    every at, outcome in ranking {
      if outcomes.has(outcome) { result is some(chosen) and ranking[..=at].has(chosen) }
    }
  }

  match self {
    :prefer(ranking) => ranking.first_where(outcome => outcomes.has(outcome))
    :assign(outcome) => outcome
  }
}

// A row and a ruling, with their conditions as regions.
pub data OpenRow { region: Region, verdict: Verdict }
pub data CodedRuling { region: Region, choice: Choice }

// Part or all of the row at position `row`, and the ruling that settled it if it needed one.
pub data SettledRow { region: Region, outcome: Text, row: Size, ruling: Size? }

// A point that reaches an ambiguous row, and that no ruling applies to.
pub data Unsettled { row: Size, point: List<Int> }

pub fn settle(rows: [OpenRow], policy: [CodedRuling]) -> List<SettledRow> fails Unsettled {
  // A decided input keeps its outcome, and an ambiguous one gets what the policy says.
  claim if succeeds {
    every point: List<Int> { outcome_at(result, point) == due(rows, policy, point) }
  }

  // No ambiguous input slips through without a ruling.
  claim if succeeds {
    every point: List<Int> { not lacks_ruling(rows, policy, point) }
  }

  claim if fails Unsettled { point, .. } { lacks_ruling(rows, policy, point) }

  var settled = List<SettledRow>()
  for at, row in rows {
    invariant every point: List<Int> {
      outcome_at(settled, point) == due(rows[..at], policy, point)
        and not lacks_ruling(rows[..at], policy, point)
    }

    match row.verdict {
      :decided(outcome) =>
        settled.push(SettledRow { region: row.region, outcome, row: at, ruling: none })
      :ambiguous(outcomes) => {
        spec before = settled
        for index, ruling in policy {
          invariant every point: List<Int> {
            outcome_at(settled, point)
              == if outcome_at(before, point) is none and row.region.has(point) {
                ruled(policy[..index], outcomes, point)
              } else {
                outcome_at(before, point)
              }
          }

          outcome = ruling.choice.among(outcomes) else continue
          region = row.region.intersection(ruling.region)
          if find_unsettled(region, settled) is none { continue }
          settled.push(SettledRow { region, outcome, row: at, ruling: index })
        }

        if find_unsettled(row.region, settled) is some(point) { fail Unsettled { row: at, point } }
      }
    }
  }

  settled
}

fn find_unsettled(region: Region, settled: [SettledRow]) -> List<Int>? {
  claim if result is some(point) { region.has(point) and outcome_at(settled, point) is none }
  claim if result is none {
    every point: List<Int> {
      if region.has(point) { outcome_at(settled, point) is not none }
    }
  }

  var covers = List<read Region>()
  for row in settled { covers.push(row.region) }
  region.find_uncovered(covers)
}

// The claims above are written in terms of these definitions.

spec fn outcome_at(rows: [SettledRow], point: [Int]) -> Text? {
  rows.first_where(row => row.region.has(point))?.outcome
}

pub spec fn verdict_at(rows: [OpenRow], point: [Int]) -> Verdict? {
  rows.first_where(row => row.region.has(point))?.verdict
}

// What the first ruling that applies to an ambiguous point says.
spec fn ruled(policy: [CodedRuling], outcomes: [Text], point: [Int]) -> Text? {
  last = policy.last() else return none
  if ruled(policy[..policy.size - 1], outcomes, point) is some(outcome) { return outcome }
  if last.region.has(point) { last.choice.among(outcomes) } else { none }
}

spec fn due(rows: [OpenRow], policy: [CodedRuling], point: [Int]) -> Text? {
  match try verdict_at(rows, point) {
    :decided(outcome) => outcome
    :ambiguous(outcomes) => ruled(policy, outcomes, point)
  }
}

spec fn lacks_ruling(rows: [OpenRow], policy: [CodedRuling], point: [Int]) -> Bool {
  verdict_at(rows, point) is some(:ambiguous(outcomes)) and ruled(policy, outcomes, point) is none
}
