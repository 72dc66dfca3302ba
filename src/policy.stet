// The user's say on ambiguous cases. A policy is a list of rulings, and the first that applies
// wins.

import ./condition { Condition, meets }
import ./region { Region }
import ./vocabulary { Fact }

// A ruling only ever applies to ambiguous inputs, and among them to those that meet `when`.
pub data Ruling { when: List<Condition>, choice: Choice }
pub type Choice = prefer(ranking: List<Text>) | assign(outcome: Text)

// Takes the first of these outcomes that competes. It doesn't apply if none of them does.
pub fn Ruling.prefer(ranking: [Str], when: [Condition] = []) -> Ruling {
  Ruling { when: copy when, choice: :prefer(ranking.map(outcome => Text(outcome))) }
}

// Gives this outcome whichever ones compete. It may be a new one, such as "review by hand".
pub fn Ruling.assign(outcome: Str, when: [Condition] = []) -> Ruling {
  Ruling { when: copy when, choice: :assign(outcome) }
}

// An ambiguous verdict lists the outcomes that compete.
pub type Verdict = decided(outcome: Text) | ambiguous(outcomes: List<Text>)

internal fn Choice.among(self, outcomes: [Text]) -> Text? {
  claim if self is :assign(outcome) { result == outcome }
  claim if self is :prefer(ranking) and result is some(chosen) {
    outcomes.has(chosen) and ranking.has(chosen)
  }

  // No outcome that competes is passed over for one that's ranked lower.
  claim if self is :prefer(ranking) {
    every at, outcome in ranking {
      if outcomes.has(outcome) { result is some(chosen) and ranking[..=at].has(chosen) }
    }
  }

  match self {
    :prefer(ranking) => ranking.first_where(outcome => outcomes.has(outcome))
    :assign(outcome) => outcome
  }
}

// A row and a ruling, with their conditions as regions.
pub data CodedRow { region: Region, verdict: Verdict }
pub data CodedRuling { region: Region, choice: Choice }

// Part or all of the row at position `row`, and the ruling that settled it if it needed one.
pub data SettledRow { region: Region, outcome: Text, row: Size, ruling: Size? }

// A point that reaches an ambiguous row, and that no ruling applies to.
pub data Unsettled { row: Size, point: List<Int> }

pub fn settle(rows: [CodedRow], policy: [CodedRuling]) -> List<SettledRow> fails Unsettled {
  // A decided input keeps its outcome, and an ambiguous one gets what the policy says.
  claim if succeeds {
    every point: List<Int> { outcome_at(result, point) == due(rows, policy, point) }
  }

  // No ambiguous input slips through without a ruling.
  claim if succeeds {
    every point: List<Int> { not lacks_ruling(rows, policy, point) }
  }

  claim if fails Unsettled { point, .. } { lacks_ruling(rows, policy, point) }

  claim if succeeds {
    every part in result { is_part_of(part, rows, policy) }
  }

  var settled = List<SettledRow>()
  for at, row in rows {
    invariant every point: List<Int> {
      outcome_at(settled, point) == due(rows[..at], policy, point)
        and not lacks_ruling(rows[..at], policy, point)
    }

    match row.verdict {
      :decided(outcome) =>
        settled.push(SettledRow { region: row.region, outcome, row: at, ruling: none })
      :ambiguous(outcomes) => {
        spec before = settled
        var is_done = false
        for index, ruling in policy {
          invariant every point: List<Int> {
            outcome_at(settled, point)
              == if outcome_at(before, point) is none and row.region.has(point) {
                ruled(policy[..index], outcomes, point)
              } else {
                outcome_at(before, point)
              }
          }

          invariant every point: List<Int> {
            if is_done and row.region.has(point) { outcome_at(settled, point) is not none }
          }

          // Searching the settled rows is slow, so it's only done for a ruling that may be needed.
          if is_done or not ruling.region.overlaps(row.region) { continue }
          outcome = ruling.choice.among(outcomes) else continue
          is_done = row.region.overhang(ruling.region) is :nowhere
          region = row.region.intersection(ruling.region)
          if find_unsettled(region, settled) is none { continue }
          settled.push(SettledRow { region, outcome, row: at, ruling: index })
        }

        if find_unsettled(row.region, settled) is some(point) { fail Unsettled { row: at, point } }
      }
    }
  }

  settled
}

fn find_unsettled(region: Region, settled: [SettledRow]) -> List<Int>? {
  claim if result is some(point) { region.has(point) and outcome_at(settled, point) is none }
  claim if result is none {
    every point: List<Int> {
      if region.has(point) { outcome_at(settled, point) is not none }
    }
  }

  var covers = List<read Region>()
  for row in settled { covers.push(row.region) }
  region.find_uncovered(covers)
}

// The claims above are written in terms of these definitions.

pub spec fn outcome_at(rows: [SettledRow], point: [Int]) -> Text? {
  rows.first_where(row => row.region.has(point))?.outcome
}

pub spec fn verdict_at(rows: [CodedRow], point: [Int]) -> Verdict? {
  rows.first_where(row => row.region.has(point))?.verdict
}

// What the first ruling that applies to an ambiguous point says.
pub spec fn ruled(policy: [CodedRuling], outcomes: [Text], point: [Int]) -> Text? {
  last = policy.last() else return none
  if ruled(policy[..policy.size - 1], outcomes, point) is some(outcome) { return outcome }
  if last.region.has(point) { last.choice.among(outcomes) } else { none }
}

pub spec fn due(rows: [CodedRow], policy: [CodedRuling], point: [Int]) -> Text? {
  match try verdict_at(rows, point) {
    :decided(outcome) => outcome
    :ambiguous(outcomes) => ruled(policy, outcomes, point)
  }
}

pub spec fn lacks_ruling(rows: [CodedRow], policy: [CodedRuling], point: [Int]) -> Bool {
  verdict_at(rows, point) is some(:ambiguous(outcomes)) and ruled(policy, outcomes, point) is none
}

// Whether a part has just the points of its row that its ruling is for.
pub spec fn is_part_of(part: SettledRow, rows: [CodedRow], policy: [CodedRuling]) -> Bool {
  if part.row >= rows.size { return false }
  ruling = part.ruling else return part.region == rows[part.row].region
  ruling < policy.size and every point: List<Int> {
    part.region.has(point)
      == (rows[part.row].region.has(point) and policy[ruling].region.has(point))
  }
}

// Whether an outcome is the one that's decided, or is among those that compete.
pub spec fn Verdict.allows(self, outcome: Text) -> Bool {
  match self {
    :decided(only) => outcome == only
    :ambiguous(outcomes) => outcomes.has(outcome)
  }
}

// What a policy means to the caller. It's none if the input is ambiguous and no ruling applies.
pub spec fn outcome_under(policy: [Ruling], verdict: Verdict?, input: [Fact]) -> Text? {
  match try verdict {
    :decided(outcome) => outcome
    :ambiguous(outcomes) => first_ruling(policy, outcomes, input)
  }
}

pub spec fn first_ruling(policy: [Ruling], outcomes: [Text], input: [Fact]) -> Text? {
  ruling = try policy.first_where(
    each => meets(input, each.when) and each.choice.among(outcomes) is not none
  )
  ruling.choice.among(outcomes)
}

// Whether a policy and its coded form treat an input and its point alike.
pub spec fn rule_alike(
  policy: [Ruling],
  coded: [CodedRuling],
  input: [Fact],
  point: [Int],
) -> Bool {
  coded.size == policy.size and every at, ruling in policy {
    coded[at].choice == ruling.choice and coded[at].region.has(point) == meets(input, ruling.when)
  }
}

pub proof fn rulings_agree(
  policy: [Ruling],
  coded: [CodedRuling],
  outcomes: [Text],
  input: [Fact],
  point: [Int],
) {
  require rule_alike(policy, coded, input, point)
  claim ruled(coded, outcomes, point) == first_ruling(policy, outcomes, input)

  if policy.size > 0 {
    rulings_agree(policy[..policy.size - 1], coded[..coded.size - 1], outcomes, input, point)
  }
}
