// The user's say on ambiguous cases. A policy is a list of rulings, and the first that applies
// wins.

import ./condition { Condition }
import ./region { Region }

// A ruling only ever applies to ambiguous inputs, and among them to those that meet `when`.
pub data Ruling { when: List<Condition>, choice: Choice }
pub type Choice = prefer(ranking: List<Text>) | assign(outcome: Text)

// Takes the first of these outcomes that competes. It doesn't apply if none of them does.
pub fn Ruling.prefer(ranking: [Str], when: [Condition] = []) -> Ruling {
  Ruling { when: copy when, choice: :prefer(ranking.map(outcome => Text(outcome))) }
}

// Gives this outcome whichever ones compete. It may be a new one, such as "review by hand".
pub fn Ruling.assign(outcome: Str, when: [Condition] = []) -> Ruling {
  Ruling { when: copy when, choice: :assign(outcome) }
}

// An ambiguous verdict lists the outcomes that compete.
pub type Verdict = decided(outcome: Text) | ambiguous(outcomes: List<Text>)

internal fn Choice.among(self, outcomes: [Text]) -> Text? {
  match self {
    :prefer(ranking) => ranking.first_where(outcome => outcomes.has(outcome))
    :assign(outcome) => outcome
  }
}

// A row and a ruling, with their conditions as regions.
pub data OpenRow { region: Region, verdict: Verdict }
pub data CodedRuling { region: Region, choice: Choice }

// Part or all of the row at position `row`, and the ruling that settled it if it needed one.
pub data SettledRow { region: Region, outcome: Text, row: Size, ruling: Size? }

// A point that reaches an ambiguous row, and that no ruling applies to.
pub data Unsettled { row: Size, point: List<Int> }

pub fn settle(rows: [OpenRow], policy: [CodedRuling]) -> List<SettledRow> fails Unsettled {
  var settled = List<SettledRow>()
  for at, row in rows {
    match row.verdict {
      :decided(outcome) =>
        settled.push(SettledRow { region: row.region, outcome, row: at, ruling: none })
      :ambiguous(outcomes) => {
        for index, ruling in policy {
          outcome = ruling.choice.among(outcomes) else continue
          region = row.region.intersection(ruling.region)
          if find_unsettled(region, settled) is none { continue }
          settled.push(SettledRow { region, outcome, row: at, ruling: index })
        }

        if find_unsettled(row.region, settled) is some(point) { fail Unsettled { row: at, point } }
      }
    }
  }

  settled
}

fn find_unsettled(region: Region, settled: [SettledRow]) -> List<Int>? {
  var covers = List<read Region>()
  for row in settled { covers.push(row.region) }
  region.find_uncovered(covers)
}
