// In these tests an old input is a pair of numbers from 0 to 2, and a new one is the first alone.

type Outcome = Int where 0 <= it <= 3
type Draft { kept: [Bool; 3], dropped: [Bool; 3], outcome: Outcome }

fn set_of(members: [Bool; 3]) -> IntSet { IntSet.of([0, 1, 2].filter(n => members[n])) }

fn piece_of(kept: IntSet) -> Piece {
  Piece { new: Region { sides: [kept] }, old: Region { sides: [kept, IntSet.range(0, 3)] } }
}

fn Draft.image(self) -> RuleImage {
  RuleImage {
    matches: Region { sides: [set_of(@kept), set_of(@dropped)] },
    outcome: @outcome,
    pieces: [piece_of(set_of(@kept))],
  }
}

test "a new input gets exactly the outcomes of the old ones behind it" (drafts: List<Draft>) {
  all = drafts + [Draft { kept: [true; 3], dropped: [true; 3], outcome: 0 }]
  rows = rewrite(all.map(draft => draft.image()), [], piece_of(IntSet.range(0, 3)), [false])
  for kept in 0..3 {
    expected = [0, 1, 2].filter_map(dropped => {
      winner = try all.first_where(draft => draft.kept[kept] and draft.dropped[dropped])
      Int(winner.outcome)
    })

    expect rows.outcomes_at([kept]) == IntSet.of(expected)
  }
}

test "many rules may compete for one new input, whether or not they leave any to the last" {
  (count, size) = (each(few_winners - 1..few_winners + 3), few_winners + 2)
  area = Piece {
    new: Region { sides: [IntSet.only(0)] },
    old: Region { sides: [IntSet.range(0, size)] },
  }

  rules = List.filled_by(count + 1, n => RuleImage {
    matches: if n < count { area.old.narrowed(0, IntSet.only(n)) } else { area.old },
    outcome: n,
    pieces: [area],
  })

  expect rewrite(rules, [], area, [false]).list
    == [Row { region: area.new, outcomes: IntSet.range(0, min(count + 1, size)), origin: 0 }]
}
