// In these tests an old input is a pair of numbers from 0 to 2, and a new one is the first alone.

type Outcome = Int where 0 <= it <= 3
type Draft { kept: [Bool; 3], dropped: [Bool; 3], outcome: Outcome }

fn set_of(members: [Bool; 3]) -> IntSet { IntSet.of([0, 1, 2].filter(n => members[n])) }

fn piece_of(kept: IntSet) -> Piece {
  Piece { new: Region { sides: [kept] }, old: Region { sides: [kept, IntSet.range(0, 3)] } }
}

fn Draft.image(self) -> RuleImage {
  RuleImage {
    matches: Region { sides: [set_of(@kept), set_of(@dropped)] },
    outcome: @outcome,
    pieces: [piece_of(set_of(@kept))],
  }
}

test "a new input gets exactly the outcomes of the old ones behind it" (drafts: List<Draft>) {
  all = drafts + [Draft { kept: [true; 3], dropped: [true; 3], outcome: 0 }]
  rows = rewrite(all.map(draft => draft.image()), [], 2, piece_of(IntSet.range(0, 3)), [false])
  for kept in 0..3 {
    expected = [0, 1, 2].filter_map(dropped => {
      winner = try all.first_where(draft => draft.kept[kept] and draft.dropped[dropped])
      Int(winner.outcome)
    })

    expect rows.outcomes_at([kept]) == IntSet.of(expected)
  }
}

test "many rules may compete for one new input, whether or not they leave any to the last" {
  (count, size) = (each(few_winners - 1..few_winners + 3), few_winners + 2)
  area = Piece {
    new: Region { sides: [IntSet.only(0)] },
    old: Region { sides: [IntSet.range(0, size)] },
  }

  rules = List.filled_by(count + 1, n => RuleImage {
    matches: if n < count { area.old.narrowed(0, IntSet.only(n)) } else { area.old },
    outcome: n,
    pieces: [area],
  })

  expect rewrite(rules, [], 1, area, [false]).list
    == [DraftRow { region: area.new, outcomes: IntSet.range(0, min(count + 1, size)), origin: 0 }]
}

// The method of `cover`, with no shortcuts.
fn Rewriter.cover_slowly(self, edit rows: Rows, area: Area) {
  for rule in area.next_rule..@rules.size {
    for piece in @rules[rule].pieces {
      part = @part_won(area, rule, piece) else continue
      if not rows.is_open(part.new) { continue }
      if @is_contested(part) { @cover_slowly(edit rows, part) } else { rows.add(@row_for(part)) }
    }
  }

  if rows.is_open(area.new) { rows.add(@row_for(area)) }
}

test "the shortcuts change no verdict, and no row unless rules are skipped" (drafts: List<Draft>) {
  all = drafts + [Draft { kept: [true; 3], dropped: [true; 3], outcome: 0 }]
  (rules, whole) = (all.map(draft => draft.image()), piece_of(IntSet.range(0, 3)))
  area = Area { new: whole.new, old: whole.old, winners: [], next_rule: 0 }

  // Any input keeps this tie, which is only there to turn on the shortcut for merges.
  tie = Tie { axis: 1, classes: List.filled_by(3, n => whole.old.narrowed(1, IntSet.only(n))) }
  ties = List.filled(each(0, 1), tie)
  rewriter = Rewriter { rules, ties, twin_axes: if each(false, true) { [0, 1] } else { [] } }
  var quick = Rows([false]), slow = Rows([false])
  rewriter.cover(edit quick, area)
  rewriter.cover_slowly(edit slow, area)
  for kept in 0..3 { expect quick.outcomes_at([kept]) == slow.outcomes_at([kept]) }
  if rewriter.twin_axes.is_empty() { expect quick.list == slow.list }
}

test "a rule that repeats an outcome is only skipped if it hides no other" {
  // The ages behind one band are in three classes, which start at 18, 30 and 40.
  from_class = [0, 1, 2].map(class => Region { sides: [IntSet.range(class, 3)] })
  (refer, accept, deny) = (0, 1, 2)
  var rules = [(2, refer), (1, refer), (1, deny), (0, accept)].map(((class, outcome)) => {
    RuleImage { matches: from_class[class], outcome, pieces: [] }
  })

  hides_deny = each(false, true)
  if not hides_deny { _ = rules.remove(2) }
  rewriter = Rewriter { rules, ties: [], twin_axes: [0] }
  expect rewriter.can_skip(1, from_class[0], winners: [0]) == not hides_deny
}
