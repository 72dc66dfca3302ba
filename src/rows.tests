import ./sketches { Sketch, all_points, region_of }

type Draft { sketch: Sketch, outcome: Bool }

fn Draft.row(self) -> DraftRow {
  DraftRow {
    region: region_of(@sketch),
    outcomes: IntSet.only(if @outcome { 1 } else { 0 }),
    origin: 0,
  }
}

fn rows_of(drafts: [Draft]) -> Rows {
  var rows = Rows([false, false, false])
  for draft in drafts { rows.add(draft.row()) }
  rows
}

test "folding rows together changes no point's outcomes" (drafts: List<Draft>) {
  rows = rows_of(drafts)
  plain = drafts.map(draft => draft.row())
  for point in all_points() {
    expect rows.outcomes_at(point) == plain.first_where(row => row.region.has(point))?.outcomes
  }
}

test "a row's reach is exactly the points that get to it" (drafts: List<Draft>) {
  rows = rows_of(drafts)
  for at in 0..rows.list.size {
    Reach { region, unless } = rows.reach(at)
    for point in all_points() {
      is_reached = region.has(point) and not unless.any(other => rows.list[other].region.has(point))
      expect is_reached == (rows.list.find_where(row => row.region.has(point)) == at)
    }
  }
}

test "rows of one rule are folded, unless that would leave a hole in a range of numbers" {
  (is_numeric, second, count) = each((true, 1, 1), (true, 2, 2), (false, 2, 1))
  var rows = Rows([is_numeric])
  for code in [0, second] {
    rows.add(DraftRow {
      region: Region { sides: [IntSet.only(code)] },
      outcomes: IntSet.only(0),
      origin: 0,
    })
  }

  expect rows.list.size == count
}
