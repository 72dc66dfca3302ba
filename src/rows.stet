// The rows of a rewritten table. The first row that has a point gives its possible outcomes.

import ./int_set { IntSet }
import ./region { Region }

// `origin` is the position of the old rule that the row comes from.
pub data Row { region: Region, outcomes: IntSet, origin: Size }

pub type Rows {
  pub readonly list: List<Row>,

  // Conditions can't say that a number is in either of two ranges, so these sides are kept in one.
  is_numeric: List<Bool>,
}

pub fn Rows.new(take is_numeric: List<Bool>) -> Rows { Rows { list: [], is_numeric } }

pub fn Rows.outcomes_at(self, point: [Int]) -> IntSet? {
  @list.first_where(row => row.region.has(point))?.outcomes
}

// Whether some point of the region is in no row yet.
pub fn Rows.is_open(self, region: Region) -> Bool {
  var covers = List<read Region>()
  for row in @list { covers.push(row.region) }
  region.find_uncovered(covers) is not none
}

// Adds a row at the end, and folds into it any rows of the same rule that it can stand in for.
pub fn Rows.add(edit self, take row: Row) {
  @list.push(row)
  while @fold_into_last() { decreases @list.size }
}

fn Rows.fold_into_last(edit self) -> Bool {
  last = @list.size - 1
  for at in reverse 0..last {
    if @list[at].origin != @list[last].origin { break }
    if @list[at].outcomes != @list[last].outcomes { continue }
    joined = @list[at].region.joined(@list[last].region) else continue
    if @is_writable(joined) and can_sink(@list, at) {
      @list[last].region = joined
      _ = @list.remove(at)
      return true
    }
  }

  false
}

// Whether moving a row to the end would leave every point's outcomes as they are.
fn can_sink(rows: [Row], at: Size) -> Bool {
  rows[at + 1..].all(
    later => later.outcomes == rows[at].outcomes or not later.region.overlaps(rows[at].region)
  )
}

fn Rows.is_writable(self, region: Region) -> Bool {
  every at, side in region.sides { not @is_numeric[at] or side.spans.size <= 1 }
}

// The points that reach a row are those in `region` that aren't in the earlier rows of `unless`.
pub data Reach { region: Region, unless: List<Size> }

// Describes the points that reach a row, with as few exceptions as trimming its region allows.
pub fn Rows.reach(self, at: Size) -> Reach {
  var region = copy @list[at].region, unless = List<Size>.filled_by(at, earlier => earlier)
  loop {
    decreases unless.size

    count = unless.size
    var remaining = List<Size>()
    for earlier in unless {
      cover = @list[earlier].region
      if not cover.overlaps(region) { continue }
      if region.overhang(cover) is :only(side) {
        trimmed = region.without(side, cover.sides[side])
        if @is_writable(trimmed) {
          region = trimmed
          continue
        }
      }

      remaining.push(earlier)
    }

    unless = remaining
    if unless.size == count { return Reach { region, unless } }
  }
}
