// The rows of a rewritten table. The first row that has a point gives its possible outcomes.

import ./int_set { IntSet }
import ./region { Region, is_covered, share_points }

// A row before it's written out, whose outcomes are still numbers. `origin` is the position of the
// old rule that it comes from.
pub data DraftRow { region: Region, outcomes: IntSet, origin: Size }

pub type Rows {
  pub readonly list: List<DraftRow>,

  // Conditions can't say that a number is in either of two ranges, so these sides are kept in one.
  is_numeric: List<Bool>,
}

pub fn Rows.new(take is_numeric: List<Bool>) -> Rows { Rows { list: [], is_numeric } }

pub fn Rows.outcomes_at(self, point: [Int]) -> IntSet? { first_outcomes(@list, point) }

fn first_outcomes(rows: [DraftRow], point: [Int]) -> IntSet? {
  rows.first_where(row => row.region.has(point))?.outcomes
}

// Whether some point of the region is in no row yet.
pub fn Rows.is_open(self, region: Region) -> Bool {
  claim if not result {
    every point: List<Int> {
      if region.has(point) { @outcomes_at(point) is not none }
    }
  }

  region.find_uncovered(@covers()) is not none
}

// Returns a part of the region that has every point of it that's in no row yet.
pub fn Rows.open_part(self, region: Region) -> Region {
  claim @is_open_only_in(region, result)

  region.trimmed(@covers())
}

// The last row comes first, since among rising limits it takes all that the others would.
fn Rows.covers(self) -> List<read Region> {
  claim every point: List<Int> {
    is_covered(point, result) == (@outcomes_at(point) is not none)
  }

  var covers = List<read Region>()
  for row in reverse @list { covers.push(row.region) }
  covers
}

// Adds a row at the end, and folds into it any rows of the same rule that it can stand in for.
pub fn Rows.add(edit self, take row: DraftRow) {
  claim every point: List<Int> {
    @outcomes_at(point)
      == if (old self).outcomes_at(point) is none and (old row).region.has(point) {
        (old row).outcomes
      } else {
        (old self).outcomes_at(point)
      }
  }

  @list.push(row)
  while @fold_into_last() { decreases @list.size }
}

fn Rows.fold_into_last(edit self) -> Bool {
  claim every point: List<Int> { @outcomes_at(point) == (old self).outcomes_at(point) }
  claim if result { @list.size < old @list.size }

  last = @list.size - 1
  for at in reverse 0..last {
    if @list[at].origin != @list[last].origin { break }
    if @list[at].outcomes != @list[last].outcomes { continue }
    joined = @list[at].region.joined(@list[last].region) else continue
    if @is_writable(joined) and can_sink(@list, at) {
      @list[last].region = joined
      _ = @list.remove(at)
      return true
    }
  }

  false
}

// Whether moving a row to the end would leave every point's outcomes as they are.
fn can_sink(rows: [DraftRow], at: Size) -> Bool {
  rows[at + 1..].all(
    later => later.outcomes == rows[at].outcomes or not later.region.overlaps(rows[at].region)
  )
}

fn Rows.is_writable(self, region: Region) -> Bool {
  every at, side in region.sides { not @is_numeric[at] or side.spans.size <= 1 }
}

// Trims each row that has several outcomes, where earlier rows take a part that can be cut off.
// Returns for each of those the earlier rows that still take some of it, and [] for the others.
pub fn Rows.trim(edit self) -> List<List<Size>> {
  claim every point: List<Int> { @outcomes_at(point) == (old self).outcomes_at(point) }
  claim result.size == @list.size
  claim every at, row in @list {
    if row.outcomes.sole_member() is none {
      every earlier: Size {
        result[at].has(earlier)
          == (earlier < at and share_points(@list[earlier].region, row.region))
      }
    }
  }

  reaches = List.filled_by(@list.size, at => {
    row = @list[at]
    if row.outcomes.sole_member() is none {
      @reach(at)
    } else {
      Reach { region: row.region, unless: [] }
    }
  })

  for at, reach in reaches { @list[at].region = reach.region }

  // An earlier row may have been trimmed clear of this one.
  reaches.map(reach => reach.unless.filter(earlier => @list[earlier].region.overlaps(reach.region)))
}

// The points that reach a row are those in `region` that aren't in the earlier rows of `unless`.
data Reach { region: Region, unless: List<Size> }

// Describes the points that reach a row, with as few exceptions as trimming its region allows.
fn Rows.reach(self, at: Size) -> Reach {
  claim every point: List<Int> {
    reaches(@list, result.region, result.unless, point) == is_first(@list, at, point)
  }

  claim lists_overlaps(@list, at, result.region, result.unless)

  var region = copy @list[at].region, unless = List<Size>.filled_by(at, earlier => earlier)
  loop {
    decreases unless.size
    invariant lists_overlaps(@list, at, region, unless)

    count = unless.size
    var remaining = List<Size>()
    for index, earlier in unless {
      // Trimming a row off leaves the same points as listing it would.
      invariant every point: List<Int> {
        reaches(@list, region, remaining + unless[index..], point) == is_first(@list, at, point)
      }

      invariant lists_overlaps(@list, at, region, remaining + unless[index..])

      cover = @list[earlier].region
      if not cover.overlaps(region) { continue }
      if region.overhang(cover) is :only(side) {
        trimmed = region.without(side, cover.sides[side])
        if @is_writable(trimmed) {
          region = trimmed
          continue
        }
      }

      remaining.push(earlier)
    }

    unless = remaining
    if unless.size == count { return Reach { region, unless } }
  }
}

// Whether each point of a region either has a row, or is in this part of it.
pub spec fn Rows.is_open_only_in(self, region: Region, part: Region) -> Bool {
  every point: List<Int> {
    if region.has(point) and @outcomes_at(point) is none { part.has(point) }
  }
}

spec fn reaches(rows: [DraftRow], region: Region, unless: [Size], point: [Int]) -> Bool {
  region.has(point) and every at in unless { at < rows.size and not rows[at].region.has(point) }
}

spec fn is_first(rows: [DraftRow], at: Int, point: [Int]) -> Bool {
  0 <= at < rows.size
    and rows[at].region.has(point)
    and every earlier in 0..at { not rows[earlier].region.has(point) }
}

// Whether a region is part of a row's, and the list has every earlier row that overlaps it.
spec fn lists_overlaps(rows: [DraftRow], at: Int, region: Region, unless: [Size]) -> Bool {
  0 <= at < rows.size and (every earlier in unless { earlier < at }) and every point: List<Int> {
    if region.has(point) {
      rows[at].region.has(point) and every earlier in 0..at {
        not rows[earlier].region.has(point) or any listed in unless { listed == earlier }
      }
    }
  }
}
