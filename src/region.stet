// A region is the inputs that meet a list of conditions. It has a set of values, called a side, for
// each field, and a point has one value for each field.

import ./int_set { IntSet, is_subset }

pub data Region { sides: List<IntSet> }

pub fn Region.has(self, point: [Int]) -> Bool {
  point.size == @sides.size and every at in 0..@sides.size { @sides[at].has(point[at]) }
}

pub fn Region.is_empty(self) -> Bool {
  claim result == every point: List<Int> { not @has(point) }

  prove if not @sides.any(side => side.is_empty()) { @has(@sides.map(side => side.spans[0].start)) }
  @sides.any(side => side.is_empty())
}

pub fn Region.lowest(self) -> List<Int> {
  claim @has(result)

  @sides.map(side => side.lowest())
}

pub fn Region.overlaps(self, other: Region) -> Bool {
  require @sides.size == other.sides.size
  claim result == share_points(self, other)

  for at, side in @sides {
    if not side.overlaps(other.sides[at]) { return false }
  }

  spec common = range_list(0, @sides.size).map(at => common_member(@sides[at], other.sides[at]))
  prove @has(common) and other.has(common)
  true
}

pub fn Region.intersection(self, other: Region) -> Region {
  require @sides.size == other.sides.size
  claim every point: List<Int> { result.has(point) == (@has(point) and other.has(point)) }

  Region { sides: List.filled_by(@sides.size, at => @sides[at].intersection(other.sides[at])) }
}

// Returns the points whose first values are a point of the other region.
pub fn Region.starting_with(self, start: Region) -> Region {
  require start.sides.size <= @sides.size
  claim every point: List<Int> {
    result.has(point) == (@has(point) and start.has_start_of(point))
  }

  Region {
    sides: List.filled_by(@sides.size, at => {
      if at < start.sides.size { @sides[at].intersection(start.sides[at]) } else { @sides[at] }
    }),
  }
}

// Returns a copy that has only the points whose value at a position is one of these.
pub fn Region.narrowed(self, at: Size, values: IntSet) -> Region {
  require at < @sides.size
  claim every point: List<Int> { result.has(point) == (@has(point) and values.has(point[at])) }

  var sides = copy @sides
  sides[at] = sides[at].intersection(values)
  Region { sides }
}

// Returns a copy without the points whose value at a position is one of these.
pub fn Region.without(self, at: Size, values: IntSet) -> Region {
  require at < @sides.size
  claim every point: List<Int> {
    result.has(point) == (@has(point) and not values.has(point[at]))
  }

  var sides = copy @sides
  sides[at] = sides[at].difference(values)
  Region { sides }
}

// Adds another region's fields after this one's.
pub fn Region.append(edit self, other: Region) {
  claim @sides == old @sides + other.sides
  claim every point: List<Int> {
    if @sides.size <= point.size {
      @has_start_of(point)
        == ((old self).has_start_of(point) and other.has(point[old @sides.size..@sides.size]))
    }
  }

  @sides.extend(other.sides)
}

// Keeps only the sides at these positions.
pub fn Region.project(self, positions: [Size]) -> Region {
  claim result.sides.size == positions.size
  claim every own, at in positions { at < @sides.size and result.sides[own] == @sides[at] }

  Region { sides: positions.map(at => @sides[at]) }
}

// Returns the points whose values at these positions are a point of the other region.
pub fn Region.restricted(self, positions: [Size], own: Region) -> Region {
  require own.sides.size == positions.size
  claim result.sides.size == @sides.size
  claim every point: List<Int> {
    if @has(point) and own.has_at(positions, point) { result.has(point) }
  }

  claim every index, at in positions {
    at < @sides.size and is_subset(result.sides[at], own.sides[index])
  }

  var sides = copy @sides
  for index, at in positions { sides[at] = sides[at].intersection(own.sides[index]) }
  Region { sides }
}

// The sides on which one region sticks out of another. `several` holds the first of them.
pub type Overhang = nowhere | only(at: Size) | several(first: Size, count: Size)

pub fn Region.overhang(self, cover: Region) -> Overhang {
  require @sides.size == cover.sides.size
  claim if result is :nowhere {
    every point: List<Int> {
      if @has(point) { cover.has(point) }
    }
  }

  claim if result is :only(at) {
    at < @sides.size and every point: List<Int> {
      if @has(point) { cover.has(point) == cover.sides[at].has(point[at]) }
    }
  }

  var overhang: Overhang = :nowhere
  for at, side in @sides {
    invariant every done in 0..at {
      if overhang is not :several(_, _) and overhang != :only(done) {
        every n: Int {
          if @sides[done].has(n) { cover.sides[done].has(n) }
        }
      }
    }

    if cover.sides[at].includes(side) { continue }
    overhang = match overhang {
      :nowhere => :only(at)
      :only(first) => :several(first, 2)
      :several(first, count) => :several(first, count + 1)
    }
  }

  overhang
}

// Returns the points of both regions as one region, if the other includes this one or they differ
// on a single side.
pub fn Region.joined(self, other: Region) -> Region? {
  claim if result is some(both) { both.sides.size == @sides.size }
  claim if result is some(both) {
    every point: List<Int> { both.has(point) == (@has(point) or other.has(point)) }
  }

  match @overhang(other) {
    :nowhere => other
    :several(_, _) => none
    :only(at) => {
      if any each, side in @sides { each != at and side != other.sides[each] } { return none }
      var sides = copy @sides
      sides[at] = sides[at].union(other.sides[at])
      Region { sides }
    }
  }
}

// Returns all the points of some regions that have just one side, as a single region.
pub fn union_on_one_field(regions: [Region]) -> Region {
  Region { sides: [IntSet.of_spans(regions.flat_map(region => region.sides[0].spans))] }
}

// Cuts off a cover if that leaves a single region behind, which is when this one sticks out of it
// on just one side. Returns how it stuck out.
pub fn Region.trim(edit self, cover: Region) -> Overhang {
  require @sides.size == cover.sides.size
  claim result == (old self).overhang(cover) and @sides.size == old @sides.size
  claim if result is not :only(_) { self == old self }
  claim every point: List<Int> {
    if result is :only(_) {
      @has(point) == ((old self).has(point) and not cover.has(point))
    }
  }

  overhang = @overhang(cover)
  if overhang is :only(at) { @sides[at] = @sides[at].difference(cover.sides[at]) }
  overhang
}

// Trims off each cover in turn.
pub fn Region.trimmed(self, covers: [read Region]) -> Region {
  claim result.sides.size == @sides.size and have_same_gaps(self, covers, result, covers)
  claim every point: List<Int> {
    if result.has(point) { @has(point) }
  }

  var rest = copy self
  for cover in covers {
    if cover.overlaps(rest) { _ = rest.trim(cover) }
  }

  rest
}

// Returns a point of the region that none of the covers has, if there is one.
pub fn Region.find_uncovered(self, covers: [read Region]) -> List<Int>? {
  claim if result is some(point) { @has(point) and not is_covered(point, covers) }

  claim if result is none {
    every point: List<Int> {
      if @has(point) { is_covered(point, covers) }
    }
  }

  var dead_ends = List.filled(@sides.size, 0)
  @search(covers, edit dead_ends)
}

// This is as hard as satisfiability, so it works as a simple SAT solver does. It trims off each
// cover that leaves a single region behind, and only splits the region when no such cover is left.
//
// It counts the splits on each side that have led nowhere, and splits first where there are most.
// Otherwise it would meet the same dead end again under every choice for the sides before it.
fn Region.search(self, covers: [read Region], edit dead_ends: List<Int>) -> List<Int>? {
  claim if result is some(point) { @has(point) and not is_covered(point, covers) }

  claim if result is none {
    every point: List<Int> {
      if @has(point) { is_covered(point, covers) }
    }
  }

  if @is_empty() { return none }
  var rest = copy self, near = covers.filter(cover => cover.overlaps(self))
  while not near.is_empty() {
    invariant have_same_gaps(self, covers, rest, near)

    var is_trimmed = false, split: Split? = none
    for index, cover in near {
      if not cover.overlaps(rest) { continue }
      match rest.trim(cover) {
        :nowhere => return none
        :only(_) => is_trimmed = true
        :several(first, count) => {
          at = rest.side_to_split(cover, first, dead_ends)
          rank = (dead_ends[at], -count)
          if not (split is some(best) and best.rank >= rank) { split = Split { index, at, rank } }
        }
      }
    }

    if not is_trimmed and split is some(Split { index, at, .. }) {
      inside = near[index].sides[at]

      // The outside may need a split for each of the other covers, so it's left to the loop.
      // allow(may-not-terminate): each call is on a smaller region, which fits one more side.
      if rest.narrowed(at, inside).search(near, edit dead_ends) is some(point) { return point }
      dead_ends[at] += 1
      rest = rest.without(at, inside)
    }

    near = near.filter(cover => cover.overlaps(rest))
  }

  rest.lowest()
}

// Returns the side with most dead ends among those that stick out of a cover, given the first.
fn Region.side_to_split(self, cover: Region, first: Size, dead_ends: [Int]) -> Size {
  var best = first
  for at in first + 1..@sides.size {
    if dead_ends[at] > dead_ends[best] and not cover.sides[at].includes(@sides[at]) { best = at }
  }

  best
}

// Whether a region over some of a point's fields has its values for those.
pub spec fn Region.has_at(self, positions: [Size], point: [Int]) -> Bool {
  @sides.size == positions.size
    and every own, at in positions { at < point.size and @sides[own].has(point[at]) }
}

// Whether a region allows these values for some of its fields.
pub spec fn Region.allows(self, positions: [Size], values: [Int]) -> Bool {
  values.size == positions.size
    and every own, at in positions { at < @sides.size and @sides[at].has(values[own]) }
}

// Whether a region allows a whole point's values for some of its fields.
pub spec fn Region.allows_own(self, positions: [Size], point: [Int]) -> Bool {
  every at in positions {
    at < @sides.size and at < point.size and @sides[at].has(point[at])
  }
}

// Whether a region over the first of a point's fields has its values for those.
pub spec fn Region.has_start_of(self, point: [Int]) -> Bool {
  @sides.size <= point.size and every at, side in @sides { side.has(point[at]) }
}

// Whether each side is within the space's. An empty region may not be.
pub spec fn Region.is_inside(self, space: Region) -> Bool {
  @sides.size == space.sides.size and every at, side in @sides { is_subset(side, space.sides[at]) }
}

// Whether each side is one range, as in the space of a list of fields.
pub spec fn Region.is_box(self) -> Bool {
  every side in @sides { side.spans.size == 1 }
}

pub spec fn Region.is_filled(self) -> Bool {
  every side in @sides { side.spans.size > 0 }
}

pub spec fn share_points(a: Region, b: Region) -> Bool {
  any point: List<Int> { a.has(point) and b.has(point) }
}

// Whether the region at this position is the first that has a point.
pub spec fn is_first_with(regions: [Region], at: Int, point: [Int]) -> Bool {
  0 <= at < regions.size
    and regions[at].has(point)
    and every earlier in 0..at { not regions[earlier].has(point) }
}

pub spec fn is_covered(point: [Int], covers: [read Region]) -> Bool {
  any cover in covers { cover.has(point) }
}

spec fn have_same_gaps(a: Region, over_a: [read Region], b: Region, over_b: [read Region]) -> Bool {
  every point: List<Int> {
    (a.has(point) and not is_covered(point, over_a))
      == (b.has(point) and not is_covered(point, over_b))
  }
}

// Which cover to split a region along, and on which side. It ranks higher for more dead ends on
// that side, and then for fewer sides that stick out of the cover.
type Split { index: Size, at: Size, rank: (Int, Int) }

pub fn borrow_all(regions: [Region]) -> List<read Region> {
  var borrowed = List<read Region>()
  for region in regions { borrowed.push(region) }
  borrowed
}

spec fn common_member(a: IntSet, b: IntSet) -> Int {
  claim if any n: Int { a.has(n) and b.has(n) } { a.has(result) and b.has(result) }

  starts = (a.spans + b.spans).map(span => span.start)
  starts.first_where(n => a.has(n) and b.has(n)) else 0
}
