// What's left of a region as rules take their parts of it, one after another.

import ./region { Region, is_covered }
import ./tie { Tie, find_input }

// The points that are left are those of the region that none of the covers has.
pub type Remainder {
  region: Region,
  covers: List<read Region>,
  is_gone: Bool,  // If so, nothing is left. If not, it takes a search to tell.
}

pub fn Remainder.new(take region: Region, covers: [Region]) -> Remainder {
  claim every point: List<Int> {
    result.has(point) == ((old region).has(point) and not covers.any(cover => cover.has(point)))
  }

  var rest = Remainder { region, covers: [], is_gone: false }

  // Among rising limits, the last takes all that the others would.
  for cover in reverse covers { rest.remove(cover) }
  rest
}

pub fn Remainder.remove(edit self, cover: read Region) {
  from cover
  claim every point: List<Int> {
    @has(point) == ((old self).has(point) and not cover.has(point))
  }

  if @is_gone or not cover.overlaps(@region) { return }
  match @region.trim(cover) {
    :nowhere => @is_gone = true
    :only(_) => {}
    :several(_, _) => @covers.push(cover)
  }
}

// Returns a point that's left, that a region has, and that keeps the ties.
pub fn Remainder.find_in(self, region: Region, ties: [Tie] = []) -> List<Int>? {
  claim if result is none and ties.is_empty() {
    every point: List<Int> { not (@has(point) and region.has(point)) }
  }

  if @is_gone or not region.overlaps(@region) { return none }
  find_input(@region.intersection(region), ties, @covers)
}

// Returns the rules that are the first to match any of some points, among those that are wanted.
pub fn deciders(
  take rest: Remainder,
  rules: [Region],
  ties: [Tie],
  is_wanted: fn(Size) -> Bool,
) -> List<Size> {
  var found = List<Size>()
  for rule, region in rules {
    if is_wanted(rule) and rest.find_in(region, ties) is not none { found.push(rule) }
    rest.remove(region)
  }

  found
}

pub spec fn Remainder.has(self, point: [Int]) -> Bool {
  not @is_gone and @region.has(point) and not is_covered(point, @covers)
}
