// What's left of a region as rules take their parts of it, one after another.

import ./region { Region }
import ./tie { Tie, find_input }

// The points that are left are those of the region that none of the covers has.
pub type Remainder { region: Region, covers: List<read Region> }

pub fn Remainder.new(take region: Region, covers: [Region]) -> Remainder {
  var rest = Remainder { region, covers: [] }
  for cover in covers { rest.remove(cover) }
  rest
}

pub fn Remainder.remove(edit self, cover: read Region) {
  from cover

  if cover.overlaps(@region) { @covers.push(cover) }
}

// Returns a point that's left, that a region has, and that keeps the ties.
pub fn Remainder.find_in(self, region: Region, ties: [Tie] = []) -> List<Int>? {
  if not region.overlaps(@region) { return none }
  find_input(@region.intersection(region), ties, @covers)
}
