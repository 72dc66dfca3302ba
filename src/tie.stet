// The rewriting knows an old input by its class on each axis. If an axis is coarse, the rules can
// tell the members of a class apart, so the input's values for that axis's fields follow too. Only
// some classes and values go together, and a tie says which.

import ./int_set { IntSet }
import ./region { Region, borrow_all, is_covered, is_first_with }

// An input's class on this axis is the position of the first of these regions that has it.
pub data Tie { axis: Size, classes: List<Region> }

pub fn Tie.class_of(self, point: [Int]) -> Size? { @classes.find_where(class => class.has(point)) }

// Returns a point of the region that keeps every tie, and that none of the covers has.
pub fn find_input(region: Region, ties: [Tie], covers: [read Region]) -> List<Int>? {
  claim if result is some(point) {
    is_input_in(region, ties, point) and not is_covered(point, covers)
  }

  claim if result is none {
    every point: List<Int> {
      if is_input_in(region, ties, point) { is_covered(point, covers) }
    }
  }

  point = try region.find_uncovered(covers)
  var broken = List<read Tie>()
  for tie in ties {
    if tie.class_of(point) != point[tie.axis] { broken.push(tie) }
  }

  // A tie that leaves few classes to choose from is the likeliest to end the search.
  tie = broken.min_by(each => region.sides[each.axis].members().size) else return point
  classes = region.sides[tie.axis].members()
  prove every input: List<Int> {
    if are_kept(ties, input) { tie.is_kept(input) }
  }

  for done, class in classes {
    invariant every input: List<Int> {
      if is_input_in(region, ties, input) and classes[..done].has(input[tie.axis]) {
        is_covered(input, covers)
      }
    }

    own = region.narrowed(tie.axis, IntSet.only(class)).intersection(tie.classes[class])
    more = (copy covers) + borrow_all(tie.classes[..class])

    // allow(may-not-terminate): each call has one more tie that no uncovered point can break.
    if find_input(own, ties, more) is some(found) { return found }
  }

  none
}

spec fn is_input_in(region: Region, ties: [Tie], point: [Int]) -> Bool {
  region.has(point) and are_kept(ties, point)
}

pub spec fn are_kept(ties: [Tie], point: [Int]) -> Bool {
  every tie in ties { tie.is_kept(point) }
}

pub spec fn Tie.is_kept(self, point: [Int]) -> Bool {
  @axis < point.size and is_first_with(@classes, point[@axis], point)
}
