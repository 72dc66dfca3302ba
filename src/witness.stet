// Finds a new input that reaches an ambiguous row, and two old inputs that show why it's ambiguous.

import ./ambiguity { Cause }
import ./axis { Cell }
import ./conversion { Conversion }
import ./int_set { IntSet }
import ./region { Region, borrow_all }
import ./rows { Rows }
import ./scale { Scale }
import ./view { View }

// The old points get different outcomes, and the cause says how they're related to the new one.
pub data Illustration { new: List<Int>, cause: Cause, first: List<Int>, second: List<Int> }

pub type Illustrator {
  view: read View,
  conversion: read Conversion,
  unconverted: List<Region>,  // The cells that nothing converts to, as regions of whole inputs.
}

pub fn Illustrator.new(view: View, conversion: Conversion) -> Illustrator {
  var unconverted = List<Region>(), start = 0
  for at, link in conversion.links {
    all = view.whole.new.sides[..]
    end = start + link.new.fields.size
    var regions = view.axes[at].cells.filter(cell => not cell.is_converted).map(cell => cell.region)

    // A finer unit has a gap beside every limit, and each report would cut those off one by one.
    if link.new.fields.size == 1 {
      regions = [
        Region { sides: [IntSet.of_spans(regions.flat_map(region => region.sides[0].spans))] },
      ]
    }

    for region in regions {
      unconverted.push(Region { sides: all[..start] + region.sides + all[end..] })
    }

    start = end
  }

  Illustrator { view, conversion, unconverted }
}

pub fn Illustrator.illustrate(self, rows: Rows, row: Size, unless: [Size]) -> Illustration {
  // An input that an old one converts to makes the better example, if the row has any.
  var covers = List<read Region>()
  for earlier in unless { covers.push(rows.list[earlier].region) }
  region = rows.list[row].region
  found = region.find_uncovered(covers + borrow_all(@unconverted))
    else region.find_uncovered(covers)
    else panic("a row is only added if some input reaches it")

  cells = @cells_at(found)
  classes = @view.disagreeing_pair(Region { sides: cells.map(cell => cell.classes) })
  var (first, second) = @old_points(classes)
  var new = found, start = 0, cause = Cause.lost_distinction
  for at, link in @conversion.links {
    if link.mapping is :scaled(scale) {
      // A finer unit skips most of a run's values, so the example takes the first point's own.
      if cells[at].is_converted and cells[at].classes.sole_member() is not none {
        new[start] = link.image(first).lowest()[0]
      }

      // Apart from the codes that convert to it, a value could only be taken for a neighbor.
      (runs, own) = (@view.axes[at].classes[..], link.old_positions[0])
      if scale.apply(first[own]) != new[start] {
        first[own] = end_facing(runs[classes.0[at]].sides[0], scale, new[start])
        cause = :cut_down
      }

      if scale.apply(second[own]) != new[start] {
        second[own] = end_facing(runs[classes.1[at]].sides[0], scale, new[start])
        cause = :cut_down
      }
    }

    start += link.new.fields.size
  }

  if cells.any(cell => not cell.is_converted) { cause = :no_precedent }
  Illustration { new, cause, first, second }
}

// Returns the end of a run of old codes that's next to a new value outside it.
fn end_facing(run: IntSet, scale: Scale, new: Int) -> Int {
  if (scale.apply(run.lowest()) < new) == (scale.slope >= 0) { run.highest() } else { run.lowest() }
}

// Returns the cell that a new point is in on each axis.
fn Illustrator.cells_at(self, point: [Int]) -> List<Cell> {
  var cells = List<Cell>(), start = 0
  for at, link in @conversion.links {
    own = point[start..start + link.new.fields.size]
    cells.push(
      @view.axes[at].cells.first_where(cell => cell.region.has(own))
        else panic("the cells cover their axis")
    )
    start += own.size
  }

  cells
}

// Turns two of the view's old inputs into old points that are close together, such as ages of 17
// and 18.
fn Illustrator.old_points(self, classes: (List<Int>, List<Int>)) -> (List<Int>, List<Int>) {
  var first = List.filled(@conversion.source.fields.size, 0), second = copy first
  for at, link in @conversion.links {
    if @view.axes[at].is_coarse { continue }
    members = @view.axes[at].classes[..]
    for own, position in link.old_positions {
      (a, b) = closest(members[classes.0[at]].sides[own], members[classes.1[at]].sides[own])
      first[position] = a
      second[position] = b
    }
  }

  for own, position in @view.loose {
    first[position] = classes.0[@view.axes.size + own]
    second[position] = classes.1[@view.axes.size + own]
  }

  (first, second)
}

fn closest(a: IntSet, b: IntSet) -> (Int, Int) {
  if a.overlaps(b) {
    common = a.intersection(b).lowest()
    (common, common)
  } else if a.lowest() < b.lowest() {
    (a.highest(), b.lowest())
  } else {
    (a.lowest(), b.highest())
  }
}
