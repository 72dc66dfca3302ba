// Finds a new input that reaches an ambiguous row, and two old inputs that show why it's ambiguous.

import ./ambiguity { Cause }
import ./axis { Cell }
import ./conversion { Conversion }
import ./int_set { IntSet }
import ./region { Region, borrow_all, union_on_one_field }
import ./rows { Rows }
import ./scale { Scale }
import ./view { View }

// The old points get different outcomes, and the cause says how they're related to the new one.
pub data Illustration { new: List<Int>, cause: Cause, first: List<Int>, second: List<Int> }

pub type Illustrator {
  view: read View,
  conversion: read Conversion,
  unconverted: List<Region>,  // The cells that nothing converts to, as regions of whole inputs.
}

pub fn Illustrator.new(view: View, conversion: Conversion) -> Illustrator {
  var unconverted = List<Region>()
  for at, positions in conversion.new_positions {
    var regions = view.axes[at].cells.filter(cell => not cell.is_converted).map(cell => cell.region)

    // A finer unit has a gap beside every limit, and each report would cut those off one by one.
    if positions.size == 1 { regions = [union_on_one_field(regions)] }
    unconverted.append(regions.map(region => view.whole.new.restricted(positions, region)))
  }

  Illustrator { view, conversion, unconverted }
}

pub fn Illustrator.illustrate(self, rows: Rows, row: Size, unless: [Size]) -> Illustration {
  found = @input_that_reaches(rows, row, unless)
  cells = @cells_at(found)
  classes = @view.disagreeing_pair(Region { sides: cells.map(cell => cell.classes) })
  (first, second) = @old_points(classes)
  new = @moved_to_image(found, cells, first)
  Illustration {
    cause: @cause_of(new, cells, first, second),
    first: @moved_beside(new, first, classes.0),
    second: @moved_beside(new, second, classes.1),
    new,
  }
}

// An input that an old one converts to makes the better example, if the row has any.
fn Illustrator.input_that_reaches(self, rows: Rows, row: Size, unless: [Size]) -> List<Int> {
  var covers = List<read Region>()
  for earlier in unless { covers.push(rows.list[earlier].region) }
  region = rows.list[row].region
  region.find_uncovered(covers + borrow_all(@unconverted))
    else region.find_uncovered(covers)
    else panic("a row is only added if some input reaches it")
}

// Returns the cell that a new point is in on each axis.
fn Illustrator.cells_at(self, point: [Int]) -> List<Cell> {
  List.filled_by(@view.axes.size, at => {
    own = @conversion.new_positions[at].map(position => point[position])
    @view.axes[at].cells.first_where(cell => cell.region.has(own))
      else panic("the cells cover their axis")
  })
}

// A finer unit skips most of a run's values. So where a new point's cell stands for just one run,
// this gives it the value that an old point of that run converts to.
fn Illustrator.moved_to_image(self, take new: List<Int>, cells: [Cell], from: [Int]) -> List<Int> {
  for at, link in @conversion.links {
    if link.mapping is :scaled(_)
        and cells[at].is_converted
        and cells[at].classes.sole_member() is not none {
      new[@conversion.new_positions[at][0]] = link.image(from).lowest()[0]
    }
  }

  new
}

// Apart from the codes that convert to it, a value could only be taken for a neighbor. So this
// moves any other code of a witness to the near end of its class.
fn Illustrator.moved_beside(
  self,
  new: [Int],
  take witness: List<Int>,
  classes: [Int],
) -> List<Int> {
  for at, link in @conversion.links {
    if link.mapping is :scaled(scale) and @misses(at, witness, new) {
      run = @view.axes[at].classes[classes[at]].sides[0]
      witness[link.old_positions[0]] = end_facing(run, scale, @new_value(at, new))
    }
  }

  witness
}

// Returns the end of a run of old codes that's next to a new value outside it.
fn end_facing(run: IntSet, scale: Scale, new: Int) -> Int {
  if (scale.apply(run.lowest()) < new) == (scale.slope >= 0) { run.highest() } else { run.lowest() }
}

fn Illustrator.cause_of(self, new: [Int], cells: [Cell], first: [Int], second: [Int]) -> Cause {
  if cells.any(cell => not cell.is_converted) { return :no_precedent }
  is_missed = any at in 0..cells.size { @misses(at, first, new) or @misses(at, second, new) }
  if is_missed { :cut_down } else { :lost_distinction }
}

// Whether the link at this position is scaled, and doesn't take an old point to a new one's value.
fn Illustrator.misses(self, at: Size, from: [Int], new: [Int]) -> Bool {
  link = @conversion.links[at]
  link.mapping is :scaled(scale) and scale.apply(from[link.old_positions[0]]) != @new_value(at, new)
}

// Returns a new point's value for the one field of a scaled link.
fn Illustrator.new_value(self, at: Size, new: [Int]) -> Int {
  new[@conversion.new_positions[at][0]]
}

// Turns two of the view's old inputs into old points that are close together, such as ages of 17
// and 18.
fn Illustrator.old_points(self, classes: (List<Int>, List<Int>)) -> (List<Int>, List<Int>) {
  var first = List.filled(@conversion.source.fields.size, 0), second = copy first
  for at, link in @conversion.links {
    if @view.axes[at].is_coarse { continue }
    members = @view.axes[at].classes[..]
    for own, position in link.old_positions {
      (a, b) = closest(members[classes.0[at]].sides[own], members[classes.1[at]].sides[own])
      first[position] = a
      second[position] = b
    }
  }

  for own, position in @view.loose {
    first[position] = classes.0[@view.axes.size + own]
    second[position] = classes.1[@view.axes.size + own]
  }

  (first, second)
}

fn closest(a: IntSet, b: IntSet) -> (Int, Int) {
  if a.overlaps(b) {
    common = a.intersection(b).lowest()
    (common, common)
  } else if a.lowest() < b.lowest() {
    (a.highest(), b.lowest())
  } else {
    (a.lowest(), b.highest())
  }
}
