// One link, as a table's rules see it. However many values the link's fields have, the rules only
// tell a few classes of old values apart, and so only a few cells of new values behave differently.

import ./change { Link, Route }
import ./classify { classify, edges_of }
import ./condition { Wording }
import ./int_set { IntSet, Span }
import ./region { Region }
import ./rule_table { Table }
import ./scale { Scale }

// Points and regions here are over the link's own fields.
pub data Axis {
  classes: List<Region>,    // Some old points from each class, which stand for the rest.
  cells: List<Cell>,        // Each new point is in exactly one.
  wordings: List<Wording>,  // How to word the limits on each new field.
}

// New values that may stand for old values of any of these classes.
//
// If the cell is converted, every old value of those classes converts to something in it. If it
// isn't, no old value does, and the classes are those that it might be taken for.
pub data Cell { region: Region, classes: IntSet, is_converted: Bool }

pub fn Axis.new(link: Link, table: Table) -> Axis {
  positions = link.old_positions[..]
  space = table.vocabulary.space.project(positions)
  tests = table.regions.map(region => region.project(positions)).filter(test => test != space)
  match link.mapping {
    :scaled(scale) => {
      edges = edges_of(space.sides[0], tests.map(test => test.sides[0]))
      scaled_axis(scale, edges, table.wording(positions[0]))
    }
    :routed(routes) => routed_axis(routes, space, link.new.space, tests)
  }
}

fn routed_axis(routes: [Route], old_space: Region, new_space: Region, tests: [Region]) -> Axis {
  var seen = Set<IntSet>(), old_classes = List<Region>()
  var classes_by_route = List.filled(routes.size, List<Int>())
  for class in classify(old_space, routes.map(route => route.from) + tests) {
    if seen.has(class.passes) { continue }
    seen.add(class.passes)
    classes_by_route[class.passes.lowest()].push(old_classes.size)
    old_classes.push(class.region)
  }

  cells = classify(new_space, routes.map(route => route.to)).map(part => {
    classes = IntSet.of(part.passes.members().flat_map(route => classes_by_route[route]))
    if classes.is_empty() {
      Cell { region: part.region, classes: IntSet.range(0, old_classes.size), is_converted: false }
    } else {
      Cell { region: part.region, classes, is_converted: true }
    }
  })

  Axis { classes: old_classes, cells, wordings: List.filled(new_space.sides.size, Wording {}) }
}

// Each class is a run of old codes, from one edge up to the next.
fn scaled_axis(scale: Scale, rule_edges: [Int], old_wording: Wording) -> Axis {
  edges = isolate_blurred_edges(scale, rule_edges)
  var old_classes = List<Region>(), cells = List<Cell>(), wording = Wording {}
  for class in 0..edges.size - 1 {
    (start, last) = (edges[class], edges[class + 1] - 1)
    old_classes.push(Region { sides: [IntSet.range(start, last + 1)] })
    (from, to) = (Int(scale.apply(start)), Int(scale.apply(last)))
    if class > 0 {
      previous = Int(scale.apply(start - 1))
      if previous == from {
        cells[cells.size - 1].classes.add_last(Span { start: class, end: class + 1 })
        continue
      }

      if old_wording.after.has(start) { wording.add_next_to(previous, toward: from) }
      if old_wording.before.has(start) { wording.add_next_to(from, toward: previous) }
      gap = IntSet.range(min(previous, from) + 1, max(previous, from))
      if not gap.is_empty() {
        classes = gap_classes(class, start, old_wording)
        cells.push(Cell { region: Region { sides: [gap] }, classes, is_converted: false })
      }
    }

    region = Region { sides: [IntSet.range(min(from, to), max(from, to) + 1)] }
    cells.push(Cell { region, classes: IntSet.only(class), is_converted: true })
  }

  Axis { classes: old_classes, cells, wordings: [wording] }
}

// Where rounding gives one new value to codes on both sides of an edge, this adds edges around all
// the codes that get that value. Two runs then have either the same single new value, or none in
// common.
fn isolate_blurred_edges(scale: Scale, edges: [Int]) -> List<Int> {
  codes = Span { start: edges[0], end: edges[edges.size - 1] }
  var all = Set.of(edges)
  for edge in edges[1..edges.size - 1] {
    blurred = scale.lookalikes(edge, codes)
    if blurred.start < edge { all.extend([blurred.start, blurred.end]) }
  }

  all.keys().sorted()
}

// A finer unit has values between two old ones. They go by the threshold as it was written, so 5500
// g is `above 5` kg and also `below 6` kg. If the table draws the line both ways, they could be
// either.
fn gap_classes(next_class: Int, edge: Int, wording: Wording) -> IntSet {
  if not wording.before.has(edge) {
    IntSet.only(next_class)
  } else if not wording.after.has(edge) {
    IntSet.only(next_class - 1)
  } else {
    IntSet.range(next_class - 1, next_class + 1)
  }
}
