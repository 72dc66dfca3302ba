// One link, as a table's rules see it. However many values the link's fields have, the rules only
// tell a few classes of old values apart, and so only a few cells of new values behave differently.

part proofs/axis

import ./change { Link, Route }
import ./classify { classify, edges_of, edges_span_values, is_class, is_rising }
import ./int_set { IntSet, Span }
import ./region { Region, is_first_with }
import ./rule_table { Table }
import ./scale { Scale, keeps_order, rounds_nearby }
import ./vocabulary { Field }
import ./wording/limits { Wording }
import ./wording/rescaling { LineAtRisk, rescaled_wording }
import ./wording/tables { wording_of }

// Points and regions here are over the link's own fields.
//
// A class is usually old points that the rules all treat alike, and some of them stand for the
// rest. But a merge of many fields can have too many of those. Its axis is then coarse, with a
// class for each route, and an old point is in the first class whose region has it.
pub data Axis {
  classes: List<Region>,
  is_coarse: Bool,
  cells: List<Cell>,        // Each new point is in exactly one.
  wordings: List<Wording>,  // How to word the limits on each new field.
  lines_at_risk: List<LineAtRisk> = [],
}

// New values that may stand for old values of any of these classes.
//
// If the cell is converted, every old value of those classes converts to something in it. If it
// isn't, no old value does, and the classes are those that it might be taken for. A converted cell
// of one value may also have the class that the value would have been cut down to.
pub data Cell { region: Region, classes: IntSet, is_converted: Bool }

internal fn Axis.new(link: Link, table: Table) -> Axis {
  proved require link.is_sound(table.vocabulary)
  claim every cell in result.cells { cell.region.sides.size == link.new.fields.size }
  claim result.is_for(link, table)

  positions = link.old_positions[..]
  space = table.vocabulary.space.project(positions)
  tests = table.regions.map(region => region.project(positions)).filter(test => test != space)
  prove are_projections(tests, space, table.regions, positions)
  prove space.is_box() and every test in tests { test.is_inside(space) }
  axis = match link.mapping {
    :scaled(scale) => scaled_axis(scale, space, tests, table, positions[0])
    :routed(routes) => {
      wordings = wordings_of(routes, link.new.fields)
      routed_axis(routes, space, link.new.space, tests, wordings)
        else coarse_axis(routes, link.new.space, wordings)
    }
  }

  proof own_fields_suffice(axis, link, table, space, tests)
  axis
}

fn wordings_of(routes: [Route], new_fields: [Field]) -> List<Wording> {
  new_fields.map(field => {
    var wording = Wording {}
    for route in routes { wording.add_from(route.then, field) }
    wording
  })
}

// Listing the classes makes each later search quick, and pays while they're in proportion to the
// routes and rules. A coarse axis compares every two routes, and a class costs as much as some
// hundreds of those comparisons.
fn most_classes(routes: Size, rules: Size) -> Int {
  1000 + 4 * (routes + rules) + routes * routes / 500
}

// Returns none if there are too many classes.
fn routed_axis(
  routes: [Route],
  old_space: Region,
  new_space: Region,
  tests: [Region],
  take wordings: List<Wording>,
) -> Axis? {
  proved require old_space.is_box() and new_space.is_box()
  proved require every test in tests { test.is_inside(old_space) }
  proved require every route in routes {
    route.from.is_inside(old_space) and route.to.is_inside(new_space)
  }

  claim if result is some(axis) {
    every cell in axis.cells { cell.region.sides.size == new_space.sides.size }
  }

  claim if result is some(axis) {
    every from: List<Int> {
      every to: List<Int> {
        if old_space.has(from)
            and routes.first_where(route => route.from.has(from)) is some(route)
            and route.to.has(to) {
          axis.accounts_for(from, to, old_space, tests)
        }
      }
    }
  }

  var seen = Set<IntSet>(), old_classes = List<Region>()
  var classes_by_route = List.filled(routes.size, List<Int>())
  all_tests = routes.map(route => route.from) + tests
  unsorted = try classify(old_space, all_tests, most_classes(routes.size, tests.size))

  // Classes that go to the same place are numbered together, so a cell's classes are a few spans.
  found = unsorted.sorted_by(class => routes[class.passes.lowest()].to.lowest())
  for done, class in found {
    invariant classes_by_route.size == routes.size
    invariant every earlier in found[..done] { seen.has(earlier.passes) }
    invariant every passes in seen {
      any index, members in old_classes {
        is_class(members, passes, old_space, all_tests)
          and is_filed(index, passes, classes_by_route)
      }
    }

    if seen.has(class.passes) { continue }
    seen.add(class.passes)
    classes_by_route[class.passes.lowest()].push(old_classes.size)
    old_classes.push(class.region)
  }

  cells = routed_cells(routes, new_space, classes_by_route, old_classes.size)
  axis = Axis { classes: old_classes, is_coarse: false, cells, wordings }

  prove every from: List<Int> {
    every to: List<Int> {
      if old_space.has(from)
          and routes.first_where(route => route.from.has(from)) is some(route)
          and route.to.has(to) {
        axis.accounts_for(from, to, old_space, tests)
      }
    }
  } by {
    if found.first_where(class => class.region.has(from)) is some(class) {
      prove seen.has(class.passes)
      prove every index, members in axis.classes {
        if is_class(members, class.passes, old_space, all_tests)
            and is_filed(index, class.passes, classes_by_route) {
          axis.traces(index, to) and stands_in(members, from, old_space, tests)
        }
      } by {
        class_stands_in(
          members, class.region, class.passes, from, old_space, routes, tests, all_tests,
        )
        if routes.find_where(route => route.from.has(from)) is some(first) {
          prove classes_by_route[first].has(index)
        }
      }
    }
  }

  axis
}

fn coarse_axis(routes: [Route], new_space: Region, take wordings: List<Wording>) -> Axis {
  proved require new_space.is_box() and every route in routes { route.to.is_inside(new_space) }
  claim result.is_coarse
  claim every cell in result.cells { cell.region.sides.size == new_space.sides.size }
  claim every from: List<Int> {
    every to: List<Int> {
      every class, route in routes {
        if is_route_for(routes, class, from) and route.to.has(to) {
          is_first_with(result.classes, class, from) and result.traces(class, to)
        }
      }
    }
  }

  var classes = List<Region>(), classes_by_route = List<List<Int>>(), earlier = List<read Region>()
  for class, route in routes {
    invariant classes.size == class and classes_by_route.size == class and earlier.size == class
    invariant every done in 0..class { earlier[done] == routes[done].from }
    invariant every done in 0..class {
      every from: List<Int> {
        (not classes[done].has(from) or routes[done].from.has(from))
          and (not is_route_for(routes, done, from)
            or (classes[done].has(from) and classes_by_route[done].has(done)))
      }
    }

    // Trimming lets more rules be seen to match all of a class, or none of it, without a search.
    region = route.from.trimmed(earlier)
    is_taken = region.find_uncovered(earlier) is not none
    classes_by_route.push(if is_taken { [class] } else { [] })
    classes.push(region)
    earlier.push(route.from)
  }

  cells = routed_cells(routes, new_space, classes_by_route, classes.size)
  Axis { classes, is_coarse: true, cells, wordings }
}

fn routed_cells(
  routes: [Route],
  space: Region,
  classes_by_route: [List<Int>],
  class_count: Size,
) -> List<Cell> {
  proved require space.is_box() and classes_by_route.size == routes.size
  proved require every route in routes { route.to.is_inside(space) }
  claim every cell in result { cell.region.sides.size == space.sides.size }
  claim every at, route in routes {
    every to: List<Int> {
      if route.to.has(to) {
        every class in classes_by_route[at] { have_class(result, class, to) }
      }
    }
  }

  parts = classify(space, routes.map(route => route.to)) else never
  parts.map(part => {
    classes = IntSet.of(part.passes.members().flat_map(route => classes_by_route[route]))
    if classes.is_empty() {
      Cell { region: part.region, classes: IntSet.range(0, class_count), is_converted: false }
    } else {
      Cell { region: part.region, classes, is_converted: true }
    }
  })
}

// Returns the axis of the table's field at this position, which has these values and tests.
fn scaled_axis(scale: Scale, space: Region, tests: [Region], table: Table, at: Size) -> Axis {
  proved require space.sides.size == 1 and space.is_box()
  proved require every test in tests { test.is_inside(space) }
  claim every cell in result.cells { cell.region.sides.size == 1 }
  claim every from: List<Int> {
    every to: List<Int> {
      if space.has(from) and to is [new] and scale.represents(from[0], new) {
        result.accounts_for(from, to, space, tests)
      }
    }
  }

  sides = tests.map(test => test.sides[0])
  edges = edges_of(space.sides[0], sides)
  proof edges_span_values(edges, space.sides[0], sides)
  runs = if scale.was_cut_down {
    cut_down_runs(scale, edges)
  } else {
    proof keeps_order(scale)
    runs_between(scale, edges, wording_of(table, at))
  }

  (wording, lines_at_risk) = rescaled_wording(table, at, scale, edges[1..edges.size - 1])
  Runs { classes, cells } = take runs
  axis = Axis { classes, is_coarse: false, cells, wordings: [wording], lines_at_risk }
  proof runs_account_for(axis, scale, edges, space, tests)
  axis
}

// The classes and cells of a scaled axis. Each class is a run of old codes, from one edge up to the
// next.
data Runs { classes: List<Region>, cells: List<Cell> }

fn runs_between(scale: Scale, rule_edges: [Int], old_wording: Wording) -> Runs {
  proved require is_rising(rule_edges) and rule_edges.size >= 2
  claim every cell in result.cells { cell.region.sides.size == 1 }
  spec end = scale.value_of(rule_edges[rule_edges.size - 1] - 1)
  claim end_at(result.cells, scale, end)
  claim every code in rule_edges[0]..rule_edges[rule_edges.size - 1] {
    every value: Int {
      if scale.represents(code, value) and not is_past(scale, value, end) {
        result.traces_code(code, value, rule_edges)
      }
    }
  }

  claim result.classes.last() is some(members)
    and is_run_of(members, rule_edges[rule_edges.size - 1] - 1, rule_edges)

  edges = isolate_blurred_edges(scale, rule_edges)
  var old_classes = List<Region>(), cells = List<Cell>()
  proof keeps_order(scale)
  proof rounds_nearby(scale)
  for class in 0..edges.size - 1 {
    invariant old_classes.size == class
      and every done, members in old_classes { is_run(members, edges[done], edges[done + 1]) }
    invariant every cell in cells { cell.region.sides.size == 1 }
    invariant if class == 0 {
      cells.size == 0
    } else {
      end_at(cells, scale, scale.value_of(edges[class] - 1))
    }

    invariant have_runs(cells, scale, edges, class)
      and have_gaps(cells, scale, edges, rule_edges, class)

    (start, last) = (edges[class], edges[class + 1] - 1)
    old_classes.push(Region { sides: [IntSet.range(start, last + 1)] })
    (from, to) = (Int(scale.apply(start)), Int(scale.apply(last)))
    if class > 0 {
      previous = Int(scale.apply(start - 1))
      if previous == from {
        cells[cells.size - 1].classes.add_last(Span { start: class, end: class + 1 })
        continue
      }

      gap = IntSet.range(min(previous, from) + 1, max(previous, from))
      if not gap.is_empty() {
        classes = gap_classes(scale, class, start, old_wording)
        cells.push(Cell { region: Region { sides: [gap] }, classes, is_converted: false })
      }
    }

    // A value that's rounded back across a line stands for both sides of it.
    is_shared = class > 0 and scale.falls_short(start) and rule_edges.has(start)
    classes = IntSet.range(if is_shared { class - 1 } else { class }, class + 1)
    region = Region { sides: [IntSet.range(min(from, to), max(from, to) + 1)] }
    cells.push(Cell { region, classes, is_converted: true })
  }

  runs = Runs { classes: old_classes, cells }
  proof runs_cover(edges, rule_edges)
  proof runs_are_traced(runs, scale, edges, rule_edges)
  runs
}

// If the old numbers were cut down, the rules' wording counts for nothing, and the new values go on
// past the highest old one's own.
fn cut_down_runs(scale: Scale, edges: [Int]) -> Runs {
  proved require is_rising(edges) and edges.size >= 2
  claim every cell in result.cells { cell.region.sides.size == 1 }
  claim every code in edges[0]..edges[edges.size - 1] {
    every value: Int {
      if scale.represents(code, value) { result.traces_code(code, value, edges) }
    }
  }

  var runs = runs_between(scale, edges, Wording {})
  highest = edges[edges.size - 1] - 1
  (own, reach) = (Int(scale.apply(highest)), Int(scale.reach(highest)))
  proof keeps_order(scale)
  proof rounds_nearby(scale)
  if reach == own { return runs }

  rest = if reach > own { IntSet.range(own + 1, reach + 1) } else { IntSet.range(reach, own) }
  classes = IntSet.only(runs.classes.size - 1)
  runs.cells.push(Cell { region: Region { sides: [rest] }, classes, is_converted: false })
  runs
}

// Where rounding gives one new value to codes on both sides of an edge, this adds edges around all
// the codes that get that value. Two runs then have either the same single new value, or none in
// common. The codes that are rounded back across an edge get a run of their own too.
fn isolate_blurred_edges(scale: Scale, edges: [Int]) -> List<Int> {
  proved require is_rising(edges) and edges.size >= 2
  claim refines(result, edges)
  claim every at in 1..result.size - 1 {
    scale.value_of(result[at] - 1) != scale.value_of(result[at])
      or scale.value_of(result[at + 1] - 1) == scale.value_of(result[at])
  }

  codes = Span { start: edges[0], end: edges[edges.size - 1] }
  var all = Set.of(edges)
  for done, edge in edges[1..edges.size - 1] {
    invariant every each in edges { all.has(each) }
    invariant every each in all {
      codes.start <= each <= codes.end and (edges.has(each) or is_sharp(scale, each, codes))
    }

    invariant every each in edges[1..=done] { is_isolated(scale, each, codes, all) }

    blurred = scale.lookalikes(edge, codes)
    if blurred.start < edge or scale.falls_short(edge) { all.extend([blurred.start, blurred.end]) }
    prove is_sharp(scale, blurred.start, codes) and is_sharp(scale, blurred.end, codes)
    prove is_isolated(scale, edge, codes, all)
  }

  sorted = all.keys().sorted()
  prove is_rising(sorted) and every n: Int { sorted.has(n) == all.has(n) }
  prove sorted.has(codes.start) and sorted.has(codes.end)
  prove refines(sorted, edges)
  proof keeps_order(scale)
  prove every at in 1..sorted.size - 1 { is_isolated(scale, sorted[at], codes, all) }
  sorted
}

// A finer unit has values between two old ones. If the old ones were cut down, those go with the
// lower, and otherwise they go by the wording.
fn gap_classes(scale: Scale, next_class: Int, edge: Int, wording: Wording) -> IntSet {
  if scale.was_cut_down { return IntSet.only(next_class - 1) }
  match wording.gap_at(edge) {
    :goes_below => IntSet.only(next_class - 1)
    :goes_above => IntSet.only(next_class)
    :in_doubt => IntSet.range(next_class - 1, next_class + 1)
  }
}

// The claims above are written in terms of these definitions.

// Whether each old point has a class, which every cell that it represents stands for.
pub spec fn Axis.is_for(self, link: Link, table: Table) -> Bool {
  every point: List<Int> {
    every to: List<Int> {
      if table.vocabulary.space.has(point) and link.represents(point, to) {
        any class in 0..@classes.size {
          @traces(class, to) and @puts_in(class, link.old_positions, point, table.regions)
        }
      }
    }
  }
}

// Whether a class will do for a point's values for these fields.
pub spec fn Axis.puts_in(
  self,
  class: Int,
  positions: [Size],
  point: [Int],
  rules: [Region],
) -> Bool {
  0 <= class < @classes.size
    and if @is_coarse {
      @classes[class].has_at(positions, point)
        and every earlier in 0..class { not @classes[earlier].has_at(positions, point) }
    } else {
      stands_in_at(@classes[class], positions, point, rules)
    }
}

// Whether a new point is in some cell, and each cell that it's in may stand for this class.
pub spec fn Axis.traces(self, class: Int, to: [Int]) -> Bool { have_class(@cells, class, to) }

spec fn have_class(cells: [Cell], class: Int, to: [Int]) -> Bool {
  (any cell in cells { cell.region.has(to) })
    and every cell in cells { not cell.region.has(to) or cell.classes.has(class) }
}

// Whether each rule treats the members of a class as it treats a point's values for these fields.
pub spec fn stands_in_at(
  members: Region,
  positions: [Size],
  point: [Int],
  rules: [Region],
) -> Bool {
  members.sides.size == positions.size and members.is_filled() and every member: List<Int> {
    if members.has(member) {
      every rule in rules {
        rule.allows(positions, member) == rule.allows_own(positions, point)
      }
    }
  }
}
