// Why an axis has a class for each old value, in every cell that the value may be converted into.

part of axis

spec fn Axis.accounts_for(self, from: [Int], to: [Int], space: Region, tests: [Region]) -> Bool {
  any class, members in @classes {
    @traces(class, to)
      and if @is_coarse {
        is_first_with(@classes, class, from)
      } else {
        stands_in(members, from, space, tests)
      }
  }
}

// Whether a region has some points of the space, which each test treats as it does this one.
spec fn stands_in(members: Region, from: [Int], space: Region, tests: [Region]) -> Bool {
  members.is_inside(space) and members.is_filled() and every member: List<Int> {
    if members.has(member) {
      every test in tests { test.has(member) == test.has(from) }
    }
  }
}

// Whether each region, on these fields, is either one of the tests or the whole space.
spec fn are_projections(
  tests: [Region],
  space: Region,
  regions: [Region],
  positions: [Size],
) -> Bool {
  every region in regions {
    is_projection(space, region, positions)
      or any test in tests { is_projection(test, region, positions) }
  }
}

spec fn is_projection(part: Region, region: Region, positions: [Size]) -> Bool {
  part.sides.size == positions.size and every own, at in positions {
    at < region.sides.size and part.sides[own] == region.sides[at]
  }
}

proof fn own_fields_suffice(axis: Axis, link: Link, table: Table, space: Region, tests: [Region]) {
  spec positions = link.old_positions

  require is_projection(space, table.vocabulary.space, positions)
  require are_projections(tests, space, table.regions, positions)
  require every from: List<Int> {
    every to: List<Int> {
      if space.has(from) and represents_on_own(link, from, to) {
        axis.accounts_for(from, to, space, tests)
      }
    }
  }

  claim every point: List<Int> {
    every to: List<Int> {
      if table.vocabulary.space.has(point) and link.represents(point, to) {
        any class in 0..axis.classes.size {
          axis.traces(class, to) and axis.puts_in(class, positions, point, table.regions)
        }
      }
    }
  } by {
    spec from = positions.map(at => point[at])
    if link.mapping is :routed(routes) {
      prove every route in routes { route.from.has(from) == route.from.has_at(positions, point) }
    }

    prove space.has(from) and represents_on_own(link, from, to)
    prove every members in axis.classes {
      if stands_in(members, from, space, tests) {
        stands_in_at(members, positions, point, table.regions)
      }
    } by {
      stands_in_for_rules(members, from, point, space, tests, table.regions, positions)
    }

    prove every members in axis.classes { members.has(from) == members.has_at(positions, point) }
    prove every class, members in axis.classes {
      if (if axis.is_coarse {
        is_first_with(axis.classes, class, from)
      } else {
        stands_in(members, from, space, tests)
      }) {
        axis.puts_in(class, positions, point, table.regions)
      }
    }
  }
}

proof fn stands_in_for_rules(
  members: Region,
  from: [Int],
  point: [Int],
  space: Region,
  tests: [Region],
  rules: [Region],
  positions: [Size],
) {
  require stands_in(members, from, space, tests),
    space.has(from),
    are_projections(tests, space, rules, positions)
  require from.size == positions.size,
    every own, at in positions { at < point.size and from[own] == point[at] }
  claim stands_in_at(members, positions, point, rules)
}

spec fn represents_on_own(link: Link, from: [Int], to: [Int]) -> Bool {
  match link.mapping {
    :scaled(scale) => from is [code] and to is [new] and scale.represents(code, new)
    :routed(routes) =>
      routes.first_where(route => route.from.has(from)) is some(route) and route.to.has(to)
  }
}

// Routes.

// Whether a point takes the route at this position.
spec fn is_route_for(routes: [Route], at: Int, from: [Int]) -> Bool {
  0 <= at < routes.size
    and routes[at].from.has(from)
    and every earlier in 0..at { not routes[earlier].from.has(from) }
}

// Whether a class is listed under the first route that it passes.
spec fn is_filed(class: Int, passes: IntSet, classes_by_route: [List<Int>]) -> Bool {
  any route, classes in classes_by_route {
    classes.has(class)
      and passes.has(route)
      and every earlier in 0..route { not passes.has(earlier) }
  }
}

proof fn class_stands_in(
  members: Region,
  own: Region,
  passes: IntSet,
  from: [Int],
  space: Region,
  routes: [Route],
  tests: [Region],
  all_tests: [Region],
) {
  require all_tests == routes.map(route => route.from) + tests
  require is_class(members, passes, space, all_tests),
    is_class(own, passes, space, all_tests),
    own.has(from)
  claim stands_in(members, from, space, tests)
  claim every at, route in routes { passes.has(at) == route.from.has(from) }
}

// Scales.

// Whether the finer edges have all of the others, and the same two ends.
spec fn refines(finer: [Int], edges: [Int]) -> Bool {
  is_rising(finer)
    and finer.size >= 2
    and edges.size >= 2
    and finer[0] == edges[0]
    and finer[finer.size - 1] == edges[edges.size - 1]
    and every edge in edges {
      any each in finer { each == edge }
    }
}

// Whether no new value comes from both sides of an edge.
spec fn is_sharp(scale: Scale, edge: Int, codes: Span) -> Bool {
  edge == codes.start or edge == codes.end or scale.value_of(edge - 1) != scale.value_of(edge)
}

// Whether an edge is sharp, or else all the codes up to some later edge get its new value.
spec fn is_isolated(scale: Scale, edge: Int, codes: Span, all: Set<Int>) -> Bool {
  is_sharp(scale, edge, codes) or any end in all {
    end > edge and scale.value_of(end - 1) == scale.value_of(edge)
  }
}

spec fn is_run(members: Region, start: Int, end: Int) -> Bool {
  members.sides[..] is [side]
    and side.spans.size > 0
    and every n: Int { side.has(n) == (start <= n < end) }
}

// Whether a region has some codes, and each is on the same side of every edge as this one.
spec fn is_run_of(members: Region, code: Int, edges: [Int]) -> Bool {
  members.sides[..] is [side] and side.spans.size > 0 and every n: Int {
    if side.has(n) {
      every edge in edges { (n < edge) == (code < edge) }
    }
  }
}

spec fn Cell.has_value(self, value: Int) -> Bool {
  @region.sides[..] is [side] and any span in side.spans { span.start <= value < span.end }
}

spec fn have_class_at(cells: [Cell], class: Int, value: Int) -> Bool {
  (any cell in cells { cell.has_value(value) })
    and every cell in cells { not cell.has_value(value) or cell.classes.has(class) }
}

// Whether a new value's cells stand for a class that the edges don't tell apart from an old code.
spec fn Runs.traces_code(self, code: Int, value: Int, edges: [Int]) -> Bool {
  any class, members in @classes {
    is_run_of(members, code, edges) and have_class_at(@cells, class, value)
  }
}

spec fn is_past(scale: Scale, value: Int, other: Int) -> Bool {
  if scale.slope >= 0 { value > other } else { value < other }
}

// Whether a value is among those from a run's first code's to its last's.
spec fn is_in_run(scale: Scale, start: Int, end: Int, value: Int) -> Bool {
  not is_past(scale, scale.value_of(start), value)
    and not is_past(scale, value, scale.value_of(end - 1))
}

// Whether a value is past those of a run, and would have been recorded as its last code.
spec fn is_after_run(scale: Scale, end: Int, value: Int) -> Bool {
  scale.was_cut_down
    and is_past(scale, value, scale.value_of(end - 1))
    and is_past(scale, scale.first_of(end), value)
}

// Whether the last cell has this value, and all the other values come before it.
spec fn end_at(cells: [Cell], scale: Scale, last: Int) -> Bool {
  cells.size > 0 and cells[cells.size - 1].has_value(last) and every at, cell in cells {
    every value: Int {
      if cell.has_value(value) {
        if value == last { at == cells.size - 1 } else { (value < last) == (scale.slope >= 0) }
      }
    }
  }
}

proof fn runs_cover(finer: [Int], edges: [Int]) {
  require refines(finer, edges)
  claim every code in edges[0]..edges[edges.size - 1] {
    any at in 0..finer.size - 1 { finer[at] <= code < finer[at + 1] }
  }

  claim every at in 0..finer.size - 1 {
    every edge in edges { edge <= finer[at] or finer[at + 1] <= edge }
  }
}

// Whether the cells have the values of the first few runs.
spec fn have_runs(cells: [Cell], scale: Scale, edges: [Int], count: Int) -> Bool {
  count < edges.size and every done in 0..count {
    every value: Int {
      if is_in_run(scale, edges[done], edges[done + 1], value) { have_class_at(cells, done, value) }
    }
  }
}

// Whether they have the values between those runs that would have been recorded as the earlier one.
// The next run will do instead, if no rule tells the two apart.
spec fn have_gaps(
  cells: [Cell],
  scale: Scale,
  edges: [Int],
  rule_edges: [Int],
  count: Int,
) -> Bool {
  count < edges.size and every next in 1..count {
    every value: Int {
      if is_after_run(scale, edges[next], value) {
        have_class_at(cells, next - 1, value)
          or (not rule_edges.has(edges[next]) and have_class_at(cells, next, value))
      }
    }
  }
}

proof fn runs_are_traced(runs: Runs, scale: Scale, edges: [Int], rule_edges: [Int]) {
  spec count = edges.size - 1

  require refines(edges, rule_edges), runs.classes.size == count
  require every at, members in runs.classes { is_run(members, edges[at], edges[at + 1]) }
  require have_runs(runs.cells, scale, edges, count),
    have_gaps(runs.cells, scale, edges, rule_edges, count)

  claim every code in edges[0]..edges[count] {
    every value: Int {
      if scale.represents(code, value)
          and not is_past(scale, value, scale.value_of(edges[count] - 1)) {
        runs.traces_code(code, value, rule_edges)
      }
    }
  } by {
    runs_cover(edges, rule_edges)
    prove every at in 0..count {
      if edges[at] <= code < edges[at + 1] { runs.traces_code(code, value, rule_edges) }
    } by {
      represented_by_run(scale, edges[at], edges[at + 1], code, value)
      prove is_run_of(runs.classes[at], code, rule_edges)
      prove if at + 1 < count and not rule_edges.has(edges[at + 1]) {
        is_run_of(runs.classes[at + 1], code, rule_edges)
      }
    }
  }
}

proof fn represented_by_run(scale: Scale, start: Int, end: Int, code: Int, value: Int) {
  require start <= code < end, scale.represents(code, value)
  claim is_in_run(scale, start, end, value) or is_after_run(scale, end, value)

  // No value that's recorded as a code comes before that code's own, or after the next code's.
  rounds_nearby(scale)

  // So only a run's last code has any past the run's own.
  keeps_order(scale)
}

proof fn runs_account_for(axis: Axis, scale: Scale, edges: [Int], space: Region, tests: [Region]) {
  spec runs = Runs { classes: axis.classes, cells: axis.cells }

  require not axis.is_coarse
  require space.sides[..] is [side]
    and side.spans[..] is [all]
    and edges.size >= 2
    and edges[0] == all.start
    and edges[edges.size - 1] == all.end
  require every test in tests {
    test.sides[..] is [side]
      and every span in side.spans { edges.has(span.start) and edges.has(span.end) }
  }

  require every code in edges[0]..edges[edges.size - 1] {
    every value: Int {
      if scale.represents(code, value) { runs.traces_code(code, value, edges) }
    }
  }

  claim every from: List<Int> {
    every to: List<Int> {
      if space.has(from) and to is [new] and scale.represents(from[0], new) {
        axis.accounts_for(from, to, space, tests)
      }
    }
  } by {
    prove every cell in axis.cells { cell.region.has(to) == cell.has_value(to[0]) }
    prove every members in axis.classes {
      if is_run_of(members, from[0], edges) { stands_in(members, from, space, tests) }
    }
  }
}
