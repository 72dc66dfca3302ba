// Divides a space into the classes that a list of tests can tell apart.

import ./int_set { IntSet, Span, is_subset }
import ./region { Region }

// Every point of the region passes these tests, given by their positions, and no others.
pub data Class { region: Region, passes: IntSet }

// Each point of the space is in exactly one class. The tests have to be inside the space.
//
// Each field can multiply the classes, so this gives up if there are over `most` with a field to
// go.
internal fn classify(space: Region, tests: [Region], most: Int? = none) -> List<Class>? {
  proved require space.is_box() and every test in tests { test.is_inside(space) }
  claim result is not none or most is not none
  claim if result is some(all) {
    every class in all { is_class(class.region, class.passes, space, tests) }
  }

  claim if result is some(all) {
    every point: List<Int> {
      if space.has(point) {
        any class in all { class.region.has(point) }
      }
    }
  }

  var classes: List<Class> = [
    Class { region: Region { sides: [] }, passes: IntSet.range(0, tests.size) },
  ]
  for at, side in space.sides {
    invariant every class in classes { is_class_so_far(class, at, space, tests) }
    invariant every point: List<Int> {
      if space.has(point) {
        any class in classes { class.region.has_start_of(point) }
      }
    }

    if most is some(limit) and classes.size > limit { return none }
    groups = group_values(side, tests.map(test => test.sides[at]))
    spec before = classes
    classes = classes.flat_map(class => subdivide(class, groups))
    prove every point: List<Int> {
      if space.has(point) {
        any class in classes { class.region.has_start_of(point) }
      }
    } by {
      if before.first_where(class => class.region.has_start_of(point)) is some(class) {
        prove side.has(point[at])
        prove any _, spans in groups { spans.any(span => span.has(point[at])) }
        prove any part in subdivide(class, groups) { part.region.has_start_of(point) }
      }
    }
  }

  classes
}

// The values of one field, by which tests they pass.
type Groups = Map<IntSet, List<Span>>

fn group_values(values: IntSet, tests: [IntSet]) -> Groups {
  proved require values.spans.size == 1 and every test in tests { is_subset(test, values) }
  claim every passes, spans in result {
    spans.size > 0 and every span in spans { is_uniform(span, passes, values, tests) }
  }

  claim every n: Int {
    values.has(n) == any _, spans in result { spans.any(span => span.has(n)) }
  }

  edges = edges_of(values, tests)
  proof edges_span_values(edges, values, tests)
  var passes = List.filled(edges.size - 1, IntSet.empty())
  for index, test in tests {
    invariant passes.size == edges.size - 1 and every at, passed in passes {
      every other: Int {
        passed.has(other) == (0 <= other < index and tests[other].has(edges[at]))
      }
    }

    mark(edit passes, edges, test, index)
  }

  var groups = Groups()
  for at, passed in passes {
    invariant every key, spans in groups {
      spans.size > 0 and every span in spans { is_uniform(span, key, values, tests) }
    }

    invariant every n: Int {
      (edges[0] <= n < edges[at]) == any _, spans in groups { spans.any(span => span.has(n)) }
    }

    span = Span { start: edges[at], end: edges[at + 1] }
    proof runs_are_uniform(edges, values, tests, at)
    prove is_uniform(span, passed, values, tests)
    groups.get_or_insert(passed, []).push(span)
  }

  groups
}

// Adds a test's position to each run, from one edge to the next, that passes it.
fn mark(edit passes: List<IntSet>, edges: [Int], test: IntSet, index: Int) {
  proved require is_rising(edges) and passes.size == edges.size - 1
  claim passes.size == old passes.size
  claim every at, passed in passes {
    every other: Int {
      passed.has(other) == ((old passes)[at].has(other) or (other == index and test.has(edges[at])))
    }
  }

  for done, span in test.spans {
    invariant passes.size == old passes.size and every run, passed in passes {
      every other: Int {
        passed.has(other)
          == ((old passes)[run].has(other)
            or (other == index and test.spans[..done].any(each => each.has(edges[run]))))
      }
    }

    spec before = passes
    var at = edges.partition_point(edge => edge < span.start)
    while edges[at] < span.end {
      invariant passes.size == old passes.size and every run, passed in passes {
        every other: Int {
          passed.has(other)
            == (before[run].has(other) or (other == index and run < at and span.has(edges[run])))
        }
      }

      passes[at].add_last(Span { start: index, end: index + 1 })
      at += 1
    }
  }
}

// Returns, in order, each number at which a span of the values or of a test starts or ends.
pub fn edges_of(values: IntSet, tests: [IntSet]) -> List<Int> {
  claim is_rising(result)
  claim every n: Int {
    result.has(n) == (values.is_edge(n) or any test in tests { test.is_edge(n) })
  }

  var edges = Set.of(values.edges())
  for done, test in tests {
    invariant every n: Int {
      edges.has(n) == (values.is_edge(n) or any each in tests[..done] { each.is_edge(n) })
    }

    edges.extend(test.edges())
  }

  edges.keys().sorted()
}

// Extends a class by one more field. Tests that it has already failed make no difference there.
fn subdivide(class: Class, groups: Groups) -> List<Class> {
  claim every part in result { is_part_of(part, class, groups) }
  claim every _, spans in groups {
    every n: Int {
      if spans.any(span => span.has(n)) {
        any part in result { part.region.sides.last() is some(side) and side.has(n) }
      }
    }
  }

  var merged = Groups()
  for passes, spans in groups {
    invariant every key, own in merged {
      (if are_filled(groups) { own.size > 0 } else { true })
        and every span in own { is_from(span, key, class, groups) }
    }

    invariant every key, own in groups {
      _rest.has(key) or every span in own {
        any _, all in merged { all.has(span) }
      }
    }

    merged.get_or_insert(passes.intersection(class.passes), []).extend(spans)
  }

  merged.map((passes, spans) => Class {
    region: Region { sides: class.region.sides + [IntSet.of_spans(spans)] },
    passes,
  })
}

// The claims above are written in terms of these definitions.

// Whether a region has some points of the space, which all pass just these tests.
pub spec fn is_class(region: Region, passes: IntSet, space: Region, tests: [Region]) -> Bool {
  region.is_inside(space) and region.is_filled() and every point: List<Int> {
    if region.has(point) {
      every index: Int {
        passes.has(index) == (0 <= index < tests.size and tests[index].has(point))
      }
    }
  }
}

pub spec fn is_rising(edges: [Int]) -> Bool {
  every j in 0..edges.size {
    every i in 0..j { edges[i] < edges[j] }
  }
}

// Whether each number in a span is one of the values, and passes just these tests.
spec fn is_uniform(span: Span, passes: IntSet, values: IntSet, tests: [IntSet]) -> Bool {
  every n: Int {
    if span.has(n) {
      values.has(n) and every index: Int {
        passes.has(index) == (0 <= index < tests.size and tests[index].has(n))
      }
    }
  }
}

// Whether this is a class of the space's first few fields.
spec fn is_class_so_far(class: Class, count: Int, space: Region, tests: [Region]) -> Bool {
  class.region.sides.size == count
    and count <= space.sides.size
    and class.region.is_filled()
    and (every at, side in class.region.sides { is_subset(side, space.sides[at]) })
    and every point: List<Int> {
      if class.region.has_start_of(point) {
        every index: Int {
          class.passes.has(index)
            == (0 <= index < tests.size and every at in 0..count {
              at < tests[index].sides.size and tests[index].sides[at].has(point[at])
            })
        }
      }
    }
}

spec fn are_filled(groups: Groups) -> Bool {
  every _, spans in groups { spans.size > 0 }
}

// Whether a span is in a group whose tests, among those that a class passes, are these.
spec fn is_from(span: Span, passes: IntSet, class: Class, groups: Groups) -> Bool {
  any key, spans in groups {
    spans.has(span) and every index: Int {
      passes.has(index) == (key.has(index) and class.passes.has(index))
    }
  }
}

spec fn is_part_of(part: Class, class: Class, groups: Groups) -> Bool {
  side = part.region.sides.last() else return false
  part.region.sides == class.region.sides + [side]
    and (not are_filled(groups) or side.spans.size > 0)
    and every n: Int {
      if side.has(n) {
        any span: Span { span.has(n) and is_from(span, part.passes, class, groups) }
      }
    }
}

// No test changes its answer between one edge and the next.
pub proof fn runs_are_uniform(edges: [Int], values: IntSet, tests: [IntSet], at: Int) {
  require is_rising(edges), 0 <= at < edges.size - 1
  require every n: Int {
    edges.has(n) == (values.is_edge(n) or any test in tests { test.is_edge(n) })
  }

  claim every test in tests {
    every n: Int {
      if edges[at] <= n < edges[at + 1] { test.has(n) == test.has(edges[at]) }
    }
  }

  prove every test in tests {
    every span in test.spans { edges.has(span.start) and edges.has(span.end) }
  }
}

// The edges go from end to end of the values.
pub proof fn edges_span_values(edges: [Int], values: IntSet, tests: [IntSet]) {
  require is_rising(edges), values.spans.size == 1, every test in tests { is_subset(test, values) }
  require every n: Int {
    edges.has(n) == (values.is_edge(n) or any test in tests { test.is_edge(n) })
  }

  claim edges.size >= 2
    and edges[0] == values.spans[0].start
    and edges[edges.size - 1] == values.spans[0].end

  prove edges.has(values.spans[0].start) and edges.has(values.spans[0].end)
  prove every test in tests {
    every span in test.spans { test.has(span.start) and test.has(span.end - 1) }
  }
}
