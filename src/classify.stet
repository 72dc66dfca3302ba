// Divides a space into the classes that a list of tests can tell apart.

import ./int_set { IntSet, Span }
import ./region { Region }

// Every point of the region passes these tests, given by their positions, and no others.
pub data Class { region: Region, passes: IntSet }

// Each point of the space is in exactly one class. The tests have to be inside the space.
pub fn classify(space: Region, tests: [Region]) -> List<Class> {
  var classes: List<Class> = [
    Class { region: Region { sides: [] }, passes: IntSet.range(0, tests.size) },
  ]
  for at, side in space.sides {
    groups = group_values(side, tests.map(test => test.sides[at]))
    classes = classes.flat_map(class => subdivide(class, groups))
  }

  classes
}

// The values of one field, by which tests they pass.
type Groups = Map<IntSet, List<Span>>

fn group_values(values: IntSet, tests: [IntSet]) -> Groups {
  edges = edges_of(values, tests)
  var passes = List.filled(edges.size - 1, IntSet.empty())
  for index, test in tests {
    for span in test.spans {
      var at = edges.partition_point(edge => edge < span.start)
      while edges[at] < span.end {
        passes[at].add_last(Span { start: index, end: index + 1 })
        at += 1
      }
    }
  }

  var groups = Groups()
  for at, passed in passes {
    groups.get_or_insert(passed, []).push(Span { start: edges[at], end: edges[at + 1] })
  }

  groups
}

// Returns, in order, each number at which a span of the values or of a test starts or ends.
pub fn edges_of(values: IntSet, tests: [IntSet]) -> List<Int> {
  var edges = Set.of(values.edges())
  for test in tests { edges.extend(test.edges()) }
  edges.keys().sorted()
}

// Extends a class by one more field. Tests that it has already failed make no difference there.
fn subdivide(class: Class, groups: Groups) -> List<Class> {
  var merged = Groups()
  for passes, spans in groups {
    merged.get_or_insert(passes.intersection(class.passes), []).extend(spans)
  }

  merged.map((passes, spans) => Class {
    region: Region { sides: class.region.sides + [IntSet.of_spans(spans)] },
    passes,
  })
}
