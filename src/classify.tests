import ./sketches { Sketch, all_points, region_of, space }

test "each point is in one class, which says what it passes" (sketches: List<Sketch>) {
  tests = sketches.map(region_of)
  classes = try classify(space(), tests)
  expect classes.all(class => not class.region.is_empty())
  for point in all_points() {
    passed = List.filled_by(tests.size, at => at).filter(at => tests[at].has(point))
    expect classes.filter(class => class.region.has(point)).map(class => class.passes.members())
      == [passed]
  }
}

test "values that no test tells apart stay together" {
  expect classify(space(), [space()])?.size == 1
}

test "classifying only gives up on too many classes if there's a field to go" {
  tests = List.filled_by(3, at => space().narrowed(at, IntSet.only(0)))
  expect classify(space(), tests, most: 4)?.size == 8
  expect classify(space(), tests, most: 3) is none
}
