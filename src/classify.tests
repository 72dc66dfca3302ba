import ./sketches { Sketch, all_points, region_of, space }

test "each point is in one class, which says what it passes" (sketches: List<Sketch>) {
  tests = sketches.map(region_of)
  classes = classify(space(), tests)
  expect classes.all(class => not class.region.is_empty())
  for point in all_points() {
    passed = List.filled_by(tests.size, at => at).filter(at => tests[at].has(point))
    expect classes.filter(class => class.region.has(point)).map(class => class.passes.members())
      == [passed]
  }
}

test "values that no test tells apart stay together" {
  expect classify(space(), [space()]).size == 1
}
