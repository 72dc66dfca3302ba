import ./sketches { Sketch, all_points, region_of, space }

// A tie of one side to the last, by two drawn classes and one for all that's left.
fn tie_of(axis: Size, classes: [[Bool; 3]; 2]) -> Tie {
  Tie {
    axis,
    classes: classes.map(values => region_of([[true; 3], [true; 3], values])) + [space()],
  }
}

test "an input is found whenever one keeps the ties and is uncovered" (
  sketch: Sketch,
  classes: [[[Bool; 3]; 2]; 2],
  others: List<Sketch>,
) {
  ties = List.filled_by(each(0..=2), axis => tie_of(axis, classes[axis]))
  region = each(space(), region_of(sketch))
  covers = others.map(region_of)
  inputs = all_points().filter(point => {
    region.has(point)
      and ties.all(
        tie => point[tie.axis] == (classes[tie.axis].find_where(values => values[point[2]]) else 2)
      )
      and not covers.any(cover => cover.has(point))
  })

  if find_input(region, ties, borrow_all(covers)) is some(point) {
    expect inputs.has(point) and ties.all(tie => tie.class_of(point) == point[tie.axis])
  } else {
    expect inputs.is_empty()
  }
}
