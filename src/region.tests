import ./sketches { Sketch, all_points, region_of }

test "an uncovered point is found whenever there is one" (sketch: Sketch, others: List<Sketch>) {
  region = region_of(sketch)
  covers = others.map(region_of)
  uncovered = all_points().filter(p => region.has(p) and not covers.any(cover => cover.has(p)))
  if region.find_uncovered(borrow_all(covers)) is some(point) {
    expect uncovered.has(point)
  } else {
    expect uncovered.is_empty()
  }
}

test "four quarters cover a square, and no three do" {
  low = IntSet.range(0, 5)
  high = IntSet.range(5, 10)
  square = Region { sides: [low.union(high), low.union(high)] }
  var quarters =
    [(low, low), (high, high), (low, high), (high, low)].map(((x, y)) => Region { sides: [x, y] })
  expect square.find_uncovered(borrow_all(quarters)) is none
  missing = quarters.remove(each(0..4))
  expect square.find_uncovered(borrow_all(quarters)) == missing.lowest()
}

expect Region { sides: [] }.find_uncovered([]) == List<Int>()

test "a cover is trimmed off just when the region sticks out on one side" (a: Sketch, b: Sketch) {
  (region, cover) = (region_of(a), region_of(b))
  var rest = copy region
  overhang = rest.trim(cover)
  expect overhang == region.overhang(cover)
  for point in all_points() {
    is_cut_off = overhang is :only(_) and cover.has(point)
    expect rest.has(point) == (region.has(point) and not is_cut_off)
  }
}
