import ./sketches { Sketch, all_points, region_of }

test "a point that's left is found whenever there is one" (
  sketch: Sketch,
  removed: List<Sketch>,
  wanted: Sketch,
) {
  (region, covers, among) = (region_of(sketch), removed.map(region_of), region_of(wanted))
  left = all_points().filter(p => region.has(p) and not covers.any(cover => cover.has(p)))
  if Remainder(region, covers).find_in(among) is some(point) {
    expect left.has(point) and among.has(point)
  } else {
    expect not left.any(point => among.has(point))
  }
}
