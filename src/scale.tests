type Small = Int where -12 <= it <= 12
type Divisor = Int where 1 <= it <= 12

test "lookalikes are the codes with the same new value" (
  slope: Small,
  offset: Small,
  divisor: Divisor,
  rounding: Round,
  code: Small,
) {
  scale = Scale { slope, offset, divisor, rounding }
  found = scale.lookalikes(code, Span { start: -12, end: 13 })
  for other in -13..=13 {
    expect found.has(other) == (other.abs() <= 12 and scale.apply(other) == scale.apply(code))
  }
}

test "the sources of some new values are the codes that get them" (
  slope: Small,
  offset: Small,
  divisor: Divisor,
  rounding: Round,
  start: Small,
  size: Divisor,
) {
  scale = Scale { slope, offset, divisor, rounding }
  found = scale.sources(Span { start, end: start + size }, Span { start: -12, end: 13 })
  for code in -13..=13 {
    expect (found is some(span) and span.has(code))
      == (code.abs() <= 12 and start <= scale.apply(code) < start + size)
  }
}

test "a scale is exact if no code leaves a remainder" (
  slope: Small,
  offset: Small,
  divisor: Divisor,
  start: Small,
  size: Divisor,
) {
  is_exact = every code in start..start + size { (code * slope + offset) % divisor == 0 }
  scale = Scale { slope, offset, divisor, rounding: :floor }
  expect scale.is_exact(Span { start, end: start + size }) == is_exact
}

test "lookalikes are found in the widest range" {
  scale = Scale { ..identity, divisor: 1000 }
  widest = Span { start: -9_000_000_000_000_000_000, end: 9_000_000_000_000_000_001 }
  expect scale.lookalikes(-1, widest) == Span { start: -1000, end: 0 }
}
