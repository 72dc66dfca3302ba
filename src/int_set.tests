type Small = Int where -6 <= it <= 6

fn set_of(members: [Small]) -> IntSet { IntSet.of(members.map(n => Int(n))) }

test "sets agree with plain lists" (a: List<Small>, b: List<Small>) {
  left = set_of(a)
  right = set_of(b)
  expect left.members() == Set.of(a.map(n => Int(n))).keys().sorted()
  expect left.is_empty() == a.is_empty()
  expect left.overlaps(right) == a.any(n => b.has(n))
  expect left.includes(right) == b.all(n => a.has(n))
  expect left.intersection(right) == set_of(a.filter(n => b.has(n)))
  expect left.difference(right) == set_of(a.filter(n => not b.has(n)))
  expect left.union(right) == set_of(a + b)
}

test "spans that touch or overlap are joined" {
  spans = [Span { start: 5, end: 6 }, Span { start: 0, end: 3 }, Span { start: 3, end: 9 }]
  expect IntSet.of_spans(spans) == IntSet.range(0, 9)
}

expect IntSet.range(4, 4).is_empty()
expect IntSet.range(Int.min_value(), Int.max_value()).complement().is_empty()

test "a set of many spans overlaps just its own members" {
  (evens, n) = (IntSet.of(List.filled_by(30, half => half * 2)), each(-1..=60))
  expected = n % 2 == 0 and 0 <= n < 60
  expect evens.overlaps(IntSet.only(n)) == expected and IntSet.only(n).overlaps(evens) == expected
}
