// Sets of whole numbers, kept as runs so that a wide range costs no more than a single value.

// The numbers from start up to, but not including, end.
pub data Span { start: Int, end: Int } where start < end

pub fn Span.has(self, n: Int) -> Bool { @start <= n < @end }

// The spans are in order and don't touch, so two sets are equal if their members are.
pub type IntSet { pub readonly spans: List<Span> }
  claim are_apart(@spans)

spec fn are_apart(spans: [Span]) -> Bool {
  every j in 0..spans.size {
    every i in 0..j { spans[i].end < spans[j].start }
  }
}

pub fn IntSet.empty() -> IntSet {
  claim every n: Int { not result.has(n) }

  IntSet { spans: [] }
}

// The numbers from start up to, but not including, end. There may be none.
pub fn IntSet.range(start: Int, end: Int) -> IntSet {
  claim every n: Int { result.has(n) == (start <= n < end) }

  IntSet { spans: if start < end { [Span { start, end }] } else { [] } }
}

pub fn IntSet.only(member: Int) -> IntSet {
  claim every n: Int { result.has(n) == (n == member) }

  IntSet.range(member, member + 1)
}

// The spans may overlap, and be in any order.
pub fn IntSet.of_spans(spans: [Span]) -> IntSet {
  claim every n: Int { result.has(n) == spans.any(span => span.has(n)) }
  claim spans.size == 0 or result.spans.size > 0

  var set = IntSet.empty()
  for span in spans.sorted_by(span => span.start) { set.add_last(span) }
  set
}

pub fn IntSet.of(members: [Int]) -> IntSet {
  claim every n: Int { result.has(n) == members.has(n) }

  IntSet.of_spans(members.map(n => Span { start: n, end: n + 1 }))
}

// Adds a span that starts no earlier than any that the set has.
pub fn IntSet.add_last(edit self, span: Span) {
  require @spans.size == 0 or @spans[@spans.size - 1].start <= span.start
  claim every n: Int { @has(n) == ((old self).has(n) or span.has(n)) }
  claim @spans.size > 0 and @spans[@spans.size - 1].start <= span.start

  if @spans.last() is some(last) and span.start <= last.end {
    @spans[@spans.size - 1] = Span { start: last.start, end: max(last.end, span.end) }
  } else {
    @spans.push(span)
  }
}

pub fn IntSet.has(self, n: Int) -> Bool { @spans.any(span => span.has(n)) }

pub fn IntSet.is_empty(self) -> Bool {
  claim result == every n: Int { not @has(n) }

  prove @spans.size == 0 or @has(@spans[0].start)
  @spans.is_empty()
}

pub fn IntSet.lowest(self) -> Int {
  require @spans.size > 0
  claim @has(result) and every n: Int {
    if @has(n) { result <= n }
  }

  @spans[0].start
}

pub fn IntSet.highest(self) -> Int {
  require @spans.size > 0

  @spans[@spans.size - 1].end - 1
}

// Returns the set's member, if it has just one.
pub fn IntSet.sole_member(self) -> Int? {
  claim if result is some(member) {
    every n: Int { @has(n) == (n == member) }
  }

  if @spans[..] is [span] and span.end - 1 == span.start { span.start } else { none }
}

pub fn IntSet.members(self) -> List<Int> {
  claim every n: Int { result.has(n) == @has(n) }

  var members = List<Int>()
  for span in @spans {
    for n in span.start..span.end { members.push(n) }
  }

  members
}

pub fn IntSet.edges(self) -> List<Int> {
  claim every n: Int { result.has(n) == @is_edge(n) }

  @spans.flat_map(span => [span.start, span.end])
}

pub fn IntSet.overlaps(self, other: IntSet) -> Bool {
  claim result == any n: Int { @has(n) and other.has(n) }

  var i = 0, j = 0
  while i < @spans.size and j < other.spans.size {
    if @spans[i].end <= other.spans[j].start {
      i = @skip_spans(i, other.spans[j].start)
    } else if other.spans[j].end <= @spans[i].start {
      j = other.skip_spans(j, @spans[i].start)
    } else {
      spec common = max(@spans[i].start, other.spans[j].start)
      prove @has(common) and other.has(common)
      return true
    }
  }

  false
}

// Moves on from a span that's wholly below a number. If many more are, it searches for the last.
fn IntSet.skip_spans(self, at: Size, n: Int) -> Size {
  proved require at < @spans.size and @spans[at].end <= n
  claim at < result <= @spans.size and @spans[result - 1].end <= n

  is_far = at + 8 < @spans.size and @spans[at + 8].end <= n
  if is_far { @spans.partition_point(span => span.end <= n) } else { at + 1 }
}

pub fn IntSet.includes(self, other: IntSet) -> Bool {
  claim if result {
    every n: Int {
      if other.has(n) { @has(n) }
    }
  }

  var i = 0
  for span in other.spans {
    while i < @spans.size and @spans[i].end < span.end { i += 1 }
    if i == @spans.size or span.start < @spans[i].start { return false }
  }

  true
}

pub fn IntSet.intersection(self, other: IntSet) -> IntSet {
  claim every n: Int { result.has(n) == (@has(n) and other.has(n)) }

  var spans = List<Span>(), i = 0, j = 0
  while i < @spans.size and j < other.spans.size {
    invariant if i < @spans.size and j < other.spans.size {
      every span in spans { span.end < max(@spans[i].start, other.spans[j].start) }
    }

    start = max(@spans[i].start, other.spans[j].start)
    end = min(@spans[i].end, other.spans[j].end)
    if start < end { spans.push(Span { start, end }) }
    if @spans[i].end == end { i += 1 } else { j += 1 }
  }

  IntSet { spans }
}

pub fn IntSet.difference(self, other: IntSet) -> IntSet {
  claim every n: Int { result.has(n) == (@has(n) and not other.has(n)) }

  @intersection(other.complement())
}

pub fn IntSet.union(self, other: IntSet) -> IntSet {
  claim every n: Int { result.has(n) == (@has(n) or other.has(n)) }

  @complement().difference(other).complement()
}

// No span can hold the largest Int, so it's in neither a set nor its complement.
fn IntSet.complement(self) -> IntSet {
  claim every n: Int { result.has(n) == (n < Int.max_value() and not @has(n)) }

  var spans = List<Span>(), start = Int.min_value()
  for span in @spans {
    if start < span.start { spans.push(Span { start, end: span.start }) }
    start = span.end
  }

  if start < Int.max_value() { spans.push(Span { start, end: Int.max_value() }) }
  IntSet { spans }
}

pub spec fn IntSet.is_edge(self, n: Int) -> Bool {
  any span in @spans { span.start == n or span.end == n }
}

pub spec fn is_subset(part: IntSet, whole: IntSet) -> Bool {
  every n: Int {
    if part.has(n) { whole.has(n) }
  }
}
