// Changes of unit, worked out exactly and rounded once.

import ./int_set { Span }

// Takes an old code to (code * slope + offset) / divisor. If the old numbers were cut down, a code
// stands for everything from itself up to the next one.
pub data Scale {
  slope: i128,
  offset: i128,
  divisor: i128,
  rounding: Round,
  was_cut_down: Bool = false,
} where divisor >= 1

pub const identity = Scale { slope: 1, offset: 0, divisor: 1, rounding: :floor }

pub fn Scale.apply(self, code: Int) -> i128 {
  claim result == @value_of(code)

  rounded(@dividend(code), @divisor, @rounding)
}

// An old code stands for the new values from its own to this one, in the direction that the scale
// runs. Unless it was cut down, that's just its own.
pub fn Scale.reach(self, code: Int) -> i128 {
  claim result == @reach_of(code)

  own = @apply(code)
  if not @was_cut_down { return own }
  next = @first_from(code + 1)
  if @slope >= 0 { max(own, next - 1) } else { min(own, next + 1) }
}

// Returns the first new value that's at or past a code's exact place, in the direction that the
// scale runs.
pub fn Scale.first_from(self, code: Int) -> i128 {
  claim result == @first_of(code)

  rounded(@dividend(code), @divisor, if @slope >= 0 { :ceiling } else { :floor })
}

// Whether a code is rounded back to a new value that would have been cut down to an earlier code.
pub fn Scale.falls_short(self, code: Int) -> Bool {
  claim result == (@was_cut_down and @value_of(code) != @first_of(code))

  @was_cut_down and @apply(code) != @first_from(code)
}

fn Scale.dividend(self, code: Int) -> i128 { code * @slope + @offset }

fn rounded(dividend: i128, divisor: i128, rounding: Round) -> i128 {
  require divisor >= 1
  claim result == quotient(dividend, divisor, rounding)

  dividend.div_round(divisor, rounding) else never
}

// Whether every code in the span is converted without rounding.
pub fn Scale.is_exact(self, codes: Span) -> Bool {
  claim result == every code in codes.start..codes.end { @is_exact_at(code) }

  prove if @is_exact_at(codes.start) { @is_exact_at(codes.start + 1) == (@slope % @divisor == 0) }

  (codes.start * @slope + @offset) % @divisor == 0
    and (codes.end == codes.start + 1 or @slope % @divisor == 0)
}

// Whether the first code's new value comes before the second's, in the direction that the scale
// runs.
fn Scale.comes_before(self, a: Int, b: Int) -> Bool {
  if @slope >= 0 { @apply(a) < @apply(b) } else { @apply(a) > @apply(b) }
}

// Returns the codes, among those in a span, that get the same new value as this one.
pub fn Scale.lookalikes(self, code: Int, among: Span) -> Span {
  require among.has(code)
  claim result.has(code)
  claim every other: Int {
    result.has(other) == (among.has(other) and @value_of(other) == @value_of(code))
  }

  // The scale keeps values in order, so it's enough to look at each end and just past it.
  proof keeps_order(self)
  Span {
    start: first_where(among.start, code, other => not @comes_before(other, code)),
    end: first_where(code + 1, among.end, other => @comes_before(code, other)),
  }
}

// Returns the codes, among those in a span, that get any of these new values.
pub fn Scale.sources(self, values: Span, among: Span) -> Span? {
  (enters, leaves) = if @slope >= 0 {
    (values.start, values.end)
  } else {
    (values.end, values.start)
  }

  start = first_where(among.start, among.end, code => (@apply(code) >= enters) == (@slope >= 0))
  end = first_where(start, among.end, code => (@apply(code) >= leaves) == (@slope >= 0))
  if start < end { Span { start, end } } else { none }
}

// Returns the first number from start that passes the test, or end if none before that does. Once a
// number passes, all the later ones have to.
fn first_where(start: Int, end: Int, passes: fn(Int) -> Bool) -> Int {
  require start <= end

  var low = start, high = end
  while low < high {
    middle = Int(low + (i128(high) - low) / 2)
    if passes(middle) { high = middle } else { low = middle + 1 }
  }

  low
}

// Rescaling never takes a value past another, so it can't take one across a line. The most that it
// can do is to give both sides of the line one new value.
pub proof fn keeps_order(scale: Scale) {
  claim every a: Int {
    every b: Int {
      if a <= b {
        if scale.slope >= 0 {
          scale.value_of(a) <= scale.value_of(b)
        } else {
          scale.value_of(a) >= scale.value_of(b)
        }
      }
    }
  }
}

pub spec fn Scale.value_of(self, code: Int) -> Int {
  opaque
  quotient(code * @slope + @offset, @divisor, @rounding)
}

pub spec fn Scale.first_of(self, code: Int) -> Int {
  opaque
  quotient(code * @slope + @offset, @divisor, if @slope >= 0 { :ceiling } else { :floor })
}

pub spec fn Scale.reach_of(self, code: Int) -> Int {
  (own, next) = (@value_of(code), @first_of(code + 1))
  if not @was_cut_down { return own }
  if @slope >= 0 { max(own, next - 1) } else { min(own, next + 1) }
}

// Whether a code would have been recorded for a new value.
pub spec fn Scale.records(self, code: Int, value: Int) -> Bool {
  (own, next) = (@first_of(code), @first_of(code + 1))
  @was_cut_down and if @slope >= 0 { own <= value < next } else { next < value <= own }
}

// Whether an old code stands for a new value, by converting to it or being recorded for it.
pub spec fn Scale.represents(self, code: Int, value: Int) -> Bool {
  value == @value_of(code) or @records(code, value)
}

// A new value is at or past a code's exact place just when it's at or past the first that is.
pub proof fn first_is_past(scale: Scale, code: Int, value: Int) {
  spec place = code * scale.slope + scale.offset
  claim if scale.slope >= 0 {
    (value >= scale.first_of(code)) == (value * scale.divisor >= place)
  } else {
    (value <= scale.first_of(code)) == (value * scale.divisor <= place)
  }
}

// Rounding takes a code to the first value at or past its exact place, or to the one before.
pub proof fn rounds_nearby(scale: Scale) {
  claim every code: Int {
    scale.first_of(code) == scale.value_of(code)
      or scale.first_of(code) == scale.value_of(code) + if scale.slope >= 0 { 1 } else { -1 }
  }
}

pub spec fn Scale.is_exact_at(self, code: Int) -> Bool { (code * @slope + @offset) % @divisor == 0 }

// What each way of rounding means.
pub spec fn quotient(dividend: Int, divisor: Int, rounding: Round) -> Int {
  opaque
  if divisor <= 0 { return 0 }
  low = dividend.floor_div(divisor)
  rest = dividend - low * divisor
  goes_up = match rounding {
    :floor => false
    :ceiling => true
    :down => dividend < 0
    :up => dividend > 0
    _ if 2 * rest != divisor => 2 * rest > divisor
    :half_down => dividend < 0
    :half_up => dividend > 0
    :half_even => low % 2 != 0
  }

  if rest > 0 and goes_up { low + 1 } else { low }
}

pub proof fn quotients_keep_order(a: Int, b: Int, divisor: Int, rounding: Round) {
  claim if a <= b {
    quotient(a, divisor, rounding) <= quotient(b, divisor, rounding)
  }
}
