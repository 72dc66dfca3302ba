// Writes regions and limits as conditions.

import ../condition { Condition, all_admit, all_fit, are_met_at }
import ../int_set { IntSet, Span }
import ../number { Number }
import ../region { Region }
import ../vocabulary { Field, Vocabulary }
import ./limits { Wording }

// Returns conditions that just the points of a region meet. Each numeric side has to be one range.
pub fn conditions_of(
  region: Region,
  vocabulary: Vocabulary,
  wordings: [Wording],
) -> List<Condition> {
  require region.sides.size == vocabulary.fields.size
  claim all_fit(result, vocabulary.fields)
  claim every point: List<Int> {
    if vocabulary.space.has(point) {
      are_met_at(result, vocabulary.fields, point) == region.has(point)
    }
  }

  var conditions = List<Condition>()
  for at, side in region.sides {
    invariant every other, field in vocabulary.fields {
      every code: Int {
        if field.has_code(code) {
          all_admit(conditions, field, code) == (other >= at or region.sides[other].has(code))
        }
      }
    }

    all = vocabulary.space.sides[at]
    if side == all { continue }
    Field { name, kind } = vocabulary.fields[at]
    match kind {
      :categories(categories) => conditions.push(category_condition(name, categories, side))
      :numbers(_, _, step) => {
        ([span], [range]) = (side.spans[..], all.spans[..]) else panic("the side is one range")
        conditions.append(range_conditions(name, step, span, range, wordings[at]))
      }
    }
  }

  conditions
}

// Names the categories that are in, unless those that are out make a much shorter list.
fn category_condition(field: Str, categories: [Text], codes: IntSet) -> Condition {
  require codes.spans.size > 0
  claim result.field() == field and result is not :one_of(_, [])
  claim result is :one_of(_, names) | :none_of(_, names)
    and every name in names { categories.has(name) }
  claim if categories.all_distinct(name => name) {
    every code, category in categories { result.accepts_category(category) == codes.has(code) }
  }

  included = codes.members()
  if included.size <= 3 * (categories.size - included.size) {
    :one_of(field, included.map(code => categories[code]))
  } else {
    excluded = IntSet.range(0, categories.size).difference(codes).members()
    :none_of(field, excluded.map(code => categories[code]))
  }
}

// A line that's drawn both ways is written by the value inside the span.
fn range_conditions(
  field: Str,
  step: Number,
  span: Span,
  all: Span,
  wording: Wording,
) -> List<Condition> {
  require step > 0
  claim every each in result { each.field() == field and each.is_numeric() }
  claim every each in result { each.accepts_multiple(span.start, step) }
  claim every code: Int {
    if all.has(code) {
      (every each in result { each.accepts_number(code * step.units) }) == span.has(code)
    }
  }

  Span { start, end } = span
  var conditions = List<Condition>()
  if start > all.start {
    is_strict = wording.sole_limit(start) is some(:after(_))
    conditions.push(
      if is_strict { :above(field, step * (start - 1)) } else { :at_least(field, step * start) }
    )
  }

  if end < all.end {
    is_strict = wording.sole_limit(end) is some(:before(_))
    conditions.push(
      if is_strict { :below(field, step * end) } else { :at_most(field, step * (end - 1)) }
    )
  }

  match conditions {
    [:at_least(_, low), :at_most(_, high)] if low < high => [:between(field, low, high)]
    [:at_least(_, number), :at_most(_, _)] => [:equals(field, number)]
    [:at_least(_, number)] | [:at_most(_, number)] if end == start + 1 => [:equals(field, number)]
    else => conditions
  }
}

// Takes out of a wording its limits at either end of a span, and returns them as conditions that
// all of the span meets.
pub fn take_conditions(
  edit wording: Wording,
  field: Str,
  step: Number,
  span: Span,
  all: Span,
) -> List<Condition> {
  require step > 0
  claim every each in result {
    each.field() == field and each.is_numeric() and each is not :equals(_, _) | :between(_, _, _)
  }

  claim every code: Int {
    if span.has(code) {
      every each in result { each.accepts_number(code * step.units) }
    }
  }

  Span { start, end } = span
  edit limits = wording.limits
  var conditions = List<Condition>()
  if start > all.start {
    if limits.swap_remove(:before(start)) { conditions.push(:at_least(field, step * start)) }
    if limits.swap_remove(:after(start - 1)) { conditions.push(:above(field, step * (start - 1))) }
  }

  if end < all.end {
    if limits.swap_remove(:before(end)) { conditions.push(:below(field, step * end)) }
    if limits.swap_remove(:after(end - 1)) { conditions.push(:at_most(field, step * (end - 1))) }
  }

  conditions
}
