import ./int_set { IntSet, Span }
import ./number { Number, number_text }
import ./problem { Problem }
import ./region { Region }
import ./vocabulary { Field, Vocabulary }

pub type Condition =
  | one_of(field: Text, categories: List<Text>)
  | none_of(field: Text, categories: List<Text>)
  | equals(field: Text, number: Number)
  | below(field: Text, limit: Number)
  | at_most(field: Text, limit: Number)
  | at_least(field: Text, limit: Number)
  | above(field: Text, limit: Number)
  | between(field: Text, low: Number, high: Number)  // This includes both ends.

pub fn Condition.field(self) -> Str {
  match self {
    :one_of(field, _) | :none_of(field, _) => field
    :equals(field, _) | :between(field, _, _) => field
    :below(field, _) | :at_most(field, _) | :at_least(field, _) | :above(field, _) => field
  }
}

pub Condition is Shown {
  fn text(self) -> Text {
    match self {
      :one_of(field, [category]) => "{field} = {category}"
      :one_of(field, categories) => "{field} in ({categories.join(", ")})"
      :none_of(field, categories) => "{field} not in ({categories.join(", ")})"
      :equals(field, number) => "{field} = {number_text(number)}"
      :below(field, limit) => "{field} < {number_text(limit)}"
      :at_most(field, limit) => "{field} <= {number_text(limit)}"
      :at_least(field, limit) => "{field} >= {number_text(limit)}"
      :above(field, limit) => "{field} > {number_text(limit)}"
      :between(field, low, high) => "{number_text(low)} <= {field} <= {number_text(high)}"
    }
  }
}

pub fn conditions_text(conditions: [Condition]) -> Text {
  if conditions.is_empty() { "always" } else { conditions.map(each => "{each}").join(" and ") }
}

// Returns the inputs that meet all of the conditions.
pub fn region_of(conditions: [Condition], vocabulary: Vocabulary) -> Region fails Problem {
  var sides = copy vocabulary.space.sides
  for condition in conditions {
    at = vocabulary.position(condition.field())
    sides[at] = sides[at].intersection(condition.codes(vocabulary, at))
  }

  Region { sides }
}

fn Condition.codes(self, vocabulary: Vocabulary, at: Size) -> IntSet fails Problem {
  match self {
    :one_of(_, categories) => category_codes(categories, vocabulary, at)
    :none_of(_, categories) => {
      vocabulary.space.sides[at].difference(category_codes(categories, vocabulary, at))
    }
    else => {
      step = vocabulary.step(at)
      (low, high) = @thresholds()
      IntSet.range(
        low?.boundary(step) else Int.min_value(),
        high?.boundary(step) else Int.max_value(),
      )
    }
  }
}

fn category_codes(categories: [Text], vocabulary: Vocabulary, at: Size) -> IntSet fails Problem {
  _ = vocabulary.categories(at)
  IntSet.of(categories.map(category => vocabulary.category_code(at, category)))
}

// A line that a condition draws among the numbers, just before or just after one of them.
type Threshold = before(Number) | after(Number)

// Returns the thresholds that a number has to be above and below.
fn Condition.thresholds(self) -> (Threshold?, Threshold?) {
  match self {
    :one_of(_, _) | :none_of(_, _) => (none, none)
    :equals(_, number) => (:before(number), :after(number))
    :below(_, limit) => (none, :before(limit))
    :at_most(_, limit) => (none, :after(limit))
    :at_least(_, limit) => (:before(limit), none)
    :above(_, limit) => (:after(limit), none)
    :between(_, low, high) => (:before(low), :after(high))
  }
}

// Returns the lowest code that's above the threshold.
fn Threshold.boundary(self, step: Number) -> Int {
  require step > 0
  claim every code: Int {
    (code >= result) == match self {
      :before(number) => code * step.units >= number.units
      :after(number) => code * step.units > number.units
    }
  }

  match self {
    :before(number) => number.units.ceil_div(step.units)
    :after(number) => number.units.floor_div(step.units) + 1
  }
}

// How one field's thresholds are written, each given by its boundary. Among whole kilograms
// `at most 5` and `below 6` have the same boundary, but they part ways when the unit gets finer.
pub data Wording { before: Set<Int> = Set(), after: Set<Int> = Set() }

// Records a condition's thresholds. One that lies between two steps belongs to neither of them, so
// it's recorded both ways.
pub fn Wording.add(edit self, condition: Condition, step: Number) {
  (low, high) = condition.thresholds()
  for bound in [low, high] {
    threshold = bound else continue
    boundary = threshold.boundary(step)
    is_on_step = match threshold {
      :before(number) | :after(number) => number % step == 0
    }

    if threshold is :before(_) or not is_on_step { @before.add(boundary) }
    if threshold is :after(_) or not is_on_step { @after.add(boundary) }
  }
}

// Records a threshold that's written with one code, and lies on the side of it that faces another.
pub fn Wording.add_next_to(edit self, code: Int, toward: Int) {
  if toward > code { @after.add(code + 1) } else { @before.add(code) }
}

// Returns conditions that just the points of a region meet. Each numeric side has to be one range.
pub fn conditions_of(
  region: Region,
  vocabulary: Vocabulary,
  wordings: [Wording],
) -> List<Condition> {
  var conditions = List<Condition>()
  for at, side in region.sides {
    all = vocabulary.space.sides[at]
    if side == all { continue }
    Field { name, kind } = vocabulary.fields[at]
    match kind {
      :categories(categories) => conditions.push(category_condition(name, categories, side))
      :numbers(_, _, step) => {
        ([span], [range]) = (side.spans[..], all.spans[..]) else panic("the side is one range")
        conditions.append(range_conditions(name, step, span, range, wordings[at]))
      }
    }
  }

  conditions
}

// Names the categories that are in, unless those that are out make a much shorter list.
fn category_condition(field: Str, categories: [Text], codes: IntSet) -> Condition {
  included = codes.members()
  if included.size <= 3 * (categories.size - included.size) {
    :one_of(field, included.map(code => categories[code]))
  } else {
    excluded = IntSet.range(0, categories.size).difference(codes).members()
    :none_of(field, excluded.map(code => categories[code]))
  }
}

fn range_conditions(
  field: Str,
  step: Number,
  span: Span,
  all: Span,
  wording: Wording,
) -> List<Condition> {
  Span { start, end } = span
  var limits = List<Condition>()
  if start > all.start {
    is_strict = wording.after.has(start) and not wording.before.has(start)
    limits.push(
      if is_strict { :above(field, step * (start - 1)) } else { :at_least(field, step * start) }
    )
  }

  if end < all.end {
    is_strict = wording.before.has(end) and not wording.after.has(end)
    limits.push(
      if is_strict { :below(field, step * end) } else { :at_most(field, step * (end - 1)) }
    )
  }

  match limits {
    [:at_least(_, low), :at_most(_, high)] if low < high => [:between(field, low, high)]
    [:at_least(_, number), :at_most(_, _)] => [:equals(field, number)]
    [:at_least(_, number)] | [:at_most(_, number)] if end == start + 1 => [:equals(field, number)]
    else => limits
  }
}
