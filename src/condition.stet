import ./int_set { IntSet, Span }
import ./number { Number, number_text }
import ./problem { Problem }
import ./region { Region }
import ./vocabulary { Fact, Field, Kind, Vocabulary, are_sound, gives, is_within }

pub type Condition =
  | one_of(field: Text, categories: List<Text>)
  | none_of(field: Text, categories: List<Text>)
  | equals(field: Text, number: Number)
  | below(field: Text, limit: Number)
  | at_most(field: Text, limit: Number)
  | at_least(field: Text, limit: Number)
  | above(field: Text, limit: Number)
  | between(field: Text, low: Number, high: Number)  // This includes both ends.

pub fn Condition.field(self) -> Str {
  match self {
    :one_of(field, _) | :none_of(field, _) => field
    :equals(field, _) | :between(field, _, _) => field
    :below(field, _) | :at_most(field, _) | :at_least(field, _) | :above(field, _) => field
  }
}

pub Condition is Shown {
  fn text(self) -> Text {
    match self {
      :one_of(field, [category]) => "{field} = {category}"
      :one_of(field, categories) => "{field} in ({categories.join(", ")})"
      :none_of(field, categories) => "{field} not in ({categories.join(", ")})"
      :equals(field, number) => "{field} = {number_text(number)}"
      :below(field, limit) => "{field} < {number_text(limit)}"
      :at_most(field, limit) => "{field} <= {number_text(limit)}"
      :at_least(field, limit) => "{field} >= {number_text(limit)}"
      :above(field, limit) => "{field} > {number_text(limit)}"
      :between(field, low, high) => "{number_text(low)} <= {field} <= {number_text(high)}"
    }
  }
}

pub fn conditions_text(conditions: [Condition]) -> Text {
  if conditions.is_empty() { "always" } else { conditions.map(each => "{each}").join(" and ") }
}

// Returns the inputs that meet all of the conditions.
pub fn region_of(conditions: [Condition], vocabulary: Vocabulary) -> Region fails Problem {
  claim succeeds == all_fit(conditions, vocabulary.fields)
  claim if succeeds {
    describe(conditions, vocabulary, result) and is_within(result, vocabulary.fields)
  }

  var sides = copy vocabulary.space.sides
  for done, condition in conditions {
    invariant all_fit(conditions[..done], vocabulary.fields)
      and sides.size == vocabulary.fields.size
    invariant every at, field in vocabulary.fields {
      every code: Int {
        sides[at].has(code) == (field.has_code(code) and all_admit(conditions[..done], field, code))
      }
    }

    at = vocabulary.position(condition.field())
    sides[at] = sides[at].intersection(condition.codes(vocabulary, at))
  }

  Region { sides }
}

fn Condition.codes(self, vocabulary: Vocabulary, at: Size) -> IntSet fails Problem {
  require at < vocabulary.fields.size
  spec field = vocabulary.fields[at]
  claim succeeds == @suits(field.kind)
  claim if succeeds {
    every code: Int {
      if field.has_code(code) { result.has(code) == @admits(field.kind, code) }
    }
  }

  match self {
    :one_of(name, categories) => {
      codes = category_codes(categories, vocabulary, at)
      if categories.is_empty() { fail :no_categories(name) }
      codes
    }
    :none_of(_, categories) => {
      vocabulary.space.sides[at].difference(category_codes(categories, vocabulary, at))
    }
    else => {
      step = vocabulary.step(at)
      @refuse_slip(step)
      (low, high) = @thresholds()
      IntSet.range(
        low?.boundary(step) else Int.min_value(),
        high?.boundary(step) else Int.max_value(),
      )
    }
  }
}

// Refuses a number or a range that misses every step. It would never match, whatever the field's
// range, so its rule would vanish without a word.
fn Condition.refuse_slip(self, step: Number) fails Problem {
  require step > 0
  claim fails == (self is :equals(_, _) | :between(_, _, _) and not @holds_multiple_of(step))

  (low, high) = match self {
    :equals(_, number) => (number, number)
    :between(_, low, high) => (low, high)
    else => return
  }

  if low > high { fail :backwards(@field(), low, high) }
  first = Threshold.before(low).boundary(step)
  if first >= Threshold.after(high).boundary(step) {
    if self is :equals(field, number) { fail :between_steps(field, number) }
    fail :no_multiple(@field(), low, high)
  }

  prove @accepts_multiple(first, step)
}

fn category_codes(categories: [Text], vocabulary: Vocabulary, at: Size) -> IntSet fails Problem {
  require at < vocabulary.fields.size
  spec kind = vocabulary.fields[at].kind
  claim succeeds == (kind is :categories(all) and every each in categories { all.has(each) })
  claim if succeeds and kind is :categories(all) {
    every code, category in all { result.has(code) == categories.has(category) }
  }

  _ = vocabulary.categories(at)
  IntSet.of(categories.map(category => vocabulary.category_code(at, category)))
}

// A line that a condition draws among the numbers, just before or just after one of them.
type Threshold = before(Number) | after(Number)

// Returns the thresholds that a number has to be above and below.
fn Condition.thresholds(self) -> (Threshold?, Threshold?) {
  match self {
    :one_of(_, _) | :none_of(_, _) => (none, none)
    :equals(_, number) => (:before(number), :after(number))
    :below(_, limit) => (none, :before(limit))
    :at_most(_, limit) => (none, :after(limit))
    :at_least(_, limit) => (:before(limit), none)
    :above(_, limit) => (:after(limit), none)
    :between(_, low, high) => (:before(low), :after(high))
  }
}

// Returns the lowest code that's above the threshold.
fn Threshold.boundary(self, step: Number) -> Int {
  require step > 0
  claim every code: Int {
    (code >= result) == match self {
      :before(number) => code * step.units >= number.units
      :after(number) => code * step.units > number.units
    }
  }

  match self {
    :before(number) => number.units.ceil_div(step.units)
    :after(number) => number.units.floor_div(step.units) + 1
  }
}

// How one field's thresholds are written, each given by its boundary. Among whole kilograms
// `at most 5` and `below 6` have the same boundary, but they part ways when the unit gets finer.
pub data Wording { before: Set<Int> = Set(), after: Set<Int> = Set() }

// Records the thresholds that some conditions put on a field.
pub fn Wording.add_all(edit self, conditions: [Condition], field: Field) {
  :numbers(_, _, step) = field.kind else return
  for condition in conditions {
    if condition.field() == field.name { @add(condition, step) }
  }
}

// Records a condition's thresholds. One that lies between two steps belongs to neither of them, so
// it's recorded both ways.
fn Wording.add(edit self, condition: Condition, step: Number) {
  (low, high) = condition.thresholds()
  for bound in [low, high] {
    threshold = bound else continue
    boundary = threshold.boundary(step)
    is_on_step = match threshold {
      :before(number) | :after(number) => number % step == 0
    }

    if threshold is :before(_) or not is_on_step { @before.add(boundary) }
    if threshold is :after(_) or not is_on_step { @after.add(boundary) }
  }
}

// Records a threshold that's written with one code, and lies on the side of it that faces another.
pub fn Wording.add_next_to(edit self, code: Int, toward: Int) {
  if toward > code { @after.add(code + 1) } else { @before.add(code) }
}

// Whether a threshold has this boundary, however it's written.
pub fn Wording.has(self, boundary: Int) -> Bool { @before.has(boundary) or @after.has(boundary) }

// Adds another wording's thresholds, at the boundaries where this one has none.
pub fn Wording.filled_from(self, other: Wording) -> Wording {
  Wording {
    before: @before.union(other.before.difference(@after)),
    after: @after.union(other.after.difference(@before)),
  }
}

pub fn Wording.without(self, other: Wording) -> Wording {
  Wording { before: @before.difference(other.before), after: @after.difference(other.after) }
}

// Removes the thresholds that are at either end of a span, and returns them as limits on it.
pub fn Wording.take_limits(
  edit self,
  field: Str,
  step: Number,
  span: Span,
  all: Span,
) -> List<Condition> {
  require step > 0
  claim every limit in result {
    limit.field() == field and limit.is_numeric() and limit is not :equals(_, _) | :between(_, _, _)
  }

  claim every code: Int {
    if span.has(code) {
      every limit in result { limit.accepts_number(code * step.units) }
    }
  }

  Span { start, end } = span
  var limits = List<Condition>()
  if start > all.start {
    if @before.swap_remove(start) { limits.push(:at_least(field, step * start)) }
    if @after.swap_remove(start) { limits.push(:above(field, step * (start - 1))) }
  }

  if end < all.end {
    if @before.swap_remove(end) { limits.push(:below(field, step * end)) }
    if @after.swap_remove(end) { limits.push(:at_most(field, step * (end - 1))) }
  }

  limits
}

// Returns conditions that just the points of a region meet. Each numeric side has to be one range.
pub fn conditions_of(
  region: Region,
  vocabulary: Vocabulary,
  wordings: [Wording],
) -> List<Condition> {
  require region.sides.size == vocabulary.fields.size
  claim all_fit(result, vocabulary.fields)
  claim every point: List<Int> {
    if vocabulary.space.has(point) {
      are_met_at(result, vocabulary.fields, point) == region.has(point)
    }
  }

  var conditions = List<Condition>()
  for at, side in region.sides {
    invariant every other, field in vocabulary.fields {
      every code: Int {
        if field.has_code(code) {
          all_admit(conditions, field, code) == (other >= at or region.sides[other].has(code))
        }
      }
    }

    all = vocabulary.space.sides[at]
    if side == all { continue }
    Field { name, kind } = vocabulary.fields[at]
    match kind {
      :categories(categories) => conditions.push(category_condition(name, categories, side))
      :numbers(_, _, step) => {
        ([span], [range]) = (side.spans[..], all.spans[..]) else panic("the side is one range")
        conditions.append(range_conditions(name, step, span, range, wordings[at]))
      }
    }
  }

  conditions
}

// Names the categories that are in, unless those that are out make a much shorter list.
fn category_condition(field: Str, categories: [Text], codes: IntSet) -> Condition {
  require codes.spans.size > 0
  claim result.field() == field and result is not :one_of(_, [])
  claim result is :one_of(_, names) | :none_of(_, names)
    and every name in names { categories.has(name) }
  claim if categories.all_distinct(name => name) {
    every code, category in categories { result.accepts_category(category) == codes.has(code) }
  }

  included = codes.members()
  if included.size <= 3 * (categories.size - included.size) {
    :one_of(field, included.map(code => categories[code]))
  } else {
    excluded = IntSet.range(0, categories.size).difference(codes).members()
    :none_of(field, excluded.map(code => categories[code]))
  }
}

fn range_conditions(
  field: Str,
  step: Number,
  span: Span,
  all: Span,
  wording: Wording,
) -> List<Condition> {
  require step > 0
  claim every limit in result { limit.field() == field and limit.is_numeric() }
  claim every limit in result { limit.accepts_multiple(span.start, step) }
  claim every code: Int {
    if all.has(code) {
      (every limit in result { limit.accepts_number(code * step.units) }) == span.has(code)
    }
  }

  Span { start, end } = span
  var limits = List<Condition>()
  if start > all.start {
    is_strict = wording.after.has(start) and not wording.before.has(start)
    limits.push(
      if is_strict { :above(field, step * (start - 1)) } else { :at_least(field, step * start) }
    )
  }

  if end < all.end {
    is_strict = wording.before.has(end) and not wording.after.has(end)
    limits.push(
      if is_strict { :below(field, step * end) } else { :at_most(field, step * (end - 1)) }
    )
  }

  match limits {
    [:at_least(_, low), :at_most(_, high)] if low < high => [:between(field, low, high)]
    [:at_least(_, number), :at_most(_, _)] => [:equals(field, number)]
    [:at_least(_, number)] | [:at_most(_, number)] if end == start + 1 => [:equals(field, number)]
    else => limits
  }
}

// What conditions mean to the caller. These definitions say nothing of codes.

pub spec fn meets(input: [Fact], conditions: [Condition]) -> Bool {
  every condition in conditions {
    any fact in input {
      fact.field() == condition.field() and condition.accepts(fact)
    }
  }
}

spec fn Condition.accepts(self, fact: Fact) -> Bool {
  match fact {
    :category(_, category) => @accepts_category(category)
    :number(_, number) => @accepts_number(number.units)
  }
}

spec fn Condition.accepts_category(self, category: Text) -> Bool {
  match self {
    :one_of(_, categories) => categories.has(category)
    :none_of(_, categories) => not categories.has(category)
    else => false
  }
}

spec fn Condition.accepts_number(self, millionths: Int) -> Bool {
  match self {
    :equals(_, number) => millionths == number.units
    :below(_, limit) => millionths < limit.units
    :at_most(_, limit) => millionths <= limit.units
    :at_least(_, limit) => millionths >= limit.units
    :above(_, limit) => millionths > limit.units
    :between(_, low, high) => low.units <= millionths <= high.units
    else => false
  }
}

// Whether each condition is about one of the fields, names no category that it doesn't have, and
// asks for something that a field of that kind could hold.
pub spec fn all_fit(conditions: [Condition], fields: [Field]) -> Bool {
  every condition in conditions {
    any field in fields {
      field.name == condition.field() and condition.suits(field.kind)
    }
  }
}

spec fn Condition.is_numeric(self) -> Bool { self is not :one_of(_, _) | :none_of(_, _) }

spec fn Condition.suits(self, kind: Kind) -> Bool {
  match self {
    :one_of(_, []) => false
    :one_of(_, names) | :none_of(_, names) => kind is :categories(all)
      and every name in names { all.has(name) }
    :equals(_, _) | :between(_, _, _) => kind is :numbers(_, _, step) and @holds_multiple_of(step)
    else => kind is :numbers(_, _, _)
  }
}

spec fn Condition.holds_multiple_of(self, step: Number) -> Bool {
  any count: Int { @accepts_multiple(count, step) }
}

spec fn Condition.accepts_multiple(self, count: Int, step: Number) -> Bool {
  @accepts_number(count * step.units)
}

// The same, in terms of codes.

// Whether a region has just the points that meet the conditions.
pub spec fn describe(conditions: [Condition], vocabulary: Vocabulary, region: Region) -> Bool {
  region.sides.size == vocabulary.fields.size and every point: List<Int> {
    region.has(point)
      == (vocabulary.space.has(point) and are_met_at(conditions, vocabulary.fields, point))
  }
}

pub spec fn are_met_at(conditions: [Condition], fields: [Field], point: [Int]) -> Bool {
  point.size == fields.size
    and every at, field in fields { all_admit(conditions, field, point[at]) }
}

spec fn all_admit(conditions: [Condition], field: Field, code: Int) -> Bool {
  every condition in conditions {
    condition.field() != field.name or condition.admits(field.kind, code)
  }
}

spec fn Condition.admits(self, kind: Kind, code: Int) -> Bool {
  match kind {
    :categories(all) => 0 <= code < all.size and @accepts_category(all[code])
    :numbers(_, _, step) => @accepts_number(code * step.units)
  }
}

// An input meets some conditions just when its point does.
pub proof fn codes_agree(conditions: [Condition], fields: [Field], input: [Fact], point: [Int]) {
  require are_sound(fields), all_fit(conditions, fields), gives(input, fields, point)
  claim meets(input, conditions) == are_met_at(conditions, fields, point)
}
