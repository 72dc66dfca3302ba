import ./int_set { IntSet }
import ./number { Number, number_text }
import ./problem { Problem }
import ./region { Region }
import ./vocabulary { Fact, Field, Kind, Vocabulary, are_sound, gives, is_within }

pub type Condition =
  | one_of(field: Text, categories: List<Text>)
  | none_of(field: Text, categories: List<Text>)
  | equals(field: Text, number: Number)
  | below(field: Text, limit: Number)
  | at_most(field: Text, limit: Number)
  | at_least(field: Text, limit: Number)
  | above(field: Text, limit: Number)
  | between(field: Text, low: Number, high: Number)  // This includes both ends.

pub fn Condition.field(self) -> Str {
  match self {
    :one_of(field, _) | :none_of(field, _) => field
    :equals(field, _) | :between(field, _, _) => field
    :below(field, _) | :at_most(field, _) | :at_least(field, _) | :above(field, _) => field
  }
}

pub Condition is Shown {
  fn text(self) -> Text {
    match self {
      :one_of(field, [category]) => "{field} = {category}"
      :one_of(field, categories) => "{field} in ({categories.join(", ")})"
      :none_of(field, categories) => "{field} not in ({categories.join(", ")})"
      :equals(field, number) => "{field} = {number_text(number)}"
      :below(field, limit) => "{field} < {number_text(limit)}"
      :at_most(field, limit) => "{field} <= {number_text(limit)}"
      :at_least(field, limit) => "{field} >= {number_text(limit)}"
      :above(field, limit) => "{field} > {number_text(limit)}"
      :between(field, low, high) => "{number_text(low)} <= {field} <= {number_text(high)}"
    }
  }
}

pub fn conditions_text(conditions: [Condition]) -> Text {
  if conditions.is_empty() { "always" } else { conditions.map(each => "{each}").join(" and ") }
}

// Returns the inputs that meet all of the conditions.
pub fn region_of(conditions: [Condition], vocabulary: Vocabulary) -> Region fails Problem {
  claim succeeds == all_fit(conditions, vocabulary.fields)
  claim if succeeds {
    describe(conditions, vocabulary, result) and is_within(result, vocabulary.fields)
  }

  var sides = copy vocabulary.space.sides
  for done, condition in conditions {
    invariant all_fit(conditions[..done], vocabulary.fields)
      and sides.size == vocabulary.fields.size
    invariant every at, field in vocabulary.fields {
      every code: Int {
        sides[at].has(code) == (field.has_code(code) and all_admit(conditions[..done], field, code))
      }
    }

    at = vocabulary.position(condition.field())
    sides[at] = sides[at].intersection(condition.codes(vocabulary, at))
  }

  Region { sides }
}

fn Condition.codes(self, vocabulary: Vocabulary, at: Size) -> IntSet fails Problem {
  require at < vocabulary.fields.size
  spec field = vocabulary.fields[at]
  claim succeeds == @suits(field.kind)
  claim if succeeds {
    every code: Int {
      if field.has_code(code) { result.has(code) == @admits(field.kind, code) }
    }
  }

  match self {
    :one_of(name, categories) => {
      codes = category_codes(categories, vocabulary, at)
      if categories.is_empty() { fail :no_categories(name) }
      codes
    }
    :none_of(_, categories) => {
      vocabulary.space.sides[at].difference(category_codes(categories, vocabulary, at))
    }
    else => {
      step = vocabulary.step(at)
      @refuse_slip(step)
      (start, end) = @edges(step)
      IntSet.range(start else Int.min_value(), end else Int.max_value())
    }
  }
}

// Refuses a number or a range that misses every step. It would never match, whatever the field's
// range, so its rule would vanish without a word.
fn Condition.refuse_slip(self, step: Number) fails Problem {
  require step > 0
  claim fails == (self is :equals(_, _) | :between(_, _, _) and not @holds_multiple_of(step))

  (low, high) = match self {
    :equals(_, number) => (number, number)
    :between(_, low, high) => (low, high)
    else => return
  }

  if low > high { fail :backwards(@field(), low, high) }
  first = edge_before(low, step)
  if first >= edge_after(high, step) {
    if self is :equals(field, number) { fail :between_steps(field, number) }
    fail :no_multiple(@field(), low, high)
  }

  prove @accepts_multiple(first, step)
}

fn category_codes(categories: [Text], vocabulary: Vocabulary, at: Size) -> IntSet fails Problem {
  require at < vocabulary.fields.size
  spec kind = vocabulary.fields[at].kind
  claim succeeds == (kind is :categories(all) and every each in categories { all.has(each) })
  claim if succeeds and kind is :categories(all) {
    every code, category in all { result.has(code) == categories.has(category) }
  }

  _ = vocabulary.categories(at)
  IntSet.of(categories.map(category => vocabulary.category_code(at, category)))
}

// Returns the first code that a condition on numbers accepts, and the first past those.
fn Condition.edges(self, step: Number) -> (Int?, Int?) {
  require step > 0

  match self {
    :one_of(_, _) | :none_of(_, _) => (none, none)
    :equals(_, number) => (edge_before(number, step), edge_after(number, step))
    :below(_, limit) => (none, edge_before(limit, step))
    :at_most(_, limit) => (none, edge_after(limit, step))
    :at_least(_, limit) => (edge_before(limit, step), none)
    :above(_, limit) => (edge_after(limit, step), none)
    :between(_, low, high) => (edge_before(low, step), edge_after(high, step))
  }
}

// Returns the first code that's at least this number.
pub fn edge_before(number: Number, step: Number) -> Int {
  require step > 0
  claim every code: Int { (code >= result) == (code * step.units >= number.units) }

  number.units.ceil_div(step.units)
}

// Returns the first code that's above this number.
pub fn edge_after(number: Number, step: Number) -> Int {
  require step > 0
  claim every code: Int { (code >= result) == (code * step.units > number.units) }

  number.units.floor_div(step.units) + 1
}

// What conditions mean to the caller. These definitions say nothing of codes.

pub spec fn meets(input: [Fact], conditions: [Condition]) -> Bool {
  every condition in conditions {
    any fact in input {
      fact.field() == condition.field() and condition.accepts(fact)
    }
  }
}

spec fn Condition.accepts(self, fact: Fact) -> Bool {
  match fact {
    :category(_, category) => @accepts_category(category)
    :number(_, number) => @accepts_number(number.units)
  }
}

internal spec fn Condition.accepts_category(self, category: Text) -> Bool {
  match self {
    :one_of(_, categories) => categories.has(category)
    :none_of(_, categories) => not categories.has(category)
    else => false
  }
}

internal spec fn Condition.accepts_number(self, millionths: Int) -> Bool {
  match self {
    :equals(_, number) => millionths == number.units
    :below(_, limit) => millionths < limit.units
    :at_most(_, limit) => millionths <= limit.units
    :at_least(_, limit) => millionths >= limit.units
    :above(_, limit) => millionths > limit.units
    :between(_, low, high) => low.units <= millionths <= high.units
    else => false
  }
}

// Whether each condition is about one of the fields, names no category that it doesn't have, and
// asks for something that a field of that kind could hold.
pub spec fn all_fit(conditions: [Condition], fields: [Field]) -> Bool {
  every condition in conditions {
    any field in fields {
      field.name == condition.field() and condition.suits(field.kind)
    }
  }
}

internal spec fn Condition.is_numeric(self) -> Bool { self is not :one_of(_, _) | :none_of(_, _) }

spec fn Condition.suits(self, kind: Kind) -> Bool {
  match self {
    :one_of(_, []) => false
    :one_of(_, names) | :none_of(_, names) => kind is :categories(all)
      and every name in names { all.has(name) }
    :equals(_, _) | :between(_, _, _) => kind is :numbers(_, _, step) and @holds_multiple_of(step)
    else => kind is :numbers(_, _, _)
  }
}

spec fn Condition.holds_multiple_of(self, step: Number) -> Bool {
  any count: Int { @accepts_multiple(count, step) }
}

internal spec fn Condition.accepts_multiple(self, count: Int, step: Number) -> Bool {
  @accepts_number(count * step.units)
}

// The same, in terms of codes.

// Whether a region has just the points that meet the conditions.
pub spec fn describe(conditions: [Condition], vocabulary: Vocabulary, region: Region) -> Bool {
  region.sides.size == vocabulary.fields.size and every point: List<Int> {
    region.has(point)
      == (vocabulary.space.has(point) and are_met_at(conditions, vocabulary.fields, point))
  }
}

pub spec fn are_met_at(conditions: [Condition], fields: [Field], point: [Int]) -> Bool {
  point.size == fields.size
    and every at, field in fields { all_admit(conditions, field, point[at]) }
}

internal spec fn all_admit(conditions: [Condition], field: Field, code: Int) -> Bool {
  every condition in conditions {
    condition.field() != field.name or condition.admits(field.kind, code)
  }
}

spec fn Condition.admits(self, kind: Kind, code: Int) -> Bool {
  match kind {
    :categories(all) => 0 <= code < all.size and @accepts_category(all[code])
    :numbers(_, _, step) => @accepts_number(code * step.units)
  }
}

// An input meets some conditions just when its point does.
pub proof fn codes_agree(conditions: [Condition], fields: [Field], input: [Fact], point: [Int]) {
  require are_sound(fields), all_fit(conditions, fields), gives(input, fields, point)
  claim meets(input, conditions) == are_met_at(conditions, fields, point)
}
