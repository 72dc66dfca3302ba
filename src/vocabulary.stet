// Fields and their values. Inside the package each value is a whole number, called its code, which
// is a category's position in its field or a number's count of steps from zero.

import ./int_set { IntSet }
import ./number { Number, number_text }
import ./problem { Problem }
import ./region { Region }

pub data Field { name: Text, kind: Kind }
pub type Kind = categories(List<Text>) | numbers(min: Number, max: Number, step: Number)

pub fn Field.categories(name: Str, categories: [Str]) -> Field {
  Field { name, kind: :categories(categories.map(category => Text(category))) }
}

// A field that holds the multiples of step from min to max, including both.
pub fn Field.numbers(name: Str, min: Number, max: Number, step: Number = 1) -> Field {
  Field { name, kind: :numbers(min, max, step) }
}

// The value of one field. An input is a list of these.
pub type Fact = category(field: Text, category: Text) | number(field: Text, number: Number)

pub fn Fact.field(self) -> Str {
  match self {
    :category(field, _) | :number(field, _) => field
  }
}

pub Fact is Shown {
  fn text(self) -> Text {
    match self {
      :category(field, category) => "{field} = {category}"
      :number(field, number) => "{field} = {number_text(number)}"
    }
  }
}

pub fn facts_text(facts: [Fact]) -> Text { facts.map(fact => "{fact}").join(", ") }

// A list of fields that has been checked, and indexed by name.
pub type Vocabulary {
  pub readonly fields: List<Field>,
  pub readonly space: Region,  // Every possible input.
  positions: Map<Text, Size>,
  category_codes: List<Map<Text, Int>>,
}
  claim @space.sides.size == @fields.size and @category_codes.size == @fields.size
  claim indexes_names(@positions, @fields)
  claim are_sound(@fields)
  claim every at, field in @fields {
    holds_codes(@space.sides[at], field) and indexes_categories(@category_codes[at], field)
  }

pub fn Vocabulary.new(fields: [Field]) -> Vocabulary fails Problem {
  claim succeeds == are_sound(fields)
  claim if succeeds { result.fields == fields }

  var positions = Map<Text, Size>()
  for at, field in fields {
    invariant indexes_names(positions, fields[..at])

    if positions.has(field.name) { fail :repeated_field(field.name) }
    positions[field.name] = at
  }

  Vocabulary {
    fields: copy fields,
    space: Region { sides: fields.map(all_codes) },
    positions,
    category_codes: fields.map(index_categories),
  }
}

fn all_codes(field: Field) -> IntSet fails Problem {
  claim succeeds == field.has_values()
  claim if succeeds { holds_codes(result, field) }

  codes = match field.kind {
    :categories(categories) => IntSet.range(0, categories.size)
    :numbers(min, max, step) => {
      if step <= 0 { fail :bad_step(field.name) }
      IntSet.range(count_steps(field, min, step), count_steps(field, max, step) + 1)
    }
  }

  if codes.is_empty() { fail :no_values(field.name) }
  codes
}

fn count_steps(field: Field, number: Number, step: Number) -> Int fails Problem {
  require step > 0
  claim succeeds == (number.units % step.units == 0)
  claim if succeeds { result * step.units == number.units }

  if number.units % step.units != 0 { fail :between_steps(field.name, number) }
  number.units / step.units
}

fn index_categories(field: Field) -> Map<Text, Int> fails Problem {
  claim succeeds == field.has_no_repeats()
  claim if succeeds { indexes_categories(result, field) }

  var codes = Map<Text, Int>()
  :categories(categories) = field.kind else return codes
  for code, category in categories {
    invariant indexes(codes, categories[..code])

    if codes.has(category) { fail :repeated_category(field.name, category) }
    codes[category] = code
  }

  codes
}

pub fn Vocabulary.position(self, field: Str) -> Size fails Problem {
  claim succeeds == any each in @fields { each.name == field }
  claim if succeeds { result < @fields.size and @fields[result].name == field }

  @positions.get(field) else fail :unknown_field(field)
}

pub fn Vocabulary.numeric_sides(self) -> List<Bool> {
  @fields.map(field => field.kind is :numbers(_, _, _))
}

pub fn Vocabulary.step(self, at: Size) -> Number fails Problem {
  :numbers(_, _, step) = @fields[at].kind else fail :not_numeric(@fields[at].name)
  step
}

pub fn Vocabulary.categories(self, at: Size) -> [Text] fails Problem {
  :categories(categories) = @fields[at].kind else fail :not_categorical(@fields[at].name)
  categories
}

pub fn Vocabulary.category_code(self, at: Size, category: Str) -> Int fails Problem {
  require at < @fields.size
  claim succeeds == (@fields[at].kind is :categories(all) and all.has(category))
  claim if succeeds {
    @fields[at].kind is :categories(all) and 0 <= result < all.size and all[result] == category
  }

  _ = @categories(at)
  @category_codes[at].get(category) else fail :unknown_category(@fields[at].name, category)
}

fn Vocabulary.number_code(self, at: Size, number: Number) -> Int fails Problem {
  code = count_steps(@fields[at], number, @step(at))
  if not @space.sides[at].has(code) { fail :out_of_range(@fields[at].name, number) }
  code
}

// Returns a code for each field that the facts give.
pub fn Vocabulary.encode_some(self, facts: [Fact]) -> List<Int?> fails Problem {
  claim succeeds == are_facts_of(@fields, facts)
  claim if succeeds { records(@fields, result, facts) }

  var codes = List<Int?>.filled(@fields.size, none)
  for done, fact in facts {
    invariant are_facts_of(@fields, facts[..done]) and records(@fields, codes, facts[..done])

    at = @position(fact.field())
    if codes[at] is not none { fail :repeated_field(fact.field()) }
    codes[at] = match fact {
      :category(_, category) => @category_code(at, category)
      :number(_, number) => @number_code(at, number)
    }
  }

  codes
}

pub fn Vocabulary.encode(self, input: [Fact]) -> List<Int> fails Problem {
  claim succeeds == is_input(@fields, input)
  claim if succeeds { @space.has(result) and spells(@fields, input, result) }

  var point = List<Int>()
  for at, code in @encode_some(input) {
    point.push(code else fail :missing_field(@fields[at].name))
  }

  point
}

pub fn Vocabulary.decode(self, point: [Int]) -> List<Fact> {
  claim if @space.has(point) { is_input(@fields, result) and spells(@fields, result, point) }

  List.filled_by(@fields.size, at => match @fields[at].kind {
    :categories(categories) => Fact.category(@fields[at].name, categories[point[at]])
    :numbers(_, _, step) => Fact.number(@fields[at].name, step * point[at])
  })
}

// What the caller may pass. These definitions say nothing of codes.

pub spec fn are_sound(fields: [Field]) -> Bool {
  every at, field in fields {
    field.is_sound() and every other in 0..at { fields[other].name != field.name }
  }
}

pub spec fn Field.is_sound(self) -> Bool { @has_values() and @has_no_repeats() }

spec fn Field.has_values(self) -> Bool {
  match @kind {
    :categories(all) => all.size > 0
    :numbers(min, max, step) =>
      step > 0 and min <= max and min.units % step.units == 0 and max.units % step.units == 0
  }
}

spec fn Field.has_no_repeats(self) -> Bool {
  :categories(all) = @kind else return true
  every at, category in all {
    every other in 0..at { all[other] != category }
  }
}

// Whether a fact is about this field, and gives it one of its values.
pub spec fn Field.allows(self, fact: Fact) -> Bool {
  match fact {
    :category(name, category) => name == @name and @kind is :categories(all) and all.has(category)
    :number(name, number) => name == @name
      and @kind is :numbers(min, max, step)
      and min <= number <= max
      and step > 0
      and number.units % step.units == 0
  }
}

// Whether each fact gives a value to one of the fields, and no two to the same one.
pub spec fn are_facts_of(fields: [Field], facts: [Fact]) -> Bool {
  every at, fact in facts {
    (any field in fields { field.allows(fact) })
      and every other in 0..at { facts[other].field() != fact.field() }
  }
}

pub spec fn is_input(fields: [Field], facts: [Fact]) -> Bool {
  are_facts_of(fields, facts) and every field in fields {
    any fact in facts { field.allows(fact) }
  }
}

// What codes mean.

pub spec fn Field.has_code(self, code: Int) -> Bool {
  match @kind {
    :categories(all) => 0 <= code < all.size
    :numbers(min, max, step) => min.units <= code * step.units <= max.units
  }
}

// Whether a fact gives this field the value that has this code.
pub spec fn Field.is_coded(self, fact: Fact, code: Int) -> Bool {
  @has_code(code) and match fact {
    :category(name, category) =>
      name == @name and @kind is :categories(all) and all[code] == category
    :number(name, number) =>
      name == @name and @kind is :numbers(_, _, step) and number.units == code * step.units
  }
}

// Whether an input and a point give each field the same value.
pub spec fn spells(fields: [Field], input: [Fact], point: [Int]) -> Bool {
  gives(input, fields, point) and every fact in input {
    any at, field in fields { field.is_coded(fact, point[at]) }
  }
}

// The same, where the input may have facts about other fields too.
pub spec fn gives(input: [Fact], fields: [Field], point: [Int]) -> Bool {
  point.size == fields.size and every at, field in fields {
    (any fact in input { fact.field() == field.name }) and every fact in input {
      fact.field() != field.name or field.is_coded(fact, point[at])
    }
  }
}

// Whether each side of a region has only the codes of its field.
pub spec fn is_within(region: Region, fields: [Field]) -> Bool {
  region.sides.size == fields.size and every at, field in fields {
    every code: Int {
      if region.sides[at].has(code) { field.has_code(code) }
    }
  }
}

// Returns the point of an input.
pub spec fn point_of(vocabulary: Vocabulary, input: [Fact]) -> [Int] {
  claim if is_input(vocabulary.fields, input) {
    spells(vocabulary.fields, input, result) and vocabulary.space.has(result)
  }

  vocabulary.fields.map(field => field.code_in(input))
}

spec fn Field.code_in(self, input: [Fact]) -> Int {
  claim Int.min_value() <= result <= Int.max_value()
  claim if input.first_where(fact => @allows(fact)) is some(fact) { @is_coded(fact, result) }

  match (input.first_where(fact => @allows(fact)), @kind) {
    (some(:category(_, category)), :categories(all)) => all.find(category) else 0
    (some(:number(_, number)), :numbers(_, _, step)) if step > 0 => number.units / step.units
    else => 0
  }
}

// The same, where some fields may have no value.
pub spec fn records(fields: [Field], codes: [Int?], facts: [Fact]) -> Bool {
  codes.size == fields.size
    and (every at, field in fields {
      if codes[at] is some(code) {
        any fact in facts { field.is_coded(fact, code) }
      }
    })
    and every fact in facts {
      any at, field in fields { codes[at] is some(code) and field.is_coded(fact, code) }
    }
}

spec fn holds_codes(codes: IntSet, field: Field) -> Bool {
  codes.spans.size == 1 and every code: Int { codes.has(code) == field.has_code(code) }
}

spec fn indexes_names(positions: Map<Text, Size>, fields: [Field]) -> Bool {
  (every at, field in fields { positions.get(field.name) == at })
    and every name, at in positions { at < fields.size and fields[at].name == name }
}

spec fn indexes_categories(codes: Map<Text, Int>, field: Field) -> Bool {
  if field.kind is :categories(all) { indexes(codes, all) } else { true }
}

spec fn indexes(codes: Map<Text, Int>, names: [Text]) -> Bool {
  (every code, name in names { codes.get(name) == code })
    and every name, code in codes { 0 <= code < names.size and names[code] == name }
}
