// Fields and their values. Inside the package each value is a whole number, called its code, which
// is a category's position in its field or a number's count of steps from zero.

import ./int_set { IntSet }
import ./number { Millionths, Number, number_text }
import ./problem { Problem }
import ./region { Region }

pub data Field { name: Text, kind: Kind }
pub type Kind = categories(List<Text>) | numbers(min: Number, max: Number, step: Number)

pub fn Field.categories(name: Str, categories: [Str]) -> Field {
  Field { name, kind: :categories(categories.map(category => Text(category))) }
}

// A field that holds the multiples of step from min to max, including both.
pub fn Field.numbers(name: Str, min: Number, max: Number, step: Number = 1) -> Field {
  Field { name, kind: :numbers(min, max, step) }
}

// The value of one field. An input is a list of these.
pub type Fact = category(field: Text, category: Text) | number(field: Text, number: Number)

pub fn Fact.field(self) -> Str {
  match self {
    :category(field, _) | :number(field, _) => field
  }
}

pub Fact is Shown {
  fn text(self) -> Text {
    match self {
      :category(field, category) => "{field} = {category}"
      :number(field, number) => "{field} = {number_text(number)}"
    }
  }
}

pub fn facts_text(facts: [Fact]) -> Text { facts.map(fact => "{fact}").join(", ") }

// A list of fields that has been checked, and indexed by name.
pub type Vocabulary {
  pub readonly fields: List<Field>,
  pub readonly space: Region,  // Every possible input.
  positions: Map<Text, Size>,
  category_codes: List<Map<Text, Int>>,
}

pub fn Vocabulary.new(fields: [Field]) -> Vocabulary fails Problem {
  var positions = Map<Text, Size>()
  for at, field in fields {
    if positions.has(field.name) { fail :repeated_field(field.name) }
    positions[field.name] = at
  }

  Vocabulary {
    fields: copy fields,
    space: Region { sides: fields.map(all_codes) },
    positions,
    category_codes: fields.map(index_categories),
  }
}

fn all_codes(field: Field) -> IntSet fails Problem {
  codes = match field.kind {
    :categories(categories) => IntSet.range(0, categories.size)
    :numbers(min, max, step) => {
      if step <= 0 { fail :bad_step(field.name) }
      IntSet.range(count_steps(field, min, step), count_steps(field, max, step) + 1)
    }
  }

  if codes.is_empty() { fail :no_values(field.name) }
  codes
}

fn count_steps(field: Field, number: Number, step: Number) -> Int fails Problem {
  if number.units % step.units != 0 { fail :between_steps(field.name, number) }
  number.units / step.units
}

fn index_categories(field: Field) -> Map<Text, Int> fails Problem {
  var codes = Map<Text, Int>()
  :categories(categories) = field.kind else return codes
  for code, category in categories {
    if codes.has(category) { fail :repeated_category(field.name, category) }
    codes[category] = code
  }

  codes
}

pub fn Vocabulary.position(self, field: Str) -> Size fails Problem {
  @positions.get(field) else fail :unknown_field(field)
}

pub fn Vocabulary.numeric_sides(self) -> List<Bool> {
  @fields.map(field => field.kind is :numbers(_, _, _))
}

pub fn Vocabulary.step(self, at: Size) -> Number fails Problem {
  :numbers(_, _, step) = @fields[at].kind else fail :not_numeric(@fields[at].name)
  step
}

pub fn Vocabulary.categories(self, at: Size) -> [Text] fails Problem {
  :categories(categories) = @fields[at].kind else fail :not_categorical(@fields[at].name)
  categories
}

pub fn Vocabulary.category_code(self, at: Size, category: Str) -> Int fails Problem {
  _ = @categories(at)
  @category_codes[at].get(category) else fail :unknown_category(@fields[at].name, category)
}

fn Vocabulary.number_code(self, at: Size, number: Number) -> Int fails Problem {
  code = count_steps(@fields[at], number, @step(at))
  if not @space.sides[at].has(code) { fail :out_of_range(@fields[at].name, number) }
  code
}

// Returns a code for each field that the facts give.
pub fn Vocabulary.encode_some(self, facts: [Fact]) -> List<Int?> fails Problem {
  var codes = List<Int?>.filled(@fields.size, none)
  for fact in facts {
    at = @position(fact.field())
    if codes[at] is not none { fail :repeated_field(fact.field()) }
    codes[at] = match fact {
      :category(_, category) => @category_code(at, category)
      :number(_, number) => @number_code(at, number)
    }
  }

  codes
}

pub fn Vocabulary.encode(self, input: [Fact]) -> List<Int> fails Problem {
  var point = List<Int>()
  for at, code in @encode_some(input) {
    point.push(code else fail :missing_field(@fields[at].name))
  }

  point
}

pub fn Vocabulary.decode(self, point: [Int]) -> List<Fact> {
  List.filled_by(@fields.size, at => match @fields[at].kind {
    :categories(categories) => Fact.category(@fields[at].name, categories[point[at]])
    :numbers(_, _, step) => Fact.number(@fields[at].name, step * point[at])
  })
}
