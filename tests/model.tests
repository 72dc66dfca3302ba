// A slow model of tables and changes, which lists every input. It uses only the package's data
// types, and none of its code.

import carryover { Case, Change, Condition, Fact, Field, Formula, Number, Rule }

// An input, with its facts in no particular order.
pub type Input = List<Fact>

pub data World { fields: List<Field>, rules: List<Rule>, changes: List<Change> }

pub const fallback = "fallback"

pub fn values_of(field: Field) -> List<Fact> {
  match field.kind {
    :categories(categories) => categories.map(category => Fact.category(field.name, category))
    :numbers(min, max, step) => {
      List.filled_by(
        (max - min).units / step.units + 1,
        n => Fact.number(field.name, min + step * n),
      )
    }
  }
}

fn alone(take fact: Fact) -> Input { [fact] }

pub fn all_inputs(fields: [Field]) -> List<Input> {
  combinations(fields.map(field => values_of(field).map(fact => alone(fact))))
}

// Joins one choice from each list, in every possible way.
fn combinations(lists: [List<Input>]) -> List<Input> {
  var inputs: List<Input> = [[]]
  for choices in lists {
    inputs = inputs.flat_map(input => choices.map(choice => input + choice))
  }

  inputs
}

pub fn number_in(input: [Fact], name: Str) -> Number {
  for fact in input {
    if fact is :number(field, number) and field == name { return number }
  }

  panic("the input has that number")
}

fn category_in(input: [Fact], name: Str) -> Text {
  for fact in input {
    if fact is :category(field, category) and field == name { return category }
  }

  panic("the input has that category")
}

pub fn meets(input: [Fact], conditions: [Condition]) -> Bool {
  conditions.all(condition => match condition {
    :one_of(field, categories) => categories.has(category_in(input, field))
    :none_of(field, categories) => not categories.has(category_in(input, field))
    :equals(field, number) => number_in(input, field) == number
    :below(field, limit) => number_in(input, field) < limit
    :at_most(field, limit) => number_in(input, field) <= limit
    :at_least(field, limit) => number_in(input, field) >= limit
    :above(field, limit) => number_in(input, field) > limit
    :between(field, low, high) => low <= number_in(input, field) <= high
  })
}

pub fn World.outcome(self, input: [Fact]) -> Text {
  @rules.first_where(rule => meets(input, rule.when))?.outcome else fallback
}

// Returns every new input that an old one may become. Each field has to be named by some change.
pub fn World.images(self, input: [Fact]) -> List<Input> {
  combinations(@changes.map(change => images_under(change, input)))
}

fn images_under(change: Change, input: [Fact]) -> List<Input> {
  match change {
    :rename(name, to) => input.filter_map(fact => match fact {
      :number(field, number) if field == name => alone(:number(to, number))
      :category(field, category) if field == name => alone(:category(to, category))
      else => none
    })
    :regroup(field, to, moves) => {
      category = category_in(input, field)
      targets = moves.filter(move => move.0 == category).map(move => move.1)
      (if targets.is_empty() { [category] } else { targets }).map(
        name => alone(:category(to, name))
      )
    }
    :rescale(field, to, formula) => [[:number(to, by_formula(number_in(input, field), formula))]]
    :band(field, to, bands) => {
      band = bands.last_where(band => band.1 <= number_in(input, field)) else panic("it's covered")
      [[:category(to, band.0)]]
    }
    :recode(_, to, cases) => {
      case = cases.first_where(case => meets(input, case.when)) else panic("it's covered")
      all_inputs(to).filter(new => meets(new, case.then))
    }
    :drop(_) => [[]]
    :add(field) => all_inputs([field])
  }
}

// This works in floats, which are exact here because the tests only use small multiples of a
// quarter.
fn by_formula(number: Number, formula: Formula) -> Number {
  steps =
    (F64(number) * F64(formula.times) + F64(formula.plus)) / (F64(formula.over) * F64(formula.step))
  (low, high) = (steps.floor(), steps.ceil())
  (inward, outward) = if steps < 0.0 { (high, low) } else { (low, high) }
  chosen = match formula.rounding else :floor {
    :floor => low
    :ceiling => high
    :down => inward
    :up => outward
    _ if steps - low < 0.5 => low
    _ if steps - low > 0.5 => high
    :half_down => inward
    :half_up => outward
    :half_even => if (low / 2.0).floor() == low / 2.0 { low } else { high }
  }

  formula.step * (chosen.to_int() else panic("it's small"))
}

// Names an input, whatever the order of its facts.
pub fn key_of(input: [Fact]) -> Text { input.map(fact => "{fact}").sorted().join(", ") }

// Returns the old outcomes behind each new input that some old input converts to.
pub fn World.outcomes_by_key(self) -> Map<Text, Set<Text>> {
  var outcomes = Map<Text, Set<Text>>()
  for input in all_inputs(@fields) {
    for image in @images(input) {
      outcomes.get_or_insert(key_of(image), Set()).add(@outcome(input))
    }
  }

  outcomes
}
