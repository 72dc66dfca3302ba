// A slow model of tables and changes, which lists every input. It uses only the package's data
// types, and none of its code.

import carryover { Change, Condition, Fact, Field, Formula, Number, Rule }

// An input, with its facts in no particular order.
pub type Input = List<Fact>

pub data World { fields: List<Field>, rules: List<Rule>, changes: List<Change> }

pub const fallback = "fallback"

pub fn values_of(field: Field) -> List<Fact> {
  match field.kind {
    :categories(categories) => categories.map(category => Fact.category(field.name, category))
    :numbers(min, max, step) => {
      List.filled_by(
        (max - min).units / step.units + 1,
        n => Fact.number(field.name, min + step * n),
      )
    }
  }
}

fn alone(take fact: Fact) -> Input { [fact] }

pub fn all_inputs(fields: [Field]) -> List<Input> {
  combinations(fields.map(field => values_of(field).map(fact => alone(fact))))
}

// Joins one choice from each list, in every possible way.
fn combinations(lists: [List<Input>]) -> List<Input> {
  var inputs: List<Input> = [[]]
  for choices in lists {
    inputs = inputs.flat_map(input => choices.map(choice => input + choice))
  }

  inputs
}

pub fn number_in(input: [Fact], name: Str) -> Number {
  for fact in input {
    if fact is :number(field, number) and field == name { return number }
  }

  panic("the input has that number")
}

fn category_in(input: [Fact], name: Str) -> Text {
  for fact in input {
    if fact is :category(field, category) and field == name { return category }
  }

  panic("the input has that category")
}

pub fn meets(input: [Fact], conditions: [Condition]) -> Bool {
  conditions.all(condition => match condition {
    :one_of(field, categories) => categories.has(category_in(input, field))
    :none_of(field, categories) => not categories.has(category_in(input, field))
    :equals(field, number) => number_in(input, field) == number
    :below(field, limit) => number_in(input, field) < limit
    :at_most(field, limit) => number_in(input, field) <= limit
    :at_least(field, limit) => number_in(input, field) >= limit
    :above(field, limit) => number_in(input, field) > limit
    :between(field, low, high) => low <= number_in(input, field) <= high
  })
}

// Whether a condition on this field is one that the user has to be told about. The tests' numbers
// are all within 100 steps of 0.
pub fn is_slip(condition: Condition, field: Field) -> Bool {
  match (condition, field.kind) {
    (:one_of(_, categories), _) => categories.is_empty()
    (:equals(_, _) | :between(_, _, _), :numbers(_, _, step)) => {
      multiples = values_of(Field.numbers(field.name, step * -100, step * 100, step))
      not multiples.any(fact => meets([fact], [condition]))
    }
    else => false
  }
}

pub fn World.outcome(self, input: [Fact]) -> Text {
  @rules.first_where(rule => meets(input, rule.when))?.outcome else fallback
}

fn names_replaced_by(change: Change) -> List<Text> {
  match change {
    :rename(field, _) | :drop(field) => [field]
    :regroup(field, _, _) => [field]
    :rescale(field, _, _) => [field]
    :band(field, _, _) => [field]
    :recode(fields, _, _) => fields
    :add(_) => []
  }
}

fn names_made_by(change: Change) -> List<Text> {
  match change {
    :rename(_, to) => [to]
    :regroup(_, to, _) => [to]
    :rescale(_, to, _) => [to]
    :band(_, to, _) => [to]
    :recode(_, to, _) => to.map(field => field.name)
    :drop(_) => []
    :add(field) => [field.name]
  }
}

pub fn World.replaced_by(self, change: Change) -> List<Field> {
  @fields.filter(field => names_replaced_by(change).has(field.name))
}

// The changes, and a rename to its own name for each field that's kept.
fn World.all_changes(self) -> List<Change> {
  named = @changes.flat_map(names_replaced_by)
  kept = @fields.filter(field => not named.has(field.name))
  @changes + kept.map(field => Change.rename(field.name, field.name))
}

// The names of the new fields. Each takes the place of the first old one that it replaces.
pub fn World.new_names(self) -> List<Text> {
  places = List.filled_by(@fields.size + 1, at => @all_changes().filter(change => {
    (@fields.find_where(field => names_replaced_by(change).has(field.name)) else @fields.size) == at
  }))

  places.flat_map(changes => changes.flat_map(names_made_by))
}

// Returns every new input that an old one may become.
pub fn World.images(self, input: [Fact]) -> List<Input> {
  combinations(@all_changes().map(change => images_under(change, input)))
}

fn images_under(change: Change, input: [Fact]) -> List<Input> {
  match change {
    :rename(name, to) => input.filter_map(fact => match fact {
      :number(field, number) if field == name => alone(:number(to, number))
      :category(field, category) if field == name => alone(:category(to, category))
      else => none
    })
    :regroup(field, to, moves) => {
      category = category_in(input, field)
      targets = moves.filter(move => move.0 == category).map(move => move.1)
      (if targets.is_empty() { [category] } else { targets }).map(
        name => alone(:category(to, name))
      )
    }
    :rescale(field, to, formula) => [[:number(to, by_formula(number_in(input, field), formula))]]
    :band(field, to, bands) => {
      band = bands.last_where(band => band.1 <= number_in(input, field)) else panic("it's covered")
      [[:category(to, band.0)]]
    }
    :recode(_, to, cases) => {
      case = cases.first_where(case => meets(input, case.when)) else panic("it's covered")
      all_inputs(to).filter(new => meets(new, case.then))
    }
    :drop(_) => [[]]
    :add(field) => all_inputs([field])
  }
}

// This works in floats, which are exact here because the tests only use small multiples of a
// quarter.
pub fn by_formula(number: Number, formula: Formula) -> Number {
  steps =
    (F64(number) * F64(formula.times) + F64(formula.plus)) / (F64(formula.over) * F64(formula.step))
  (low, high) = (steps.floor(), steps.ceil())
  (inward, outward) = if steps < 0.0 { (high, low) } else { (low, high) }
  chosen = match formula.rounding else :floor {
    :floor => low
    :ceiling => high
    :down => inward
    :up => outward
    _ if steps - low < 0.5 => low
    _ if steps - low > 0.5 => high
    :half_down => inward
    :half_up => outward
    :half_even => if (low / 2.0).floor() == low / 2.0 { low } else { high }
  }

  formula.step * (chosen.to_int() else panic("it's small"))
}

// Whether a formula takes a number to a new step, so that rounding leaves it in place.
pub fn is_exact(number: Number, formula: Formula) -> Bool {
  by_formula(number, Formula { ..formula, rounding: :floor })
    == by_formula(number, Formula { ..formula, rounding: :ceiling })
}

pub fn World.has_mark(self) -> Bool {
  @changes.any(change => change is :rescale(_, _, formula) and formula.was_cut_down)
}

// Works a formula backwards, and cuts the answer down to the old step.
fn recorded_for(new: Number, formula: Formula, old_step: Number) -> Number {
  steps = (F64(new) * F64(formula.over) - F64(formula.plus)) / (F64(formula.times) * F64(old_step))
  old_step * (steps.floor().to_int() else panic("it's small"))
}

// Whether a change has the mark, and these old values would have been recorded for these new ones.
fn World.records(self, change: Change, before: [Fact], after: [Fact]) -> Bool {
  change is :rescale(field, to, formula)
    and formula.was_cut_down
    and @replaced_by(change) is [Field { kind: :numbers(_, _, step), .. }]
    and recorded_for(number_in(after, to), formula, step) == number_in(before, field)
}

// Names an input, whatever the order of its facts.
pub fn key_of(input: [Fact]) -> Text { input.map(fact => "{fact}").sorted().join(", ") }

// Returns the old outcomes behind each new input that some old input converts to. With the mark,
// those of the old inputs that would have been recorded for it count too.
pub fn World.outcomes_by_key(self) -> Map<Text, Set<Text>> {
  var outcomes = Map<Text, Set<Text>>()
  for input in all_inputs(@fields) {
    for image in @images(input) {
      outcomes.get_or_insert(key_of(image), Set())
        .extend(@as_recorded(input, image).map(each => @outcome(each)))
    }
  }

  outcomes
}

// Returns an old input, and each that differs only by having numbers that would have been recorded
// for a new one.
fn World.as_recorded(self, input: [Fact], new: [Fact]) -> List<Input> {
  combinations(@fields.map(field => {
    changes = @changes.filter(change => @replaced_by(change) == [field])
    all_inputs([field])
      .filter(each => input.has(each[0]) or changes.any(change => @records(change, each, new)))
  }))
}

// Returns the old inputs that each new input stands for, whether or not any converts to it.
pub fn World.sources_by_key(self) -> Map<Text, List<Input>> {
  var whole: List<Origin> = [Origin { new: [], sources: [[]] }]
  for change in @all_changes() {
    parts = @origins_under(change)
    whole = whole.flat_map(start => parts.map(part => Origin {
      new: start.new + part.new,
      sources: combinations([start.sources, part.sources]),
    }))
  }

  Map.of(whole, origin => (key_of(origin.new), origin.sources))
}

// Values for some new fields, and the values of the old fields that they stand for.
type Origin { new: Input, sources: List<Input> }

// These are the rules in NOTES.md on the new values that no old one becomes.
fn World.origins_under(self, change: Change) -> List<Origin> {
  olds = all_inputs(@replaced_by(change))
  @new_values_under(change, olds).map(new => {
    behind = olds.filter(each => images_under(change, each).has(new) or @records(change, each, new))
    sources = if not behind.is_empty() {
      behind
    } else if change is :rescale(field, to, formula) {
      @neighbors(field, formula, number_in(new, to), olds.map(each => number_in(each, field)))
    } else {
      olds
    }

    Origin { new, sources }
  })
}

fn World.new_values_under(self, change: Change, olds: [Input]) -> List<Input> {
  images = olds.flat_map(each => images_under(change, each))
  match change {
    :recode(_, to, _) => all_inputs(to)
    :band(_, to, bands) =>
      Set.of(bands.map(band => band.0)).keys().map(name => alone(:category(to, name)))
    :rescale(_, to, formula) => {
      numbers = images.map(image => number_in(image, to)).sorted()
      (low, high) = (numbers[0], numbers[numbers.size - 1])

      // None of the tests' formulas takes one old step to as many as 20 new ones.
      margin = formula.step * 20
      all_inputs([Field.numbers(to, low - margin, high + margin, formula.step)]).filter(
        new => low <= number_in(new, to) <= high or olds.any(each => @records(change, each, new))
      )
    }
    else => Set.of(images).keys()
  }
}

// Returns the old values that a rescaled one could be taken for, if it lies between two of them.
fn World.neighbors(self, field: Str, formula: Formula, new: Number, olds: [Number]) -> List<Input> {
  for at in 1..olds.size {
    (low, high) = (olds[at - 1], olds[at])
    if (by_formula(low, formula) < new) == (by_formula(high, formula) < new) { continue }

    // A condition as it's written puts the values in between with one neighbor or the other.
    conditions = @rules.flat_map(rule => rule.when)
    starts = conditions.filter_map(each => line_before(each, field))
    ends = conditions.filter_map(each => line_after(each, field))
    is_off_step = (starts + ends).any(limit => low < limit < high)
    sides = match (starts.has(high) or is_off_step, ends.has(low) or is_off_step) {
      (true, false) => [low][..]
      (false, true) => [high][..]
      else => [low, high][..]
    }

    return sides.map(number => alone(:number(field, number)))
  }

  panic("a rescaled field's range is the old range, converted")
}

// Returns the values that the rules' limits on a field name. One between two steps names both.
pub fn World.limits_on(self, field: Field) -> List<Number> {
  :numbers(_, _, step) = field.kind else return []
  conditions = @rules.flat_map(rule => rule.when)
  limits = conditions.filter_map(each => line_before(each, field.name))
    + conditions.filter_map(each => line_after(each, field.name))
  values = values_of(field).map(fact => number_in([fact], field.name))
  values.filter(value => limits.any(limit => (limit - value).abs() < step))
}

// The number of this field that a condition draws a line just before.
fn line_before(condition: Condition, name: Str) -> Number? {
  match condition {
    :equals(field, limit) | :below(field, limit) | :at_least(field, limit) if field == name => limit
    :between(field, low, _) if field == name => low
    else => none
  }
}

// The number of this field that a condition draws a line just after.
fn line_after(condition: Condition, name: Str) -> Number? {
  match condition {
    :equals(field, limit) | :above(field, limit) | :at_most(field, limit) if field == name => limit
    :between(field, _, high) if field == name => high
    else => none
  }
}
