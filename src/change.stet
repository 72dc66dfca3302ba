// What the user says about how old fields become new ones, and the links that are made from that.

part proofs/change

import ./condition { Condition, all_fit, codes_agree, conditions_text, describe, meets, region_of }
import ./int_set { IntSet, Span }
import ./number { Millionths, Number }
import ./problem { Problem }
import ./region { Region, borrow_all }
import ./scale { Scale, first_is_past, identity, keeps_order, quotient, quotients_keep_order }
import ./vocabulary { Fact, Field, Vocabulary, facts_text, gives, is_within }

pub type Change =
  | rename(field: Text, to: Text)
  // Each move is an old category and a new one. Moves to the same category merge, moves from the
  // same one split it, and a category that has no move stays as it is.
  | regroup(field: Text, to: Text, moves: List<(Text, Text)>)
  | rescale(field: Text, to: Text, formula: Formula)
  // Each band is a name and its lowest value, in rising order. It runs up to the next band.
  | band(field: Text, to: Text, bands: List<(Text, Number)>)
  // Replaces any number of fields by any number of others, by the first case that matches.
  | recode(fields: List<Text>, to: List<Field>, cases: List<Case>)
  | drop(field: Text)
  | add(field: Field)

// The new value is (old * times + plus) / over, rounded to a multiple of step. If no rounding is
// given, a formula that would need some is refused.
pub data Formula {
  times: Number = 1,
  plus: Number = 0,
  over: Number = 1,
  step: Number = 1,
  rounding: Round? = none,

  // Says that the old numbers were cut down to their step, so that an age of 17 stands for anything
  // short of 18. It doesn't change what an old number converts to.
  was_cut_down: Bool = false,
}

// Old values that meet `when` become new values that meet `then`. If several do, the new fields
// tell apart what the old ones didn't.
pub data Case { when: List<Condition>, then: List<Condition> }

pub fn Case.new(take when: List<Condition>, take then: List<Condition>) -> Case {
  Case { when, then }
}

// Leads from some of the old fields, given by their positions, to the fields that replace them.
pub data Link { old_positions: List<Size>, new: Vocabulary, mapping: Mapping }

// The regions of a route are over its link's fields alone. Every old point is in some route, and
// takes the first.
pub type Mapping = scaled(Scale) | routed(List<Route>)

pub data Route {
  from: Region,
  to: Region,
  then: List<Condition>,  // `to`, as the user wrote it.
}

internal fn Change.link(self, source: Vocabulary) -> Link fails Problem {
  claim if succeeds {
    every at, field in source.fields { result.old_positions.has(at) == @replaces(field.name) }
  }

  claim if succeeds { result.is_sound(source) and result.follows(self, source) }
  claim if succeeds { @has_valid_cases(source.fields) }

  match self {
    :rename(field, to) => renamed(source, source.position(field), to)
    :regroup(field, to, moves) => regrouped(source, field, to, moves)
    :rescale(field, to, formula) => rescaled(source, source.position(field), to, formula)
    :band(field, to, bands) => banded(source, field, to, bands)
    :recode(fields, to, cases) => recoded(source, fields, to, cases)
    :drop(field) => recoded(source, [field], [], [Case([], [])])
    :add(field) => recoded(source, [], [field], [Case([], [])])
  }
}

pub fn renamed(source: Vocabulary, at: Size, to: Str) -> Link fails Problem {
  require at < source.fields.size
  claim succeeds and result.is_sound(source) and result.old_positions == [at]
  claim succeeds and result.follows(:rename(source.fields[at].name, to), source)

  new = Vocabulary([Field { name: to, kind: source.fields[at].kind }])
  Link { old_positions: [at], new, mapping: :scaled(identity) }
}

fn rescaled(source: Vocabulary, at: Size, to: Str, formula: Formula) -> Link fails Problem {
  require at < source.fields.size
  claim if succeeds { result.is_sound(source) and result.old_positions == [at] }
  claim if succeeds {
    result.follows(:rescale(source.fields[at].name, to, formula), source)
  }

  if formula.step <= 0 { fail :bad_step(to) }
  if formula.over == 0 { fail :divides_by_zero(to) }
  if formula.was_cut_down and formula.times == 0 { fail :multiplies_by_zero(to) }

  // The formula's numbers are in millionths, and both sides of the fraction are products of two.
  sign = formula.over.units.sign()
  scale = Scale {
    slope: i128(source.step(at).units) * formula.times.units * sign,
    offset: i128(formula.plus.units) * Number(1).units * sign,
    divisor: i128(formula.step.units) * formula.over.units * sign,
    rounding: formula.rounding else :floor,
    was_cut_down: formula.was_cut_down,
  }

  codes = source.space.sides[at].spans[0]
  if formula.rounding is none and not scale.is_exact(codes) { fail :needs_rounding(to) }
  first = number_at(scale.apply(codes.start), formula.step) else fail :too_large(to)
  last = number_at(scale.reach(codes.end - 1), formula.step) else fail :too_large(to)
  new = Vocabulary([Field.numbers(to, min(first, last), max(first, last), formula.step)])
  link = Link { old_positions: [at], new, mapping: :scaled(scale) }
  proof scale_stays_in_range(scale, codes, link.new.fields[0])
  proof scale_follows(link, source, formula)
  link
}

fn number_at(code: i128, step: Number) -> Number? {
  claim if result is some(number) { number.units == code * step.units }

  Number.of(Millionths.units(try (try Int.of(code)).checked_mul(step.units)))
}

fn regrouped(source: Vocabulary, field: Str, to: Str, moves: [(Text, Text)]) -> Link fails Problem {
  claim if succeeds {
    result.is_sound(source)
      and result.follows(:regroup(field, to, moves), source)
      and result.replaces_only(field, source)
  }

  at = source.position(field)
  categories = source.categories(at)
  var targets = List.filled(categories.size, Set<Text>())
  for done, (from, target) in moves {
    invariant targets.size == categories.size and every code, category in categories {
      every name: Text {
        targets[code].has(name) == is_listed(moves[..done], category, name)
      }
    }

    targets[source.category_code(at, from)].add(target)
  }

  // Categories that go to the same places share a case.
  var groups = Map<List<Text>, List<Text>>(), new_categories = Set<Text>()
  for code, category in categories {
    invariant targets.size == categories.size and every later in code..categories.size {
      every name: Text {
        targets[later].has(name) == is_listed(moves, categories[later], name)
      }
    }

    invariant every news, olds in groups { go_to(moves, olds, news) }
    invariant every done in 0..code {
      any _, olds in groups { olds.has(categories[done]) }
    }

    prove every move in moves { move.0 != category or targets[code].has(move.1) }
    if targets[code].is_empty() { targets[code].add(category) }
    new_categories.add_all(targets[code])
    groups.get_or_insert(targets[code].keys(), []).push(category)
  }

  cases = groups.map((news, olds) => Case([:one_of(field, olds)], [:one_of(to, news)]))
  link =
    recoded(source, [field], [Field { name: to, kind: :categories(new_categories.keys()) }], cases)
  proof moves_follow(link, source, at, to, moves, cases)
  link
}

fn banded(source: Vocabulary, field: Str, to: Str, bands: [(Text, Number)]) -> Link fails Problem {
  claim if succeeds {
    result.is_sound(source)
      and result.follows(:band(field, to, bands), source)
      and result.replaces_only(field, source)
  }

  var cases = List<Case>()
  for at, (name, lowest) in bands {
    var when: List<Condition> = [:at_least(field, lowest)]
    if bands.get(at + 1) is some((_, next)) {
      if next <= lowest { fail :bands_out_of_order(to) }
      when.push(:below(field, next))
    }

    cases.push(Case(when, [:one_of(to, [name])]))
  }

  // Bands that have the same name are one category.
  names = Set.of(bands.map(band => band.0)).keys()
  link = recoded(source, [field], [Field { name: to, kind: :categories(names) }], cases)
  proof bands_follow(link, source, field, to, bands, cases)
  link
}

fn recoded(source: Vocabulary, fields: [Text], to: [Field], cases: [Case]) -> Link fails Problem {
  claim if succeeds {
    result.is_sound(source) and result.follows_cases(cases, source)
  }

  claim if succeeds { cases_fit(cases, source.fields, to) }

  claim if succeeds {
    result.new.fields == to
      and result.old_positions.size == fields.size
      and every own, at in result.old_positions {
        at < source.fields.size and source.fields[at].name == fields[own]
      }
  }

  old_positions = fields.map(field => source.position(field))
  replaced = Vocabulary(old_positions.map(at => source.fields[at]))
  new = Vocabulary(to)
  routes = cases.map(case => Route {
    from: region_of(case.when, replaced),
    to: region_of(case.then, new),
    then: case.then,
  })

  if routes.find_where(route => route.to.is_empty()) is some(at) {
    fail :impossible_case(conditions_text(cases[at].then))
  }

  if replaced.space.find_uncovered(borrow_all(routes.map(route => route.from))) is some(point) {
    fail :not_covered(facts_text(replaced.decode(point)))
  }

  link = Link { old_positions, new, mapping: :routed(routes) }
  proof routes_follow(link, source, replaced, cases)
  link
}

// Returns the new values that an old point may become.
pub fn Link.image(self, point: [Int]) -> Region {
  require @mapping is not :scaled(_) or @old_positions.size == 1
  claim every part: List<Int> { result.has(part) == @leads(point, part) }
  claim every source: Vocabulary {
    if @is_sound(source) and source.space.has(point) { is_within(result, @new.fields) }
  }

  own = @old_positions.map(at => point[at])
  match @mapping {
    :scaled(scale) => Region { sides: [IntSet.only(Int(scale.apply(own[0])))] }
    :routed(routes) => {
      route = routes.first_where(route => route.from.has(own)) else panic("the routes cover it all")
      route.to
    }
  }
}

// What a change means to the caller. These definitions say nothing of codes.

// Whether a new input is one that this change may make of an old one.
pub spec fn Change.leads(self, before: [Fact], after: [Fact]) -> Bool {
  match self {
    :rename(field, to) => has_same_value(before, field, after, to)
    :regroup(field, to, moves) => category_in(before, field) is some(from)
      and category_in(after, to) is some(target)
      and is_move(moves, from, target)
    :rescale(field, to, formula) => number_in(before, field) is some(number)
      and number_in(after, to) is some(new)
      and formula.leads(number, new)
    :band(field, to, bands) => number_in(before, field) is some(number)
      and bands.last_where(band => band.1 <= number) is some((name, _))
      and category_in(after, to) == name
    :recode(_, _, cases) => follows_first_case(cases, before, after)
    :drop(_) | :add(_) => true
  }
}

pub spec fn Change.replaces(self, name: Text) -> Bool {
  match self {
    :rename(field, _) | :drop(field) => field == name
    :regroup(field, _, _) => field == name
    :rescale(field, _, _) => field == name
    :band(field, _, _) => field == name
    :recode(fields, _, _) => fields.has(name)
    :add(_) => false
  }
}

// Whether the conditions in a recode's cases fit the old fields and the new ones.
pub spec fn Change.has_valid_cases(self, fields: [Field]) -> Bool {
  if self is :recode(_, to, cases) { cases_fit(cases, fields, to) } else { true }
}

spec fn cases_fit(cases: [Case], old_fields: [Field], new_fields: [Field]) -> Bool {
  every case in cases {
    all_fit(case.when, old_fields) and all_fit(case.then, new_fields)
  }
}

// Whether a new input is one that the changes may make of an old one.
pub spec fn becomes(fields: [Field], changes: [Change], before: [Fact], after: [Fact]) -> Bool {
  (every change in changes { change.leads(before, after) })
    and keeps_others(fields, changes, before, after)
}

// The same, where a number that was cut down also stands for each new one that it would have been
// recorded for.
pub spec fn represents(fields: [Field], changes: [Change], before: [Fact], after: [Fact]) -> Bool {
  (every change in changes {
    change.leads(before, after) or change.records(fields, before, after)
  }) and keeps_others(fields, changes, before, after)
}

spec fn keeps_others(fields: [Field], changes: [Change], before: [Fact], after: [Fact]) -> Bool {
  every field in fields {
    (any change in changes { change.replaces(field.name) })
      or has_same_value(before, field.name, after, field.name)
  }
}

// Whether this is a marked rescaling, and the old number would have been recorded for the new one.
pub spec fn Change.records(self, fields: [Field], before: [Fact], after: [Fact]) -> Bool {
  self is :rescale(name, to, formula)
    and number_in(before, name) is some(number)
    and number_in(after, to) is some(new)
    and any field in fields {
      field.name == name
        and field.kind is :numbers(_, _, step)
        and formula.records(number, step, new)
    }
}

spec fn fact_in(input: [Fact], field: Str) -> Fact? {
  input.first_where(fact => fact.field() == field)
}

pub spec fn number_in(input: [Fact], field: Str) -> Number? {
  if fact_in(input, field) is some(:number(_, number)) { number } else { none }
}

spec fn category_in(input: [Fact], field: Str) -> Text? {
  if fact_in(input, field) is some(:category(_, category)) { category } else { none }
}

pub spec fn has_same_value(before: [Fact], field: Str, after: [Fact], to: Str) -> Bool {
  number_in(before, field) == number_in(after, to)
    and category_in(before, field) == category_in(after, to)
}

spec fn is_move(moves: [(Text, Text)], from: Text, to: Text) -> Bool {
  is_listed(moves, from, to) or (from == to and every move in moves { move.0 != from })
}

spec fn is_listed(moves: [(Text, Text)], from: Text, to: Text) -> Bool {
  any move in moves { move.0 == from and move.1 == to }
}

// Whether the new number is (number * times + plus) / over, rounded to a multiple of step. With no
// rounding, it has to be exact.
pub spec fn Formula.leads(self, number: Number, new: Number) -> Bool {
  dividend = (number.units * @times.units + @plus.units * 1_000_000) * @over.units.sign()
  divisor = @over.units.abs() * @step.units
  divisor > 0
    and new.units == quotient(dividend, divisor, @rounding else :floor) * @step.units
    and (@rounding is not none or dividend % divisor == 0)
}

// Whether the formula has the mark, and (new * over - plus) / times is at least the old number, and
// short of the next step.
spec fn Formula.records(self, number: Number, old_step: Number, new: Number) -> Bool {
  dividend = (new.units * @over.units - @plus.units * 1_000_000) * @times.units.sign()
  divisor = @times.units.abs()
  @was_cut_down and number.units * divisor <= dividend < (number.units + old_step.units) * divisor
}

spec fn follows_first_case(cases: [Case], before: [Fact], after: [Fact]) -> Bool {
  cases.first_where(case => meets(before, case.when)) is some(case) and meets(after, case.then)
}

// The same, in terms of codes.

// Whether an old point may become these values of the link's new fields.
pub spec fn Link.leads(self, point: [Int], part: [Int]) -> Bool {
  match @mapping {
    :scaled(scale) => @old_positions[..] is [at]
      and point.get(at) is some(code)
      and part is [new]
      and new == scale.value_of(code)
    :routed(routes) => routes.first_where(route => route.from.has_at(@old_positions, point))
        is some(route)
      and route.to.has(part)
  }
}

// The same, or else whether it would have been recorded for them.
pub spec fn Link.represents(self, point: [Int], part: [Int]) -> Bool {
  @leads(point, part)
    or (@mapping is :scaled(scale)
      and @old_positions[..] is [at]
      and point.get(at) is some(code)
      and part is [new]
      and scale.records(code, new))
}

// These two are for the part of a new point that starts at a position.
pub spec fn Link.leads_at(self, point: [Int], to: [Int], start: Int) -> Bool {
  end = start + @new.fields.size
  0 <= start and end <= to.size and @leads(point, to[start..end])
}

pub spec fn Link.represents_at(self, point: [Int], to: [Int], start: Int) -> Bool {
  end = start + @new.fields.size
  0 <= start and end <= to.size and @represents(point, to[start..end])
}

// Whether a link and a change agree on every input.
pub spec fn Link.follows(self, change: Change, source: Vocabulary) -> Bool {
  opaque
  every trial: Trial {
    if trial.is_for(source.fields, @new.fields) {
      @leads(trial.point, trial.part) == change.leads(trial.before, trial.after)
        and (@represents(trial.point, trial.part)
          or not change.records(source.fields, trial.before, trial.after))
    }
  }
}

spec fn Link.follows_cases(self, cases: [Case], source: Vocabulary) -> Bool {
  every trial: Trial {
    if trial.is_for(source.fields, @new.fields) {
      @leads(trial.point, trial.part) == follows_first_case(cases, trial.before, trial.after)
    }
  }
}

// An old input and its point, and a new input and its codes for the fields of one link.
pub data Trial { before: List<Fact>, point: List<Int>, after: List<Fact>, part: List<Int> }

pub spec fn Trial.is_for(self, old_fields: [Field], new_fields: [Field]) -> Bool {
  gives(@before, old_fields, @point) and gives(@after, new_fields, @part)
}

spec fn Link.replaces_only(self, field: Str, source: Vocabulary) -> Bool {
  @old_positions[..] is [at] and at < source.fields.size and source.fields[at].name == field
}

// Whether a link stays within its old fields and its new ones.
pub spec fn Link.is_sound(self, source: Vocabulary) -> Bool {
  (every at in @old_positions { at < source.fields.size }) and match @mapping {
    :scaled(scale) => @old_positions.size == 1 and @new.fields.size == 1 and every code: Int {
      if source.fields[@old_positions[0]].has_code(code) {
        @new.fields[0].has_code(scale.value_of(code))
      }
    }
    :routed(routes) => every route in routes {
      is_within(route.to, @new.fields)
        and route.from.sides.size == @old_positions.size
        and every own, at in @old_positions {
          every code: Int {
            if route.from.sides[own].has(code) { source.fields[at].has_code(code) }
          }
        }
    }
  }
}
