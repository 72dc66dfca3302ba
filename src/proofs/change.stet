// Why the link that is made from each kind of change means what the change says.

part of change

proof fn scale_stays_in_range(scale: Scale, codes: Span, field: Field) {
  spec (first, last) = (scale.value_of(codes.start), scale.reach_of(codes.end - 1))

  require field.kind is :numbers(low, high, step)
    and step > 0
    and low.units == min(first * step.units, last * step.units)
    and high.units == max(first * step.units, last * step.units)

  claim every code: Int {
    if codes.has(code) { field.has_code(scale.value_of(code)) }
  } by {
    keeps_order(scale)
  }
}

proof fn scale_follows(link: Link, source: Vocabulary, formula: Formula) {
  require link.old_positions.size == 1 and link.old_positions[0] < source.fields.size
  require link.new.fields[..] is [Field { kind: :numbers(_, _, step), .. }] and step == formula.step

  spec at = link.old_positions[0]

  require link.mapping is :scaled(scale)
    and source.fields[at].kind is :numbers(_, _, step)
    and is_scale_of(scale, formula, step)

  require link.mapping is :scaled(scale) and every code: Int {
    if formula.rounding is none and source.fields[at].has_code(code) { scale.is_exact_at(code) }
  }

  spec change = Change.rescale(source.fields[at].name, link.new.fields[0].name, formula)
  claim link.follows(change, source)

  :scaled(scale) = link.mapping else return
  :numbers(_, _, step) = source.fields[at].kind else return
  prove every trial: Trial {
    if trial.is_for(source.fields, link.new.fields) {
      link.leads(trial.point, trial.part) == change.leads(trial.before, trial.after)
        and (link.represents(trial.point, trial.part)
          or not change.records(source.fields, trial.before, trial.after))
    }
  } by {
    reads_value(trial.before, source.fields, trial.point, at)
    reads_value(trial.after, link.new.fields, trial.part, 0)
    if number_in(trial.before, source.fields[at].name) is some(number) {
      scale_is_formula(scale, formula, step, trial.point[at], number)
      if number_in(trial.after, link.new.fields[0].name) is some(new) {
        records_agree(scale, formula, step, trial.point[at], number, trial.part[0], new)
      }
    }
  }
}

spec fn is_scale_of(scale: Scale, formula: Formula, step: Number) -> Bool {
  sign = formula.over.units.sign()
  formula.step > 0
    and formula.over != 0
    and scale.slope == step.units * formula.times.units * sign
    and scale.offset == formula.plus.units * 1_000_000 * sign
    and scale.divisor == formula.step.units * formula.over.units * sign
    and scale.rounding == (formula.rounding else :floor)
    and scale.was_cut_down == formula.was_cut_down
}

// An input has one fact for a field, with the value that its point has.
pub proof fn reads_value(input: [Fact], fields: [Field], point: [Int], at: Int) {
  require gives(input, fields, point), 0 <= at < fields.size
  claim has_one_value(input, fields[at].name)
  claim match fields[at].kind {
    :categories(all) =>
      0 <= point[at] < all.size and category_in(input, fields[at].name) == all[point[at]]
    :numbers(_, _, step) =>
      number_in(input, fields[at].name) is some(number) and number.units == point[at] * step.units
  }
}

spec fn has_one_value(input: [Fact], field: Str) -> Bool {
  fact_in(input, field) is some(first)
    and every fact in input { fact.field() != field or fact == first }
}

proof fn scale_is_formula(scale: Scale, formula: Formula, step: Number, code: Int, number: Number) {
  require is_scale_of(scale, formula, step), number.units == code * step.units

  require formula.rounding is not none or scale.is_exact_at(code)

  claim every new: Number {
    formula.leads(number, new) == (new.units == scale.value_of(code) * formula.step.units)
  }
}

proof fn records_agree(
  scale: Scale,
  formula: Formula,
  step: Number,
  code: Int,
  number: Number,
  value: Int,
  new: Number,
) {
  require is_scale_of(scale, formula, step), step > 0
  require number.units == code * step.units, new.units == value * formula.step.units
  claim if formula.records(number, step, new) { scale.records(code, value) }

  first_is_past(scale, code, value)
  first_is_past(scale, code + 1, value)
}

pub proof fn formula_keeps_order(formula: Formula, low: Number, high: Number) {
  claim every first: Number {
    every second: Number {
      if low <= high and formula.leads(low, first) and formula.leads(high, second) {
        if (formula.times > 0) == (formula.over > 0) { first <= second } else { first >= second }
      }
    }
  }

  Formula { times, plus, over, step, rounding, .. } = formula
  spec a = (low.units * times.units + plus.units * 1_000_000) * over.units.sign()
  spec b = (high.units * times.units + plus.units * 1_000_000) * over.units.sign()

  // The dividends are in one order or the other, by the factor's sign, and rounding keeps either.
  quotients_keep_order(a, b, over.units.abs() * step.units, rounding else :floor)
  quotients_keep_order(b, a, over.units.abs() * step.units, rounding else :floor)
}

spec fn go_to(moves: [(Text, Text)], olds: [Text], news: [Text]) -> Bool {
  every from in olds {
    every to: Text { news.has(to) == is_move(moves, from, to) }
  }
}

proof fn moves_follow(
  link: Link,
  source: Vocabulary,
  at: Size,
  to: Text,
  moves: [(Text, Text)],
  cases: [Case],
) {
  require at < source.fields.size, link.follows_cases(cases, source)
  require link.new.fields[..] is [Field { name, kind: :categories(_) }] and name == to

  spec field = source.fields[at].name

  require every case in cases {
    case.when[..] is [:one_of(a, olds)]
      and case.then[..] is [:one_of(b, news)]
      and a == field
      and b == to
      and go_to(moves, olds, news)
  }

  require source.fields[at].kind is :categories(all) and every category in all {
    any case in cases { case.when[..] is [:one_of(_, olds)] and olds.has(category) }
  }

  spec change = Change.regroup(field, to, moves)
  claim link.follows(change, source)

  prove every trial: Trial {
    if trial.is_for(source.fields, link.new.fields) {
      follows_first_case(cases, trial.before, trial.after)
        == change.leads(trial.before, trial.after)
    }
  } by {
    cases_are_moves(cases, field, to, moves, trial.before, trial.after)
  }
}

proof fn cases_are_moves(
  cases: [Case],
  field: Text,
  to: Text,
  moves: [(Text, Text)],
  before: [Fact],
  after: [Fact],
) {
  require has_one_value(before, field), has_one_value(after, to), category_in(after, to) is not none
  require every case in cases {
    case.when[..] is [:one_of(a, olds)]
      and case.then[..] is [:one_of(b, news)]
      and a == field
      and b == to
      and go_to(moves, olds, news)
  }

  require category_in(before, field) is some(from)
    and any case in cases { case.when[..] is [:one_of(_, olds)] and olds.has(from) }
  claim follows_first_case(cases, before, after)
    == (category_in(before, field) is some(from)
      and category_in(after, to) is some(target)
      and is_move(moves, from, target))
}

spec fn is_band(case: Case, field: Str, to: Str, bands: [(Text, Number)], at: Int) -> Bool {
  (name, lowest) = bands.get(at) else return false
  case.then[..] is [:one_of(a, [b])]
    and a == to
    and b == name
    and match (case.when[..], bands.get(at + 1)) {
      ([:at_least(c, low)], none) => c == field and low == lowest
      ([:at_least(c, low), :below(d, high)], some((_, next))) =>
        c == field and d == field and low == lowest and high == next and low < high
      else => false
    }
}

proof fn bands_follow(
  link: Link,
  source: Vocabulary,
  field: Text,
  to: Text,
  bands: [(Text, Number)],
  cases: [Case],
) {
  require link.follows_cases(cases, source),
    link.new.fields.size == 1,
    link.new.fields[0].name == to
  require link.old_positions[..] is [at]
    and at < source.fields.size
    and source.fields[at].name == field
  require cases.size == bands.size, every at, case in cases { is_band(case, field, to, bands, at) }

  spec change = Change.band(field, to, bands)
  claim link.follows(change, source)

  prove every trial: Trial {
    if trial.is_for(source.fields, link.new.fields) {
      follows_first_case(cases, trial.before, trial.after)
        == change.leads(trial.before, trial.after)
    }
  } by {
    cases_are_bands(cases, field, to, bands, trial.before, trial.after)
  }
}

proof fn cases_are_bands(
  cases: [Case],
  field: Text,
  to: Text,
  bands: [(Text, Number)],
  before: [Fact],
  after: [Fact],
) {
  require has_one_value(before, field), has_one_value(after, to)
  require cases.size == bands.size, every at, case in cases { is_band(case, field, to, bands, at) }
  claim follows_first_case(cases, before, after)
    == (number_in(before, field) is some(number)
      and bands.last_where(band => band.1 <= number) is some((name, _))
      and category_in(after, to) == name)

  prove every at in 1..bands.size { bands[at - 1].1 < bands[at].1 }
  prove every at in 0..bands.size {
    every earlier in 0..at { bands[earlier].1 < bands[at].1 }
  }

  prove every at, case in cases {
    meets(before, case.when)
      == (number_in(before, field) is some(number)
        and bands[at].1 <= number
        and (at + 1 == bands.size or number < bands[at + 1].1))
  }

  prove every at, case in cases {
    meets(after, case.then) == (category_in(after, to) == bands[at].0)
  }
}

spec fn is_route_of(route: Route, case: Case, replaced: Vocabulary, new: Vocabulary) -> Bool {
  all_fit(case.when, replaced.fields)
    and describe(case.when, replaced, route.from)
    and is_within(route.from, replaced.fields)
    and all_fit(case.then, new.fields)
    and describe(case.then, new, route.to)
    and is_within(route.to, new.fields)
}

proof fn routes_follow(link: Link, source: Vocabulary, replaced: Vocabulary, cases: [Case]) {
  require are_routes_of(link, cases, source, replaced)
  claim link.is_sound(source) and link.follows_cases(cases, source)

  prove every trial: Trial {
    if trial.is_for(source.fields, link.new.fields) {
      link.leads(trial.point, trial.part) == follows_first_case(cases, trial.before, trial.after)
    }
  } by {
    routes_are_cases(link, cases, source, replaced, trial)
  }
}

spec fn are_routes_of(link: Link, cases: [Case], source: Vocabulary, replaced: Vocabulary) -> Bool {
  link.mapping is :routed(routes)
    and routes.size == cases.size
    and (every at, route in routes { is_route_of(route, cases[at], replaced, link.new) })
    and replaced.fields.size == link.old_positions.size
    and every own, at in link.old_positions {
      at < source.fields.size and replaced.fields[own] == source.fields[at]
    }
}

proof fn routes_are_cases(
  link: Link,
  cases: [Case],
  source: Vocabulary,
  replaced: Vocabulary,
  trial: Trial,
) {
  require are_routes_of(link, cases, source, replaced)
  require trial.is_for(source.fields, link.new.fields)
  claim link.leads(trial.point, trial.part) == follows_first_case(cases, trial.before, trial.after)

  :routed(routes) = link.mapping else return
  spec own = link.old_positions.map(at => trial.point[at])
  prove gives(trial.before, replaced.fields, own) and replaced.space.has(own)
  prove link.new.space.has(trial.part)
  prove every at, route in routes {
    route.from.has_at(link.old_positions, trial.point) == meets(trial.before, cases[at].when)
  } by {
    codes_agree(cases[at].when, replaced.fields, trial.before, own)
    prove route.from.has(own) == route.from.has_at(link.old_positions, trial.point)
  }
}
