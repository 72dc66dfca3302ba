// What the user says about how old fields become new ones, and the links that are made from that.

import ./condition { Condition, conditions_text, region_of }
import ./int_set { IntSet }
import ./number { Millionths, Number }
import ./problem { Problem }
import ./region { Region, borrow_all }
import ./scale { Scale, identity }
import ./vocabulary { Field, Vocabulary, facts_text }

pub type Change =
  | rename(field: Text, to: Text)
  // Each move is an old category and a new one. Moves to the same category merge, moves from the
  // same one split it, and a category that has no move stays as it is.
  | regroup(field: Text, to: Text, moves: List<(Text, Text)>)
  | rescale(field: Text, to: Text, formula: Formula)
  // Each band is a name and its lowest value, in rising order. It runs up to the next band.
  | band(field: Text, to: Text, bands: List<(Text, Number)>)
  // Replaces any number of fields by any number of others, by the first case that matches.
  | recode(fields: List<Text>, to: List<Field>, cases: List<Case>)
  | drop(field: Text)
  | add(field: Field)

// The new value is (old * times + plus) / over, rounded to a multiple of step. If no rounding is
// given, a formula that would need some is refused.
pub data Formula {
  times: Number = 1,
  plus: Number = 0,
  over: Number = 1,
  step: Number = 1,
  rounding: Round? = none,
}

// Old values that meet `when` become new values that meet `then`. If several do, the new fields
// tell apart what the old ones didn't.
pub data Case { when: List<Condition>, then: List<Condition> }

pub fn Case.new(take when: List<Condition>, take then: List<Condition>) -> Case {
  Case { when, then }
}

// Leads from some of the old fields, given by their positions, to the fields that replace them.
pub data Link { old_positions: List<Size>, new: Vocabulary, mapping: Mapping }

// The regions of a route are over its link's fields alone. Every old point is in some route, and
// takes the first.
pub type Mapping = scaled(Scale) | routed(List<Route>)
pub data Route { from: Region, to: Region }

internal fn Change.link(self, source: Vocabulary) -> Link fails Problem {
  match self {
    :rename(field, to) => renamed(source, source.position(field), to)
    :regroup(field, to, moves) => regrouped(source, field, to, moves)
    :rescale(field, to, formula) => rescaled(source, source.position(field), to, formula)
    :band(field, to, bands) => banded(source, field, to, bands)
    :recode(fields, to, cases) => recoded(source, fields, to, cases)
    :drop(field) => recoded(source, [field], [], [Case([], [])])
    :add(field) => recoded(source, [], [field], [Case([], [])])
  }
}

pub fn renamed(source: Vocabulary, at: Size, to: Str) -> Link fails Problem {
  new = Vocabulary([Field { name: to, kind: source.fields[at].kind }])
  Link { old_positions: [at], new, mapping: :scaled(identity) }
}

fn rescaled(source: Vocabulary, at: Size, to: Str, formula: Formula) -> Link fails Problem {
  if formula.step <= 0 { fail :bad_step(to) }
  if formula.over == 0 { fail :divides_by_zero(to) }

  // The formula's numbers are in millionths, and both sides of the fraction are products of two.
  sign = formula.over.units.sign()
  scale = Scale {
    slope: i128(source.step(at).units) * formula.times.units * sign,
    offset: i128(formula.plus.units) * Number(1).units * sign,
    divisor: i128(formula.step.units) * formula.over.units * sign,
    rounding: formula.rounding else :floor,
  }

  codes = source.space.sides[at].spans[0]
  if formula.rounding is none and not scale.is_exact(codes) { fail :needs_rounding(to) }
  first = number_at(scale.apply(codes.start), formula.step) else fail :too_large(to)
  last = number_at(scale.apply(codes.end - 1), formula.step) else fail :too_large(to)
  new = Vocabulary([Field.numbers(to, min(first, last), max(first, last), formula.step)])
  Link { old_positions: [at], new, mapping: :scaled(scale) }
}

fn number_at(code: i128, step: Number) -> Number? {
  Number.of(Millionths.units(try (try Int.of(code)).checked_mul(step.units)))
}

fn regrouped(source: Vocabulary, field: Str, to: Str, moves: [(Text, Text)]) -> Link fails Problem {
  at = source.position(field)
  categories = source.categories(at)
  var targets = List.filled(categories.size, Set<Text>())
  for (from, target) in moves { targets[source.category_code(at, from)].add(target) }

  // Categories that go to the same places share a case.
  var groups = Map<List<Text>, List<Text>>(), new_categories = Set<Text>()
  for code, category in categories {
    if targets[code].is_empty() { targets[code].add(category) }
    new_categories.add_all(targets[code])
    groups.get_or_insert(targets[code].keys(), []).push(category)
  }

  cases = groups.map((news, olds) => Case([:one_of(field, olds)], [:one_of(to, news)]))
  recoded(source, [field], [Field { name: to, kind: :categories(new_categories.keys()) }], cases)
}

fn banded(source: Vocabulary, field: Str, to: Str, bands: [(Text, Number)]) -> Link fails Problem {
  var cases = List<Case>()
  for at, (name, lowest) in bands {
    var when: List<Condition> = [:at_least(field, lowest)]
    if bands.get(at + 1) is some((_, next)) {
      if next <= lowest { fail :bands_out_of_order(to) }
      when.push(:below(field, next))
    }

    cases.push(Case(when, [:one_of(to, [name])]))
  }

  // Bands that have the same name are one category.
  names = Set.of(bands.map(band => band.0)).keys()
  recoded(source, [field], [Field { name: to, kind: :categories(names) }], cases)
}

fn recoded(source: Vocabulary, fields: [Text], to: [Field], cases: [Case]) -> Link fails Problem {
  old_positions = fields.map(field => source.position(field))
  replaced = Vocabulary(old_positions.map(at => source.fields[at]))
  new = Vocabulary(to)
  routes =
    cases.map(case => Route { from: region_of(case.when, replaced), to: region_of(case.then, new) })
  if routes.find_where(route => route.to.is_empty()) is some(at) {
    fail :impossible_case(conditions_text(cases[at].then))
  }

  if replaced.space.find_uncovered(borrow_all(routes.map(route => route.from))) is some(point) {
    fail :not_covered(facts_text(replaced.decode(point)))
  }

  Link { old_positions, new, mapping: :routed(routes) }
}

// Returns the new values that an old point may become.
pub fn Link.image(self, point: [Int]) -> Region {
  own = @old_positions.map(at => point[at])
  match @mapping {
    :scaled(scale) => Region { sides: [IntSet.only(Int(scale.apply(own[0])))] }
    :routed(routes) => {
      route = routes.first_where(route => route.from.has(own)) else panic("the routes cover it all")
      route.to
    }
  }
}
