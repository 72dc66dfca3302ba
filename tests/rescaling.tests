// One change of unit keeps every value on its side of each line, even at the extremes.

import carryover { Condition, Field, Formula, Migration, Number, Rule, Ruling, Table }
import ./helpers/model { meets }

const largest: Number = 9_000_000_000_000

fn comparisons(field: Str, limit: Number) -> List<Condition> {
  [
    :equals(field, limit),
    :below(field, limit),
    :at_most(field, limit),
    :at_least(field, limit),
    :above(field, limit),
  ]
}

fn migrate(field: Field, condition: Condition, formula: Formula) -> Migration {
  Migration(Table([field], [Rule([condition], "yes")], "no"), [:rescale("x", "y", formula)])
}

test "in a finer unit every value is on its side of the threshold, even one that's new" {
  (limit, kind, sign) = (Number(each(-3..=3)), each(0..5), each(1, -1))
  condition = comparisons("x", limit)[kind]
  migration =
    migrate(Field.numbers("x", -3, 3), condition, Formula { times: Number(10 * sign), plus: 7 })
  for tenths in -30..=30 {
    expected = if meets([:number("x", Number(0.1) * tenths)], [condition]) { "yes" } else { "no" }
    expect migration.decide([:number("y", Number(tenths * sign + 7))]) == :decided(expected)
  }
}

test "pounds become kilograms, and only the reading at the threshold is in doubt" {
  to_kg = Formula { times: 45.359237, over: 100, step: 0.1, rounding: :half_even }
  migration = migrate(Field.numbers("x", 0, 150, step: 0.1), :at_most("x", 50), to_kg)
  expect "{migration}" == """
    1. y <= 22.6 -> yes
    2. y = 22.7 -> ambiguous: yes or no
    3. otherwise -> no

    row 2: y = 22.7
      could be yes or no
      these old inputs both become y = 22.7:
        x = 50 -> yes (rule 1)
        x = 50.1 -> no (otherwise)
    """
}

// Drawing plain numbers would seldom put several extremes together.
type Extreme = any_number(Number) | lowest | highest | tiny | one

fn Extreme.value(self) -> Number {
  match self {
    :any_number(number) => number
    :lowest => -largest
    :highest => largest
    :tiny => 0.000001
    :one => 1
  }
}

test "no formula overflows or moves a value across a threshold, over the widest range" (
  parts: [Extreme; 5],
  rounding: Round,
) {
  [times, plus, over, step, limit] = parts.map(part => part.value()) else panic("there are five")
  formula = Formula { times, plus, over, step, rounding }
  widest = Field.numbers("x", -largest, largest, step: 0.000001)
  migration = migrate(widest, :below("x", limit), formula) catch e {
    expect e is :too_large(_)
      or (e is :bad_step(_) and step <= 0)
      or (e is :divides_by_zero(_) and over == 0)
    return
  }

  for x in [-largest, Number.of(limit - 0.000001) else limit, limit, largest] {
    outcome = if x < limit { "yes" } else { "no" }
    match migration.decide(migration.convert([:number("x", x)])) {
      :decided(decided) => expect decided == outcome
      :ambiguous(_) => {
        (below, at) = (
          migration.convert([:number("x", limit - 0.000001)]),
          migration.convert([:number("x", limit)]),
        )
        expect below == at and migration.convert([:number("x", x)]) == at
      }
    }
  }
}

test "no marked formula overflows or changes an outcome, even where one step is huge" (
  parts: [Extreme; 5],
  rounding: Round,
) {
  [times, plus, over, step, unit] = parts.map(part => part.value()) else panic("there are five")
  if unit == 0 { return }
  field = Field.numbers("x", -unit.abs(), unit.abs(), step: unit.abs())
  formula = Formula { times, plus, over, step, rounding, was_cut_down: true }
  migration = migrate(field, :at_most("x", 0), formula) catch e {
    expect e is :too_large(_)
      or (e is :bad_step(_) and step <= 0)
      or (e is :divides_by_zero(_) and over == 0)
      or (e is :multiplies_by_zero(_) and times == 0)
    return
  }

  short = migration.shorten([Ruling.assign("review")]).table
  for (x, outcome) in [(-unit.abs(), "yes"), (0, "yes"), (unit.abs(), "no")] {
    new = migration.convert([:number("x", x)])
    expect short.decide(new)
      == if migration.decide(new) is :ambiguous(_) { "review" } else { outcome }
  }
}

test "a formula is refused if either end of the range gets too large" {
  field = each(Field.numbers("x", 0, 2), Field.numbers("x", -2, 0))
  expect migrate(field, :below("x", 1), Formula { times: largest }) fails :too_large("y")
}
