// Rounds a number without the mark, and then takes the result to a finer unit.

import carryover { Change, Field, Formula, Migration, Number, Rule, Ruling, Table, Verdict }
import random { Rng }
import ./helpers/migrations { migrate }
import ./helpers/model { World, all_inputs, by_formula, fallback, is_exact, number_in }
import ./helpers/worlds { random_conditions, random_formula }

const grams = Field.numbers("g", 0, 10_000)
const to_kg = Change.rescale("g", "kg", Formula { over: 1000, rounding: :floor })
const to_grams = Change.rescale("kg", "g", Formula { times: 1000 })

fn verdict_at(migration: Migration, g: Number) -> Verdict { migration.decide([:number("g", g)]) }

test "pounds that are rounded to kilograms leave the grams around their line in doubt" {
  table = Table([Field.numbers("lb", 0, 150)], [Rule([:above("lb", 50)], "freight")], "parcel")
  formula = Formula { times: 45.359237, over: 100, rounding: :floor }
  first = Migration(table, [:rescale("lb", "kg", formula)])
  expect first.ambiguities.is_empty()
  expect first.decide([:number("kg", 22)]) == :decided("parcel")
  expect first.decide([:number("kg", 23)]) == :decided("freight")

  later = Migration(each(first.resolve([]), first.shorten([]).table), [to_grams])
  expect verdict_at(later, 22_000) == :decided("parcel")
  expect verdict_at(later, 23_000) == :decided("freight")
  expect verdict_at(later, each(22_001, 22_100, 22_999)) == :ambiguous(["freight", "parcel"])
  expect later.ambiguities.map(report => report.cause) == [:no_precedent]
}

// Takes a table to whole kilograms, and the resolved table back to grams.
fn there_and_back(rules: [Rule]) -> Migration {
  Migration(Migration(Table([grams], rules, "light"), [to_kg]).resolve([]), [to_grams])
}

test "a limit that's rounded down leaves the values up to the next step in doubt" {
  later = there_and_back([Rule([:above("g", 4999)], "heavy")])
  expect verdict_at(later, 4000) == :decided("light")
  expect verdict_at(later, 5000) == :decided("heavy")
  for g in 4001..=4999 {
    expect verdict_at(later, Number(g)) == :ambiguous(["heavy", "light"])
  }
}

test "a limit that rounding leaves in place keeps its wording" {
  later = there_and_back([Rule([:at_least("g", 5000)], "heavy")])
  expect later.ambiguities.is_empty()
  expect verdict_at(later, 4999) == :decided("light")
  expect verdict_at(later, 5000) == :decided("heavy")
}

// Takes the resolved table and the short one to whole kilograms, preferring L, and back to grams.
fn from_either_table(rules: [Rule]) -> List<Migration> {
  first = Migration(Table([grams], rules, "S"), [])
  [first.resolve([]), first.shorten([]).table].map(
    table => Migration(Migration(table, [to_kg]).resolve([Ruling.prefer(["L"])]), [to_grams])
  )
}

test "a needless limit doesn't part the short table from the resolved one two stages later" {
  lasts = from_either_table([Rule([:above("g", 5500)], "L"), Rule([:above("g", 4999)], "S")])
  for g in 0..=10_000 {
    expect verdict_at(lasts[0], Number(g)) == verdict_at(lasts[1], Number(g))
  }

  expect verdict_at(lasts[0], 4000) == :decided("S")
  expect verdict_at(lasts[0], 4500) == :ambiguous(["L", "S"])
  expect verdict_at(lasts[0], 5000) == :decided("L")
}

test "a needless limit that's moved puts nothing in doubt" {
  rules = [Rule([:at_least("g", 5000)], "L"), Rule([:above("g", 4500)], "S")]
  expect Migration(Table([grams], rules, "S"), [to_kg]).ambiguities.is_empty()
  for last in from_either_table(rules) {
    expect last.ambiguities.is_empty()
    expect verdict_at(last, each(4500, 4999)) == :decided("S")
    expect verdict_at(last, 5000) == :decided("L")
  }
}

test "a line that's blurred into its own limit still names that limit" {
  rule = each(Rule([:above("g", 5000)], "heavy"), Rule([:at_most("g", 5000)], "light"))
  table = Table([grams], [rule], if rule.outcome == "heavy" { "light" } else { "heavy" })
  resolved = Migration(table, [to_kg]).resolve([Ruling.prefer([each("heavy", "light")])])
  later = Migration(resolved, [to_grams])
  expect verdict_at(later, 4999) == :decided("light")
  expect verdict_at(later, 5001) == :decided("heavy")
}

// Rounding leaves the line for the EU in place, and blurs the one for the UK into a value beside
// it.
fn verdict_beside_line(uk_limit: Number, preferred: Str, sign: Number, zone: Str) -> Verdict {
  rules = [
    Rule([:one_of("zone", ["eu"]), :at_least("g", 5000)], "heavy"),
    Rule([:one_of("zone", ["uk"]), :above("g", uk_limit)], "heavy"),
  ]

  table = Table([Field.categories("zone", ["eu", "uk"]), grams], rules, "light")
  rounded = Change.rescale("g", "kg", Formula { times: sign, over: 1000, rounding: :down })
  resolved = Migration(table, [rounded]).resolve([Ruling.prefer([preferred])])
  later = Migration(resolved, [:rescale("kg", "g", Formula { times: sign * 1000 })])
  later.decide([:category("zone", zone), :number("g", 4700)])
}

test "a blurred line only puts one that's left in place in doubt if the policy moves it there" {
  sign = Number(each(1, -1))
  (limit, toward, away) = each((4500, "light", "heavy"), (5500, "heavy", "light"))
  expect verdict_beside_line(Number(limit), toward, sign, "uk") == :ambiguous(["heavy", "light"])
  expect verdict_beside_line(Number(limit), away, sign, "eu") == :decided("light")
}

test "a limit between two old steps counts as a limit on each" {
  table = Table([Field.numbers("x", 0, 24)], [Rule([:below("x", 7.5)], "low")], "high")
  first = Migration(table, [:rescale("x", "y", Formula { times: 1.5, rounding: :half_even })])
  expect first.decide([:number("y", 10)]) == :decided("low")
  expect first.decide([:number("y", 11)]) == :ambiguous(["low", "high"])
  expect first.decide([:number("y", 12)]) == :decided("high")

  // Rounding leaves the limit on 8 in place, so the line just before 12 isn't in doubt.
  resolved = first.resolve([Ruling.prefer(["low"])])
  later = Migration(resolved, [:rescale("y", "z", Formula { times: 2 })])
  expect later.decide([:number("z", each(22, 23))]) == :decided("low")
  expect later.decide([:number("z", 24)]) == :decided("high")
}

test "a ruling that draws its own line can part the short table from the resolved one" {
  fields = [Field.categories("card", ["staff", "none"]), Field.numbers("kg", 0, 10)]
  rules = [Rule([:one_of("card", ["staff"])], "A"), Rule([:at_most("kg", 5)], "B")]
  first = Migration(Table(fields, rules, "B"), [])
  policy = [Ruling.prefer(["A"], when: [:below("kg", 6)]), Ruling.prefer(["B"])]
  lasts = [first.resolve([]), first.shorten([]).table].map(
    table => Migration(Migration(table, [:drop("card")]).resolve(policy), [to_grams])
  )

  expect lasts.map(last => verdict_at(last, 5000)) == [:decided("A"), :decided("A")]
  expect lasts.map(last => verdict_at(last, 5500)) == [:ambiguous(["A", "B"]), :decided("A")]
  expect lasts.map(last => verdict_at(last, 6000)) == [:decided("B"), :decided("B")]
}

test "a finer unit only decides beside a line that's exactly where a limit was" (seed: u64) {
  var rng = random.new(seed)
  for _ in 0..10 { check_lines(edit rng) }
}

// Rescales a random table, and looks halfway between each two new steps that get different
// outcomes.
fn check_lines(edit rng: Rng) {
  fields = [Field.numbers("x", -6, 6), Field.categories("kind", ["a", "b"])]
  rules = List.filled_by(
    1 + rng.below(4),
    _ => Rule(random_conditions(edit rng, fields), ["p", "q", fallback][rng.below(3)]),
  )
  formula = Formula { ..random_formula(edit rng), was_cut_down: false }
  world = World { fields: copy fields, rules, changes: [:rescale("x", "y", formula)] }
  first = migrate(world)
  var ranking = world.rules.map(rule => rule.outcome) + [Text(fallback)]
  rng.shuffle(edit ranking)
  resolved = first.resolve([Ruling { when: [], choice: :prefer(ranking) }])
  later = Migration(resolved, [:rescale("y", "z", Formula { times: 2, step: formula.step })])

  limits = world.limits_on(fields[0])
  kept = limits.filter(limit => is_exact(limit, formula)).map(limit => by_formula(limit, formula))
  moved =
    limits.filter(limit => not is_exact(limit, formula)).map(limit => by_formula(limit, formula))
  inputs = all_inputs(resolved.fields())
  for input in inputs {
    (low, kind) = (number_in(input, "y"), input[1])
    high = low + formula.step
    next = inputs.first_where(each => each == [:number("y", high), kind]) else continue
    (below, above) = (resolved.decide(input), resolved.decide(next))
    if below == above { continue }
    match later.decide([:number("z", low + high), kind]) {
      :decided(outcome) => expect kept.has(if outcome == below { high } else { low })
      :ambiguous(_) =>
        expect moved.has(low) or moved.has(high) or (kept.has(low) and kept.has(high))
    }
  }
}
