// Rescalings with the mark `was_cut_down`, which says that the old numbers were cut down to their
// step.

import carryover {
  Change, Condition, Field, Formula, Migration, Number, Rule, Ruling, Table, Trail,
}
import random { Rng }
import ./helpers/migrations { full_policy, migrate }
import ./helpers/model { all_inputs, fallback }
import ./helpers/worlds { pick, random_conditions, random_cut_down }

const age = Field.numbers("age", 0, 120)
const to_months = Change.rescale("age", "months", Formula { times: 12, was_cut_down: true })

// The outcomes of some values of a migration's only field. None of them may be ambiguous.
fn outcomes(migration: Migration, numbers: [Number]) -> List<Text> {
  numbers.map(number => match migration.decide([:number(migration.fields()[0].name, number)]) {
    :decided(outcome) => outcome
    :ambiguous(_) => panic("{number} is ambiguous")
  })
}

fn ages() -> Table {
  Table(
    [age],
    [Rule([:at_most("age", 17)], "minor"), Rule([:equals("age", 65)], "letter")],
    "adult",
  )
}

test "with the mark, a completed year stands for all of its months" {
  migration = Migration(ages(), [to_months])
  expect migration.ambiguities.is_empty()
  expect outcomes(migration, [215, 216, 779, 780, 791, 792, 1451])
    == ["minor", "adult", "adult", "letter", "letter", "adult", "adult"]
  expect migration.decide([:number("months", 1452)]) fails :out_of_range("months", 1452)
}

test "the mark changes no conversion" {
  migration = Migration(ages(), [to_months])
  expect migration.convert([:number("age", 17)]) == [:number("months", 204)]
  expect migration.convert([:number("age", 17)], [:number("months", 205)]) fails :contradicts_input(
    "months"
  )
}

test "without the mark, a year is exact" {
  migration = Migration(ages(), [:rescale("age", "months", Formula { times: 12 })])
  expect outcomes(migration, [205, 781]) == ["adult", "adult"]
  expect migration.decide([:number("months", 1441)]) fails :out_of_range("months", 1441)
}

test "after a marked rescaling, a finer unit finds the lines in place without the mark" {
  first = Migration(ages(), [to_months])
  table = each(first.resolve([]), first.shorten([]).table)
  migration = Migration(table, [:rescale("months", "halves", Formula { times: 2 })])
  expect migration.ambiguities.is_empty()
  expect outcomes(migration, [431, 432, 1559, 1560, 1583, 1584])
    == ["minor", "adult", "adult", "letter", "letter", "adult"]
}

test "with the mark, a line on a new step is worded in one way, however it was written" {
  limit = each(Condition.at_most("age", 17), Condition.below("age", each(17.5, 18)))
  expect Migration(Table([age], [Rule([limit], "minor")], "adult"), [to_months]).resolve([]).rules
    == [Rule([:below("months", 216)], "minor")]
}

test "with the mark, ranges of whole kilograms leave no grams in doubt" {
  small = each(Condition.between("kg", 0, 5), Condition.at_most("kg", 5.5))
  rules = [Rule([small], "S"), Rule([:between("kg", 6, 10)], "M")]
  to_grams = Change.rescale("kg", "g", Formula { times: 1000, was_cut_down: true })
  migration = Migration(Table([Field.numbers("kg", 0, 30)], rules, "L"), [to_grams])
  expect migration.ambiguities.is_empty()
  expect outcomes(migration, [5999, 6000, 10999, 11000, 30999]) == ["S", "M", "M", "L", "L"]
  expect migration.resolve([]).decide([:number("g", 5999)]) == "S"
}

test "the mark takes a negative value to be cut downward, and not toward 0" {
  table = Table([Field.numbers("c", -10, 10)], [Rule([:at_most("c", -1)], "ice")], "clear")
  formula = Formula { times: 1.8, plus: 32, step: 0.1, was_cut_down: true }
  migration = Migration(table, [:rescale("c", "f", formula)])
  expect migration.fields() == [Field.numbers("f", 14, 51.7, step: 0.1)]
  expect outcomes(migration, [31.9, 32]) == ["ice", "clear"]
}

fn heights(formula: Formula) -> Migration {
  depth = Field.numbers("depth", 0, 10, step: 0.5)
  table = Table([depth], [Rule([:at_most("depth", 2)], "shallow")], "deep")
  Migration(table, [:rescale("depth", "height", formula)])
}

test "with the mark, a negative factor widens the range at its low end" {
  migration = heights(Formula { times: -100, was_cut_down: true })
  expect migration.fields() == [Field.numbers("height", -1049, 0)]
  expect outcomes(migration, [-249, -250]) == ["shallow", "deep"]
  expect migration.resolve([]).rules == [Rule([:above("height", -250)], "shallow")]
}

test "a formula that multiplies by 0 is refused, but only with the mark" {
  expect heights(Formula { times: 0, was_cut_down: true }) fails :multiplies_by_zero("height")
  expect heights(Formula { times: 0 }).fields() == [Field.numbers("height", 0, 0)]
}

fn kilograms(rounding: Round, was_cut_down: Bool = true) -> Migration {
  table = Table([Field.numbers("lb", 0, 150)], [Rule([:above("lb", 50)], "freight")], "parcel")
  formula = Formula { times: 45.359237, over: 100, step: 0.1, rounding, was_cut_down }
  Migration(table, [:rescale("lb", "kg", formula)])
}

test "with the mark, a formula that's rounded is worked backwards exactly" {
  migration = kilograms(:ceiling)
  expect migration.ambiguities.is_empty()
  expect migration.fields() == [Field.numbers("kg", 0, 68.4, step: 0.1)]
  expect outcomes(migration, [22.9, 23.1, 23.2]) == ["parcel", "parcel", "freight"]
  expect outcomes(kilograms(:ceiling, was_cut_down: false), [22.9]) == ["freight"]
}

test "a value that an old one is rounded back onto, from across a line, is reported" {
  migration = kilograms(each(:floor, :half_even))
  expect migration.convert([:number("lb", 51)]) == [:number("kg", 23.1)]
  expect migration.ambiguities.map(report => report.cause) == [:cut_down]
  expect "{migration}" == """
    1. kg >= 23.2 -> freight
    2. kg = 23.1 -> ambiguous: freight or parcel
    3. otherwise -> parcel

    row 2: kg = 23.1
      could be freight or parcel
      each of these old inputs becomes kg = 23.1, or would have been recorded for it:
        lb = 51 -> freight (rule 1)
        lb = 50 -> parcel (otherwise)
    """

  expect migration.resolve([]) fails :unresolved(1, "kg = 23.1")
}

test "with the mark, a coarser unit reports the old values that it joins" {
  table = Table([Field.numbers("months", 0, 59)], [Rule([:below("months", 18)], "baby")], "child")
  to_years = Formula { over: 12, rounding: :floor, was_cut_down: true }
  [report] =
    Migration(table, [:rescale("months", "years", to_years)]).ambiguities else panic("there's one")
  expect report.when == [:equals("years", 1)] and report.cause is :lost_distinction
  expect report.first.input == [:number("months", 17)]
    and report.second.input == [:number("months", 18)]
}

test "a report isn't put down to the mark if no line is crossed by rounding back" {
  // 3 and 4 both become 1, which would have been recorded as 2. No rule tells 2 from 3.
  table = Table([Field.numbers("x", 0, 9)], [Rule([:at_most("x", 3)], "low")], "high")
  formula = Formula { over: 2.5, rounding: :floor, was_cut_down: true }
  expect Migration(table, [:rescale("x", "y", formula)]).ambiguities.map(report => report.cause)
    == [:lost_distinction]
}

test "a line between two new steps stays in doubt for a finer unit" {
  resolved = kilograms(:ceiling).resolve([])
  expect resolved.rules == [Rule([:at_least("kg", 23.2), :above("kg", 23.1)], "freight")]
  expect Migration(resolved, [:rescale("kg", "g", Formula { times: 1000 })])
      .decide([:number("g", 23_150)])
    == :ambiguous(["freight", "parcel"])
}

test "a line that a negative factor puts between two new steps is drawn both ways" {
  migration = heights(Formula { times: -45, rounding: :floor, was_cut_down: true })
  expect migration.resolve([]).rules
    == [Rule([:at_least("height", -112), :above("height", -113)], "shallow")]
}

test "a line on a new step isn't put in doubt by another just short of it" {
  rules = [Rule([:below("months", 18)], "baby"), Rule([:at_most("months", 23)], "toddler")]
  table = Table([Field.numbers("months", 0, 59)], rules, "child")
  sign = Number(each(1, -1))
  to_years = Formula { times: sign, over: 12, rounding: :down, was_cut_down: true }
  resolved =
    Migration(table, [:rescale("months", "years", to_years)]).resolve([Ruling.prefer(["toddler"])])
  halves = Migration(resolved, [:rescale("years", "halves", Formula { times: sign * 2 })])
  expect outcomes(halves, [3, 4]) == ["toddler", "child"]
}

test "a merge beside the mark is reported, settled and traced as usual" {
  card = Field.categories("card", ["none", "student", "staff"])
  rule = Rule([:at_most("age", 17), :one_of("card", ["student"])], "free")
  merge = Change.regroup("card", "card", [("none", "public"), ("student", "public")])
  migration = Migration(Table([age, card], [rule], "full"), [to_months, merge])
  for months in 0..=1451 {
    expect migration.decide([:number("months", Number(months)), :category("card", "public")])
      == if months <= 215 { :ambiguous(["free", "full"]) } else { :decided("full") }
  }

  short = migration.shorten([Ruling.prefer(["free"])])
  expect short.table.rules.size == 1
  expect short.trails[0] == Trail { carries_on: [0], rests_on: [0] }
  expect short.lost.is_empty() and short.idle.is_empty()
}

test "the mark belongs to one rescaling" {
  rule = Rule([:at_most("age", 17), :at_most("kg", 5)], "small")
  table = Table([age, Field.numbers("kg", 0, 30)], [rule], "large")
  migration = Migration(table, [to_months, :rescale("kg", "g", Formula { times: 1000 })])
  expect migration.decide([:number("months", 215), :number("g", 5000)]) == :decided("small")
  expect migration.decide([:number("months", 215), :number("g", 5001)]) == :decided("large")
}

test "a range is refused if widening it passes the largest number" {
  table = Table([Field.numbers("x", 0, 9_000_000_000_000)], [], "any")
  expect Migration(table, [:rescale("x", "y", Formula { was_cut_down: true })]).fields()
    == [Field.numbers("y", 0, 9_000_000_000_000)]
  expect Migration(table, [
    :rescale("x", "y", Formula { step: 0.5, was_cut_down: true }),
  ]) fails :too_large("y")
}

// Returns a condition's limits in other words, which the same values of its field meet.
fn reworded(edit rng: Rng, condition: Condition, field: Field) -> List<Condition> {
  :numbers(_, _, step) = field.kind else return [condition]
  (name, slack) = (field.name[..], pick(edit rng, [step, Number(0.25)]))
  match condition {
    :at_most(_, limit) if limit % step == 0 => [:below(name, limit + slack)]
    :below(_, limit) if limit % step == 0 => [:at_most(name, limit - slack)]
    :at_least(_, limit) if limit % step == 0 => [:above(name, limit - slack)]
    :above(_, limit) if limit % step == 0 => [:at_least(name, limit + slack)]
    :equals(_, number) => [:above(name, number - slack), :below(name, number + slack)]
    :between(_, low, high) => reworded(edit rng, :at_least(name, low), field)
      + reworded(edit rng, :at_most(name, high), field)
    else => [condition]
  }
}

test "it makes no difference how a limit on a marked field is written" (seed: u64) {
  var rng = random.new(seed)
  world = random_cut_down(edit rng)
  var other = copy world
  for field in world.fields.filter(field => field.name != "other") {
    for edit rule in other.rules {
      rule.when = rule.when.flat_map(condition => {
        is_chosen = condition.field() == field.name and rng.below(3) > 0
        if is_chosen { reworded(edit rng, condition, field) } else { [condition] }
      })
    }
  }

  (a, b) = (migrate(world), migrate(other))
  policy = full_policy(edit rng, world, a)
  expect a.fields() == b.fields() and a.rows == b.rows and a.ambiguities == b.ambiguities
  expect a.resolve(policy).rules == b.resolve(policy).rules
  expect "{a.shorten(policy)}" == "{b.shorten(policy)}"
}

test "lines on new steps are in the same places whether a finer unit comes later" (seed: u64) {
  var rng = random.new(seed)
  fields = [Field.numbers("x", -3, 3), Field.categories("kind", ["a", "b"])]
  rules = List.filled_by(
    rng.below(7),
    _ => Rule(random_conditions(edit rng, fields), ["p", "q", fallback][rng.below(3)]),
  )
  table = Table(fields, rules, fallback)
  (times, plus) = (Number(pick(edit rng, [1, 2, 5, -1, -2, -5])), Number(rng.below(9) - 4))
  first = Migration(table, [:rescale("x", "y", Formula { times, plus, was_cut_down: true })])
  direct = Migration(table, [
    :rescale("x", "z", Formula { times: times * 3, plus: plus * 3, was_cut_down: true }),
  ])

  for resolved in [first.resolve([]), first.shorten([]).table] {
    staged = Migration(resolved, [:rescale("y", "z", Formula { times: 3 })])
    for input in all_inputs(staged.fields()) { expect staged.decide(input) == direct.decide(input) }
  }
}
