// A condition that no value could meet, whatever its field's range, is a slip and is refused.

import carryover { Case, Condition, Field, Formula, Migration, Number, Rule, Ruling, Table }
import ./helpers/model { is_slip }

const age = Field.numbers("age", 0, 120)
const card = Field.categories("card", ["none", "staff"])
const kg = Field.numbers("kg", 0, 30)

// The places where a condition can be given. None of them is ever reached.
type Place = rule | when | then | ruling

// Returns the sentence that a condition is refused with, or "accepted".
fn answer_to(condition: Condition, field: Field, place: Place) -> Text {
  table = Table([field], [], "other")
  anything = Case([], [])
  {
    match place {
      :rule => _ = Table([field], [Rule([], "a"), Rule([condition], "b")], "other")
      :when => _ = Migration(table, [:recode([field.name], [], [anything, Case([condition], [])])])
      :then =>
        _ = Migration(table, [:recode([field.name], [field], [anything, Case([], [condition])])])
      :ruling => _ = Migration(table, []).resolve([Ruling.assign("review", when: [condition])])
    }

    Text("accepted")
  } catch e {
    "{e}"
  }
}

fn matching(condition: Condition, field: Field) -> List<Int> {
  table = Table([field], [Rule([condition], "yes")], "no")
  List.filled_by(31, n => n).filter(n => table.decide([:number(field.name, Number(n))]) == "yes")
}

test "a range that's backwards is refused wherever it's given" {
  expect answer_to(:between("age", 65, 18), age, each(Place.all))
    == "the range of age from 65 to 18 is backwards"
}

test "a choice of no categories is refused wherever it's given" {
  expect answer_to(:one_of("card", []), card, each(Place.all))
    == "a condition asks for card to be one of no categories"
}

test "a number or a range that misses every step is refused wherever it's given" {
  place = each(Place.all)
  expect answer_to(:between("kg", 5.2, 5.8), kg, place)
    == "nothing from 5.2 to 5.8 is a multiple of kg's step"
  expect answer_to(:equals("kg", 2.5), kg, place) == "2.5 isn't a multiple of kg's step"
  expect answer_to(:equals("kg", 40.5), kg, place) == "40.5 isn't a multiple of kg's step"
}

test "a condition that misses every whole number is accepted if the step is finer" {
  condition: Condition = each(:between("kg", 5.2, 5.8), :equals("kg", 2.5), :equals("kg", 40.5))
  expect answer_to(condition, Field.numbers("kg", 0, 30, step: 0.1), :rule) == "accepted"
}

test "a range needs only one step in it, and a one-sided limit needs none" {
  expect matching(:between("age", 18, 18), age) == [18]
  expect matching(:between("kg", 5.2, 6), kg) == [6]
  expect matching(:below("kg", 5.5), kg) == [0, 1, 2, 3, 4, 5]
}

test "a rule that never matches is accepted if it has no slip, and gets no row" {
  rules = [
    Rule([:equals("kg", 40)], "a"),
    Rule([:below("kg", 0)], "b"),
    Rule([:none_of("zone", ["uk", "eu"])], "c"),
    Rule([:above("kg", 8), :below("kg", 9)], "d"),
  ]

  table = Table([kg, Field.categories("zone", ["uk", "eu"])], rules, "other")
  expect "{Migration(table, [])}" == "1. otherwise -> other"
  expect "{Migration(table, [:rescale("kg", "g", Formula { times: 1000 })])}"
    == "1. otherwise -> other"
}

test "a condition on numbers is refused just when it's a slip" {
  field = Field.numbers("x", 0, 0.75, step: 0.75)
  (a, b) = (Number(0.25) * each(-4..=7), Number(0.25) * each(-4..=7))
  conditions: List<Condition> = [
    :between("x", a, b),
    :equals("x", a),
    :below("x", a),
    :at_most("x", a),
    :at_least("x", a),
    :above("x", a),
  ]
  for condition in conditions {
    for place in [Place.rule, :when, :ruling] {
      expect (answer_to(condition, field, place) != "accepted") == is_slip(condition, field)
    }
  }
}
