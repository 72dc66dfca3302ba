// The rows that each kind of change gives.

import carryover { Case, Change, Field, Formula, Migration, Rule, Table }

const age = Field.numbers("age", 0, 120)
const kg = Field.numbers("kg", 0, 30)
const plan = Field.categories("plan", ["free", "silver", "gold"])
const to_grams = Change.rescale("kg", "g", Formula { times: 1000 })

fn rewritten(fields: [Field], rules: [Rule], changes: [Change]) -> List<Text> {
  Migration(Table(fields, rules, "other"), changes).rows.map(row => "{row}")
}

test "a rename leaves the rules as they were written" {
  rules = [
    Rule([:below("age", 18), :one_of("plan", ["free", "gold"])], "a"),
    Rule([:above("age", 64)], "b"),
    Rule([:between("age", 20, 30)], "c"),
    Rule([:equals("age", 40)], "d"),
  ]

  expect rewritten([age, plan], rules, [:rename("age", "years")]) == [
    "years < 18 and plan in (free, gold) -> a",
    "years > 64 -> b",
    "20 <= years <= 30 -> c",
    "years = 40 -> d",
    "otherwise -> other",
  ]
}

test "a finer unit keeps each threshold and its strictness" {
  rules = [
    Rule([:below("kg", 2)], "a"),
    Rule([:at_most("kg", 5)], "b"),
    Rule([:above("kg", 20)], "c"),
  ]
  expect rewritten([kg], rules, [to_grams])
    == ["g < 2000 -> a", "g <= 5000 -> b", "g > 20000 -> c", "otherwise -> other"]
}

test "an old number is taken to be exact, and not already rounded" {
  to_months = Change.rescale("age", "months", Formula { times: 12 })
  expect rewritten([age], [Rule([:at_most("age", 17)], "a")], [to_months])
    == ["months <= 204 -> a", "otherwise -> other"]
  expect rewritten([age], [Rule([:below("age", 18)], "a")], [to_months])
    == ["months < 216 -> a", "otherwise -> other"]
}

test "a value between two old ones isn't reported if they agree" {
  rules = [Rule([:equals("kg", 5)], "a"), Rule([:equals("kg", 6)], "a")]
  migration = Migration(Table([kg], rules, "other"), [to_grams])
  expect migration.decide([:number("g", 5500)]) == :decided("a")
}

test "the way that another field's thresholds are written makes no difference" {
  rules = [Rule([:at_most("kg", 5)], "a"), Rule([:below("age", 6)], "b")]
  expect rewritten([kg, age], rules, [to_grams])
    == ["g <= 5000 -> a", "age < 6 -> b", "otherwise -> other"]
}

test "a scale that runs backward turns each threshold around" {
  room = Change.rescale("kg", "room", Formula { times: -1000, plus: 30_000 })
  expect rewritten([kg], [Rule([:below("kg", 2)], "a"), Rule([:at_most("kg", 5)], "b")], [room])
    == ["room > 28000 -> a", "room >= 25000 -> b", "otherwise -> other"]
}

test "a coarser unit leaves open just the value that's rounded from both sides" {
  decades = Change.rescale("age", "decade", Formula { over: 10, rounding: :floor })
  expect rewritten(
    [age],
    [Rule([:below("age", 18)], "a"), Rule([:at_least("age", 60)], "b")],
    [decades],
  )
    == [
      "decade = 0 -> a",
      "decade = 1 -> ambiguous: a or other",
      "decade >= 6 -> b",
      "otherwise -> other",
    ]
}

test "a lost distinction that changes no outcome isn't ambiguous" {
  rules = [Rule([:one_of("plan", ["silver"])], "paid"), Rule([:one_of("plan", ["gold"])], "paid")]
  expect rewritten([plan], rules, [:regroup("plan", "plan", [("silver", "gold")])])
    == ["plan = gold -> paid", "otherwise -> other"]
}

test "a split category passes its rules to each part" {
  split = Change.regroup("plan", "plan", [("free", "trial"), ("free", "lapsed")])
  expect rewritten([plan], [Rule([:one_of("plan", ["free"])], "ads")], [split])
    == ["plan in (trial, lapsed) -> ads", "otherwise -> other"]
}

test "a field splits into two" {
  code = Field.categories("code", ["S-red", "S-blue", "L-red", "L-blue"])
  parts = [Field.categories("size", ["S", "L"]), Field.categories("color", ["red", "blue"])]
  split = Change.recode(["code"], parts, ["S-red", "S-blue", "L-red", "L-blue"].map(name => {
    Case([:one_of("code", [name])], [:one_of("size", [name[..1]]), :one_of("color", [name[2..]])])
  }))

  expect rewritten([code], [Rule([:none_of("code", ["L-blue"])], "stocked")], [split])
    == ["size = S -> stocked", "size = L and color = red -> stocked", "otherwise -> other"]
}

test "a rule that never matches first gets no row" {
  rules = [
    Rule([:below("age", 30)], "a"),
    Rule([:below("age", 18)], "b"),
    Rule([:above("age", 200)], "c"),
  ]
  expect Migration(Table([age], rules, "other"), []).rows.map(row => row.origin) == [0, none]
}

test "a table may have no rules, or be left with no fields" {
  expect rewritten([age], [], [:drop("age")]) == ["otherwise -> other"]
  expect rewritten([age], [Rule([:below("age", 18)], "a")], [:drop("age")])
    == ["always -> ambiguous: a or other"]
}

test "a row names every category that it leaves out, however many there are" {
  (codes, count) = (List.filled_by(400, n => "c{n}"), each(1, 9, 99))
  left_out = List.filled_by(count, n => codes[n * 4 + 3])
  field = Field { name: "code", kind: :categories(codes) }
  expect rewritten([field], [Rule([:none_of("code", left_out)], "a")], [])
    == ["code not in ({left_out.join(", ")}) -> a", "otherwise -> other"]
}

test "an allow list can come back as `not in`, or as `always`" {
  (others, expected) = each((1, "role not in (guest) -> allow"), (0, "always -> allow"))
  roles = Field.categories("role", ["a", "b", "c", "d", "guest"][..4 + others])
  table = Table([roles], [Rule([:one_of("role", ["a", "b", "c", "d"])], "allow")], "deny")
  expect Migration(table, []).resolve([]).rules.map(rule => "{rule}") == [expected]
}
