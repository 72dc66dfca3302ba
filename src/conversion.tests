import ./change { Case, Formula }
import ./number { Number }
import ./vocabulary { Field, facts_text }

const plan = Field.categories("plan", ["free", "silver", "gold"])
const age = Field.numbers("age", 0, 120)

fn converted(fields: [Field], changes: [Change], input: [Fact], details: [Fact] = []) -> Text {
  facts_text(Conversion(Vocabulary(fields), changes).convert(input, details))
}

fn rescaled(number: Number, formula: Formula) -> Text {
  converted(
    [Field.numbers("x", -500, 500, step: 0.5)],
    [:rescale("x", "y", formula)],
    [:number("x", number)],
  )
}

test "changes happen at once, so two fields can swap names" {
  swap: List<Change> = [:rename("age", "plan"), :rename("plan", "age")]
  expect converted([plan, age], swap, [:category("plan", "gold"), :number("age", 7)])
    == "age = gold, plan = 7"
}

test "a formula is worked out exactly, and rounded once" {
  expect rescaled(2.5, Formula { times: 1000 }) == "y = 2500"
  expect rescaled(2.5, Formula { times: 1, plus: -10, over: -1, step: 0.5 }) == "y = 7.5"
  to_celsius = Formula { times: 5, plus: -160, over: 9, step: 0.1, rounding: :half_up }
  expect rescaled(100, to_celsius) == "y = 37.8" and rescaled(0, to_celsius) == "y = -17.8"
  expect rescaled(-2.5, Formula { rounding: :half_even }) == "y = -2"
  expect rescaled(-2.5, Formula { step: 10, rounding: :floor }) == "y = -10"
}

test "a formula that can't be followed is refused" {
  expect rescaled(1, Formula {}) fails :needs_rounding("y")
  expect rescaled(1, Formula { over: 0 }) fails :divides_by_zero("y")
  expect rescaled(1, Formula { step: 0 }) fails :bad_step("y")
  expect rescaled(1, Formula { times: 9_000_000_000_000 }) fails :too_large("y")
}

test "a band includes its lowest value" {
  bands = Change.band("age", "group", [("concession", 0), ("full", 18), ("concession", 65)])
  (years, group) = each((0, "concession"), (17, "concession"), (18, "full"), (65, "concession"))
  expect converted([age], [bands], [:number("age", Number(years))]) == "group = {group}"
}

test "categories merge, split or stay, and a split needs the detail" {
  change =
    Change.regroup("plan", "tier", [("silver", "gold"), ("free", "trial"), ("free", "lapsed")])
  expect converted([plan], [change], [:category("plan", each("silver", "gold"))]) == "tier = gold"
  free = Fact.category("plan", "free")
  expect converted([plan], [change], [free], [:category("tier", "lapsed")]) == "tier = lapsed"
  expect converted([plan], [change], [free]) fails :missing_field("tier")
  expect converted([plan], [change], [free], [:category("tier", "gold")]) fails :contradicts_input(
    "tier"
  )
}

test "fields merge by the first case that matches" {
  merge = Change.recode(
    ["age", "plan"],
    [Field.categories("kind", ["child", "payer", "guest"])],
    [
      Case([:below("age", 18)], [:one_of("kind", ["child"])]),
      Case([:none_of("plan", ["free"])], [:one_of("kind", ["payer"])]),
      Case([], [:one_of("kind", ["guest"])]),
    ],
  )

  expect converted([plan, age], [merge], [:category("plan", "gold"), :number("age", 7)])
    == "kind = child"
  expect converted([plan, age], [merge], [:category("plan", "free"), :number("age", 18)])
    == "kind = guest"
}

test "fields are dropped and added" {
  changes: List<Change> = [:add(Field.numbers("seats", 1, 9)), :drop("plan")]
  input: List<Fact> = [:category("plan", "gold"), :number("age", 7)]
  expect converted([plan, age], changes, input, [:number("seats", 2)]) == "age = 7, seats = 2"
}

test "changes that don't describe a conversion are refused" {
  old_fields = Vocabulary([plan, age])
  expect Conversion(old_fields, [:drop("height")]) fails :unknown_field("height")
  expect Conversion(old_fields, [:drop("age"), :rename("age", "years")]) fails :changed_twice("age")
  expect Conversion(old_fields, [:rename("age", "plan")]) fails :repeated_field("plan")
  expect Conversion(old_fields, [:rescale("plan", "p", Formula {})]) fails :not_numeric("plan")
  expect Conversion(old_fields, [:regroup("plan", "p", [("tin", "x")])]) fails :unknown_category(
    "plan",
    "tin",
  )
  expect Conversion(old_fields, [:band("age", "b", [("adult", 18)])]) fails :not_covered("age = 0")
  expect Conversion(old_fields, [
    :band("age", "b", [("x", 0), ("y", 0)]),
  ]) fails :bands_out_of_order("b")
  expect Conversion(old_fields, [
    :recode(["age"], [age], [Case([], [:above("age", 120)])]),
  ]) fails :impossible_case("age > 120")
  expect Conversion(old_fields, [
    :recode(["age"], [], [Case([:one_of("plan", [])], [])]),
  ]) fails :unknown_field("plan")
}
