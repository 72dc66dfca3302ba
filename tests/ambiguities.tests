// What's reported as ambiguous, and how a report reads.

import carryover { Case, Change, Fact, Field, Formula, Migration, Number, Rule, Table }
import ./helpers/model { meets }

const age = Field.numbers("age", 0, 120)
const plan = Field.categories("plan", ["free", "silver", "gold"])
const bands = Change.band("age", "group", [("child", 0), ("teen", 13), ("adult", 20)])

fn report(fields: [Field], rules: [Rule], changes: [Change]) -> Text {
  Migration(Table(fields, rules, "full"), changes).ambiguities.map(each => "{each}").join("\n")
}

test "a band that holds a threshold is reported, without the inputs that earlier rules take" {
  rules = [Rule([:one_of("plan", ["gold"])], "free"), Rule([:below("age", 18)], "half")]
  expect report([age, plan], rules, [bands]) == """
    row 3: group = teen and plan in (free, silver)
      could be half or full
      these old inputs both become group = teen, plan = free:
        age = 17, plan = free -> half (rule 2)
        age = 18, plan = free -> full (otherwise)
    """
}

test "an earlier row that can't be trimmed off is listed as an exception" {
  rules = [
    Rule([:one_of("plan", ["gold"]), :above("visits", 9)], "free"),
    Rule([:below("age", 18)], "half"),
  ]

  fields = [age, plan, Field.numbers("visits", 0, 99)]
  expect report(fields, rules, [bands]).lines()[0] == "row 3: group = teen, unless row 1 matches"
}

test "an earlier row isn't an exception if its conditions have been trimmed clear of the row's" {
  rules = [
    Rule([:at_least("visits", 25), :between("kg", 3, 5)], "free"),
    Rule([:below("age", 18), :between("kg", 3, 5)], "half"),
    Rule([:below("age", 15), :at_least("visits", 25)], "less"),
  ]

  table = Table([age, Field.numbers("kg", 0, 9), Field.numbers("visits", 0, 99)], rules, "full")
  expect Migration(table, [bands]).ambiguities.map(each => Text("{each}".lines()[0])) == [
    "row 3: group = teen and 3 <= kg <= 5 and visits < 25",
    "row 5: group = teen and visits >= 25, unless row 1 matches",
  ]
}

test "a report lists every outcome that competes" {
  rules = [Rule([:below("age", 14)], "free"), Rule([:below("age", 18)], "half")]
  [only] = Migration(Table([age], rules, "full"), [bands]).ambiguities else panic("there's one")
  expect only.outcomes == ["free", "half", "full"]
}

test "a report's two old inputs differ no more than they have to" {
  rules = [Rule([:below("age", 18), :one_of("plan", ["gold"])], "half")]
  expect report([age, plan], rules, [:drop("age"), :drop("plan")]).lines()[3..] == [
    "    age = 0, plan = gold -> half (rule 1)",
    "    age = 0, plan = silver -> full (otherwise)",
  ]
}

test "a finer unit opens a gap between ranges that met" {
  rules = [Rule([:between("kg", 0, 5)], "small"), Rule([:between("kg", 6, 10)], "large")]
  to_grams = Change.rescale("kg", "g", Formula { times: 1000 })
  expect report([Field.numbers("kg", 0, 30)], rules, [to_grams]) == """
    row 2: g > 5000 and g < 6000
      could be small or large
      no old input becomes g = 5001, which could be taken for either of these:
        kg = 5 -> small (rule 1)
        kg = 6 -> large (rule 2)
    """
}

test "the old inputs for a value in a gap are next to it, even if they differ on another field" {
  rules = [
    Rule([:below("kg", 6), :one_of("plan", ["gold"])], "half"),
    Rule([:at_most("kg", 5)], "free"),
  ]

  to_grams = Change.rescale("kg", "g", Formula { times: Number(each(1000, -1000)) })
  table = Table([Field.numbers("kg", 0, 30), plan], rules, "full")
  reports = Migration(table, [to_grams, :drop("plan")]).ambiguities
  [gap] = reports.filter(report => report.cause is :no_precedent) else panic("there's one gap")
  expect "{gap.first}" == "kg = 5, plan = gold -> half (rule 1)"
  expect "{gap.second}" == "kg = 5, plan = silver -> free (rule 2)"
}

test "a new category that nothing becomes isn't left to `otherwise`" {
  tier = Field.categories("tier", ["basic", "paid", "staff"])
  change = Change.recode(
    ["plan"],
    [tier],
    [
      Case([:one_of("plan", ["free"])], [:one_of("tier", ["basic"])]),
      Case([], [:one_of("tier", ["paid"])]),
    ],
  )

  migration = Migration(Table([plan], [Rule([:one_of("plan", ["free"])], "ads")], "full"), [change])
  expect migration.decide([:category("tier", "staff")]) == :ambiguous(["ads", "full"])
  expect migration.ambiguities.map(each => each.cause) == [:no_precedent]
}

test "a new category isn't reported if the old ones agree, even where `otherwise` denies" {
  roles = Field.categories("role", ["a", "b"])
  table = Table([roles], [Rule([:one_of("role", ["a", "b"])], "allow")], "deny")
  cases = ["a", "b"].map(name => Case([:one_of("role", [name])], [:one_of("job", [name])]))
  jobs = Field.categories("job", ["a", "b", "guest"])
  migration = Migration(table, [:recode(["role"], [jobs], cases)])
  expect migration.ambiguities.is_empty()
  expect migration.decide([:category("job", "guest")]) == :decided("allow")
}

test "a value that a recode skips competes with every old value, and not only its neighbors" {
  fields = [Field.numbers("ft", 4, 6), Field.numbers("in", 0, 11)]
  table = Table(fields, [Rule([:below("ft", 5)], "deny")], "allow")
  cases = List.filled_by(36, n => {
    inches = 48 + n
    Case(
      [:equals("ft", Number(inches / 12)), :equals("in", Number(inches % 12))],
      [:equals("cm", Number((inches * 254 + 50) / 100))],
    )
  })

  migration = Migration(table, [:recode(["ft", "in"], [Field.numbers("cm", 122, 211)], cases)])
  expect migration.decide([:number("cm", each(180, 183))]) == :decided("allow")
  skipped = Fact.number("cm", each(181, 182))
  expect migration.decide([skipped]) == :ambiguous(["deny", "allow"])
  expect migration.ambiguities
      .filter(report => meets([skipped], report.when))
      .map(each => each.cause)
    == [:no_precedent]
}

test "a case that's never reached is accepted, and its category has no precedent" {
  cases = [
    Case([:at_least("age", 18)], [:one_of("group", ["adult"])]),
    Case([:at_least("age", 65)], [:one_of("group", ["senior"])]),
    Case([], [:one_of("group", ["child"])]),
  ]

  groups = Field.categories("group", ["adult", "senior", "child"])
  table = Table([age], [Rule([:below("age", 18)], "half")], "full")
  migration = Migration(table, [:recode(["age"], [groups], cases)])
  expect migration.convert([:number("age", 70)]) == [:category("group", "adult")]
  expect migration.decide([:category("group", "child")]) == :decided("half")
  expect migration.decide([:category("group", "adult")]) == :decided("full")
  [only] = migration.ambiguities else panic("there's one")
  expect only.when == [:one_of("group", ["senior"])] and only.outcomes == ["half", "full"]
  expect only.cause is :no_precedent
}
