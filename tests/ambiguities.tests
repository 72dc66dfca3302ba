import carryover { Case, Change, Field, Formula, Migration, Number, Rule, Table }

const age = Field.numbers("age", 0, 120)
const plan = Field.categories("plan", ["free", "silver", "gold"])
const bands = Change.band("age", "group", [("child", 0), ("teen", 13), ("adult", 20)])

fn report(fields: [Field], rules: [Rule], changes: [Change]) -> Text {
  Migration(Table(fields, rules, "full"), changes).ambiguities.map(each => "{each}").join("\n")
}

test "a band that holds a threshold is reported, without the inputs that earlier rules take" {
  rules = [Rule([:one_of("plan", ["gold"])], "free"), Rule([:below("age", 18)], "half")]
  expect report([age, plan], rules, [bands]) == """
    row 3: group = teen and plan in (free, silver)
      could be half or full
      these old inputs both become group = teen, plan = free:
        age = 17, plan = free -> half (rule 2)
        age = 18, plan = free -> full (otherwise)
    """
}

test "an earlier row that can't be trimmed off is listed as an exception" {
  rules = [
    Rule([:one_of("plan", ["gold"]), :above("visits", 9)], "free"),
    Rule([:below("age", 18)], "half"),
  ]

  fields = [age, plan, Field.numbers("visits", 0, 99)]
  expect report(fields, rules, [bands]).lines()[0] == "row 3: group = teen, unless row 1 matches"
}

test "an earlier row isn't an exception if its conditions have been trimmed clear of the row's" {
  rules = [
    Rule([:at_least("visits", 25), :between("kg", 3, 5)], "free"),
    Rule([:below("age", 18), :between("kg", 3, 5)], "half"),
    Rule([:below("age", 15), :at_least("visits", 25)], "less"),
  ]

  table = Table([age, Field.numbers("kg", 0, 9), Field.numbers("visits", 0, 99)], rules, "full")
  expect Migration(table, [bands]).ambiguities.map(each => Text("{each}".lines()[0])) == [
    "row 3: group = teen and 3 <= kg <= 5 and visits < 25",
    "row 5: group = teen and visits >= 25, unless row 1 matches",
  ]
}

test "every outcome that competes is listed" {
  rules = [Rule([:below("age", 14)], "free"), Rule([:below("age", 18)], "half")]
  [only] = Migration(Table([age], rules, "full"), [bands]).ambiguities else panic("there's one")
  expect only.outcomes == ["free", "half", "full"]
}

test "the two old inputs differ no more than they have to" {
  rules = [Rule([:below("age", 18), :one_of("plan", ["gold"])], "half")]
  expect report([age, plan], rules, [:drop("age"), :drop("plan")]).lines()[3..] == [
    "    age = 0, plan = gold -> half (rule 1)",
    "    age = 0, plan = silver -> full (otherwise)",
  ]
}

test "a finer unit opens a gap between ranges that met" {
  rules = [Rule([:between("kg", 0, 5)], "small"), Rule([:between("kg", 6, 10)], "large")]
  to_grams = Change.rescale("kg", "g", Formula { times: 1000 })
  expect report([Field.numbers("kg", 0, 30)], rules, [to_grams]) == """
    row 2: g > 5000 and g < 6000
      could be small or large
      no old input becomes g = 5001, which could be taken for either of these:
        kg = 5 -> small (rule 1)
        kg = 6 -> large (rule 2)
    """
}

test "the old inputs for a value in a gap are next to it, even if they differ on another field" {
  rules = [
    Rule([:below("kg", 6), :one_of("plan", ["gold"])], "half"),
    Rule([:at_most("kg", 5)], "free"),
  ]

  to_grams = Change.rescale("kg", "g", Formula { times: Number(each(1000, -1000)) })
  table = Table([Field.numbers("kg", 0, 30), plan], rules, "full")
  reports = Migration(table, [to_grams, :drop("plan")]).ambiguities
  [gap] = reports.filter(report => report.cause is :no_precedent) else panic("there's one gap")
  expect "{gap.first}" == "kg = 5, plan = gold -> half (rule 1)"
  expect "{gap.second}" == "kg = 5, plan = silver -> free (rule 2)"
}

test "a new category that nothing becomes isn't left to `otherwise`" {
  tier = Field.categories("tier", ["basic", "paid", "staff"])
  change = Change.recode(
    ["plan"],
    [tier],
    [
      Case([:one_of("plan", ["free"])], [:one_of("tier", ["basic"])]),
      Case([], [:one_of("tier", ["paid"])]),
    ],
  )

  migration = Migration(Table([plan], [Rule([:one_of("plan", ["free"])], "ads")], "full"), [change])
  expect migration.decide([:category("tier", "staff")]) == :ambiguous(["ads", "full"])
  expect migration.ambiguities.map(each => each.cause) == [:no_precedent]
}
