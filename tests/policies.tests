// How a policy settles the ambiguous inputs.

import carryover { Change, Condition, Field, Formula, Migration, Rule, Ruling, Table }
import ./helpers/model { all_inputs }

fn fares(extra_changes: [Change] = []) -> Migration {
  rules = [Rule([:below("age", 18)], "half"), Rule([:at_least("age", 65)], "free")]
  bands = Change.band("age", "group", [("0-14", 0), ("15-19", 15), ("20-59", 20), ("60+", 60)])
  Migration(Table([Field.numbers("age", 0, 120)], rules, "full"), [bands] + extra_changes)
}

test "without a ruling on every ambiguous input, there's no table" {
  expect fares().resolve([]) fails :unresolved(1, "group = 15-19")
  expect fares().resolve([Ruling.prefer(["half"])]) fails :unresolved(2, "group = 60+")
}

test "a preference picks the first outcome that competes" {
  expect "{fares().resolve([Ruling.prefer(["free", "half", "full"])])}" == """
    group = 0-14 -> half
    group = 15-19 -> half
    group = 60+ -> free
    otherwise -> full
    """
}

test "a ruling can use an added field to win a distinction back" {
  policy = [
    Ruling.assign("half", when: [:one_of("group", ["15-19"]), :one_of("at school", ["yes"])]),
    Ruling.assign("ask", when: [:one_of("group", ["60+"])]),
    Ruling.prefer(["full"]),
  ]

  expect "{fares([:add(Field.categories("at school", ["yes", "no"]))]).resolve(policy)}" == """
    group = 0-14 -> half
    group = 15-19 and at school = yes -> half
    group = 15-19 -> full
    group = 60+ -> ask
    otherwise -> full
    """
}

test "a misspelled policy is refused, even if a later choice would do" {
  expect fares().resolve([Ruling.prefer(["haf", "full"])]) fails :unknown_outcome("haf")
  expect fares().resolve([Ruling.prefer(["half", "ful"])]) fails :unknown_outcome("ful")
  expect fares().resolve([Ruling.assign("x", when: [:below("age", 18)])]) fails :unknown_field(
    "age"
  )
}

test "a migration that loses nothing needs no policy, and its table can be migrated again" {
  kilograms = Table([Field.numbers("kg", 0, 30)], [Rule([:above("kg", 5)], "heavy")], "light")
  grams = Migration(kilograms, [:rescale("kg", "g", Formula { times: 1000 })]).resolve([])
  milligrams = Migration(grams, [:rescale("g", "mg", Formula { times: 1000 })]).resolve([])
  expect "{milligrams}" == "mg > 5000000 -> heavy\notherwise -> light"
}

test "a last rule is kept even if `otherwise` would give the same outcome" {
  rules = [Rule([:below("age", 18)], "half"), Rule([:at_least("age", 18)], "full")]
  table = Table([Field.numbers("age", 0, 120)], rules, "full")
  expect Migration(table, []).resolve([]).rules == rules
}

test "a ruling for one report's `when` can also settle the reports in its `unless`" {
  kept = [Field.categories("zone", ["uk", "eu"]), Field.categories("size", ["big", "small"])]
  staff = Condition.one_of("card", ["staff"])
  uk_and_big: List<Condition> = [:one_of("zone", ["uk"]), :one_of("size", ["big"])]
  rules = [Rule([staff] + uk_and_big, "deny"), Rule([staff], "half")]
  table = Table([Field.categories("card", ["staff", "none"])] + kept, rules, "full")
  migration = Migration(table, [:drop("card")])
  [first, second] = migration.ambiguities else panic("there are two")
  expect first.when == uk_and_big and first.outcomes == ["deny", "full"]
  expect second.when.is_empty() and second.unless == [first.row]
  expect second.outcomes == ["half", "full"]

  resolved = migration.resolve([Ruling.assign("half", when: second.when)])
  expect all_inputs(kept).map(input => resolved.decide(input)) == ["half", "half", "half", "half"]
  expect migration.resolve([Ruling.prefer(["half"])]) fails :unresolved(0, "zone = uk, size = big")
}
