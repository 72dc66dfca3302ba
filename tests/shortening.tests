// The owner's cases of short tables and their trails.

import carryover {
  Change, Condition, Field, Formula, Migration, Number, Rule, Ruling, Shortened, Table, Verdict,
}

const kg = Field.numbers("kg", 0, 30)
const to_grams = Change.rescale("kg", "g", Formula { times: 1000 })

fn tidied(table: Table) -> Shortened { Migration(table, []).shorten([]) }

fn verdict_in_grams(table: Table, grams: Number) -> Verdict {
  Migration(table, [to_grams]).decide([:number("g", grams)])
}

fn small_or_large(large: [Condition]) -> Table {
  tidied(Table([kg], [Rule([:at_most("kg", 5)], "S"), Rule(large, "L")], "L")).table
}

test "a line stays in doubt when the rule that put it in doubt is deleted" {
  short = small_or_large([:between("kg", 6, 10)])
  expect short.rules == [Rule([:at_most("kg", 5), :below("kg", 6)], "S")]
  expect verdict_in_grams(short, 5000) == :decided("S")
  expect verdict_in_grams(short, 5500) == :ambiguous(["S", "L"])
  expect verdict_in_grams(short, 6000) == :decided("L")
}

test "a line that's only drawn one way isn't repeated" {
  short = small_or_large([:above("kg", 5), :at_most("kg", 10)])
  expect short.rules == [Rule([:at_most("kg", 5)], "S")]
  expect verdict_in_grams(short, 5500) == :decided("L")
}

fn parcels() -> Table {
  rules = [
    Rule([:one_of("zone", ["uk"]), :at_most("kg", 5)], "S"),
    Rule([:one_of("zone", ["eu"]), :at_least("kg", 0), :at_most("kg", 5)], "S"),
    Rule([:one_of("zone", ["uk"]), :at_most("kg", 3)], "M"),
    Rule([:above("kg", 20)], "L"),
  ]

  Table([kg, Field.categories("zone", ["uk", "eu", "us"])], rules, "L")
}

test "a table is tidied with no changes and no policy, and then stays as it is" {
  short = tidied(parcels())
  expect short.table.rules == [Rule([:at_most("kg", 5), :one_of("zone", ["uk", "eu"])], "S")]
  expect tidied(short.table).table.rules == short.table.rules
}

test "two rules that cover everything become one with no conditions" {
  table = Table([kg], [Rule([:at_most("kg", 5)], "X"), Rule([:at_least("kg", 6)], "X")], "Y")
  short = Migration(table, [to_grams]).shorten([])
  expect short.table.rules == [Rule([], "X")] and short.table.otherwise == "Y"
}

test "rules are joined at the later one's place, if a rule between them is in the way" {
  rules = [
    Rule([:at_most("kg", 5)], "S"),
    Rule([:between("kg", 6, 10)], "M"),
    Rule([:between("kg", 11, 15)], "S"),
  ]

  expect "{tidied(Table([kg], rules, "L")).table}" == """
    6 <= kg <= 10 and kg > 5 and kg < 11 -> M
    kg <= 15 -> S
    otherwise -> L
    """
}

fn underwriting() -> Migration {
  jobs = ["employed", "self_employed", "contractor", "retired", "student", "none"]
  fields = [
    Field.numbers("age", 18, 99),
    Field.categories("job", jobs),
    Field.numbers("income", 0, 1_000_000),
    Field.numbers("score", 300, 850),
  ]

  rules = [
    Rule([:below("score", 580)], "deny"),
    Rule([:below("age", 21), :one_of("job", ["student", "none"])], "deny"),
    Rule([:one_of("job", ["contractor"]), :below("income", 40_000)], "refer"),
    Rule([:at_least("age", 75)], "refer"),
    Rule([:at_least("score", 720), :at_least("income", 55_500)], "prime"),
    Rule([:at_least("income", 25_000)], "standard"),
  ]

  Migration(Table(fields, rules, "deny"), [
    :band("age", "age", [("young", 18), ("middle", 25), ("senior", 65)]),
    :regroup("job", "job", [("self_employed", "independent"), ("contractor", "independent")]),
    :rescale("income", "thousands", Formula { over: 1000, rounding: :floor }),
  ])
}

const strictest = Ruling.prefer(["deny", "refer", "standard", "prime"])

test "six underwriting rules resolve to 16, and shorten to six" {
  expect underwriting().resolve([strictest]).rules.size == 16
  short = underwriting().shorten([strictest])
  expect short.table.rules.size <= 6
}
