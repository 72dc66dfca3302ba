// The owner's cases of short tables and their trails.

import carryover {
  Case, Change, Condition, Field, Formula, LostRule, Migration, Number, Rule, Ruling, Shortened,
  Table, Trail, Verdict,
}

const kg = Field.numbers("kg", 0, 30)
const to_grams = Change.rescale("kg", "g", Formula { times: 1000 })

fn tidied(table: Table) -> Shortened { Migration(table, []).shorten([]) }

fn trail(carries_on: [Size?], rests_on: [Size] = []) -> Trail {
  Trail { carries_on: copy carries_on, rests_on: copy rests_on }
}

fn trail_of(short: Shortened, outcome: Str) -> Trail {
  short.trails[
    short.table.rules.find_where(rule => rule.outcome == outcome) else panic("it has one")
  ]
}

fn verdict_in_grams(table: Table, grams: Number) -> Verdict {
  Migration(table, [to_grams]).decide([:number("g", grams)])
}

fn small_or_large(large: [Condition]) -> Table {
  tidied(Table([kg], [Rule([:at_most("kg", 5)], "S"), Rule(large, "L")], "L")).table
}

test "a line stays in doubt when the rule that put it in doubt is deleted" {
  short = small_or_large([:between("kg", 6, 10)])
  expect short.rules == [Rule([:at_most("kg", 5), :below("kg", 6)], "S")]
  expect verdict_in_grams(short, 5000) == :decided("S")
  expect verdict_in_grams(short, 5500) == :ambiguous(["S", "L"])
  expect verdict_in_grams(short, 6000) == :decided("L")
}

test "a line that's only drawn one way isn't repeated" {
  short = small_or_large([:above("kg", 5), :at_most("kg", 10)])
  expect short.rules == [Rule([:at_most("kg", 5)], "S")]
  expect verdict_in_grams(short, 5500) == :decided("L")
}

fn parcels() -> Table {
  rules = [
    Rule([:one_of("zone", ["uk"]), :at_most("kg", 5)], "S"),
    Rule([:one_of("zone", ["eu"]), :at_least("kg", 0), :at_most("kg", 5)], "S"),
    Rule([:one_of("zone", ["uk"]), :at_most("kg", 3)], "M"),
    Rule([:above("kg", 20)], "L"),
  ]

  Table([kg, Field.categories("zone", ["uk", "eu", "us"])], rules, "L")
}

test "a table is tidied with no changes and no policy, and then stays as it is" {
  short = tidied(parcels())
  expect short.table.rules == [Rule([:at_most("kg", 5), :one_of("zone", ["uk", "eu"])], "S")]
  expect short.trails == [trail([0, 1]), trail([3, none])]
  expect short.lost == [LostRule { rule: 2, loss: :never_used }]
  expect tidied(short.table).table.rules == short.table.rules
}

test "two rules that cover everything become one with no conditions" {
  table = Table([kg], [Rule([:at_most("kg", 5)], "X"), Rule([:at_least("kg", 6)], "X")], "Y")
  short = Migration(table, [to_grams]).shorten([])
  expect short.table.rules == [Rule([], "X")] and short.table.otherwise == "Y"
  expect short.trails == [trail([0, 1]), trail([])]
  expect short.lost == [LostRule { rule: none, loss: :never_used }]
}

test "rules are joined at the later one's place, if a rule between them is in the way" {
  rules = [
    Rule([:at_most("kg", 5)], "S"),
    Rule([:between("kg", 6, 10)], "M"),
    Rule([:between("kg", 11, 15)], "S"),
  ]

  expect "{tidied(Table([kg], rules, "L")).table}" == """
    6 <= kg <= 10 and kg > 5 and kg < 11 -> M
    kg <= 15 -> S
    otherwise -> L
    """
}

test "a rule is deleted if deleting other rules' conditions leaves it nothing" {
  rules = [
    Rule([:above("kg", 2), :at_most("kg", 5)], "S"),
    Rule([:at_least("kg", 5)], "M"),
    Rule([], "S"),
  ]

  expect tidied(Table([kg], rules, "L")).table.rules.map(rule => rule.outcome) == ["S", "M"]
}

test "one of the conditions that put a line in doubt is kept, though no outcome needs it" {
  rules = [
    Rule([:at_most("kg", 5)], "S"),
    Rule([:at_least("kg", 6), :one_of("zone", ["uk"])], "M"),
    Rule([:at_least("kg", 6), :one_of("zone", ["eu"])], "L"),
  ]

  expect "{tidied(Table(parcels().fields(), rules, "XL")).table}" == """
    kg <= 5 -> S
    zone = uk -> M
    kg >= 6 and zone = eu -> L
    otherwise -> XL
    """
}

test "a line is forgotten if no outcome changes across it" {
  rules = [
    Rule([:above("kg", 4), :at_most("kg", 5)], "L"),
    Rule([:above("kg", 1), :below("kg", 6)], "S"),
  ]

  expect tidied(Table([kg], rules, "L")).table.rules
    == [Rule([:above("kg", 4)], "L"), Rule([:above("kg", 1)], "S")]
}

fn underwriting() -> Migration {
  jobs = ["employed", "self_employed", "contractor", "retired", "student", "none"]
  fields = [
    Field.numbers("age", 18, 99),
    Field.categories("job", jobs),
    Field.numbers("income", 0, 1_000_000),
    Field.numbers("score", 300, 850),
  ]

  rules = [
    Rule([:below("score", 580)], "deny"),
    Rule([:below("age", 21), :one_of("job", ["student", "none"])], "deny"),
    Rule([:one_of("job", ["contractor"]), :below("income", 40_000)], "refer"),
    Rule([:at_least("age", 75)], "refer"),
    Rule([:at_least("score", 720), :at_least("income", 55_500)], "prime"),
    Rule([:at_least("income", 25_000)], "standard"),
  ]

  Migration(Table(fields, rules, "deny"), [
    :band("age", "age", [("young", 18), ("middle", 25), ("senior", 65)]),
    :regroup("job", "job", [("self_employed", "independent"), ("contractor", "independent")]),
    :rescale("income", "thousands", Formula { over: 1000, rounding: :floor }),
  ])
}

const strictest = Ruling.prefer(["deny", "refer", "standard", "prime"])

test "six underwriting rules resolve to 16, and shorten to six" {
  expect underwriting().resolve([strictest]).rules.size == 16
  short = underwriting().shorten([strictest])
  expect short.table.rules.size <= 6
  expect trail_of(short, "prime") == trail([4]) and trail_of(short, "standard") == trail([5], [0])
  expect short.lost.is_empty() and short.idle.is_empty()
}

fn fares() -> Migration {
  rules = [
    Rule([:equals("age", 16)], "trial"),
    Rule([:below("age", 18)], "half"),
    Rule([:below("age", 10)], "free"),
  ]

  bands = Change.band("age", "group", [("child", 0), ("teen", 13), ("adult", 20)])
  Migration(Table([Field.numbers("age", 0, 120)], rules, "full"), [bands])
}

const lost_fares = [LostRule { rule: 0, loss: :overruled }, LostRule { rule: 2, loss: :never_used }]

test "a preference overrules an old rule, and leaves a later ruling idle" {
  short = fares().shorten([Ruling.prefer(["half"]), Ruling.assign("review")])
  expect short.table.rules == [Rule([:one_of("group", ["child", "teen"])], "half")]
  expect short.trails == [trail([1], [0]), trail([none])]
  expect short.lost == lost_fares and short.idle == [1]
  expect "{short}" == """
    1. group in (child, teen) -> half
      carries on old rule 2; rests on ruling 1
    2. otherwise -> full
      carries on the old otherwise; rests on no ruling

    lost rules:
      old rule 1: overruled
      old rule 3: never used

    idle rulings: ruling 2
    """
}

test "a rule for an assigned outcome carries on nothing" {
  short = fares().shorten([Ruling.assign("review")])
  expect short.table.rules.size == 2
  expect trail_of(short, "half") == trail([1]) and trail_of(short, "review") == trail([], [0])
  expect short.lost == lost_fares
}

test "a policy that's incomplete or misspelled is refused" {
  expect fares().shorten([]) fails :unresolved(0, "group = teen")
  expect fares().shorten([Ruling.prefer(["hlaf"])]) fails :unknown_outcome("hlaf")
}

fn sizes_in_grams(policy: [Ruling]) -> Shortened {
  rules = [Rule([:between("kg", 0, 5)], "S"), Rule([:between("kg", 6, 10)], "M")]
  Migration(Table([kg], rules, "L"), [to_grams]).shorten(policy)
}

fn grams_that_get(short: Shortened, outcome: Str) -> List<Int> {
  all = List.filled_by(30_001, grams => grams)
  all.filter(grams => short.table.decide([:number("g", Number(grams))]) == outcome)
}

test "a rule for the values between two old ones only rests on its ruling" {
  short = sizes_in_grams([Ruling.assign("weigh")])
  expect short.table.rules.size == 3
  expect grams_that_get(short, "weigh") == List.filled_by(999, n => 5001 + n)
  expect trail_of(short, "weigh") == trail([], [0])
  expect short.lost.is_empty() and short.idle.is_empty()
}

test "the values between two old ones join the neighbor that's preferred" {
  short = sizes_in_grams([Ruling.prefer(["M"])])
  expect grams_that_get(short, "M") == List.filled_by(5000, n => 5001 + n)
  expect "{short}" == """
    1. g <= 5000 -> S
      carries on old rule 1; rests on no ruling
    2. g <= 10000 -> M
      carries on old rule 2; rests on ruling 1
    3. otherwise -> L
      carries on the old otherwise; rests on no ruling
    """
}

test "a ruling that only gives a rule's outcome between two old values doesn't save that rule" {
  plan = Field.categories("plan", ["free", "gold"])
  table = Table([kg, plan], [Rule([:one_of("plan", ["gold"])], "cheap")], "dear")
  policy = [Ruling.prefer(["cheap"], when: [:between("g", 5001, 5999)]), Ruling.prefer(["dear"])]
  short = Migration(table, [to_grams, :drop("plan")]).shorten(policy)
  expect short.trails == [trail([], [0]), trail([none], [1])]
  expect short.lost == [LostRule { rule: 0, loss: :overruled }]
}

test "a rule is overruled if rulings take each part of its split category" {
  plan = Field.categories("plan", ["free", "gold"])
  tier = Field.categories("tier", ["basic", "plus", "max", "unheard of"])
  split = Change.recode(
    ["plan", "kg"],
    [tier],
    [
      Case([:one_of("plan", ["gold"])], [:one_of("tier", ["plus", "max"])]),
      Case([], [:one_of("tier", ["basic"])]),
    ],
  )

  gold = Condition.one_of("plan", ["gold"])
  table = Table([plan, kg], [Rule([gold, :at_most("kg", 5)], "S"), Rule([gold], "L")], "L")
  short = Migration(table, [split]).shorten([
    Ruling.prefer(["S"], when: [:one_of("tier", ["plus"])]),
    Ruling.assign("review", when: [:one_of("tier", ["max"])]),
    Ruling.prefer(["L"]),
  ])

  expect short.trails == [trail([0], [0]), trail([], [1]), trail([none], [2])]
  expect short.lost == [LostRule { rule: 1, loss: :overruled }]
}
