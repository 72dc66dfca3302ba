// Migrates and shortens overlapping rules, price lists and merges of many flags, within the usual
// budget of time and memory, and tries each result on a sample of old inputs.

import carryover {
  Case, Change, Condition, Fact, Field, Formula, Migration, Number, Rule, Ruling, Shortened, Table,
}
import random { Rng }
import ../tests/helpers/budgets { migrate_and_finish, timed, usual_budget }
import ../tests/helpers/samples { categories, names, random_input }

data Job { title: Text, fields: List<Field>, rules: List<Rule>, changes: List<Change> }

// Fifty rules, each on two to four of seven fields. Four of those lose something, so the rules
// resolve to over 1,000.
fn overlapping(seed: u64) -> Job {
  var rng = random.new(seed)
  fields = [
    Field.numbers("age", 0, 99),
    Field.numbers("income", 0, 200_000),
    Field.numbers("score", 0, 850),
    Field.numbers("debt", 0, 100),
    categories("job", 6),
    categories("region", 8),
    categories("home", 3),
  ]

  rules = List.filled_by(50, _ => {
    var tested = copy fields
    rng.shuffle(edit tested)
    when = tested[..2 + rng.below(3)].map(field => random_condition(edit rng, field))
    Rule(when, "outcome{rng.below(5)}")
  })

  changes: List<Change> = [
    :band("age", "age", List.filled_by(5, n => ("from{n * 20}", Number(n * 20)))),
    :rescale("income", "thousands", Formula { over: 1000, rounding: :floor }),
    :regroup("job", "job", [("job1", "job2")]),
    :regroup("region", "region", [("region0", "region1"), ("region4", "region5")]),
  ]

  Job { title: "overlapping {seed}", fields, rules, changes }
}

fn random_condition(edit rng: Rng, field: Field) -> Condition {
  match field.kind {
    :categories(all) => :one_of(field.name, List.filled_by(2, _ => all[rng.below(all.size)]))
    :numbers(_, max, _) => {
      limit = Number(rng.below(max.to_int(:floor)))
      is_low = limit * 2 < max
      if is_low { :below(field.name, limit) } else { :at_least(field.name, limit) }
    }
  }
}

// A price list has a rule for each zone and weight. Ranges leave gaps in a finer unit.
data Tariff { zones: Size, weights: Weights, order: Order, prices: Prices, unit: Unit }
type Weights = limits | ranges
type Order = by_zone | by_weight | shuffled
type Prices = distinct | shared | few
type Unit = grams | pounds | ounces

fn price_list(tariff: Tariff) -> Job {
  Tariff { zones, weights, order, prices, unit } = tariff
  var rng = random.new(1)
  brackets = 2000 / zones
  var rules = List.filled_by(2000, n => {
    (zone, bracket) = if order is :by_zone {
      (n / brackets, n % brackets)
    } else {
      (n % zones, n / zones)
    }

    weight: Condition = match weights {
      :limits => :at_most("kg", Number(bracket * 3 + 2))
      :ranges => :between("kg", Number(bracket * 3), Number(bracket * 3 + 2))
    }

    price = match prices {
      :distinct => n
      :shared => bracket + zone % 7
      :few => rng.below(3)
    }

    Rule([:one_of("zone", ["zone{zone}"]), weight], "price{price}")
  })

  if order is :shuffled { rng.shuffle(edit rules) }
  formula = match unit {
    :grams => Formula { times: 1000 }
    :pounds => Formula { times: 2.204623, step: 5, rounding: :half_up }
    :ounces => Formula { times: 35.273962, rounding: :half_up, was_cut_down: true }
  }

  Job {
    title: "{zones} zones, {weights.name}, {order.name}, {prices.name}, {unit.name}",
    fields: [categories("zone", zones), Field.numbers("kg", 0, Number(brackets * 3 + 9))],
    rules,
    changes: [:rescale("kg", unit.name, formula)],
  }
}

// Fifty flags become the first that's yes. Their rules are in no order, and may test an age too.
fn merge(outcomes: Size, tests_age: Bool) -> Job {
  var rng = random.new(1), flags = names("f", 50)
  cases = flags.map(flag => Case([:one_of(flag, ["yes"])], [:one_of("reason", [flag])]))
  reason = Field { name: "reason", kind: :categories(flags + ["none"]) }
  change = Change.recode(flags, [reason], cases + [Case([], [:one_of("reason", ["none"])])])
  fields = flags.map(flag => Field.categories(flag, ["no", "yes"])) + [Field.numbers("age", 0, 99)]
  rng.shuffle(edit flags)
  rules = List.filled_by(50, n => {
    var when: List<Condition> = [:one_of(flags[n], ["yes"])]
    if tests_age {
      when.push(:between("age", Number(rng.below(50)), Number(50 + rng.below(50))))
    }

    Rule(when, "outcome{n % outcomes}")
  })

  title = "50 flags, {outcomes} outcomes{if tests_age { ", by age" } else { "" }}"
  Job { title, fields, rules, changes: [change] }
}

// Returns the position of the rule that decides an input, in a table from `numbered`.
fn decider(table: Table, input: [Fact]) -> Size? {
  table.decide(input).to_int().map(at => Size(at))
}

// Returns the same rules, with their positions as their outcomes.
fn numbered(table: Table) -> Table {
  rules = List.filled_by(table.rules.size, at => Rule(table.rules[at].when, "{at}"))
  Table(table.fields(), rules, "otherwise")
}

fn check(table: Table, migration: Migration, resolved: Table, short: Shortened) {
  var rng = random.new(2)
  (olds, news) = (numbered(table), numbered(short.table))
  for _ in 0..300 {
    other = random_input(edit rng, resolved.fields())
    if short.table.decide(other) != resolved.decide(other) { panic("{other} has a new outcome") }

    input = random_input(edit rng, table.fields())
    (rule, converted) = (decider(olds, input), migration.convert(input))
    trail = short.trails[decider(news, converted) else short.table.rules.size]
    if trail.carries_on.has(rule) != (resolved.decide(converted) == table.decide(input)) {
      panic("the trail of {input} is wrong")
    }
  }

  told = Set.of(short.trails.flat_map(trail => trail.carries_on)).size + short.lost.size
  if told != table.rules.size + 1 { panic("an old rule is missing, or both carried on and lost") }
}

// The policy either sends every ambiguous input for review, or ranks the outcomes.
fn run(job: Job, is_ranked: Bool) {
  title = "{job.title}, {if is_ranked { "ranked" } else { "reviewed" }}"
  ranking = Set.of(job.rules.map(rule => rule.outcome)).keys().sorted()
  ruling = if is_ranked {
    Ruling { when: [], choice: :prefer(ranking) }
  } else {
    Ruling.assign("review")
  }

  table = Table(job.fields, job.rules, "none")
  (migration, short) = timed(title, () => {
    migrate_and_finish(table, job.changes, usual_budget, made => made.shorten([ruling]))
  })

  check(table, migration, migration.resolve([ruling]), short)
}

const tariffs = [
  Tariff { zones: 4, weights: :limits, order: :by_zone, prices: :shared, unit: :grams },
  Tariff { zones: 20, weights: :ranges, order: :shuffled, prices: :shared, unit: :grams },
  Tariff { zones: 20, weights: :limits, order: :by_zone, prices: :distinct, unit: :pounds },
  Tariff { zones: 20, weights: :limits, order: :by_weight, prices: :few, unit: :grams },
  Tariff { zones: 20, weights: :ranges, order: :by_weight, prices: :few, unit: :pounds },
  Tariff { zones: 200, weights: :ranges, order: :by_zone, prices: :distinct, unit: :grams },
  Tariff { zones: 20, weights: :ranges, order: :by_zone, prices: :shared, unit: :ounces },
]

fn main() {
  merges = [merge(50, false), merge(4, false), merge(50, true), merge(4, true)]
  for job in [overlapping(1), overlapping(5), overlapping(7)] + tariffs.map(price_list) + merges {
    for is_ranked in [false, true] { run(job, is_ranked) }
  }
}
