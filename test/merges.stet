// Merges 50 yes-or-no fields under tables that have a rule for each, within the usual budget of
// time and memory. There are too many old inputs to list, so each verdict is worked out from the
// flags that its new input leaves open.

import carryover { Case, Change, Condition, Fact, Field, Migration, Number, Rule, Ruling, Table }
import random { Rng }
import ../tests/helpers/budgets { migrate_and_finish, timed, usual_budget }
import ../tests/helpers/verdicts { possible_outcomes }

const flag_count = 50

// A recode replaces each run of `width` flags by a reason, which goes by the first that's yes. The
// flags of a run take turns among `reasons` of those.
data Merge { width: Size, reasons: Size }

fn Merge.changes(self) -> List<Change> {
  names = List.filled_by(@reasons, n => "r{n}") + ["none"]
  List.filled_by(flag_count / @width, run => {
    flags = List.filled_by(@width, n => "f{run * @width + n}")
    to = "reason{run}"
    cases = List.filled_by(
      @width,
      n => Case([:one_of(flags[n], ["yes"])], [:one_of(to, [names[n % @reasons]])]),
    )
    :recode(
      flags,
      [Field { name: to, kind: :categories(names) }],
      cases + [Case([], [:one_of(to, ["none"])])],
    )
  })
}

// Returns each way that the cases could have given these reasons, as the flags that it settles.
fn Merge.ways(self, reasons: [Int]) -> List<List<Bool?>> {
  var ways: List<List<Bool?>> = [[]]
  for reason in reasons {
    firsts = List
      .filled_by(@width + 1, n => n)
      .filter(first => reason == if first < @width { first % @reasons } else { @reasons })
    ways = ways.flat_map(way => firsts.map(first => {
      way + List<Bool?>.filled_by(@width, n => if n <= first { n == first } else { none })
    }))
  }

  ways
}

// A rule on one flag and a range of ages.
data Draft { flag: Int, is_set: Bool, youngest: Int, oldest: Int, outcome: Text }

// The order of the rules. If they're mixed, some ask for a no, and there are only four outcomes.
type Order = forward | backward | shuffled | mixed

// The ages that they're for.
type Ages = all_ages | rising | falling | scattered

fn drafts(edit rng: Rng, order: Order, ages: Ages) -> List<Draft> {
  var flags = List.filled_by(flag_count, n => n)
  if order is :backward { flags.reverse() }
  if order is :shuffled | :mixed { rng.shuffle(edit flags) }
  List.filled_by(flag_count, at => {
    (youngest, oldest) = match ages {
      :all_ages => (0, 120)
      :rising => (at + 1, 120)
      :falling => (flag_count - at, 120)
      :scattered => (rng.below(60), 60 + rng.below(60))
    }

    is_set = order is not :mixed or rng.below(8) > 0
    outcome = if order is :mixed { "o{rng.below(4)}" } else { "o{flags[at]}" }
    Draft { flag: flags[at], is_set, youngest, oldest, outcome }
  })
}

fn table_of(drafts: [Draft]) -> Table {
  flags = List.filled_by(flag_count, n => Field.categories("f{n}", ["no", "yes"]))
  rules = drafts.map(draft => {
    flag = Condition.one_of("f{draft.flag}", [if draft.is_set { "yes" } else { "no" }])
    Rule([flag, :between("age", Number(draft.youngest), Number(draft.oldest))], draft.outcome)
  })

  Table(flags + [Field.numbers("age", 0, 120)], rules, "accept")
}

// A rule on an open flag may win or not, since no other rule is on the same one.
fn outcomes_behind(drafts: [Draft], flags: [Bool?], age: Int) -> List<Text> {
  var outcomes = List<Text>()
  for draft in drafts {
    if not (draft.youngest <= age <= draft.oldest) or flags[draft.flag] == not draft.is_set {
      continue
    }

    outcomes.push(draft.outcome)
    if flags[draft.flag] is not none { return outcomes }
  }

  outcomes + ["accept"]
}

fn check(edit rng: Rng, drafts: [Draft], merge: Merge, migration: Migration, resolved: Table) {
  for _ in 0..500 {
    reasons = List.filled_by(flag_count / merge.width, _ => rng.below(merge.reasons + 1))
    age = rng.below(121)
    input = List.filled_by(reasons.size, run => {
      Fact.category(
        "reason{run}",
        if reasons[run] < merge.reasons { "r{reasons[run]}" } else { "none" },
      )
    }) + [Fact.number("age", Number(age))]

    expected = Set.of(merge.ways(reasons).flat_map(flags => outcomes_behind(drafts, flags, age)))
    settled = if expected.keys() is [only] { only } else { Text("review") }
    if possible_outcomes(migration.decide(input)) != expected or resolved.decide(input) != settled {
      panic("{input} should get {expected.keys()}")
    }
  }

  table = table_of(drafts)
  for report in migration.ambiguities {
    if table.decide(report.first.input) == table.decide(report.second.input)
        or migration.convert(report.first.input) != report.example
        or migration.convert(report.second.input) != report.example {
      panic("this report is false: {report}")
    }
  }
}

fn run(edit rng: Rng, merge: Merge, order: Order, ages: Ages) {
  title = "{merge.width} flags to {merge.reasons} reasons, {order.name}, {ages.name}"
  rules = drafts(edit rng, order, ages)
  (migration, resolved) = timed(title, () => {
    migrate_and_finish(table_of(rules), merge.changes(), usual_budget, made => {
      made.resolve([Ruling.assign("review")])
    })
  })

  check(edit rng, rules, merge, migration, resolved)
}

fn main() {
  var rng = random.new(1)
  for order in Order.all {
    for ages in Ages.all {
      for reasons in [50, 3] { run(edit rng, Merge { width: 50, reasons }, order, ages) }
    }

    run(edit rng, Merge { width: 25, reasons: 25 }, order, :all_ages)
  }
}
