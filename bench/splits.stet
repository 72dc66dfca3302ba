// Splits one field of categories into a yes-or-no field for each, and checks the answers.
// test/split_work.sh limits the work that the same tables take.

import carryover { Case, Change, Condition, Fact, Field, Migration, Number, Rule, Table, Verdict }
import ../tests/helpers/budgets { timed }

// There's a rule for each category with an outcome of its own, or with one of three. Or there are
// only the first five, or each also tests an age that's kept.
type Shape = own_outcomes | three_outcomes | five_rules | with_ages

// The categories are f1, f2 and so on, and each becomes a field of that name.
fn flags(count: Size) -> List<Text> { List.filled_by(count, n => "f{n + 1}") }

fn own_outcomes(count: Size) -> List<Text> { flags(count).map(flag => "o_{flag}") }

fn Shape.table(self, count: Size) -> Table {
  kinds = flags(count)
  var fields: List<Field> = [Field { name: "kind", kind: :categories(kinds) }]
  if self is :with_ages { fields.push(Field.numbers("age", 0, 120)) }
  rules = List.filled_by(if self is :five_rules { 5 } else { count }, n => {
    var when: List<Condition> = [:one_of("kind", [kinds[n]])]
    if self is :with_ages { when.push(:at_least("age", Number(18 + n))) }
    Rule(when, if self is :three_outcomes { Text(["A", "B", "C"][n % 3]) } else { "o_{kinds[n]}" })
  })

  Table(fields, rules, "accept")
}

fn split(count: Size) -> Change {
  kinds = flags(count)
  cases = kinds.map(kind => {
    answers = kinds.map(flag => Condition.one_of(flag, [if flag == kind { "yes" } else { "no" }]))
    Case([:one_of("kind", [kind])], answers)
  })

  :recode(["kind"], kinds.map(flag => Field.categories(flag, ["no", "yes"])), cases)
}

fn Shape.migrate(self, count: Size) -> Migration { Migration(@table(count), [split(count)]) }

// A verdict on the new input that has yes for just these fields, and this age if that's kept.
data Sample { yes: List<Text>, age: Number? = none, verdict: Verdict }

fn Sample.input(self, count: Size) -> List<Fact> {
  var facts =
    flags(count).map(flag => Fact.category(flag, if @yes.has(flag) { "yes" } else { "no" }))
  if @age is some(age) { facts.push(:number("age", age)) }
  facts
}

fn check(shape: Shape, count: Size, rows: Size, reports: Size, samples: [Sample]) {
  title = "{count} categories, {shape.name}"
  migration = timed(title, () => shape.migrate(count))
  if migration.rows.size != rows or migration.ambiguities.size != reports {
    panic("{title}: there should be {rows} rows and {reports} reports")
  }

  if migration.ambiguities.any(report => report.cause is not :no_precedent) {
    panic("{title}: a split loses no distinction")
  }

  for sample in samples {
    if migration.decide(sample.input(count)) != sample.verdict {
      panic("{title}: the verdict is wrong for {sample.input(count)}")
    }
  }
}

fn main() {
  check(:own_outcomes, 40, rows: 821, reports: 781, samples: [
    Sample { yes: ["f7"], verdict: :decided("o_f7") },
    Sample { yes: [], verdict: :ambiguous(own_outcomes(40)) },
    Sample { yes: ["f1", "f2"], verdict: :ambiguous(own_outcomes(40)) },
  ])

  check(:three_outcomes, 40, rows: 821, reports: 781, samples: [
    Sample { yes: ["f4"], verdict: :decided("A") },
    Sample { yes: ["f5"], verdict: :decided("B") },
    Sample { yes: [], verdict: :ambiguous(["A", "B", "C"]) },
  ])

  check(:five_rules, 50, rows: 1232, reports: 1226, samples: [
    Sample { yes: ["f5"], verdict: :decided("o_f5") },
    Sample { yes: ["f6"], verdict: :decided("accept") },
    Sample { yes: [], verdict: :ambiguous(own_outcomes(5) + ["accept"]) },
  ])

  check(:with_ages, 20, rows: 3841, reports: 3820, samples: [
    Sample { yes: ["f3"], age: 19, verdict: :decided("accept") },
    Sample { yes: ["f3"], age: 20, verdict: :decided("o_f3") },
    Sample { yes: [], age: 17, verdict: :decided("accept") },
    Sample { yes: [], age: 18, verdict: :ambiguous(["o_f1", "accept"]) },
  ])
}
