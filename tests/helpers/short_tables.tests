// What the tests of short tables, their trails and their later migrations share.

import carryover { Change, Field, Formula, Migration, Rule, Shortened, Table, Trail }
import ./model { all_inputs }
import ./verdicts { possible_outcomes }

pub fn trail(carries_on: [Size?], rests_on: [Size] = []) -> Trail {
  Trail { carries_on: copy carries_on, rests_on: copy rests_on }
}

pub fn trail_of(short: Shortened, outcome: Str) -> Trail {
  short.trails[
    short.table.rules.find_where(rule => rule.outcome == outcome) else panic("it has one")
  ]
}

// Fares whose teenagers are ambiguous, with one rule that's only for some of them, and one that
// never matches first.
pub fn fares() -> Migration {
  rules = [
    Rule([:equals("age", 16)], "trial"),
    Rule([:below("age", 18)], "half"),
    Rule([:below("age", 10)], "free"),
  ]

  bands = Change.band("age", "group", [("child", 0), ("teen", 13), ("adult", 20)])
  Migration(Table([Field.numbers("age", 0, 120)], rules, "full"), [bands])
}

// The possible outcomes of every input, in a later migration.
pub fn verdicts(table: Table, changes: [Change]) -> List<Set<Text>> {
  migration = Migration(table, changes)
  all_inputs(migration.fields()).map(input => possible_outcomes(migration.decide(input)))
}

// Each of these puts a new value between every two of one field's numbers.
pub fn finer_units(fields: [Field]) -> List<Change> {
  fields.filter_map(field => {
    :numbers(_, _, step) = field.kind else return none
    Change.rescale(field.name, field.name, Formula { times: 2, step })
  })
}
