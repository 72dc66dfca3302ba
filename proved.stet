// The package's rules, stated for the calls that a user makes.

import ./src/change { Change, formula_keeps_order, number_in, represents }
import ./src/condition { Condition, meets }
import ./src/migration { Migration, reports_are_exact }
import ./src/policy { Ruling }
import ./src/rule_table { Table }
import ./src/vocabulary { Fact }

// A converted input gets the outcome that it had, or else a report lists it with that outcome.
pub proof fn keeps_outcome(table: Table, changes: [Change], input: [Fact], details: [Fact]) {
  claim if Migration(table, changes) returns migration
      and migration.convert(input, details) returns new {
    match migration.decide(new) {
      :decided(outcome) => outcome == table.decide(input)
      :ambiguous(outcomes) => outcomes.has(table.decide(input))
        and any report in migration.ambiguities {
          migration.is_affected(new, report) and report.outcomes == outcomes
        }
    }
  }

  if Migration(table, changes) returns migration and migration.convert(input, details) returns new {
    reports_are_exact(migration, new)
  }
}

// If an old input's marked numbers are those that would have been recorded for a new input's, the
// new one gets its outcome, or else a report lists it with that outcome.
pub proof fn treats_as_recorded(table: Table, changes: [Change], input: [Fact], new: [Fact]) {
  claim if Migration(table, changes) returns migration
      and table.decide(input) returns expected
      and represents(table.fields(), changes, input, new)
      and migration.decide(new) returns verdict {
    match verdict {
      :decided(outcome) => outcome == expected
      :ambiguous(outcomes) => outcomes.has(expected) and any report in migration.ambiguities {
        migration.is_affected(new, report) and report.outcomes == outcomes
      }
    }
  }

  if Migration(table, changes) returns migration and migration.decide(new) returns _ {
    reports_are_exact(migration, new)
  }
}

// Whatever the policy, the resolved table only changes an outcome where a report said that it
// might.
pub proof fn changes_only_what_was_reported(
  table: Table,
  changes: [Change],
  policy: [Ruling],
  input: [Fact],
  details: [Fact],
) {
  claim if Migration(table, changes) returns migration
      and migration.convert(input, details) returns new
      and migration.resolve(policy) returns resolved {
    resolved.decide(new) == table.decide(input)
      or any report in migration.ambiguities { migration.is_affected(new, report) }
  }

  keeps_outcome(table, changes, input, details)
}

// The same goes for the short table.
pub proof fn shortening_keeps_outcome(
  table: Table,
  changes: [Change],
  policy: [Ruling],
  input: [Fact],
  details: [Fact],
) {
  claim if Migration(table, changes) returns migration
      and migration.convert(input, details) returns new
      and migration.resolve(policy) returns _
      and migration.shorten(policy) returns short {
    short.table.decide(new) == table.decide(input)
      or any report in migration.ambiguities { migration.is_affected(new, report) }
  }

  changes_only_what_was_reported(table, changes, policy, input, details)
}

// Each old rule is either carried on by rules with its outcome, or listed as lost, and never both.
pub proof fn no_rule_disappears(table: Table, changes: [Change], policy: [Ruling]) {
  claim if Migration(table, changes) returns migration and migration.shorten(policy) returns short {
    short.accounts_for(none, table.otherwise)
      and every at, rule in table.rules { short.accounts_for(at, rule.outcome) }
  }
}

// An ambiguous input only gets an outcome from a ruling that's for it, and that names the outcome.
pub proof fn never_guesses(migration: Migration, policy: [Ruling], input: [Fact]) {
  claim if migration.decide(input) returns :ambiguous(outcomes)
      and migration.resolve(policy) returns resolved
      and resolved.decide(input) returns outcome {
    any ruling in policy {
      meets(input, ruling.when) and match ruling.choice {
        :assign(assigned) => outcome == assigned
        :prefer(ranking) => ranking.has(outcome) and outcomes.has(outcome)
      }
    }
  }
}

// If rounding or any other change joins two inputs that had different outcomes, that's reported.
pub proof fn reports_each_loss(
  table: Table,
  changes: [Change],
  a: [Fact],
  b: [Fact],
  details: [Fact],
) {
  claim if Migration(table, changes) returns migration
      and migration.convert(a, details) returns new
      and migration.convert(b, details) returns same
      and same == new
      and table.decide(a) != table.decide(b) {
    any report in migration.ambiguities {
      migration.is_affected(new, report)
        and report.outcomes.has(table.decide(a))
        and report.outcomes.has(table.decide(b))
    }
  }

  keeps_outcome(table, changes, a, details)
  keeps_outcome(table, changes, b, details)
}

// Whichever side of a threshold a value was on, the new thresholds never put it on the other.
pub proof fn keeps_sides(table: Table, threshold: Condition, changes: [Change], input: [Fact]) {
  require table.rules[..] is [rule]
    and rule.when[..] is [only]
    and only == threshold
    and rule.outcome != table.otherwise
  claim if Migration(table, changes) returns migration
      and migration.convert(input) returns new
      and migration.decide(new) returns :decided(outcome) {
    (outcome != table.otherwise) == meets(input, [threshold])
  }
}

// Rescaling never takes one value past another. A negative factor turns the whole order around.
pub proof fn keeps_order(
  table: Table,
  changes: [Change],
  at: Size,
  a: [Fact],
  b: [Fact],
  details: [Fact],
) {
  claim if changes.get(at) is some(:rescale(field, to, formula))
      and Migration(table, changes) returns migration
      and migration.convert(a, details) returns new_a
      and migration.convert(b, details) returns new_b {
    (number_in(a, field), number_in(b, field), number_in(new_a, to), number_in(new_b, to))
        is (some(low), some(high), some(first), some(second))
      and (low > high
        or if (formula.times > 0) == (formula.over > 0) {
          first <= second
        } else {
          first >= second
        })
  }

  if changes.get(at) is some(:rescale(field, _, formula))
      and number_in(a, field) is some(low)
      and number_in(b, field) is some(high) {
    formula_keeps_order(formula, low, high)
  }
}
