// Rewrites a first-match rule table when its fields change, and reports the distinctions that can
// no longer be made. README.md has an example to start from.

pub module

import ./src/ambiguity
import ./src/change
import ./src/condition
import ./src/migration
import ./src/number
import ./src/policy
import ./src/problem
import ./src/rule_table
import ./src/trail
import ./src/vocabulary

// Fields and inputs.
pub type Number = number.Number
pub type Millionths = number.Millionths
pub type Field = vocabulary.Field
pub type Kind = vocabulary.Kind
pub type Fact = vocabulary.Fact

// Tables.
pub type Condition = condition.Condition
pub type Rule = rule_table.Rule
pub type Table = rule_table.Table

// How old fields become new ones.
pub type Change = change.Change
pub type Formula = change.Formula
pub type Case = change.Case

// The rewritten table.
pub type Migration = migration.Migration
pub type Row = migration.Row
pub type Verdict = policy.Verdict
pub type Ambiguity = ambiguity.Ambiguity
pub type Cause = ambiguity.Cause
pub type Witness = ambiguity.Witness

// Policies.
pub type Ruling = policy.Ruling
pub type Choice = policy.Choice

// The short table.
pub type Shortened = trail.Shortened
pub type Trail = trail.Trail
pub type LostRule = trail.LostRule
pub type Loss = trail.Loss

// Failures.
pub type Problem = problem.Problem
