part proofs/migration

import ./ambiguity { Ambiguity, Witness }
import ./change { Change, becomes, represents }
import ./condition {
  Condition, all_fit, are_met_at, codes_agree, conditions_text, describe, meets, region_of,
}
import ./conversion { Conversion, represents_as_changed }
import ./policy {
  CodedRow, CodedRuling, Ruling, SettledRow, Unsettled, Verdict, due, is_part_of, outcome_at,
  outcome_under, rulings_agree, settle, verdict_at,
}
import ./problem { Problem }
import ./region { share_points }
import ./rewrite { keeps_outcome, rewrite, stands_for }
import ./rows { Rows }
import ./rule_table { Rule, Table, outcomes_agree, rule_position }
import ./shorten { shortened }
import ./trail { Shortened, with_trails }
import ./view { View }
import ./vocabulary { Fact, Field, are_facts_of, facts_text, is_input, point_of, spells }
import ./witness { Illustrator }
import ./wording/settling { settled_wordings }
import ./wording/tables { keep_wording }
import ./wording/writing { conditions_of }

// A row of the rewritten table. `origin` is the position of the old rule that it comes from, or
// none for the old table's `otherwise`.
pub data Row { when: List<Condition>, verdict: Verdict, origin: Size? }

// A table that has been rewritten for new fields. The first row that matches gives the verdict.
pub type Migration {
  pub readonly rows: List<Row>,
  pub readonly ambiguities: List<Ambiguity>,  // One for each ambiguous row.
  conversion: Conversion,
  coded_rows: List<CodedRow>,  // The same rows, as regions.
  view: View,
  otherwise: Text,
}
  claim @coded_rows.size == @rows.size
  claim every at, row in @rows {
    row.verdict == @coded_rows[at].verdict
      and all_fit(row.when, @conversion.target.fields)
      and describe(row.when, @conversion.target, @coded_rows[at].region)
  }

  claim every point: List<Int> {
    if @conversion.target.space.has(point) { verdict_at(@coded_rows, point) is not none }
  }

  // Each ambiguous row has one report.
  claim are_reports_of(@ambiguities, @rows)
  claim every report in @ambiguities { lists_exceptions(report, @coded_rows) }

pub fn Migration.new(table: Table, changes: [Change]) -> Migration fails Problem {
  // Whatever an old input is converted into, the rewritten rows allow the outcome that it had.
  claim if succeeds {
    every before: List<Fact> {
      every after: List<Fact> {
        if result.may_convert(before, after) { result.allows(after, table.outcome_for(before)) }
      }
    }
  }

  // So they do for a new input that it would have been recorded for, if it was cut down.
  claim if succeeds {
    every before: List<Fact> {
      every after: List<Fact> {
        if is_input(table.fields(), before)
            and is_input(result.fields(), after)
            and represents(table.fields(), changes, before, after) {
          result.allows(after, table.outcome_for(before))
        }
      }
    }
  }

  // A policy may prefer just the outcomes that the old table has.
  claim if succeeds {
    every outcome: Text { result.knows(outcome) == table.gives(outcome) }
  }

  // A short table's trail goes by these rules.
  claim if succeeds {
    result.had_rule(none, table.otherwise)
      and every at, rule in table.rules { result.had_rule(at, rule.outcome) }
  }

  // A mistake in a case's conditions is never skipped.
  claim if succeeds {
    every change in changes { change.has_valid_cases(table.fields()) }
  }

  // `convert` goes by these changes.
  claim if succeeds {
    every before: List<Fact> {
      every after: List<Fact> {
        result.may_convert(before, after)
          == (is_input(table.fields(), before)
            and is_input(result.fields(), after)
            and becomes(table.fields(), changes, before, after))
      }
    }
  }

  conversion = Conversion(table.vocabulary, changes)
  view = View(table, conversion)
  var draft =
    rewrite(view.rules, view.ties, view.axes.size, view.whole, conversion.target.numeric_sides())
  exceptions = draft.trim()
  coded_rows =
    draft.list.map(row => CodedRow { region: row.region, verdict: view.verdict(row.outcomes) })
  proof verdicts_allow(view, table, conversion, draft, coded_rows)
  wordings = view.axes.flat_map(axis => axis.wordings)
  rows = List.filled_by(coded_rows.size, at => Row {
    when: conditions_of(coded_rows[at].region, conversion.target, wordings),
    verdict: coded_rows[at].verdict,
    origin: rule_position(draft.list[at].origin, table.regions.size),
  })

  illustrator = Illustrator(view, conversion)
  var ambiguities = List<Ambiguity>()
  for at, row in rows {
    invariant are_reports_of(ambiguities, rows[..at])
    invariant every report in ambiguities { lists_exceptions(report, coded_rows) }

    :ambiguous(outcomes) = row.verdict else continue
    found = illustrator.illustrate(draft, at, exceptions[at])
    ambiguities.push(Ambiguity {
      row: at,
      when: row.when,
      unless: exceptions[at],
      outcomes,
      example: conversion.target.decode(found.new),
      cause: found.cause,
      first: witness(table, found.first),
      second: witness(table, found.second),
    })
  }

  migration = Migration {
    rows,
    ambiguities,
    conversion,
    coded_rows,
    view,
    otherwise: table.otherwise,
  }

  proof points_suffice(migration, table)
  migration
}

fn witness(table: Table, point: [Int]) -> Witness {
  rule = table.first_match(point)
  Witness {
    input: table.vocabulary.decode(point),
    outcome: table.outcome(rule),
    rule: rule_position(rule, table.regions.size),
  }
}

// The new fields.
pub fn Migration.fields(self) -> [Field] { @conversion.target.fields }

// Turns an old input into a new one. `details` gives the new values that the old input doesn't
// settle, which are those of an added field or a split category.
pub fn Migration.convert(self, input: [Fact], details: [Fact] = []) -> List<Fact> fails Problem {
  claim if succeeds {
    @may_convert(input, result) and every fact in details { result.has(fact) }
  }

  claim if succeeds { are_facts_of(@fields(), details) }
  claim if @may_convert(input, details) { succeeds }

  @conversion.convert(input, details)
}

// Returns the verdict on a new input, which needs a value for every new field.
pub fn Migration.decide(self, input: [Fact]) -> Verdict fails Problem {
  claim succeeds == is_input(@fields(), input)
  claim if succeeds { result == @verdict_for(input) }

  point = @conversion.target.encode(input)
  proof rows_agree(self, input, point)
  @coded_rows.first_where(row => row.region.has(point))?.verdict else panic("the rows cover it all")
}

// Returns an ordinary table over the new fields, if the policy settles every ambiguous input.
pub fn Migration.resolve(self, policy: [Ruling]) -> Table fails Problem {
  // A decided input keeps its outcome, and an ambiguous one gets what the policy says.
  claim if succeeds {
    result.fields() == @fields() and every input: List<Fact> {
      if is_input(@fields(), input) {
        result.outcome_for(input) == outcome_under(policy, @verdict_for(input), input)
      }
    }
  }

  // A mistake is never skipped, and nothing else is refused but an input that has no ruling.
  claim if succeeds {
    every ruling in policy { @accepts(ruling) }
  }

  claim if fails and every ruling in policy { @accepts(ruling) } {
    any input: List<Fact> {
      is_input(@fields(), input) and outcome_under(policy, @verdict_for(input), input) is none
    }
  }

  coded = @encode(policy)
  settled = settle(@coded_rows, coded) catch Unsettled { row, point } {
    input = @conversion.target.decode(point)
    proof policies_agree(self, policy, coded, input, point)
    fail :unresolved(row, facts_text(input))
  }

  table = @table_of(settled, policy, proof_only(coded))
  prove every input: List<Fact> {
    if is_input(@fields(), input) {
      table.outcome_for(input) == outcome_under(policy, @verdict_for(input), input)
    }
  } by {
    spec point = point_of(@conversion.target, input)
    policies_agree(self, policy, coded, input, point)
    outcomes_agree(table, input, point)
  }

  table
}

// Resolves the migration, takes out of its table every rule and condition that isn't needed, and
// says where each old rule and ruling went.
pub fn Migration.shorten(self, policy: [Ruling]) -> Shortened fails Problem {
  // It refuses just what resolving refuses, with the same failure.
  claim if @resolve(policy) fails refusal { fails same and same == refusal }

  // Shortening never changes an outcome.
  claim if @resolve(policy) returns resolved {
    succeeds
      and result.table.fields() == resolved.fields()
      and result.table.otherwise == resolved.otherwise
      and result.table.rules.size <= resolved.rules.size
      and every input: List<Fact> {
        if is_input(@fields(), input) {
          result.table.outcome_for(input) == resolved.outcome_for(input)
        }
      }
  }

  // No old rule disappears without a word.
  claim if succeeds {
    every rule: Size? {
      every outcome: Text {
        if @had_rule(rule, outcome) { result.accounts_for(rule, outcome) }
      }
    }
  }

  long = @resolve(policy)
  table = shortened(long)
  prove every input: List<Fact> {
    if is_input(@fields(), input) { table.outcome_for(input) == long.outcome_for(input) }
  } by {
    spec point = point_of(@conversion.target, input)
    outcomes_agree(table, input, point)
    outcomes_agree(long, input, point)
  }

  settled = settle(@coded_rows, @encode(policy)) catch Unsettled { .. } { panic("it was resolved") }
  with_trails(table, @view, @conversion, settled, policy.size)
}

fn Migration.encode(self, policy: [Ruling]) -> List<CodedRuling> fails Problem {
  claim succeeds == every ruling in policy { @accepts(ruling) }
  claim if succeeds {
    result.size == policy.size and every at, ruling in policy { @is_coded_as(ruling, result[at]) }
  }

  var coded = List<CodedRuling>()
  for ruling in policy {
    // A misspelled outcome would never compete, and the next one would win without anyone noticing.
    if ruling.choice is :prefer(ranking) {
      for outcome in ranking {
        if not @view.outcomes.has(outcome) { fail :unknown_outcome(outcome) }
      }
    }

    coded.push(CodedRuling {
      region: region_of(ruling.when, @conversion.target),
      choice: ruling.choice,
    })
  }

  coded
}

// Writes a rule for each settled part of a row.
fn Migration.table_of(
  self,
  settled: [SettledRow],
  policy: [Ruling],
  coded: ProofOnly<List<CodedRuling>>,
) -> Table fails Problem {
  proved require coded.size == policy.size
  proved require every at, ruling in policy { @is_coded_as(ruling, coded[at]) }
  proved require every part in settled { is_part_of(part, @coded_rows, coded) }
  claim succeeds and result.fields() == @fields()
  claim succeeds and every point: List<Int> {
    if @conversion.target.space.has(point) and outcome_at(settled, point) is some(outcome) {
      result.outcome_at(point) == outcome
    }
  }

  var rules = List<Rule>()
  for at, part in settled {
    invariant rules.size == at and every done, rule in rules {
      rule.outcome == settled[done].outcome
        and all_fit(rule.when, @fields())
        and every point: List<Int> {
          if @conversion.target.space.has(point) {
            are_met_at(rule.when, @fields(), point) == settled[done].region.has(point)
          }
        }
    }

    rules.push(Rule(@conditions_for(part, policy), part.outcome))
  }

  // The row for `otherwise` doesn't need a rule.
  if settled.last() is some(last)
      and @rows[last.row].origin is none
      and last.outcome == @otherwise {
    _ = rules.pop()
  }

  // The rows write each line in one way, and a ruling's is left out if its row implies it.
  var table = Table(@fields(), rules, @otherwise)
  wordings = settled_wordings(table, @view, @conversion)
  for at, field in @fields() {
    var wording = copy wordings[at]
    for ruling in policy { wording.add_from(ruling.when, field) }
    keep_wording(edit table, at, wording)
  }

  table
}

// Returns a row's conditions, and those of its ruling that they don't already imply.
fn Migration.conditions_for(self, part: SettledRow, policy: [Ruling]) -> List<Condition>
    fails Problem {
  require part.row < @rows.size
    and if part.ruling is some(ruling) { ruling < policy.size } else { true }
  spec added = if part.ruling is some(ruling) { policy[ruling].when } else { [] }
  claim if all_fit(added, @fields()) { succeeds and all_fit(result, @fields()) }
  claim if succeeds {
    every point: List<Int> {
      if @conversion.target.space.has(point) {
        are_met_at(result, @fields(), point)
          == (@coded_rows[part.row].region.has(point) and are_met_at(added, @fields(), point))
      }
    }
  }

  var when = copy @rows[part.row].when
  ruling = part.ruling else return when
  own = @coded_rows[part.row].region
  for done, condition in policy[ruling].when {
    invariant all_fit(when, @fields())
    invariant every point: List<Int> {
      if @conversion.target.space.has(point) {
        are_met_at(when, @fields(), point)
          == (own.has(point) and are_met_at(added[..done], @fields(), point))
      }
    }

    if own.overhang(region_of([condition], @conversion.target)) is not :nowhere {
      when.push(condition)
    }
  }

  when
}

pub Row is Shown {
  fn text(self) -> Text {
    verdict = match @verdict {
      :decided(outcome) => outcome
      :ambiguous(outcomes) => "ambiguous: {outcomes.join(" or ")}"
    }

    "{if @origin is none { "otherwise" } else { conditions_text(@when) }} -> {verdict}"
  }
}

// The rewritten table, and then its ambiguities.
pub Migration is Shown {
  fn text(self) -> Text {
    listing = List.filled_by(@rows.size, at => "{at + 1}. {@rows[at]}").join("\n")
    ([listing] + @ambiguities.map(ambiguity => "{ambiguity}")).join("\n\n")
  }
}

// What a migration means to the caller.

pub spec fn Migration.may_convert(self, before: [Fact], after: [Fact]) -> Bool {
  @conversion.may_convert(before, after)
}

pub spec fn Migration.verdict_for(self, input: [Fact]) -> Verdict? {
  @rows.first_where(row => meets(input, row.when))?.verdict
}

pub spec fn Migration.is_affected(self, input: [Fact], report: Ambiguity) -> Bool {
  meets(input, report.when) and every earlier in report.unless {
    earlier < @rows.size and not meets(input, @rows[earlier].when)
  }
}

pub spec fn Migration.allows(self, input: [Fact], outcome: Text) -> Bool {
  @verdict_for(input) is some(verdict) and verdict.allows(outcome)
}

// Whether an outcome is one of the old table's.
pub spec fn Migration.knows(self, outcome: Text) -> Bool { @view.outcomes.has(outcome) }

// Whether the old table had a rule with this position and outcome. None stands for `otherwise`.
pub spec fn Migration.had_rule(self, rule: Size?, outcome: Text) -> Bool {
  @view.has_rule(rule, outcome)
}

// Whether a ruling's conditions fit the new fields, and it only prefers the old table's outcomes.
pub spec fn Migration.accepts(self, ruling: Ruling) -> Bool {
  all_fit(ruling.when, @fields()) and match ruling.choice {
    :prefer(ranking) => every outcome in ranking { @knows(outcome) }
    :assign(_) => true
  }
}

// A report's inputs are just those whose first matching row is its own.
pub proof fn reports_are_exact(migration: Migration, input: [Fact]) {
  require is_input(migration.fields(), input)
  claim every report in migration.ambiguities {
    migration.is_affected(input, report)
      == (migration.rows.find_where(row => meets(input, row.when)) == report.row)
  }

  rows_agree(migration, input, point_of(migration.conversion.target, input))
}
