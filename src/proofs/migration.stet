// Why what's proved of regions and points holds of the caller's conditions and inputs too.

part of migration

spec fn are_reports_of(reports: [Ambiguity], rows: [Row]) -> Bool {
  (every at, report in reports {
    report.row < rows.size
      and report.when == rows[report.row].when
      and rows[report.row].verdict == :ambiguous(report.outcomes)
      and every earlier in 0..at { reports[earlier].row < report.row }
  })
    and every at, row in rows {
      row.verdict is :decided(_) or any report in reports { report.row == at }
    }
}

// Whether a report's `unless` has just the earlier rows that overlap its own.
spec fn lists_exceptions(report: Ambiguity, rows: [CodedRow]) -> Bool {
  report.row < rows.size and every earlier: Size {
    report.unless.has(earlier)
      == (earlier < report.row and share_points(rows[earlier].region, rows[report.row].region))
  }
}

// An input meets a row's conditions just when its point is in the row's region.
proof fn rows_agree(migration: Migration, input: [Fact], point: [Int]) {
  require spells(migration.fields(), input, point)
  claim every at, row in migration.rows {
    meets(input, row.when) == migration.coded_rows[at].region.has(point)
  } by {
    codes_agree(row.when, migration.fields(), input, point)
  }

  claim migration.verdict_for(input) == verdict_at(migration.coded_rows, point)
}

spec fn Migration.is_coded_as(self, ruling: Ruling, coded: CodedRuling) -> Bool {
  coded.choice == ruling.choice
    and all_fit(ruling.when, @fields())
    and describe(ruling.when, @conversion.target, coded.region)
}

proof fn policies_agree(
  migration: Migration,
  policy: [Ruling],
  coded: [CodedRuling],
  input: [Fact],
  point: [Int],
) {
  require spells(migration.fields(), input, point), coded.size == policy.size
  require every at, ruling in policy { migration.is_coded_as(ruling, coded[at]) }
  claim due(migration.coded_rows, coded, point)
    == outcome_under(policy, migration.verdict_for(input), input)

  rows_agree(migration, input, point)
  prove every at, ruling in policy { coded[at].region.has(point) == meets(input, ruling.when) } by {
    codes_agree(ruling.when, migration.fields(), input, point)
  }

  if migration.verdict_for(input) is some(:ambiguous(outcomes)) {
    rulings_agree(policy, coded, outcomes, input, point)
  }
}

// Whether the rows allow each old point's outcome, for whatever it represents.
spec fn keep_outcomes(rows: [CodedRow], table: Table, conversion: Conversion) -> Bool {
  every point: List<Int> {
    every to: List<Int> {
      if conversion.has_pair(point, to) {
        verdict_at(rows, to) is some(verdict) and verdict.allows(table.outcome_at(point))
      }
    }
  }
}

proof fn verdicts_allow(
  view: View,
  table: Table,
  conversion: Conversion,
  draft: Rows,
  rows: [CodedRow],
) {
  require view.is_of(table, conversion), rows.size == draft.list.size
  require every at, row in draft.list {
    rows[at].region == row.region and view.is_verdict(rows[at].verdict, row.outcomes)
  }

  require every from: List<Int> {
    every to: List<Int> {
      if view.whole.old.has(from)
          and view.whole.new.has(to)
          and stands_for(view.rules, view.ties, from, to) {
        keeps_outcome(draft, view.rules, from, to)
      }
    }
  }

  claim keep_outcomes(rows, table, conversion)

  prove every point: List<Int> {
    every to: List<Int> {
      every from: List<Int> {
        if conversion.has_pair(point, to) and view.sees(table, point, from, to) {
          verdict_at(rows, to) is some(verdict) and verdict.allows(table.outcome_at(point))
        }
      }
    }
  } by {
    prove keeps_outcome(draft, view.rules, from, to)
    prove view.rules.find_where(rule => rule.matches.has(from))
      == table.regions.find_where(region => region.has(point))
    prove rows.find_where(row => row.region.has(to))
      == draft.list.find_where(row => row.region.has(to))
  }
}

proof fn points_suffice(migration: Migration, table: Table) {
  spec conversion = migration.conversion

  require identical(conversion.source, table.vocabulary),
    keep_outcomes(migration.coded_rows, table, conversion)

  claim every before: List<Fact> {
    every after: List<Fact> {
      if conversion.may_represent(before, after) {
        migration.allows(after, table.outcome_for(before))
      }
    }
  } by {
    spec (point, to) = (point_of(conversion.source, before), point_of(conversion.target, after))
    represents_as_changed(conversion, before, point, after, to)
    outcomes_agree(table, before, point)
    rows_agree(migration, after, to)
  }
}
