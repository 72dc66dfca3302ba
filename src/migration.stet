import ./ambiguity { Ambiguity, Witness }
import ./change { Change }
import ./condition { Condition, Wording, conditions_of, conditions_text, region_of }
import ./conversion { Conversion }
import ./policy { CodedRuling, OpenRow, Ruling, Unsettled, Verdict, settle }
import ./problem { Problem }
import ./rewrite { rewrite }
import ./rule_table { Rule, Table }
import ./view { View }
import ./vocabulary { Fact, Field, facts_text }
import ./witness { Illustrator }

// A row of the rewritten table. `origin` is the position of the old rule that it comes from, or
// none for the old table's `otherwise`.
pub data Row { when: List<Condition>, verdict: Verdict, origin: Size? }

// A table that has been rewritten for new fields. The first row that matches gives the verdict.
pub type Migration {
  pub readonly rows: List<Row>,
  pub readonly ambiguities: List<Ambiguity>,  // One for each ambiguous row.
  conversion: Conversion,
  open_rows: List<OpenRow>,  // The same rows, as regions.
  old_outcomes: List<Text>,
  otherwise: Text,
}

pub fn Migration.new(table: Table, changes: [Change]) -> Migration fails Problem {
  conversion = Conversion(table.vocabulary, changes)
  view = View(table, conversion)
  var coded_rows = rewrite(view.rules, view.whole, conversion.target.numeric_sides())
  exceptions = coded_rows.trim()
  wordings = view.axes.flat_map(axis => axis.wordings)
  illustrator = Illustrator(view, conversion)
  var rows = List<Row>(), ambiguities = List<Ambiguity>()
  for at, row in coded_rows.list {
    origin = table.rule_position(row.origin)
    when = conditions_of(row.region, conversion.target, wordings)
    if row.outcomes.sole_member() is some(outcome) {
      rows.push(Row { when, verdict: :decided(view.outcomes[outcome]), origin })
      continue
    }

    outcomes = row.outcomes.members().map(outcome => view.outcomes[outcome])
    rows.push(Row { when, verdict: :ambiguous(outcomes), origin })
    found = illustrator.illustrate(coded_rows, at, exceptions[at])
    ambiguities.push(Ambiguity {
      row: at,
      when,
      unless: exceptions[at],
      outcomes,
      example: conversion.target.decode(found.new),
      cause: if found.is_converted { :lost_distinction } else { :no_precedent },
      first: witness(table, found.first),
      second: witness(table, found.second),
    })
  }

  open_rows = List.filled_by(rows.size, at => OpenRow {
    region: coded_rows.list[at].region,
    verdict: rows[at].verdict,
  })

  Migration {
    rows,
    ambiguities,
    conversion,
    open_rows,
    old_outcomes: view.outcomes,
    otherwise: table.otherwise,
  }
}

fn witness(table: Table, point: [Int]) -> Witness {
  rule = table.first_match(point)
  Witness {
    input: table.vocabulary.decode(point),
    outcome: table.outcome(rule),
    rule: table.rule_position(rule),
  }
}

// The new fields.
pub fn Migration.fields(self) -> [Field] { @conversion.target.fields }

// Turns an old input into a new one. `details` gives the new values that the old input doesn't
// settle, which are those of an added field or a split category.
pub fn Migration.convert(self, input: [Fact], details: [Fact] = []) -> List<Fact> fails Problem {
  @conversion.convert(input, details)
}

// Returns the verdict on a new input, which needs a value for every new field.
pub fn Migration.decide(self, input: [Fact]) -> Verdict fails Problem {
  point = @conversion.target.encode(input)
  @open_rows.first_where(row => row.region.has(point))?.verdict else panic("the rows cover it all")
}

// Returns an ordinary table over the new fields, if the policy settles every ambiguous input.
pub fn Migration.resolve(self, policy: [Ruling]) -> Table fails Problem {
  settled = settle(
    @open_rows,
    policy.map(ruling => @encode(ruling)),
  ) catch Unsettled { row, point } {
    fail :unresolved(row, facts_text(@conversion.target.decode(point)))
  }

  var rules = List<Rule>()
  for part in settled {
    if @rows[part.row].origin is none { continue }
    var when = copy @rows[part.row].when
    if part.ruling is some(ruling) { when.append(@narrowing(policy[ruling].when, part.row)) }
    rules.push(Rule(when, part.outcome))
  }

  Table(@fields(), rules, @otherwise)
}

fn Migration.encode(self, ruling: Ruling) -> CodedRuling fails Problem {
  // A misspelled outcome would never compete, and the next one would win without anyone noticing.
  if ruling.choice is :prefer(ranking) {
    for outcome in ranking {
      if not @old_outcomes.has(outcome) { fail :unknown_outcome(outcome) }
    }
  }

  CodedRuling { region: region_of(ruling.when, @conversion.target), choice: ruling.choice }
}

// Leaves out the conditions that a row's own already imply.
fn Migration.narrowing(self, conditions: [Condition], row: Size) -> List<Condition> fails Problem {
  own = region_of(@rows[row].when, @conversion.target)
  conditions.filter(each => own.overhang(region_of([each], @conversion.target)) is not :nowhere)
}

pub Row is Shown {
  fn text(self) -> Text {
    verdict = match @verdict {
      :decided(outcome) => outcome
      :ambiguous(outcomes) => "ambiguous: {outcomes.join(" or ")}"
    }

    "{if @origin is none { "otherwise" } else { conditions_text(@when) }} -> {verdict}"
  }
}

// The rewritten table, and then its ambiguities.
pub Migration is Shown {
  fn text(self) -> Text {
    listing = List.filled_by(@rows.size, at => "{at + 1}. {@rows[at]}").join("\n")
    ([listing] + @ambiguities.map(ambiguity => "{ambiguity}")).join("\n\n")
  }
}
