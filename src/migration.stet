import ./change { Change }
import ./condition { Condition, Wording, conditions_of, conditions_text }
import ./conversion { Conversion }
import ./problem { Problem }
import ./rewrite { rewrite }
import ./rows { Rows }
import ./rule_table { Table }
import ./view { View }
import ./vocabulary { Fact, Field }

// An ambiguous verdict lists the outcomes that compete.
pub type Verdict = decided(outcome: Text) | ambiguous(outcomes: List<Text>)

// A row of the rewritten table. `origin` is the position of the old rule that it comes from, or
// none for the old table's `otherwise`.
pub data Row { when: List<Condition>, verdict: Verdict, origin: Size? }

// A table that has been rewritten for new fields. The first row that matches gives the verdict.
pub type Migration {
  pub readonly rows: List<Row>,
  conversion: Conversion,
  coded_rows: Rows,  // The same rows, as regions.
}

pub fn Migration.new(table: Table, changes: [Change]) -> Migration fails Problem {
  conversion = Conversion(table.vocabulary, changes)
  view = View(table, conversion)
  coded_rows = rewrite(view.rules, view.whole, conversion.target.numeric_sides())
  wordings = view.axes.flat_map(axis => axis.wordings)
  rows = coded_rows.list.map(row => {
    outcomes = row.outcomes.members().map(outcome => view.outcomes[outcome])
    Row {
      when: conditions_of(row.region, conversion.target, wordings),
      verdict: if outcomes is [outcome] { :decided(outcome) } else { :ambiguous(outcomes) },
      origin: if row.origin < table.rules.size { row.origin } else { none },
    }
  })

  Migration { rows, conversion, coded_rows }
}

// The new fields.
pub fn Migration.fields(self) -> [Field] { @conversion.target.fields }

// Turns an old input into a new one. `details` gives the new values that the old input doesn't
// settle, which are those of an added field or a split category.
pub fn Migration.convert(self, input: [Fact], details: [Fact] = []) -> List<Fact> fails Problem {
  @conversion.convert(input, details)
}

// Returns the verdict on a new input, which needs a value for every new field.
pub fn Migration.decide(self, input: [Fact]) -> Verdict fails Problem {
  point = @conversion.target.encode(input)
  at = @coded_rows.list.find_where(row => row.region.has(point)) else panic("the rows cover it all")
  @rows[at].verdict
}

pub Row is Shown {
  fn text(self) -> Text {
    verdict = match @verdict {
      :decided(outcome) => outcome
      :ambiguous(outcomes) => "ambiguous: {outcomes.join(" or ")}"
    }

    "{if @origin is none { "otherwise" } else { conditions_text(@when) }} -> {verdict}"
  }
}
