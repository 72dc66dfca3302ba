import ./condition { Condition, conditions_text }
import ./vocabulary { Fact, facts_text }

// Some new inputs whose outcome the old table doesn't settle. They're those that meet `when`, apart
// from any that match one of the earlier rows in `unless`. No input is in two ambiguities.
pub data Ambiguity {
  row: Size,  // A position in the migration's rows, as are those in `unless`.
  when: List<Condition>,
  unless: List<Size>,
  outcomes: List<Text>,  // All of these compete for each of the inputs.
  example: List<Fact>,   // One of the inputs.
  cause: Cause,
  first: Witness,
  second: Witness,
}

// With a lost distinction, both witnesses convert to the example. With no precedent, no old input
// converts to it, and the witnesses are two that it could be taken for. The last cause only comes
// with `was_cut_down`. Some old input converts to the example, but at least one of the witnesses
// doesn't, and has a number that would have been recorded for it.
pub type Cause = lost_distinction | no_precedent | cut_down

// An old input, its outcome, and the position of the rule that gave it, or none for `otherwise`.
pub data Witness { input: List<Fact>, outcome: Text, rule: Size? }

// Texts are for people, so they count rules and rows from 1.
pub Witness is Shown {
  fn text(self) -> Text {
    source = if @rule is some(rule) { "rule {rule + 1}" } else { "otherwise" }
    "{facts_text(@input)} -> {@outcome} ({source})"
  }
}

pub Ambiguity is Shown {
  fn text(self) -> Text {
    rows = @unless.map(row => "{row + 1}").join(" or ")
    exceptions = if rows.is_empty() { "" } else { ", unless row {rows} matches" }
    example = if @example.is_empty() { "the empty input" } else { facts_text(@example) }
    introduction = match @cause {
      :lost_distinction => "these old inputs both become {example}"
      :no_precedent => "no old input becomes {example}, which could be taken for either of these"
      :cut_down => "each of these old inputs becomes {example}, or would have been recorded for it"
    }

    """
      row {@row + 1}: {conditions_text(@when)}{exceptions}
        could be {@outcomes.join(" or ")}
        {introduction}:
          {@first}
          {@second}
      """
  }
}
