import carryover { Verdict }

// Returns the outcome that's decided, or those that compete. There's one just if it's decided.
pub fn possible_outcomes(verdict: Verdict) -> Set<Text> {
  match verdict {
    :decided(outcome) => Set.of([outcome])
    :ambiguous(outcomes) => {
      distinct = Set.of(outcomes)
      if distinct.size < max(2, outcomes.size) { panic("{outcomes} aren't competing outcomes") }
      distinct
    }
  }
}
