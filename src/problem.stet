import ./number { Number, number_text }

// A mistake in what the caller passed.
pub type Problem =
  | repeated_field(field: Text)
  | repeated_category(field: Text, category: Text)
  | no_values(field: Text)
  | bad_step(field: Text)
  | unknown_field(field: Text)
  | unknown_category(field: Text, category: Text)
  | not_numeric(field: Text)
  | not_categorical(field: Text)
  | out_of_range(field: Text, number: Number)
  | between_steps(field: Text, number: Number)
  | backwards(field: Text, low: Number, high: Number)
  | no_multiple(field: Text, low: Number, high: Number)
  | no_categories(field: Text)
  | missing_field(field: Text)
  | changed_twice(field: Text)
  | divides_by_zero(field: Text)
  | multiplies_by_zero(field: Text)
  | needs_rounding(field: Text)
  | too_large(field: Text)
  | bands_out_of_order(field: Text)
  | impossible_case(conditions: Text)
  | not_covered(values: Text)
  | contradicts_input(field: Text)
  | unknown_outcome(outcome: Text)
  | unresolved(row: Size, input: Text)

pub Problem is Shown {
  fn text(self) -> Text {
    match self {
      :repeated_field(field) => "{field} is given twice"
      :repeated_category(field, category) => "{field} has the category {category} twice"
      :no_values(field) => "{field} has no possible values"
      :bad_step(field) => "the step of {field} has to be more than 0"
      :unknown_field(field) => "{field} isn't a field that can be used here"
      :unknown_category(field, category) => "{field} has no category {category}"
      :not_numeric(field) => "{field} holds categories, not numbers"
      :not_categorical(field) => "{field} holds numbers, not categories"
      :out_of_range(field, number) => "{number_text(number)} is outside the range of {field}"
      :between_steps(field, number) => "{number_text(number)} isn't a multiple of {field}'s step"
      :backwards(field, low, high) =>
        "the range of {field} from {number_text(low)} to {number_text(high)} is backwards"
      :no_multiple(field, low, high) =>
        "nothing from {number_text(low)} to {number_text(high)} is a multiple of {field}'s step"
      :no_categories(field) => "a condition asks for {field} to be one of no categories"
      :missing_field(field) => "a value is needed for {field}"
      :changed_twice(field) => "{field} is in more than one change"
      :divides_by_zero(field) => "the formula for {field} divides by 0"
      :multiplies_by_zero(field) =>
        "the formula for {field} multiplies by 0, so it can't be worked backwards"
      :needs_rounding(field) => "the formula for {field} isn't exact, so it has to say how to round"
      :too_large(field) => "the formula for {field} gives numbers outside -9 trillion to 9 trillion"
      :bands_out_of_order(field) => "each band of {field} has to start above the one before it"
      :impossible_case(conditions) => "no new value meets {conditions}"
      :not_covered(values) => "no band or case covers {values}"
      :contradicts_input(field) => "the old input can't become the value that's given for {field}"
      :unknown_outcome(outcome) => "the policy prefers {outcome}, which the old table never gives"
      :unresolved(row, input) => "row {row + 1} is ambiguous, and no ruling applies to {input}"
    }
  }
}
