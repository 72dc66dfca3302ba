// An exact decimal. Floats aren't used, since their error can move a value across a line.
//
// The range is what 64 bits hold at six places, with a little room to step past either end.
pub type Number = Millionths where -9_000_000_000_000 <= it <= 9_000_000_000_000
pub type Millionths = Decimal(6)

pub fn number_text(number: Number) -> Text { number.text().without_trailing_zeros() }
