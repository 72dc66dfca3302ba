// Makes up fields and inputs for tables that are too large for the model to list.

import carryover { Fact, Field }
import random { Rng }

pub fn names(prefix: Str, count: Int) -> List<Text> { List.filled_by(count, n => "{prefix}{n}") }

// A field whose categories are its own name and a number.
pub fn categories(name: Str, count: Int) -> Field {
  Field { name, kind: :categories(names(name, count)) }
}

// A yes-or-no field is only yes once in `odds`, or the first few of dozens would decide every
// input.
pub fn random_input(edit rng: Rng, fields: [Field], odds: Int = 20) -> List<Fact> {
  fields.map(field => match field.kind {
    :categories(["no", "yes"]) =>
      Fact.category(field.name, if rng.below(odds) == 0 { "yes" } else { "no" })
    :categories(all) => Fact.category(field.name, all[rng.below(all.size)])
    :numbers(min, max, step) =>
      Fact.number(field.name, min + step * rng.below((max - min).units / step.units + 1))
  })
}
