import ./condition { Condition, Wording, conditions_text, region_of }
import ./problem { Problem }
import ./region { Region }
import ./vocabulary { Fact, Field, Vocabulary }

// A rule matches an input that meets all of its conditions.
pub data Rule { when: List<Condition>, outcome: Text }

pub fn Rule.new(take when: List<Condition>, outcome: Str) -> Rule { Rule { when, outcome } }

pub Rule is Shown {
  fn text(self) -> Text { "{conditions_text(@when)} -> {@outcome}" }
}

// A first-match table, whose rules have been checked against its fields.
pub type Table {
  pub readonly rules: List<Rule>,
  pub readonly otherwise: Text,  // The outcome if no rule matches.
  internal vocabulary: Vocabulary,

  // What each rule matches, and then the whole space, which stands for `otherwise`.
  internal regions: List<Region>,
}

pub fn Table.new(fields: [Field], take rules: List<Rule>, otherwise: Str) -> Table fails Problem {
  vocabulary = Vocabulary(fields)
  var regions = rules.map(rule => region_of(rule.when, vocabulary))
  regions.push(vocabulary.space)
  Table { rules, otherwise, vocabulary, regions }
}

pub fn Table.fields(self) -> [Field] { @vocabulary.fields }

// Returns the outcome of the first rule that matches. The input needs a value for every field.
pub fn Table.decide(self, input: [Fact]) -> Text fails Problem {
  @outcome(@first_match(@vocabulary.encode(input)))
}

internal fn Table.first_match(self, point: [Int]) -> Size {
  @regions.find_where(region => region.has(point)) else panic("the last region has every input")
}

internal fn Table.outcome(self, rule: Size) -> Str {
  if rule == @rules.size { @otherwise } else { @rules[rule].outcome }
}

// Turns a position among the regions into one among the rules, or none for `otherwise`.
internal fn Table.rule_position(self, region: Size) -> Size? {
  if region < @rules.size { region } else { none }
}

internal fn Table.wording(self, at: Size) -> Wording {
  var wording = Wording {}
  Field { name, kind: :numbers(_, _, step) } = @vocabulary.fields[at] else return wording
  for rule in @rules {
    for condition in rule.when {
      if condition.field() == name { wording.add(condition, step) }
    }
  }

  wording
}

pub Table is Shown {
  fn text(self) -> Text {
    (@rules.map(rule => "{rule}") + ["otherwise -> {@otherwise}"]).join("\n")
  }
}
