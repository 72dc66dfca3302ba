import ./condition {
  Condition, all_fit, are_met_at, codes_agree, conditions_text, describe, meets, region_of,
}
import ./problem { Problem }
import ./region { Region, is_first_with }
import ./vocabulary { Fact, Field, Vocabulary, are_sound, is_input, is_within, spells }

// A rule matches an input that meets all of its conditions.
pub data Rule { when: List<Condition>, outcome: Text }

pub fn Rule.new(take when: List<Condition>, outcome: Str) -> Rule { Rule { when, outcome } }

pub Rule is Shown {
  fn text(self) -> Text { "{conditions_text(@when)} -> {@outcome}" }
}

// A first-match table, whose rules have been checked against its fields.
pub type Table {
  pub readonly rules: List<Rule>,
  pub readonly otherwise: Text,  // The outcome if no rule matches.
  internal readonly vocabulary: Vocabulary,

  // What each rule matches, and then the whole space, which stands for `otherwise`.
  internal readonly regions: List<Region>,
}
  claim @regions.size == @rules.size + 1 and @regions[@rules.size] == @vocabulary.space
  claim every region in @regions { is_within(region, @vocabulary.fields) }
  claim every at, rule in @rules {
    all_fit(rule.when, @vocabulary.fields) and describe(rule.when, @vocabulary, @regions[at])
  }

pub fn Table.new(fields: [Field], take rules: List<Rule>, otherwise: Str) -> Table fails Problem {
  claim succeeds == (are_sound(fields) and every rule in old rules { all_fit(rule.when, fields) })
  claim if succeeds {
    result.fields() == fields and result.rules == old rules and result.otherwise == otherwise
  }

  vocabulary = Vocabulary(fields)
  var regions = rules.map(rule => region_of(rule.when, vocabulary))
  regions.push(vocabulary.space)
  Table { rules, otherwise, vocabulary, regions }
}

pub fn Table.fields(self) -> [Field] { @vocabulary.fields }

// Returns the outcome of the first rule that matches. The input needs a value for every field.
pub fn Table.decide(self, input: [Fact]) -> Text fails Problem {
  claim succeeds == is_input(@fields(), input)
  claim if succeeds { result == @outcome_for(input) }

  point = @vocabulary.encode(input)
  proof outcomes_agree(self, input, point)
  @outcome(@first_match(point))
}

internal fn Table.first_match(self, point: [Int]) -> Size {
  @regions.find_where(region => region.has(point)) else panic("the last region has every input")
}

internal fn Table.outcome(self, rule: Size) -> Str {
  if rule == @rules.size { @otherwise } else { @rules[rule].outcome }
}

// Inside the package, `otherwise` is the last of this many rules. The caller knows it as none.
pub fn rule_position(at: Size, count: Size) -> Size? {
  if at + 1 < count { at } else { none }
}

// Gives a rule more conditions, which everything that it matches already meets.
internal fn Table.add_implied(edit self, at: Size, take more: List<Condition>) {
  require at < @rules.size
  proved require all_fit(more, @vocabulary.fields)
  proved require every point: List<Int> {
    if @regions[at].has(point) { are_met_at(more, @vocabulary.fields, point) }
  }

  claim @is_edit_of(old self) and @rules.size == old @rules.size and @regions == old @regions
  claim every point: List<Int> { @outcome_at(point) == (old self).outcome_at(point) }

  @rules[at].when.append(more)
}

internal fn Table.delete_rule(edit self, at: Size) {
  require at < @rules.size
  claim @is_edit_of(old self) and @rules.size == old @rules.size - 1
  claim every point: List<Int> {
    if not is_first_with(old @regions, at, point)
        or (old self).falls_alike(at, old @regions.size, point) {
      @outcome_at(point) == (old self).outcome_at(point)
    }
  }

  _ = @rules.remove(at)
  _ = @regions.remove(at)
}

internal fn Table.set_conditions(edit self, at: Size, take when: List<Condition>) fails Problem {
  require at < @rules.size
  claim succeeds == all_fit(old when, @fields())
  claim @is_edit_of(old self) and @rules.size == old @rules.size
  claim if succeeds { describe(old when, @vocabulary, @regions[at]) }
  claim every other, region in old @regions {
    @outcome(other) == (old self).outcome(other) and (other == at or @regions[other] == region)
  }

  @regions[at] = region_of(when, @vocabulary)
  @rules[at].when = when
}

pub Table is Shown {
  fn text(self) -> Text {
    (@rules.map(rule => "{rule}") + ["otherwise -> {@otherwise}"]).join("\n")
  }
}

// What a table means to the caller.
pub spec fn Table.outcome_for(self, input: [Fact]) -> Text {
  @rules.first_where(rule => meets(input, rule.when))?.outcome else @otherwise
}

pub spec fn Table.gives(self, outcome: Text) -> Bool {
  outcome == @otherwise or any rule in @rules { rule.outcome == outcome }
}

// The same, in terms of codes.
internal spec fn Table.outcome_at(self, point: [Int]) -> Text {
  at = @regions.find_where(region => region.has(point)) else @rules.size
  if at < @rules.size { @rules[at].outcome } else { @otherwise }
}

// Whether a table has another's fields and `otherwise`, and no more rules.
internal spec fn Table.is_edit_of(self, other: Table) -> Bool {
  identical(@vocabulary, other.vocabulary)
    and @otherwise == other.otherwise
    and @rules.size <= other.rules.size
}

// Whether the next rule after this one that has a point, if it's before `end`, has the same
// outcome.
internal spec fn Table.falls_alike(self, rule: Int, end: Int, point: [Int]) -> Bool {
  0 <= rule < @rules.size and every later in rule + 1..min(end, @regions.size) {
    not @regions[later].has(point)
      or (@rules.get(later)?.outcome else @otherwise) == @rules[rule].outcome
      or any between in rule + 1..later { @regions[between].has(point) }
  }
}

internal proof fn outcomes_agree(table: Table, input: [Fact], point: [Int]) {
  require spells(table.fields(), input, point)
  claim table.outcome_for(input) == table.outcome_at(point)

  prove every at, rule in table.rules {
    meets(input, rule.when) == table.regions[at].has(point)
  } by {
    codes_agree(rule.when, table.fields(), input, point)
  }
}
