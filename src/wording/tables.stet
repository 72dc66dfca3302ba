// Reads the wording of one of a table's fields, and writes a wording back into its rules.

import ../int_set { IntSet }
import ../region { Region }
import ../remainder { Remainder }
import ../rival { find_rival }
import ../rule_table { Table }
import ./limits { Wording }
import ./writing { take_conditions }

pub fn wording_of(table: Table, at: Size) -> Wording {
  var wording = Wording {}
  for rule in table.rules { wording.add_from(rule.when, table.fields()[at]) }
  wording
}

// Makes the rules draw each of their lines on a field in every way that a wording does, as in
// `kg <= 5 and kg < 6`. The first rule that ends at a line gets the limits that the table lacks.
pub fn keep_wording(edit table: Table, at: Size, wording: Wording) {
  require at < table.vocabulary.fields.size
  claim table.is_edit_of(old table) and table.rules.size == old table.rules.size
  claim every point: List<Int> { table.outcome_at(point) == (old table).outcome_at(point) }

  :numbers(_, _, step) = table.fields()[at].kind else return
  name = copy table.fields()[at].name
  all = table.vocabulary.space.sides[at].spans[0]
  var lacking = wording.without(wording_of(table, at))
  for rule in 0..table.rules.size {
    [span] =
      table.regions[rule].sides[at].spans else panic("a resolved rule has one range of numbers")
    table.add_implied(rule, take_conditions(edit lacking, name, step, span, all))
  }
}

// A line *counts* if some input's outcome changes across it. A short table has to keep the wording
// of those lines, and may forget the others, so a later migration mustn't depend on the others.
pub fn wording_that_counts(table: Table, at: Size) -> Wording {
  if table.fields()[at].kind is :categories(_) { return Wording {} }
  all = table.vocabulary.space.sides[at]
  var edges = Set<Int>()
  for rule, region in table.regions {
    for span in region.sides[at].spans {
      for (inside, outside) in [(span.start, span.start - 1), (span.end - 1, span.end)] {
        edge = max(inside, outside)
        if edges.has(edge) or not all.has(outside) { continue }
        if changes_at_edge(table, rule, at, inside, outside) { edges.add(edge) }
      }
    }
  }

  Wording { limits: wording_of(table, at).limits.filter(limit => edges.has(limit.edge())) }
}

// Whether some point that a rule decides gets another outcome from a later rule, when its value for
// one field steps from just inside the rule to just outside it.
fn changes_at_edge(table: Table, rule: Size, at: Size, inside: Int, outside: Int) -> Bool {
  border = moved(table.regions[rule], at, inside)
  earlier = table.regions[..rule]
  taken =
    earlier.filter(region => region.overlaps(border)).map(region => moved(region, at, outside))
  var rest = Remainder(moved(border, at, outside), earlier)
  for region in taken { rest.remove(region) }
  find_rival(table, rule, rest) is not none
}

// Gives every point of a region one value for a field.
fn moved(take region: Region, at: Size, value: Int) -> Region {
  region.sides[at] = IntSet.only(value)
  region
}
