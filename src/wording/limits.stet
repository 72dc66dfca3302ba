// How a table words the lines that it draws on a number. Start here, for all of this folder.
//
// - A *line* runs between two neighboring values of a field, such as 5 and 6 whole kilograms.
// - Its *edge* is the first code past it, here 6. That's how the code refers to a line.
// - A *limit* is one way to write a line, by naming the value on one side of it. `kg <= 5` and
//   `kg > 5` are the limit just after 5, while `kg < 6` and `kg >= 6` are the one just before 6.
//   SPEC.md and README.md also call it a threshold.
// - A *wording* is all the limits on one field. A line that has both of its limits is *drawn both
//   ways*.
//
// The wording changes no outcome now. It's kept for a later, finer unit, since 5500 g is past the
// limit just after 5, but short of the one just before 6. With both, it's in doubt.
//
// This is how `lb > 50`, rounded down to whole kilograms, comes to be `kg >= 23 and kg > 22`.
// 1. tables.stet reads the old table's wording, which is the limit just after 50.
// 2. rescaling.stet takes that to the new unit. Rounding moves 50 lb to 22 kg, so the line between
//    22 and 23 is drawn both ways. A recode's new fields get the wording of its cases instead.
// 3. writing.stet writes each row with one limit for each line, here `kg >= 23`.
// 4. settling.stet draws both ways any line that the policy has moved another onto.
// 5. tables.stet gives the resolved table the limits that it still lacks, here `kg > 22`, along
//    with the rulings' own. Shortening keeps those that count in the same way.

import ../condition { Condition, edge_after, edge_before }
import ../number { Number }
import ../vocabulary { Field }

pub type Limit = before(code: Int) | after(code: Int)

// Returns the limit that names a code, on the side of it that faces another.
pub fn Limit.beside(code: Int, toward: Int) -> Limit {
  if toward > code { :after(code) } else { :before(code) }
}

pub fn Limit.code(self) -> Int {
  match self {
    :before(code) | :after(code) => code
  }
}

pub fn Limit.edge(self) -> Int {
  match self {
    :before(code) => code
    :after(code) => code + 1
  }
}

// Returns the two limits that can draw a line.
pub fn both_ways(edge: Int) -> [Limit; 2] { [:after(edge - 1), :before(edge)] }

// Returns the limits that a condition puts on a field. One that's written between two steps counts
// as a limit on each.
pub fn limits_of(condition: Condition, field: Field) -> List<Limit> {
  :numbers(_, _, step) = field.kind else return []
  if condition.field() != field.name { return [] }
  match condition {
    :one_of(_, _) | :none_of(_, _) => []
    :below(_, number) | :at_least(_, number) => limits_before(number, step)
    :at_most(_, number) | :above(_, number) => limits_after(number, step)
    :equals(_, number) => limits_before(number, step) + limits_after(number, step)
    :between(_, low, high) => limits_before(low, step) + limits_after(high, step)
  }
}

fn limits_before(number: Number, step: Number) -> List<Limit> {
  edge = edge_before(number, step)
  if number % step == 0 { [:before(edge)] } else { copy both_ways(edge)[..] }
}

fn limits_after(number: Number, step: Number) -> List<Limit> {
  edge = edge_after(number, step)
  if number % step == 0 { [:after(edge - 1)] } else { copy both_ways(edge)[..] }
}

pub data Wording { limits: Set<Limit> = Set() }

// Adds the limits that some conditions put on a field.
pub fn Wording.add_from(edit self, conditions: [Condition], field: Field) {
  if field.kind is :categories(_) { return }
  for condition in conditions { @limits.extend(limits_of(condition, field)) }
}

// Whether it draws a line, in either way.
pub fn Wording.draws(self, edge: Int) -> Bool { both_ways(edge).any(limit => @limits.has(limit)) }

// Returns the limit that draws a line, unless it's drawn both ways or not at all.
pub fn Wording.sole_limit(self, edge: Int) -> Limit? {
  claim result is none or result == :after(edge - 1) or result == :before(edge)

  match (@limits.has(:after(edge - 1)), @limits.has(:before(edge))) {
    (true, false) => :after(edge - 1)
    (false, true) => :before(edge)
    else => none
  }
}

// Which side of a line the values between its two neighbors are on, in a finer unit.
pub type Gap = goes_below | goes_above | in_doubt

// Where no limit draws a line, either neighbor will do, since the rules treat them alike.
pub fn Wording.gap_at(self, edge: Int) -> Gap {
  if not @limits.has(:before(edge)) { return :goes_above }
  if @limits.has(:after(edge - 1)) { :in_doubt } else { :goes_below }
}

// Adds another wording's limits, for the lines that this one doesn't draw.
pub fn Wording.filled_from(self, other: Wording) -> Wording {
  Wording { limits: @limits.union(other.limits.filter(limit => not @draws(limit.edge()))) }
}

pub fn Wording.without(self, other: Wording) -> Wording {
  Wording { limits: @limits.difference(other.limits) }
}
