// Rewrites the rules one by one. Where a rule settles only some of the old inputs behind a new one,
// the later rules are searched for whatever else that new input could get.

import ./int_set { IntSet }
import ./region { Region }
import ./rows { Row, Rows }
import ./tie { Tie, are_kept, find_input }

// Some new inputs, and the old inputs that they may stand for. The old ones are given by their
// class on each axis. Their values on the coarse axes come after those, and may be left off.
pub data Piece { new: Region, old: Region }

// An old rule, and the new inputs that may stand for something it matches. On each axis of a
// piece, either the rule matches all the old values, or each new value stands for all of them.
pub data RuleImage { matches: Region, outcome: Int, pieces: List<Piece> }

// Each rule that repeats an outcome may double the areas. A table with only this many can afford
// that, and its rows then show what each of them does.
const few_repeats = 8

// The last rule has to match everything.
pub fn rewrite(rules: [RuleImage], ties: [Tie], whole: Piece, take is_numeric: List<Bool>) -> Rows {
  // Whatever a new input stands for, that old input's outcome is among those of its row. So where a
  // row has only one outcome, it's the old one.
  claim every from: List<Int> {
    every to: List<Int> {
      if whole.old.has(from) and whole.new.has(to) and stands_for(rules, ties, from, to) {
        keeps_outcome(result, rules, from, to)
      }
    }
  }

  claim every to: List<Int> { (result.outcomes_at(to) is not none) == whole.new.has(to) }

  var rows = Rows(is_numeric)
  repeats = rules.size - Set.of(rules.map(rule => rule.outcome)).size
  cover(edit rows, rules, ties, whole, [], 0, may_skip: repeats > few_repeats)
  rows
}

// Adds rows until they cover an area. The winners are the rules, in order, that have each been
// first to match some of its old inputs so far, and `start` is the rule after the last of them.
fn cover(
  edit rows: Rows,
  rules: [RuleImage],
  ties: [Tie],
  area: Piece,
  winners: [Size],
  start: Size,
  may_skip: Bool,
) {
  proved require every winner in winners { winner < start }
  claim fills_only(area.new, old rows, rows)
  claim every to: List<Int> {
    if area.new.has(to) { rows.outcomes_at(to) is not none }
  }

  claim every from: List<Int> {
    every to: List<Int> {
      if is_pending(old rows, rules, ties, area, from, to)
          and is_accounted_for(rules, winners, start, from) {
        keeps_outcome(rows, rules, from, to)
      }
    }
  }

  spec task = Task { rows, rules, ties, area, winners, start }
  var inputs = copy area.old, found = copy winners

  // Most of an area may have rows already, and a search of them for each later rule would be slow.
  var open = rows.open_part(area.new)
  for next in start..rules.size {
    invariant fills_only(area.new, old rows, rows)
      and is_on_track(task, rows, inputs, found, next, 0)
    invariant rows.is_open_only_in(area.new, open)

    for tried, piece in rules[next].pieces {
      invariant fills_only(area.new, old rows, rows)
        and is_on_track(task, rows, inputs, found, next, tried)
      invariant rows.is_open_only_in(area.new, open)

      if not piece.new.overlaps(open) { continue }
      part = Piece { new: area.new.intersection(piece.new), old: inputs.starting_with(piece.old) }
      if not has_unclaimed(part.old.intersection(rules[next].matches), rules, ties, found) {
        continue
      }

      // Thousands of rules may each compete for the whole area, so that case doesn't recurse.
      if area.new.overhang(piece.new) is :nowhere {
        inputs = part.old
        found.push(next)
        if is_contested(inputs, rules, ties, found) { break }
        if rows.is_open(area.new) { rows.add(row_for(area.new, rules, found)) }
        return
      }

      if may_skip and can_skip(next, part.old, rules, ties, found) { continue }
      if not rows.is_open(part.new) {
        // A merge makes many small areas, which are often full long before the last rule.
        if ties.size > 0 and winners.size > 0 and not rows.is_open(area.new) { return }
        continue
      }

      more = (copy found) + [next]
      if is_contested(part.old, rules, ties, more) {
        // allow(may-not-terminate): each call starts at a later rule.
        cover(edit rows, rules, ties, part, more, next + 1, may_skip)
      } else {
        rows.add(row_for(part.new, rules, more))
      }

      if open.trim(part.new) is :nowhere { return }
    }
  }

  // The winners left nothing for the later rules.
  if rows.is_open(area.new) { rows.add(row_for(area.new, rules, found)) }
}

fn row_for(region: Region, rules: [RuleImage], winners: [Size]) -> Row {
  claim result.region == region and every rule: Int {
    if has_outcome_of(rules, winners, rule) { result.outcomes.has(rules[rule].outcome) }
  }

  Row { region, outcomes: outcomes_of(rules, winners), origin: winners[0] }
}

fn outcomes_of(rules: [RuleImage], winners: [Size]) -> IntSet {
  IntSet.of(winners.map(rule => rules[rule].outcome))
}

// With more winners, it's quicker to try the later rules than to see if any input is left for them.
const few_winners = 16

// Whether a rule after the winners might give some of these old inputs yet another outcome.
fn is_contested(inputs: Region, rules: [RuleImage], ties: [Tie], winners: [Size]) -> Bool {
  if winners.size <= few_winners and not has_unclaimed(inputs, rules, ties, winners) {
    return false
  }

  outcomes = outcomes_of(rules, winners)
  later = rules[winners[winners.size - 1] + 1..]
  later.any(rule => not outcomes.has(rule.outcome) and rule.matches.overlaps(inputs))
}

// Whether a rule needs no area of its own for the old inputs of one of its pieces, since it adds no
// outcome to the winners', and hides none of a later rule's.
fn can_skip(rule: Size, inputs: Region, rules: [RuleImage], ties: [Tie], winners: [Size]) -> Bool {
  claim if result { has_outcome_of(rules, winners, rule) }

  if not winners.any(winner => rules[winner].outcome == rules[rule].outcome) { return false }
  outcomes = outcomes_of(rules, winners)
  var others = List<read RuleImage>(), claimed = List<read Region>()
  for winner in winners {
    others.push(rules[winner])
    claimed.push(rules[winner].matches)
  }

  for later in rules[rule + 1..] { others.push(later) }
  own = rules[rule].matches
  taken = inputs.intersection(own).trimmed(claimed)
  any axis in 0..rules[rule].pieces[0].old.sides.size {
    not ties.any(tie => tie.axis == axis)
      and have_twins(taken, axis, inputs.sides[axis].difference(own.sides[axis]), others, outcomes)
  }
}

// Whether one of the spare classes can replace any of these inputs' own on an axis, and leave each
// with the same rule, if that has a new outcome. A new input stands for both or neither, since a
// piece only has spare classes on an axis where each new value stands for all of them.
fn have_twins(
  inputs: Region,
  axis: Size,
  take spare: IntSet,
  rules: [read RuleImage],
  known: IntSet,
) -> Bool {
  if spare.is_empty() { return false }
  own = inputs.sides[axis]
  var both = copy inputs, left = spare
  both.sides[axis] = own.union(left)
  for rule in rules {
    if not rule.matches.overlaps(both) { continue }
    classes = rule.matches.sides[axis]

    // No rule may take a twin but not its original, and one with a new outcome has to take both.
    if not classes.includes(own) { left = left.difference(classes) }
    if not known.has(rule.outcome) and classes.overlaps(own) { left = left.intersection(classes) }
    if left.is_empty() { return false }
  }

  true
}

// Whether some of these old inputs match none of the winners.
fn has_unclaimed(inputs: Region, rules: [RuleImage], ties: [Tie], winners: [Size]) -> Bool {
  claim if not result {
    every from: List<Int> {
      if inputs.has(from) and are_kept(ties, from) {
        any rule in winners { rule < rules.size and rules[rule].matches.has(from) }
      }
    }
  }

  var claimed = List<read Region>()
  for rule in winners { claimed.push(rules[rule].matches) }
  find_input(inputs, ties, claimed) is not none
}

// The claims above are written in terms of these definitions. `from` is an old input, and `to` a
// new.

// Whether the ties and the rules' pieces allow for one input to become the other.
pub spec fn stands_for(rules: [RuleImage], ties: [Tie], from: [Int], to: [Int]) -> Bool {
  are_kept(ties, from) and every rule in rules { rule.allows(from, to) }
}

pub spec fn RuleImage.allows(self, from: [Int], to: [Int]) -> Bool {
  (not @matches.has(from) or any piece in @pieces { piece.new.has(to) })
    and every piece in @pieces { not piece.new.has(to) or piece.old.has_start_of(from) }
}

spec fn winner_of(rules: [RuleImage], from: [Int]) -> Int? {
  rules.find_where(rule => rule.matches.has(from))
}

pub spec fn keeps_outcome(rows: Rows, rules: [RuleImage], from: [Int], to: [Int]) -> Bool {
  rows.outcomes_at(to) is some(outcomes)
    and if winner_of(rules, from) is some(rule) { outcomes.has(rules[rule].outcome) } else { true }
}

spec fn is_pending(
  rows: Rows,
  rules: [RuleImage],
  ties: [Tie],
  area: Piece,
  from: [Int],
  to: [Int],
) -> Bool {
  area.old.has(from)
    and area.new.has(to)
    and stands_for(rules, ties, from, to)
    and rows.outcomes_at(to) is none
}

spec fn has_outcome_of(rules: [RuleImage], winners: [Size], rule: Int) -> Bool {
  0 <= rule < rules.size and any winner in winners {
    winner < rules.size and rules[winner].outcome == rules[rule].outcome
  }
}

// Whether an old input gets the outcome of one of the winners, or else gets as far as the next
// rule.
spec fn is_accounted_for(rules: [RuleImage], winners: [Size], next: Int, from: [Int]) -> Bool {
  if winner_of(rules, from) is some(rule) {
    rule >= next or has_outcome_of(rules, winners, rule)
  } else {
    true
  }
}

// What a call of `cover` started with.
spec data Task {
  rows: Rows,
  rules: [RuleImage],
  ties: [Tie],
  area: Piece,
  winners: [Size],
  start: Int,
}

// Whether each input of a task either has a row that keeps its outcome, or is among those that are
// left, and can still get one from the winners found so far or from a piece that hasn't been tried.
spec fn is_on_track(
  task: Task,
  rows: Rows,
  left: Region,
  found: [Size],
  next: Int,
  tried: Int,
) -> Bool {
  Task { rules, ties, area, winners, start, .. } = task
  (every winner in found { winner < next }) and every from: List<Int> {
    every to: List<Int> {
      if is_pending(task.rows, rules, ties, area, from, to)
          and is_accounted_for(rules, winners, start, from) {
        if rows.outcomes_at(to) is none {
          left.has(from)
            and is_accounted_for(rules, found, next, from)
            and (winner_of(rules, from) != next
              or has_outcome_of(rules, found, next)
              or every done, piece in rules[next].pieces { done >= tried or not piece.new.has(to) })
        } else {
          keeps_outcome(rows, rules, from, to)
        }
      }
    }
  }
}

// Whether the only points that have changed are in this region, and had no row before.
spec fn fills_only(region: Region, before: Rows, after: Rows) -> Bool {
  every to: List<Int> {
    after.outcomes_at(to) == before.outcomes_at(to)
      or (region.has(to) and before.outcomes_at(to) is none)
  }
}
