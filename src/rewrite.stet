// Rewrites the rules one by one. Where a rule settles only some of the old inputs behind a new one,
// the later rules are searched for whatever else that new input could get.
//
// This file has the method, and all that a right answer needs. shortcuts.stet only makes it quick.

part shortcuts, proofs/rewrite

import ./int_set { IntSet }
import ./region { Region }
import ./rows { DraftRow, Rows }
import ./tie { Tie, are_kept, find_input }

// Some new inputs, and the old inputs that they may stand for. The old ones are given by their
// class on each axis. Their values on the coarse axes come after those, and may be left off.
pub data Piece { new: Region, old: Region }

// An old rule, and the new inputs that may stand for something it matches. On each axis of a
// piece, either the rule matches all the old values, or each new value stands for all of them.
pub data RuleImage { matches: Region, outcome: Int, pieces: List<Piece> }

// The last rule has to match everything.
pub fn rewrite(
  rules: [RuleImage],
  ties: [Tie],
  axis_count: Size,
  whole: Piece,
  take is_numeric: List<Bool>,
) -> Rows {
  // Whatever a new input stands for, that old input's outcome is among those of its row. So where a
  // row has only one outcome, it's the old one.
  claim every from: List<Int> {
    every to: List<Int> {
      if whole.old.has(from) and whole.new.has(to) and stands_for(rules, ties, from, to) {
        keeps_outcome(result, rules, from, to)
      }
    }
  }

  claim every to: List<Int> { (result.outcomes_at(to) is not none) == whole.new.has(to) }

  var rows = Rows(is_numeric)
  rewriter = Rewriter { rules, ties, twin_axes: twin_axes(rules, ties, axis_count) }
  rewriter.cover(edit rows, Area { new: whole.new, old: whole.old, winners: [], next_rule: 0 })
  rows
}

type Rewriter {
  rules: [RuleImage],
  ties: [Tie],
  twin_axes: List<Size>,  // Only `can_skip` uses these.
}

// Some new inputs that need rows, and the old inputs behind them. The winners are the rules, in
// order, that have each been first to match some of those so far. They're all before `next_rule`.
data Area { new: Region, old: Region, winners: List<Size>, next_rule: Size }

// Adds rows until they cover an area. Each later rule gets the parts in which it wins something,
// and the area's winners get the rest.
//
// The search only adds the shortcuts. Without them it would give each `part_won` that still lacks
// some rows, keep the same area, and never be over early. rewrite.tests has that version.
fn Rewriter.cover(self, edit rows: Rows, area: Area) {
  proved require every winner in area.winners { winner < area.next_rule }
  claim fills_only(area.new, old rows, rows)
  claim every to: List<Int> {
    if area.new.has(to) { rows.outcomes_at(to) is not none }
  }

  claim every from: List<Int> {
    every to: List<Int> {
      if is_pending(old rows, @rules, @ties, area, from, to)
          and is_accounted_for(@rules, area.winners, area.next_rule, from) {
        keeps_outcome(rows, @rules, from, to)
      }
    }
  }

  spec task = Task { rows, rules: @rules, ties: @ties, area }
  var search = Search(area, rows)
  for rule in area.next_rule..@rules.size {
    // Each input has a row that keeps its outcome, or can still get one.
    invariant is_in_step(task, rows, search) and is_on_track(task, rows, search, rule, 0)

    // The rule is worth trying, and an input that a winner matches can't get its outcome from it.
    invariant not search.is_over() and every winner in search.area.winners { winner < rule }

    for tried, piece in @rules[rule].pieces {
      invariant is_in_step(task, rows, search) and is_on_track(task, rows, search, rule, tried)
      invariant not search.is_over() and every winner in search.area.winners { winner < rule }

      if search.part_to_cover(self, rows, rule, piece) is some(part) {
        // allow(may-not-terminate): each call starts at a later rule.
        if @is_contested(part) { @cover(edit rows, part) } else { rows.add(@row_for(part)) }
        search.note_covered(part)
      }

      if search.is_done_with(rule) { break }
    }

    if search.is_over() { break }
  }

  if search.is_open(rows) { rows.add(@row_for(search.area)) }
}

// Returns the part of an area that's in a piece of a rule, unless the area's winners leave that
// rule nothing there.
fn Rewriter.part_won(self, area: Area, rule: Size, piece: Piece) -> Area? {
  inputs = area.old.starting_with(piece.old)
  if not @has_unclaimed(inputs.intersection(@rules[rule].matches), area.winners) { return none }
  Area {
    new: area.new.intersection(piece.new),
    old: inputs,
    winners: area.winners + [rule],
    next_rule: rule + 1,
  }
}

// With more winners, it's quicker to try the later rules than to see if any input is left for them.
const few_winners = 16

// Whether a later rule might give some of an area's old inputs yet another outcome.
fn Rewriter.is_contested(self, area: Area) -> Bool {
  if area.winners.size <= few_winners and not @has_unclaimed(area.old, area.winners) {
    return false
  }

  outcomes = @outcomes_of(area.winners)
  later = @rules[area.next_rule..]
  later.any(rule => not outcomes.has(rule.outcome) and rule.matches.overlaps(area.old))
}

// Whether some of these old inputs match none of the winners.
fn Rewriter.has_unclaimed(self, inputs: Region, winners: [Size]) -> Bool {
  claim if not result {
    every from: List<Int> {
      if inputs.has(from) and are_kept(@ties, from) {
        any rule in winners { rule < @rules.size and @rules[rule].matches.has(from) }
      }
    }
  }

  var claimed = List<read Region>()
  for rule in winners { claimed.push(@rules[rule].matches) }
  find_input(inputs, @ties, claimed) is not none
}

fn Rewriter.row_for(self, area: Area) -> DraftRow {
  claim result.region == area.new and every rule: Int {
    if has_outcome_of(@rules, area.winners, rule) { result.outcomes.has(@rules[rule].outcome) }
  }

  DraftRow { region: area.new, outcomes: @outcomes_of(area.winners), origin: area.winners[0] }
}

fn Rewriter.outcomes_of(self, winners: [Size]) -> IntSet {
  IntSet.of(winners.map(rule => @rules[rule].outcome))
}
