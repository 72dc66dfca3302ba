// Rewrites the rules one by one. Where a rule settles only some of the old inputs behind a new one,
// the later rules are searched for whatever else that new input could get.

import ./int_set { IntSet }
import ./region { Region }
import ./rows { Row, Rows }

// Some new inputs, and the old inputs that they may stand for. The old ones are given by their
// class on each axis.
pub data Piece { new: Region, old: Region }

// An old rule, and the new inputs that may stand for something it matches. Within a piece, every
// new input has the rule matching the same old ones.
pub data RuleImage { matches: Region, outcome: Int, pieces: List<Piece> }

// The last rule has to match everything.
pub fn rewrite(rules: [RuleImage], whole: Piece, take is_numeric: List<Bool>) -> Rows {
  var rows = Rows(is_numeric)
  cover(edit rows, rules, whole, [])
  rows
}

// Adds rows until they cover an area. The winners are the rules, in order, that have each been
// first to match some of its old inputs so far.
fn cover(edit rows: Rows, rules: [RuleImage], area: Piece, winners: [Size]) {
  start = if winners.last() is some(last) { last + 1 } else { 0 }
  for next in start..rules.size {
    for piece in rules[next].pieces {
      if not piece.new.overlaps(area.new) { continue }
      part = Piece { new: area.new.intersection(piece.new), old: area.old.intersection(piece.old) }
      if not has_unclaimed(part.old.intersection(rules[next].matches), rules, winners) { continue }
      if rows.is_open(part.new) {
        more = winners + [next]
        outcomes = IntSet.of(more.map(rule => rules[rule].outcome))
        if has_unclaimed(part.old, rules, more)
            and has_rival(part.old, rules[next + 1..], outcomes) {
          // allow(may-not-terminate): each call starts at a later rule.
          cover(edit rows, rules, part, more)
        } else {
          rows.add(Row { region: part.new, outcomes, origin: more[0] })
        }
      }

      if area.new.overhang(piece.new) is :nowhere { return }
    }
  }

  panic("the last rule matches whatever is left")
}

// Whether some of these old inputs match none of the winners.
fn has_unclaimed(inputs: Region, rules: [RuleImage], winners: [Size]) -> Bool {
  var claimed = List<read Region>()
  for rule in winners { claimed.push(rules[rule].matches) }
  inputs.find_uncovered(claimed) is not none
}

// Whether one of these rules might give some of these old inputs yet another outcome.
fn has_rival(inputs: Region, rules: [RuleImage], outcomes: IntSet) -> Bool {
  rules.any(rule => not outcomes.has(rule.outcome) and rule.matches.overlaps(inputs))
}
