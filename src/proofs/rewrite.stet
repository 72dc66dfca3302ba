// The terms that the rewriting's claims are written in. `from` is an old input, and `to` a new.

part of rewrite

// Whether the ties and the rules' pieces allow for one input to become the other.
pub spec fn stands_for(rules: [RuleImage], ties: [Tie], from: [Int], to: [Int]) -> Bool {
  are_kept(ties, from) and every rule in rules { rule.allows(from, to) }
}

pub spec fn RuleImage.allows(self, from: [Int], to: [Int]) -> Bool {
  (not @matches.has(from) or any piece in @pieces { piece.new.has(to) })
    and every piece in @pieces { not piece.new.has(to) or piece.old.has_start_of(from) }
}

spec fn winner_of(rules: [RuleImage], from: [Int]) -> Int? {
  rules.find_where(rule => rule.matches.has(from))
}

pub spec fn keeps_outcome(rows: Rows, rules: [RuleImage], from: [Int], to: [Int]) -> Bool {
  rows.outcomes_at(to) is some(outcomes)
    and if winner_of(rules, from) is some(rule) { outcomes.has(rules[rule].outcome) } else { true }
}

spec fn is_pending(
  rows: Rows,
  rules: [RuleImage],
  ties: [Tie],
  area: Area,
  from: [Int],
  to: [Int],
) -> Bool {
  area.old.has(from)
    and area.new.has(to)
    and stands_for(rules, ties, from, to)
    and rows.outcomes_at(to) is none
}

spec fn has_outcome_of(rules: [RuleImage], winners: [Size], rule: Int) -> Bool {
  0 <= rule < rules.size and any winner in winners {
    winner < rules.size and rules[winner].outcome == rules[rule].outcome
  }
}

// Whether an old input gets the outcome of one of the winners, or else gets as far as the next
// rule.
spec fn is_accounted_for(rules: [RuleImage], winners: [Size], next: Int, from: [Int]) -> Bool {
  if winner_of(rules, from) is some(rule) {
    rule >= next or has_outcome_of(rules, winners, rule)
  } else {
    true
  }
}

// Whether a part has the inputs of an area that are in a piece of a rule, and that rule as a
// winner.
spec fn is_part(part: Area, area: Area, rule: Size, piece: Piece) -> Bool {
  part.winners == area.winners + [rule] and part.next_rule == rule + 1 and every point: List<Int> {
    part.new.has(point) == (area.new.has(point) and piece.new.has(point))
      and part.old.has(point) == (area.old.has(point) and piece.old.has_start_of(point))
  }
}

// What a call of `cover` started with.
spec data Task { rows: Rows, rules: [RuleImage], ties: [Tie], area: Area }

// Whether a search knows that a new input may have no row yet.
spec fn Search.may_need(self, to: [Int]) -> Bool {
  @progress is not :full and @area.new.has(to) and @open.has(to)
}

// Whether an old input is among a search's, and gets the outcome of one of its winners, or else
// gets as far as a rule that's still to be tried.
spec fn Search.holds(self, rules: [RuleImage], rule: Int, from: [Int]) -> Bool {
  @area.old.has(from)
    and is_accounted_for(rules, @area.winners, if @is_over() { rules.size } else { rule }, from)
}

// Whether an old input gets its outcome from this rule, and from none of a search's winners.
spec fn Search.awaits(self, rules: [RuleImage], rule: Int, from: [Int]) -> Bool {
  winner_of(rules, from) == rule and not has_outcome_of(rules, @area.winners, rule)
}

// Whether rows have only been added within a task's area, and the search knows where more may be
// needed.
spec fn is_in_step(task: Task, rows: Rows, search: Search) -> Bool {
  fills_only(task.area.new, task.rows, rows) and every to: List<Int> {
    search.area.new.has(to) == task.area.new.has(to)
      and (not task.area.new.has(to) or rows.outcomes_at(to) is not none or search.may_need(to))
  }
}

// Whether each input of a task either has a row that keeps its outcome, or can still get one from
// the search's winners or from a piece that hasn't been tried.
spec fn is_on_track(task: Task, rows: Rows, search: Search, rule: Int, tried: Int) -> Bool {
  Task { rules, ties, area, .. } = task
  every from: List<Int> {
    every to: List<Int> {
      if is_pending(task.rows, rules, ties, area, from, to)
          and is_accounted_for(rules, area.winners, area.next_rule, from) {
        if rows.outcomes_at(to) is none {
          search.holds(rules, rule, from)
            and (not search.awaits(rules, rule, from)
              or every done, piece in rules[rule].pieces { done >= tried or not piece.new.has(to) })
        } else {
          keeps_outcome(rows, rules, from, to)
        }
      }
    }
  }
}

// Whether a later search has what an earlier one had, and needs nothing more from a piece of a
// rule.
spec fn gets_past(
  before: Search,
  after: Search,
  rewriter: Rewriter,
  rows: Rows,
  rule: Int,
  piece: Piece,
) -> Bool {
  Rewriter { rules, ties, .. } = rewriter
  every from: List<Int> {
    every to: List<Int> {
      if before.may_need(to)
          and rows.outcomes_at(to) is none
          and before.holds(rules, rule, from)
          and are_kept(ties, from)
          and (not piece.new.has(to) or piece.old.has_start_of(from)) {
        after.holds(rules, rule, from)
          and (not after.awaits(rules, rule, from)
            or (before.awaits(rules, rule, from) and not piece.new.has(to)))
      }
    }
  }
}

// Whether the only points that have changed are in this region, and had no row before.
spec fn fills_only(region: Region, before: Rows, after: Rows) -> Bool {
  every to: List<Int> {
    after.outcomes_at(to) == before.outcomes_at(to)
      or (region.has(to) and before.outcomes_at(to) is none)
  }
}
