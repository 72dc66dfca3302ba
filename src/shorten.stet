// Takes out of a table whatever it doesn't need, one edit at a time. No edit changes an outcome.

import ./condition { Condition, region_of }
import ./int_set { IntSet }
import ./problem { Problem }
import ./region { Region, is_first_with }
import ./remainder { Remainder }
import ./rival { Rival, find_rival }
import ./rule_table { Table }
import ./wording/limits { Limit, Wording, limits_of }
import ./wording/tables { keep_wording, wording_that_counts }
import ./wording/writing { conditions_of }

internal fn shortened(resolved: Table) -> Table fails Problem {
  claim succeeds and stands_in_for(result, resolved)

  wordings = List.filled_by(resolved.fields().size, at => wording_that_counts(resolved, at))
  var table = copy resolved
  loop {
    count = table.rules.size
    delete_rules(edit table)
    join_rules(edit table, wordings)

    // A rule that's gone may have been the only one to word a line in its way.
    for at, wording in wordings { keep_wording(edit table, at, wording) }
    deleted = delete_conditions(edit table, wordings)

    // Any edit may have made room for another.
    if table.rules.size == count and deleted == 0 { return table }
  }
}

// Returns the first rule that would change an outcome if this one were deleted.
fn rival_without(table: Table, rule: Size) -> Rival? {
  require rule < table.rules.size
  claim every point: List<Int> {
    if is_first_with(table.regions, rule, point) {
      table.falls_alike(rule, result?.rule else table.regions.size, point)
    }
  }

  find_rival(table, rule, Remainder(table.regions[rule], table.regions[..rule]))
}

// Returns the first rule that would lose a point with another outcome if this one matched more.
fn rival_if_widened(table: Table, rule: Size, wider: Region) -> Rival? {
  require rule < table.rules.size
  claim if result is none { has_room(table, rule, wider) }

  find_rival(table, rule, Remainder(wider, table.regions[..=rule]))
}

// Deleting a rule can make an earlier one needless, but never a later one.
fn delete_rules(edit table: Table) {
  claim stands_in_for(table, old table)

  for rule in reverse 0..table.rules.size {
    if rival_without(table, rule) is none { table.delete_rule(rule) }
  }
}

// Has each rule take in the others with its outcome, wherever it can be widened to do their work.
//
// There can be millions of pairs, so this remembers why each one failed, and tries those reasons
// first. An obstacle is a point that has another outcome, and that gets past the rule that's being
// widened. The rules are taken from the last to the first, so it gets past the rest of them too.
fn join_rules(edit table: Table, wordings: [Wording]) fails Problem {
  claim succeeds and stands_in_for(table, old table)

  var obstacles = List.filled(table.rules.size, List<List<Int>>())

  // A rule can't be moved past its first rival. A join can put these out of date, but then there's
  // another round.
  var floors = List.filled_by(table.rules.size, rule => floor_of(table, rule))
  var rule = table.rules.size
  while rule > 0 {
    rule -= 1
    for other in reverse 0..table.rules.size {
      if other == rule or floors[other] < rule or table.outcome(other) != table.outcome(rule) {
        continue
      }

      if is_in_the_way(obstacles[rule], table, rule, other)
          or is_in_the_way(obstacles[other], table, rule, other) {
        continue
      }

      both = hull(table, rule, other)
      if rival_if_widened(table, rule, both) is some(rival) {
        obstacles[rule].push(rival.point)
        obstacles[other].push(rival.point)
        continue
      }

      if other < rule and floor_of(table, other) < rule { continue }
      join(edit table, rule, other, both, wordings)
      _ = obstacles.remove(other)
      _ = floors.remove(other)
      for edit floor in floors {
        if floor > other { floor -= 1 }
      }

      if other < rule { rule -= 1 }
    }
  }
}

// Replaces two rules by one with this region, at the place of the first that's given.
fn join(edit table: Table, rule: Size, other: Size, both: Region, wordings: [Wording])
    fails Problem {
  require rule < table.rules.size and other < table.rules.size
  proved require other != rule and table.outcome(other) == table.outcome(rule)
  proved require has_room(table, rule, both) and has_rules(both, table, rule, other)
  proved require every point: List<Int> {
    if is_first_with(table.regions, other, point) { table.falls_alike(other, rule, point) }
  }

  claim succeeds and stands_in_for(table, old table)

  table.set_conditions(rule, conditions_of(both, table.vocabulary, wordings))
  proof widening_keeps_outcomes(old table, table, rule, both)
  table.delete_rule(other)
}

fn floor_of(table: Table, rule: Size) -> Size {
  rival_without(table, rule)?.rule else table.rules.size
}

// Whether the hull of two rules has any of these points.
fn is_in_the_way(points: [List<Int>], table: Table, rule: Size, other: Size) -> Bool {
  (a, b) = (table.regions[rule].sides[..], table.regions[other].sides[..])
  fields = table.fields()
  points.find_last_where(point => every at, value in point {
    match fields[at].kind {
      :categories(_) => a[at].has(value) or b[at].has(value)
      :numbers(_, _, _) =>
        min(a[at].lowest(), b[at].lowest()) <= value <= max(a[at].highest(), b[at].highest())
    }
  }) is not none
}

// Returns the narrowest region that one rule can have, and that has all that two rules match.
fn hull(table: Table, rule: Size, other: Size) -> Region {
  require rule < table.rules.size and other < table.rules.size
  claim has_rules(result, table, rule, other)

  Region {
    sides: List.filled_by(table.fields().size, at => {
      both = table.regions[rule].sides[at].union(table.regions[other].sides[at])
      match table.fields()[at].kind {
        :categories(_) => both
        :numbers(_, _, _) => IntSet.range(both.lowest(), both.highest() + 1)
      }
    }),
  }
}

// Returns how many it deleted. Widening a rule can make room for a later one, but not an earlier.
fn delete_conditions(edit table: Table, wordings: [Wording]) -> Int fails Problem {
  claim succeeds and stands_in_for(table, old table)

  var uses = Map<(Size, Limit), Int>(), deleted = 0
  for condition in table.rules.flat_map(rule => rule.when) {
    for limit in limits_among(table, condition, wordings) { uses.increment(limit) }
  }

  for rule in 0..table.rules.size {
    for at in reverse 0..table.rules[rule].when.size {
      var fewer = copy table.rules[rule].when
      limits = limits_among(table, fewer.remove(at), wordings)
      if limits.any(limit => uses[limit] == 1) { continue }
      wider = region_of(fewer, table.vocabulary)
      if rival_if_widened(table, rule, wider) is not none { continue }
      spec before = table
      table.set_conditions(rule, fewer)
      proof widening_keeps_outcomes(before, table, rule, wider)
      for limit in limits { uses[limit] -= 1 }
      deleted += 1
    }
  }

  deleted
}

// Returns a condition's limits that are in these wordings, each with the position of its field.
fn limits_among(table: Table, condition: Condition, wordings: [Wording]) -> List<(Size, Limit)>
    fails Problem {
  at = table.vocabulary.position(condition.field())
  own = limits_of(condition, table.fields()[at])
  own.filter(limit => wordings[at].limits.has(limit)).map(limit => (at, limit))
}

// The claims above are written in terms of these definitions.

// Whether a table has another's fields, `otherwise` and outcomes, and no more rules.
internal spec fn stands_in_for(table: Table, other: Table) -> Bool {
  table.is_edit_of(other)
    and every point: List<Int> { table.outcome_at(point) == other.outcome_at(point) }
}

// Whether the points of a region that get past a rule all have its outcome.
spec fn has_room(table: Table, rule: Int, wider: Region) -> Bool {
  0 <= rule < table.rules.size and every point: List<Int> {
    if wider.has(point) and every at in 0..=rule { not table.regions[at].has(point) } {
      table.falls_alike(rule, table.regions.size, point)
    }
  }
}

// Whether a region has all that two rules match.
spec fn has_rules(region: Region, table: Table, rule: Int, other: Int) -> Bool {
  0 <= rule < table.rules.size and 0 <= other < table.rules.size and every point: List<Int> {
    if table.regions[rule].has(point) or table.regions[other].has(point) { region.has(point) }
  }
}

proof fn widening_keeps_outcomes(before: Table, after: Table, rule: Size, wider: Region) {
  require after.is_edit_of(before), after.rules.size == before.rules.size
  require has_room(before, rule, wider)
  require every at, region in before.regions {
    after.outcome(at) == before.outcome(at) and (at == rule or after.regions[at] == region)
  }

  require every point: List<Int> {
    (not before.regions[rule].has(point) or after.regions[rule].has(point))
      and (not after.regions[rule].has(point) or wider.has(point))
  }

  claim stands_in_for(after, before)
}
