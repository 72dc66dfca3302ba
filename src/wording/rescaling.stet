// Words the lines on a rescaled field. A later, finer unit goes by that wording, so a line is only
// drawn one way if the new table names its limit exactly.
//
// A line is *blurred* if one new value stands for both sides of it. It has no place of its own
// then, since the policy decides which side of that value it ends up on.

import ../int_set { Span }
import ../rule_table { Table }
import ../scale { Scale }
import ./limits { Limit, Wording, both_ways }
import ./tables { wording_of, wording_that_counts }

// A new line that rounding left in place, beside a value that another line is blurred into. Of the
// old codes behind that value, `old_code` is the nearest to it. If the policy overrules that code's
// outcome, it has moved the blurred line here too.
pub data LineAtRisk { edge: Int, old_code: Int }

// Returns the new wording of the table's field at this position, whose old lines have these edges.
pub fn rescaled_wording(
  table: Table,
  at: Size,
  scale: Scale,
  edges: [Int],
) -> (Wording, List<LineAtRisk>) {
  written = wording_of(table, at)
  all = placed_by_formula(scale, edges, written)
  if not edges.any(edge => is_blurred(scale, edge)) { return (all, []) }

  // Blurring can bring several lines to one place. The first of these to draw a line words it.
  // 1. The lines that count, where the formula puts them. They're there whatever the policy says.
  // 2. The blurred lines that count, wherever the policy might put them. It may well choose the
  //    other side, so they yield to the first for now, and settling.stet has the last word.
  // 3. The lines that don't count. A short table may have forgotten those, and it has to give the
  //    same verdicts as the resolved one, so they can have no say in how the others are worded.
  counted = wording_that_counts(table, at)
  counted_edges = edges.filter(edge => counted.draws(edge))
  certain = placed_by_formula(scale, counted_edges, written)
  possible = placed_by_policy(scale, counted_edges, written)
  wording = certain.filled_from(possible).filled_from(all)

  // With the mark, a line that's on a step is never put in doubt.
  if scale.was_cut_down { return (wording, []) }
  (wording, lines_at_risk(scale, counted_edges, left_out: possible.without(wording)))
}

fn is_blurred(scale: Scale, edge: Int) -> Bool {
  scale.apply(edge - 1) == scale.apply(edge) or scale.falls_short(edge)
}

// Draws the lines where the formula puts them.
fn placed_by_formula(scale: Scale, edges: [Int], written: Wording) -> Wording {
  if scale.was_cut_down { with_mark(scale, edges) } else { without_mark(scale, edges, written) }
}

// Among exact numbers, each limit follows the value that it names, and faces the same way as
// before. A blurred line is left out.
fn without_mark(scale: Scale, edges: [Int], written: Wording) -> Wording {
  var wording = Wording {}
  for edge in edges {
    (previous, first) = (Int(scale.apply(edge - 1)), Int(scale.apply(edge)))
    if previous == first { continue }
    if written.limits.has(:after(edge - 1)) { draw(edit wording, scale, edge - 1, toward: first) }
    if written.limits.has(:before(edge)) { draw(edit wording, scale, edge, toward: previous) }
  }

  wording
}

// Among numbers that were cut down, a line is exactly at its edge, however it was written. If that
// falls between two new steps it's drawn both ways, as a limit there would be, but not where that
// would put in doubt a line that's on a step.
fn with_mark(scale: Scale, edges: [Int]) -> Wording {
  var on_step = Wording {}, off_step = Wording {}
  for edge in edges {
    first = Int(scale.first_from(edge))
    previous = if scale.slope >= 0 { first - 1 } else { first + 1 }
    if is_on_step(scale, edge) {
      on_step.limits.add(Limit.beside(first, toward: previous))
    } else {
      off_step.limits.extend(both_ways(max(first, previous)))
    }
  }

  on_step.filled_from(off_step)
}

// Draws each blurred line on both sides of the value that it's blurred into.
fn placed_by_policy(scale: Scale, edges: [Int], written: Wording) -> Wording {
  var wording = Wording {}
  for edge in edges.filter(edge => is_blurred(scale, edge)) {
    value = Int(scale.apply(edge))
    for limit in both_ways(edge) {
      is_written = if scale.was_cut_down { limit is :before(_) } else { written.limits.has(limit) }
      if not is_written { continue }
      for toward in [value - 1, value + 1] { draw(edit wording, scale, limit.code(), toward) }
    }
  }

  wording
}

// Draws a line beside the new value of an old code, and both ways if rounding moved that value.
fn draw(edit wording: Wording, scale: Scale, old_code: Int, toward: Int) {
  limit = Limit.beside(Int(scale.apply(old_code)), toward)
  if is_on_step(scale, old_code) {
    wording.limits.add(limit)
  } else {
    wording.limits.extend(both_ways(limit.edge()))
  }
}

fn is_on_step(scale: Scale, old_code: Int) -> Bool {
  scale.is_exact(Span { start: old_code, end: old_code + 1 })
}

// Returns the lines that a blurred line's limits were left out for.
fn lines_at_risk(scale: Scale, edges: [Int], left_out: Wording) -> List<LineAtRisk> {
  blurred = Set.of(edges.filter(edge => is_blurred(scale, edge)).map(edge => scale.apply(edge)))
  var found = List<LineAtRisk>()
  for edge in edges.filter(edge => not is_blurred(scale, edge)) {
    new_edge = Int(max(scale.apply(edge - 1), scale.apply(edge)))
    for old_code in [edge - 1, edge] {
      if left_out.draws(new_edge) and blurred.has(scale.apply(old_code)) {
        found.push(LineAtRisk { edge: new_edge, old_code })
      }
    }
  }

  found
}
