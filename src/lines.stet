// Words the lines on a rescaled field. A later, finer unit goes by that wording, so a line is only
// drawn one way if the new table names its limit exactly.
//
// An edge is the first old code past one of the rules' lines.

import ./int_set { Span }
import ./rule_table { Table }
import ./scale { Scale }
import ./wording/limits { Limit, Wording, both_ways }
import ./wording/tables { wording_of, wording_that_counts }

// A line that rounding left in place, beside a value that another line is blurred into. `code` is
// the old code behind that value that's nearest to it. If the policy overrules that code's outcome,
// it has moved the blurred line to this edge too.
pub data Contest { edge: Int, code: Int }

// Returns the new wording of the lines on the table's field at this position, and its contests.
internal fn rescaled_wording(
  table: Table,
  at: Size,
  scale: Scale,
  edges: [Int],
) -> (Wording, List<Contest>) {
  written = wording_of(table, at)
  all = plain_wording(scale, edges, written)
  if not edges.any(edge => is_blurred(scale, edge)) { return (all, []) }

  // A blurred line can end up in the same place as another. Shortening forgets the lines that no
  // outcome changes across, so those mustn't have a say in how that place is worded.
  counted = wording_that_counts(table, at)
  lines = edges.filter(edge => counted.draws(edge))
  blurred = blurred_wording(scale, lines, written)
  wording = plain_wording(scale, lines, written).filled_from(blurred).filled_from(all)
  (wording, if scale.was_cut_down { [] } else { contests(scale, lines, blurred.without(wording)) })
}

// Returns the contests at the edges where some of the blurred lines' wording was left out.
fn contests(scale: Scale, edges: [Int], left_out: Wording) -> List<Contest> {
  blurred = Set.of(edges.filter(edge => is_blurred(scale, edge)).map(edge => scale.apply(edge)))
  var found = List<Contest>()
  for edge in edges.filter(edge => not is_blurred(scale, edge)) {
    new_edge = Int(max(scale.apply(edge - 1), scale.apply(edge)))
    for code in [edge - 1, edge] {
      if left_out.draws(new_edge) and blurred.has(scale.apply(code)) {
        found.push(Contest { edge: new_edge, code })
      }
    }
  }

  found
}

fn plain_wording(scale: Scale, edges: [Int], written: Wording) -> Wording {
  if scale.was_cut_down {
    cut_down_wording(scale, edges)
  } else {
    sharp_wording(scale, edges, written)
  }
}

// Whether one new value stands for both sides of a line.
fn is_blurred(scale: Scale, edge: Int) -> Bool {
  scale.apply(edge - 1) == scale.apply(edge) or scale.falls_short(edge)
}

// The policy settles the value that a line is blurred into, so the line may be on either side of
// it.
fn blurred_wording(scale: Scale, edges: [Int], written: Wording) -> Wording {
  var wording = Wording {}
  for edge in edges.filter(edge => is_blurred(scale, edge)) {
    value = Int(scale.apply(edge))
    for toward in [value - 1, value + 1] {
      if scale.was_cut_down or written.limits.has(:before(edge)) {
        draw(edit wording, scale, edge, toward)
      }

      if not scale.was_cut_down and written.limits.has(:after(edge - 1)) {
        draw(edit wording, scale, edge - 1, toward)
      }
    }
  }

  wording
}

// Words the lines whose two sides get different new values.
fn sharp_wording(scale: Scale, edges: [Int], written: Wording) -> Wording {
  var wording = Wording {}
  for edge in edges {
    (previous, first) = (Int(scale.apply(edge - 1)), Int(scale.apply(edge)))
    if previous == first { continue }
    if written.limits.has(:after(edge - 1)) { draw(edit wording, scale, edge - 1, toward: first) }
    if written.limits.has(:before(edge)) { draw(edit wording, scale, edge, toward: previous) }
  }

  wording
}

// Draws a line beside the new value of an old limit. If rounding moved it, it's drawn both ways.
fn draw(edit wording: Wording, scale: Scale, limit: Int, toward: Int) {
  value = Int(scale.apply(limit))
  neighbor = if toward > value { value + 1 } else { value - 1 }
  wording.limits.add(Limit.beside(value, toward: neighbor))
  if not is_on_step(scale, limit) { wording.limits.add(Limit.beside(neighbor, toward: value)) }
}

fn is_on_step(scale: Scale, code: Int) -> Bool {
  scale.is_exact(Span { start: code, end: code + 1 })
}

// Among numbers that were cut down, a line is exactly at the first code past it, however it was
// written. If that falls between two new steps it's drawn both ways, as a limit there would be, but
// not where that would put in doubt a line that's on a step.
fn cut_down_wording(scale: Scale, edges: [Int]) -> Wording {
  var on_step = Wording {}, off_step = Wording {}
  for edge in edges {
    first = Int(scale.first_from(edge))
    previous = if scale.slope >= 0 { first - 1 } else { first + 1 }
    if is_on_step(scale, edge) {
      on_step.limits.add(Limit.beside(first, toward: previous))
    } else {
      off_step.limits.extend(both_ways(max(first, previous)))
    }
  }

  on_step.filled_from(off_step)
}
