// A table and a conversion, put together in the terms that the rewriting works in.

import ./axis { Axis, Cell }
import ./change { Link }
import ./conversion { Conversion }
import ./int_set { IntSet, Span }
import ./policy { Verdict }
import ./region { Region }
import ./rewrite { Piece, RuleImage }
import ./rule_table { Table }

pub type View {
  pub readonly axes: List<Axis>,        // One for each link.
  pub readonly rules: List<RuleImage>,  // The last is the table's `otherwise`.
  pub readonly outcomes: List<Text>,    // A rule's outcome is a position in this list.
  pub readonly whole: Piece,
}

pub fn View.new(table: Table, conversion: Conversion) -> View {
  proved require identical(conversion.source, table.vocabulary)
  claim result.whole.new == conversion.target.space

  links = conversion.links[..]
  axes = links.map(link => Axis(link, table))
  whole = Piece {
    new: conversion.target.space,
    old: Region { sides: axes.map(axis => IntSet.range(0, axis.classes.size)) },
  }

  var outcomes = Map<Text, Int>(), rules = List<RuleImage>()
  for rule, region in table.regions {
    var matches = Region { sides: [] }
    var pieces: List<Piece> = [Piece { new: Region { sides: [] }, old: Region { sides: [] } }]
    for at, link in links {
      classes = classes_in(axes[at], region.project(link.old_positions))
      matches.sides.push(classes)
      pieces = combine(pieces, pieces_of(axes[at], link, classes))
    }

    outcome = outcomes.get_or_insert(table.outcome(rule), outcomes.size)
    rules.push(RuleImage { matches, outcome, pieces })
  }

  View { axes, rules, outcomes: outcomes.keys(), whole }
}

pub fn View.verdict(self, outcomes: IntSet) -> Verdict {
  if outcomes.sole_member() is some(outcome) { return :decided(@outcomes[outcome]) }
  :ambiguous(outcomes.members().map(outcome => @outcomes[outcome]))
}

// Returns two of these old inputs that get different outcomes, and differ on no axis needlessly.
pub fn View.disagreeing_pair(self, inputs: Region) -> (List<Int>, List<Int>) {
  var earlier = List<read Region>(), first: List<Int>? = none
  for rule in @rules {
    if not rule.matches.overlaps(inputs) { continue }
    if inputs.intersection(rule.matches).find_uncovered(earlier) is some(point) {
      if first is some(known) and @outcome_of(known) != rule.outcome {
        return (known, @bring_closer(point, known))
      }

      if first is none { first = point }
    }

    earlier.push(rule.matches)
  }

  panic("a row's outcomes all compete for each of its inputs")
}

// Gives a point the other's classes, wherever that leaves their outcomes different.
fn View.bring_closer(self, take point: List<Int>, other: [Int]) -> List<Int> {
  var closer = point
  for at, class in other {
    if closer[at] == class { continue }
    own = replace(edit closer[at], class)
    if @outcome_of(closer) == @outcome_of(other) { closer[at] = own }
  }

  closer
}

fn View.outcome_of(self, point: [Int]) -> Int {
  @rules.first_where(rule => rule.matches.has(point))?.outcome
    else panic("the last rule matches all")
}

fn classes_in(axis: Axis, region: Region) -> IntSet {
  var classes = IntSet.empty()
  for class, members in axis.classes {
    if region.overlaps(members) { classes.add_last(Span { start: class, end: class + 1 }) }
  }

  classes
}

// Returns the new values on one axis that may stand for these classes. The cells that stand for
// nothing else go together, and the others are kept apart by what they stand for.
fn pieces_of(axis: Axis, link: Link, classes: IntSet) -> List<Piece> {
  if classes == IntSet.range(0, axis.classes.size) {
    return [Piece { new: link.new.space, old: Region { sides: [classes] } }]
  }

  var within = List<Region>(), straddling = Map<IntSet, List<Region>>()
  for cell in axis.cells {
    if classes.includes(cell.classes) {
      within.push(cell.region)
    } else if classes.overlaps(cell.classes) {
      straddling.get_or_insert(cell.classes, []).push(cell.region)
    }
  }

  var pieces = List<Piece>()
  for (behind, regions) in [(classes, within)]
      + straddling.map((behind, regions) => (behind, regions)) {
    for region in join_all(regions) {
      for new in unbroken(region, link.new.numeric_sides()) {
        pieces.push(Piece { new, old: Region { sides: [behind] } })
      }
    }
  }

  pieces
}

// Returns the same points in fewer regions, where it finds a way to.
fn join_all(regions: [Region]) -> List<Region> {
  if regions.first()?.sides.size == 1 {
    return [Region { sides: [IntSet.of_spans(regions.flat_map(region => region.sides[0].spans))] }]
  }

  var joined = List<Region>()
  for region in regions {
    var grown = copy region
    for at in reverse 0..joined.size {
      grown = joined[at].joined(grown) else continue
      _ = joined.remove(at)
    }

    joined.push(grown)
  }

  joined
}

// Divides a region so that each numeric side is a single range.
fn unbroken(region: Region, is_numeric: [Bool]) -> List<Region> {
  var parts: List<Region> = [region]
  for at, side in region.sides {
    if not is_numeric[at] { continue }
    parts = parts.flat_map(
      part => side.spans.map(span => part.narrowed(at, IntSet.range(span.start, span.end)))
    )
  }

  parts
}

// Pairs each piece over some axes with each piece over the next.
fn combine(firsts: [Piece], seconds: [Piece]) -> List<Piece> {
  firsts.flat_map(first => seconds.map(second => Piece {
    new: Region { sides: first.new.sides + second.new.sides },
    old: Region { sides: first.old.sides + second.old.sides },
  }))
}
