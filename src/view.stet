// A table and a conversion, put together in the terms that the rewriting works in.

part proofs/view

import ./axis { Axis, Cell }
import ./change { Link }
import ./conversion { Conversion, fields_line_up, is_linked, start_of }
import ./int_set { IntSet, Span, is_subset }
import ./policy { Verdict }
import ./region { Region, share_points, union_on_one_field }
import ./rewrite { Piece, RuleImage, stands_for }
import ./rule_table { Table, rule_position }
import ./tie { Tie, find_input }

pub type View {
  pub readonly axes: List<Axis>,        // One for each link.
  pub readonly loose: List<Size>,       // The old fields of the coarse axes.
  pub readonly ties: List<Tie>,         // One for each coarse axis.
  pub readonly rules: List<RuleImage>,  // The last is the table's `otherwise`.
  pub readonly outcomes: List<Text>,    // A rule's outcome is a position in this list.
  pub readonly whole: Piece,
}

internal fn View.new(table: Table, conversion: Conversion) -> View {
  proved require identical(conversion.source, table.vocabulary)
  claim result.is_of(table, conversion)
  claim every outcome: Text { result.outcomes.has(outcome) == table.gives(outcome) }

  links = conversion.links[..]
  axes = links.map(link => Axis(link, table))
  loose = loose_fields(links, axes)
  classes = Region { sides: axes.map(axis => IntSet.range(0, axis.classes.size)) }
  space = table.vocabulary.space
  whole = Piece { new: conversion.target.space, old: with_values(classes, space, loose) }
  var ties = List<Tie>()
  for at, axis in axes {
    invariant every tie in ties { is_tie_of(tie, links, axes, classes, space, loose) }

    if axis.is_coarse { ties.push(tie_of(at, links, axes, classes, space, loose)) }
  }

  (outcomes, codes) = numbered(List.filled_by(table.regions.size, at => Text(table.outcome(at))))
  rules =
    List.filled_by(codes.size, at => image_of(table.regions[at], codes[at], links, axes, loose))
  view = View { axes, loose, ties, rules, outcomes, whole }
  proof sees_every_conversion(view, table, conversion, classes)
  view
}

fn loose_fields(links: [Link], axes: [Axis]) -> List<Size> {
  require axes.size == links.size
  claim are_loose(result, links, axes)

  var loose = List<Size>()
  for at, link in links {
    if axes[at].is_coarse { loose.extend(link.old_positions) }
  }

  loose
}

// Returns the old inputs that have these classes, and a region's values for the loose fields.
fn with_values(classes: Region, region: Region, loose: [Size]) -> Region {
  claim is_with_values(result, classes, region, loose)

  Region { sides: classes.sides + region.project(loose).sides }
}

fn tie_of(
  at: Size,
  links: [Link],
  axes: [Axis],
  classes: Region,
  space: Region,
  loose: [Size],
) -> Tie {
  proved require are_loose(loose, links, axes) and at < axes.size and axes[at].is_coarse
  claim is_tie_of(result, links, axes, classes, space, loose)

  positions = links[at].old_positions[..]
  Tie {
    axis: at,
    classes: axes[at].classes.map(own => class_region(own, positions, classes, space, loose)),
  }
}

fn class_region(
  own: Region,
  positions: [Size],
  classes: Region,
  space: Region,
  loose: [Size],
) -> Region {
  proved require every at in positions { loose.has(at) }
  claim is_class_region(result, own, positions, classes, space, loose)

  with_values(classes, space.restricted(positions, own), loose)
}

// Returns the distinct texts in order, and where each of the given ones is among them.
fn numbered(texts: [Text]) -> (List<Text>, List<Int>) {
  claim result.1.size == texts.size
    and every at, text in texts { result.0.get(result.1[at]) == text }
  claim every text in result.0 { texts.has(text) }

  distinct = Set.of(texts).keys()
  var positions = Map<Text, Int>()
  for at, text in distinct { positions[text] = at }
  (distinct, texts.map(text => positions[text]))
}

fn image_of(region: Region, outcome: Int, links: [Link], axes: [Axis], loose: [Size]) -> RuleImage {
  proved require are_axes_of(axes, links)
  claim result.outcome == outcome and is_image_of(result, region, links, axes, loose)

  var matches = Region { sides: [] }
  var pieces: List<Piece> = [Piece { new: Region { sides: [] }, old: Region { sides: [] } }]
  for at, link in links {
    invariant matches.sides.size == at and every done, classes in matches.sides {
      are_classes_in(classes, axes[done], region, links[done].old_positions)
    }

    invariant every piece in pieces {
      piece.new.sides.size == start_of(links, at) and piece.old.sides.size == at
    }

    invariant every from: List<Int> {
      every to: List<Int> {
        if is_path(links, axes, from, to) { allow_so_far(matches, pieces, from, to) }
      }
    }

    classes = classes_in(axes[at], region, link.old_positions)
    inside = if axes[at].is_coarse {
      classes_inside(axes[at], region, link.old_positions)
    } else {
      classes
    }

    own = pieces_of(axes[at], link, classes, inside)
    proof fields_line_up(links, at)
    spec (matched, firsts, added) = (matches, pieces, classes)
    matches.sides.push(classes)
    pieces = combine(pieces, own)
    prove every from: List<Int> {
      every to: List<Int> {
        if is_path(links, axes, from, to) { allow_so_far(matches, pieces, from, to) }
      }
    } by {
      spec (start, end) = (start_of(links, at), start_of(links, at + 1))
      prove allow_on_axis(added, own, from[at], to[start..end])
      one_more_axis(matched, matches, added, firsts, own, pieces, from, to, start, end)
    }
  }

  image = RuleImage { matches: with_values(matches, region, loose), outcome, pieces }
  prove every from: List<Int> {
    if image.matches.has(from) { matches.has_start_of(from) }
  }

  prove is_image_with(image, matches, region, links, axes, loose)
  image
}

pub fn View.verdict(self, outcomes: IntSet) -> Verdict {
  claim @is_verdict(result, outcomes)

  if outcomes.sole_member() is some(outcome) { return :decided(@outcomes[outcome]) }
  :ambiguous(outcomes.members().map(outcome => @outcomes[outcome]))
}

// Returns two old inputs of these classes that get different outcomes, and differ nowhere
// needlessly.
pub fn View.disagreeing_pair(self, classes: Region) -> (List<Int>, List<Int>) {
  inputs = @whole.old.starting_with(classes)
  var earlier = List<read Region>(), first: List<Int>? = none
  for rule in @rules {
    if not rule.matches.overlaps(inputs) { continue }
    if find_input(inputs.intersection(rule.matches), @ties, earlier) is some(point) {
      if first is some(known) and @outcome_of(known) != rule.outcome {
        return (known, @bring_closer(point, known, inputs))
      }

      if first is none { first = point }
    }

    earlier.push(rule.matches)
  }

  panic("a row's outcomes all compete for each of its inputs")
}

// Gives a point the other's classes and values, wherever that leaves it among the inputs and their
// outcomes different.
fn View.bring_closer(self, take point: List<Int>, other: [Int], inputs: Region) -> List<Int> {
  var closer = point
  for at, value in other {
    if closer[at] == value { continue }
    var moved = copy closer
    moved[at] = value
    for tie in @ties {
      moved[tie.axis] = tie.class_of(moved) else panic("the routes cover it all")
    }

    if inputs.has(moved) and @outcome_of(moved) != @outcome_of(other) { closer = moved }
  }

  closer
}

fn View.outcome_of(self, point: [Int]) -> Int {
  @rules.first_where(rule => rule.matches.has(point))?.outcome
    else panic("the last rule matches all")
}

// Returns the classes that a rule allows, on an axis over these fields.
fn classes_in(axis: Axis, rule: Region, positions: [Size]) -> IntSet {
  claim are_classes_in(result, axis, rule, positions)

  region = rule.project(positions)
  prove every member: List<Int> { region.has(member) == rule.allows(positions, member) }
  var classes = IntSet.empty()
  for class, members in axis.classes {
    invariant every done, each in axis.classes {
      classes.has(done) == (done < class and share_points(region, each))
    }

    if region.overlaps(members) { classes.add_last(Span { start: class, end: class + 1 }) }
  }

  classes
}

// Returns the classes that a rule allows all of, on a coarse axis over these fields.
fn classes_inside(axis: Axis, rule: Region, positions: [Size]) -> IntSet {
  region = rule.project(positions)
  all = List.filled_by(axis.classes.size, class => class)
  IntSet.of(all.filter(class => axis.classes[class].overhang(region) is :nowhere))
}

// Returns the new values on one axis that may stand for a rule's classes. The cells that only stand
// for classes that are wholly inside the rule go together, and the others are kept apart by what
// they stand for.
fn pieces_of(axis: Axis, link: Link, classes: IntSet, inside: IntSet) -> List<Piece> {
  spec width = link.new.fields.size
  proved require every cell in axis.cells { cell.region.sides.size == width }
  claim every piece in result { piece.new.sides.size == width and piece.old.sides.size == 1 }
  claim every to: List<Int> {
    every class in 0..axis.classes.size {
      if link.new.space.has(to) and axis.traces(class, to) {
        allow_on_axis(classes, result, class, to)
      }
    }
  }

  if inside == IntSet.range(0, axis.classes.size) {
    return [Piece { new: link.new.space, old: Region { sides: [inside] } }]
  }

  var pieces = List<Piece>()
  groups = group_cells(axis.cells, classes, inside)
  for done, (behind, regions) in groups {
    invariant every piece in pieces {
      piece.new.sides.size == width and is_backed(piece, axis.cells)
    }

    invariant every to: List<Int> {
      if any group in groups[..done] { is_in_any(to, group.1) } {
        any piece in pieces { piece.new.has(to) }
      }
    }

    pieces.append(pieces_for(regions, behind, link.new.numeric_sides()))
  }

  pieces
}

// Returns the regions of the cells that may stand for any of these classes, by what they stand for.
fn group_cells(cells: [Cell], classes: IntSet, inside: IntSet) -> List<(IntSet, List<Region>)> {
  claim every group in result { are_cells_for(group.1, group.0, cells) }
  claim every cell in cells {
    not classes.overlaps(cell.classes) or any group in result { group.1.has(cell.region) }
  }

  var within = List<Region>(), straddling = Map<IntSet, List<Region>>()
  for done, cell in cells {
    invariant are_cells_for(within, inside, cells)
    invariant every behind, regions in straddling { are_cells_for(regions, behind, cells) }
    invariant every earlier in cells[..done] {
      not classes.overlaps(earlier.classes)
        or within.has(earlier.region)
        or any _, regions in straddling { regions.has(earlier.region) }
    }

    if inside.includes(cell.classes) {
      within.push(cell.region)
    } else if classes.overlaps(cell.classes) {
      straddling.get_or_insert(cell.classes, []).push(cell.region)
    }
  }

  [(inside, within)] + straddling.map((behind, regions) => (behind, regions))
}

// Returns pieces that have just the points of these regions, and stand for the same classes.
fn pieces_for(regions: [Region], behind: IntSet, is_numeric: [Bool]) -> List<Piece> {
  proved require have_width(regions, is_numeric.size)
  claim every piece in result {
    piece.new.sides.size == is_numeric.size and piece.old.sides == [behind]
  }

  claim every to: List<Int> {
    (any piece in result { piece.new.has(to) }) == is_in_any(to, regions)
  }

  parts = join_all(regions).flat_map(region => unbroken(region, is_numeric))
  parts.map(new => Piece { new, old: Region { sides: [behind] } })
}

// Returns the same points in fewer regions, where it finds a way to.
fn join_all(regions: [Region]) -> List<Region> {
  spec width = regions.first()?.sides.size else 0
  proved require have_width(regions, width)
  claim have_width(result, width) and (regions.size > 0 or result.size == 0)
  claim every to: List<Int> { is_in_any(to, result) == is_in_any(to, regions) }

  if regions.first()?.sides.size == 1 { return [union_on_one_field(regions)] }
  var joined = List<Region>()
  for done, region in regions {
    invariant have_width(joined, width)
      and every to: List<Int> { is_in_any(to, joined) == is_in_any(to, regions[..done]) }

    var grown = copy region
    for at in reverse 0..joined.size {
      invariant have_width(joined, width) and grown.sides.size == width and every to: List<Int> {
        (is_in_any(to, joined) or grown.has(to)) == is_in_any(to, regions[..=done])
      }

      grown = joined[at].joined(grown) else continue
      _ = joined.remove(at)
    }

    joined.push(grown)
  }

  joined
}

// Divides a region so that each numeric side is a single range.
fn unbroken(region: Region, is_numeric: [Bool]) -> List<Region> {
  claim have_width(result, region.sides.size)
  claim every to: List<Int> { is_in_any(to, result) == region.has(to) }

  var parts: List<Region> = [region]
  for at, side in region.sides {
    invariant have_width(parts, region.sides.size)
      and every to: List<Int> { is_in_any(to, parts) == region.has(to) }

    if not is_numeric[at] { continue }
    parts = parts.flat_map(
      part => side.spans.map(span => part.narrowed(at, IntSet.range(span.start, span.end)))
    )
  }

  parts
}

// Pairs each piece over some axes with each piece over the next.
fn combine(firsts: [Piece], seconds: [Piece]) -> List<Piece> {
  claim are_pairs(result, firsts, seconds)

  firsts.flat_map(first => seconds.map(second => Piece {
    new: Region { sides: first.new.sides + second.new.sides },
    old: Region { sides: first.old.sides + second.old.sides },
  }))
}

// The claims above are written in terms of these definitions.

// Whether a view has a table's rules, and sees each conversion of an old point into a new one.
pub spec fn View.is_of(self, table: Table, conversion: Conversion) -> Bool {
  identical(conversion.source, table.vocabulary)
    and @whole.new == conversion.target.space
    and @rules.size == table.regions.size
    and (every at, rule in @rules { @outcomes.get(rule.outcome) == table.outcome(at) })
    and every point: List<Int> {
      every to: List<Int> {
        if conversion.has_pair(point, to) {
          any from: List<Int> { @sees(table, point, from, to) }
        }
      }
    }
}

// Whether the table had a rule with this position and outcome.
pub spec fn View.has_rule(self, rule: Size?, outcome: Text) -> Bool {
  at = rule else @rules.size - 1
  0 <= at < @rules.size
    and rule_position(at, @rules.size) == rule
    and @outcomes.get(@rules[at].outcome) == outcome
}

pub spec fn View.is_verdict(self, verdict: Verdict, outcomes: IntSet) -> Bool {
  every outcome: Int {
    if outcomes.has(outcome) {
      @outcomes.get(outcome) is some(text) and verdict.allows(text)
    }
  }
}

// Whether these classes stand in for an old point, and the rewriting allows for them to become a
// new one.
pub spec fn View.sees(self, table: Table, point: [Int], from: [Int], to: [Int]) -> Bool {
  @whole.old.has(from)
    and stands_for(@rules, @ties, from, to)
    and @rules.size == table.regions.size
    and every at, rule in @rules { rule.matches.has(from) == table.regions[at].has(point) }
}
