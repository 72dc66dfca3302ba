// Four shortcuts, which spare `cover` work that it doesn't need. None of them changes a verdict,
// and only the third changes the rows. rewrite.tests compares them with the method by itself.

part of rewrite

// How far one call of `cover` has got.
type Search {
  area: Area,      // The area, with any rules that have won in all of it among its winners.
  open: Region,    // The area's new inputs that have no row yet are all in this.
  is_inner: Bool,  // Whether the area is a part of another.
  progress: Progress = :looking,
}

// An area is settled if no later rule can add an outcome, and full if all of it has rows.
type Progress = looking | settled | full

fn Search.new(area: Area, rows: Rows) -> Search {
  Search { area, open: rows.open_part(area.new), is_inner: not area.winners.is_empty() }
}

// Returns the part of the area that a piece of a rule has to cover, if there is one.
fn Search.part_to_cover(
  edit self,
  rewriter: Rewriter,
  rows: Rows,
  rule: Size,
  piece: Piece,
) -> Area? {
  proved require rule < rewriter.rules.size

  // No time goes on a piece that can't add anything, since the search is over or its rule has won.
  proved require not @is_over() and every winner in @area.winners { winner < rule }
  claim @area.winners == old @area.winners or @area.winners == old @area.winners + [rule]
  claim every to: List<Int> {
    @area.new.has(to) == (old self).area.new.has(to)
      and (rows.outcomes_at(to) is not none or @may_need(to) == (old self).may_need(to))
  }

  claim if result is some(part) {
    identical(self, old self) and is_part(part, @area, rule, piece)
  } else {
    gets_past(old self, self, rewriter, rows, rule, piece)
  }

  // 1. Most of an area may have rows already, and a search of them for each rule would be slow.
  if not piece.new.overlaps(@open) { return none }
  part = try rewriter.part_won(@area, rule, piece)

  // 2. Thousands of rules may each win in the whole area. Covering that part would finish this
  //    area too, so it takes the area's place, and `cover` carries on without recursing.
  if @area.new.overhang(piece.new) is :nowhere {
    if not rewriter.is_contested(part) { @progress = :settled }
    @area = part
    return none
  }

  // 3. A part of its own may make no difference to the verdicts.
  if rewriter.can_skip(rule, part.old, @area.winners) { return none }
  if rows.is_open(part.new) { return part }

  // 4. A wide merge makes many small areas, which are often full long before the last rule.
  if rewriter.ties.size > 0 and @is_inner and not rows.is_open(@area.new) { @progress = :full }
  none
}

// Records that a part has rows now, for the first shortcut.
fn Search.note_covered(edit self, part: Area) {
  claim identical(@area, old @area) and (@progress == old @progress or @progress is :full)
  claim every to: List<Int> {
    if (old self).may_need(to) and not part.new.has(to) { @may_need(to) }
  }

  if @open.trim(part.new) is :nowhere { @progress = :full }
}

fn Search.is_over(self) -> Bool { @progress is not :looking }

// Whether the rest of a rule's pieces can add nothing, as when the second shortcut has made it a
// winner. This is only for speed. A split into dozens of fields gives each rule hundreds of pieces,
// and takes up to twice as long if they're all tried.
fn Search.is_done_with(self, rule: Size) -> Bool { @is_over() or @area.winners.last() == rule }

// Whether some of the area has no row yet.
fn Search.is_open(self, rows: Rows) -> Bool { @progress is not :full and rows.is_open(@area.new) }

// Each rule that repeats an outcome may double the areas. A table with only this many can afford
// that, and its rows then show what each of them does.
const few_repeats = 8

// Returns the axes on which `can_skip` looks for twins, or none if no rule is to be skipped.
//
// An old input's first few values are its classes, one for each axis, and a twin has another class.
// That won't do on a coarse axis, where the class is tied to the values that follow.
fn twin_axes(rules: [RuleImage], ties: [Tie], axis_count: Size) -> List<Size> {
  repeats = rules.size - Set.of(rules.map(rule => rule.outcome)).size
  if repeats <= few_repeats { return [] }
  List<Size>.filled_by(axis_count, axis => axis).filter(axis => ties.all(tie => tie.axis != axis))
}

// Whether a rule needs no part of its own for the old inputs of one of its pieces, since it adds no
// outcome to the winners', and hides none of a later rule's.
fn Rewriter.can_skip(self, rule: Size, inputs: Region, winners: [Size]) -> Bool {
  claim if result { has_outcome_of(@rules, winners, rule) }

  if @twin_axes.is_empty() { return false }
  if not winners.any(winner => @rules[winner].outcome == @rules[rule].outcome) { return false }
  outcomes = @outcomes_of(winners)
  var others = List<read RuleImage>(), claimed = List<read Region>()
  for winner in winners {
    others.push(@rules[winner])
    claimed.push(@rules[winner].matches)
  }

  for later in @rules[rule + 1..] { others.push(later) }
  own = @rules[rule].matches
  taken = inputs.intersection(own).trimmed(claimed)
  @twin_axes.any(axis => {
    spare = inputs.sides[axis].difference(own.sides[axis])
    have_twins(taken, axis, spare, others, outcomes)
  })
}

// If a rule is skipped, the inputs that it takes fall through to the later rules, and could raise a
// false alarm there. They can't if each has a twin that really does fall through.
//
// Say that ages from 18 to 64 become one band, and that `age >= 40 -> refer` is a winner there. The
// next rule is `flag = yes and age >= 30 -> refer`, which takes the ages from 30 to 39. Those from
// 18 to 29 are spare, since the band stands for them too and the rule doesn't match them.
// - If only `otherwise -> accept` follows, 25 is a twin of 35. It's accepted, so that outcome
//   competes with or without the rule, which can be skipped.
// - If `age >= 30 -> deny` follows, 35 has no twin. The rule hides that outcome, so it needs a
//   part.
//
// This says whether one of the spare classes can replace any of these inputs' own on an axis, and
// leave each with the same rule, if that has an outcome that isn't known yet. A new input stands
// for both or neither, since a piece only has spare classes on an axis where each new value stands
// for all of them.
fn have_twins(
  inputs: Region,
  axis: Size,
  take spare: IntSet,
  rules: [read RuleImage],
  known: IntSet,
) -> Bool {
  if spare.is_empty() { return false }
  own = inputs.sides[axis]
  var both = copy inputs, left = spare
  both.sides[axis] = own.union(left)
  for rule in rules {
    if not rule.matches.overlaps(both) { continue }
    classes = rule.matches.sides[axis]

    // No rule may take a twin but not its original, and one with a new outcome has to take both.
    if not classes.includes(own) { left = left.difference(classes) }
    if not known.has(rule.outcome) and classes.overlaps(own) { left = left.intersection(classes) }
    if left.is_empty() { return false }
  }

  true
}
