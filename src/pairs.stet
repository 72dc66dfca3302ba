// Puts old rules and new ones in one space, so that they can be searched together. Its points are
// the pairs of an old input and a new one that it can convert to.
//
// A pair is one of the view's old inputs, followed by the new fields' values. But it has its old
// code on each scaled axis, since a new rule can divide a class there. A new rule is put in terms
// of the old sides wherever they settle whether it matches, which spares the search from trying
// the new values.

import ./axis { Axis, Cell }
import ./conversion { Conversion }
import ./int_set { IntSet, Span }
import ./region { Region }
import ./remainder { Remainder }
import ./scale { Scale }
import ./tie { Tie }
import ./view { View }

// A point is only a pair if it keeps the ties, and is in none of the impossible regions.
pub data Pairs {
  old_rules: List<Region>,
  new_rules: List<Region>,
  ties: List<Tie>,
  impossible: List<Region>,
}

pub fn Pairs.new(view: View, conversion: Conversion, rules: [Region]) -> Pairs {
  space = as_pairs(view.whole.old, view, conversion)
  var new_rules = List.filled(rules.size, space), impossible = List<Region>()
  for at, link in conversion.links {
    own = conversion.new_positions[at][..]
    positions: List<Size> = own.map(field => view.whole.old.sides.size + field)
    cells = view.axes[at].cells[..]
    var needs_new_values = false
    for rule, region in rules {
      values = region.project(own)
      if values == link.new.space { continue }
      if link.mapping is :scaled(scale) {
        new_rules[rule].sides[at] = codes_behind(values.sides[0], scale, space.sides[at])
        continue
      }

      // A class may have some new values that the rule matches, and others that it doesn't.
      classes = classes_behind(cells, cell => cell.overlaps(values))
      new_rules[rule].sides[at] = classes
      if classes.overlaps(classes_behind(cells, cell => cell.overhang(values) is not :nowhere)) {
        new_rules[rule] = new_rules[rule].restricted(positions, values)
        needs_new_values = true
      }
    }

    if needs_new_values {
      impossible.append(cells.map(cell => {
        region = space.restricted(positions, cell.region)
        if cell.is_converted { region.without(at, cell.classes) } else { region }
      }))
    }
  }

  Pairs {
    old_rules: view.rules.map(rule => as_pairs(rule.matches, view, conversion)),
    new_rules,
    ties: view.ties.map(tie => Tie {
      axis: tie.axis,
      classes: tie.classes.map(class => as_pairs(class, view, conversion)),
    }),
    impossible,
  }
}

// Returns the pairs whose old input this rule decides, among those of a region.
pub fn Pairs.decided_by(self, old_rule: Size, among: Region) -> Remainder {
  var decided = Remainder(among.intersection(@old_rules[old_rule]), @old_rules[..old_rule])
  for impossible in @impossible { decided.remove(impossible) }
  decided
}

// Returns the points that have any of these of the view's old inputs.
fn as_pairs(inputs: Region, view: View, conversion: Conversion) -> Region {
  var sides = inputs.sides + view.whole.new.sides
  for at, link in conversion.links {
    if link.mapping is :scaled(_) { sides[at] = codes_in(sides[at], view.axes[at]) }
  }

  Region { sides }
}

// Returns the old codes in some classes of a scaled axis, which are runs in rising order.
fn codes_in(classes: IntSet, axis: Axis) -> IntSet {
  IntSet.of_spans(classes.spans.map(span => Span {
    start: axis.classes[span.start].sides[0].lowest(),
    end: axis.classes[span.end - 1].sides[0].highest() + 1,
  }))
}

// Returns the old codes that convert to any of these values.
fn codes_behind(values: IntSet, scale: Scale, codes: IntSet) -> IntSet {
  IntSet.of_spans(values.spans.filter_map(span => scale.sources(span, codes.spans[0])))
}

// Returns the classes that convert to any of the chosen cells.
fn classes_behind(cells: [Cell], is_chosen: fn(Region) -> Bool) -> IntSet {
  var spans = List<Span>()
  for cell in cells {
    if cell.is_converted and is_chosen(cell.region) { spans.extend(cell.classes.spans) }
  }

  IntSet.of_spans(spans)
}
