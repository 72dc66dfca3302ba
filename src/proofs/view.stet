// Why the pieces of a view allow for every conversion.

part of view

spec fn are_axes_of(axes: [Axis], links: [Link]) -> Bool {
  axes.size == links.size and every at, axis in axes {
    every cell in axis.cells { cell.region.sides.size == links[at].new.fields.size }
  }
}

// Whether each axis traces its part of a new point to one of these classes.
spec fn is_path(links: [Link], axes: [Axis], from: [Int], to: [Int]) -> Bool {
  from.size >= links.size
    and axes.size == links.size
    and to.size == start_of(links, links.size)
    and every at, link in links { is_step(link, axes[at], from[at], to, start_of(links, at)) }
}

spec fn is_step(link: Link, axis: Axis, class: Int, to: [Int], start: Int) -> Bool {
  end = start + link.new.fields.size
  0 <= start
    and end <= to.size
    and 0 <= class < axis.classes.size
    and link.new.space.has(to[start..end])
    and axis.traces(class, to[start..end])
}

// Whether the list has each field of the coarse axes.
spec fn are_loose(loose: [Size], links: [Link], axes: [Axis]) -> Bool {
  axes.size == links.size and every at, link in links {
    not axes[at].is_coarse or every position in link.old_positions { loose.has(position) }
  }
}

// Whether the whole has the sides of the classes, and then a region's sides for the loose fields.
spec fn is_with_values(whole: Region, classes: Region, region: Region, loose: [Size]) -> Bool {
  count = classes.sides.size
  whole.sides.size == count + loose.size
    and (every at, side in classes.sides { whole.sides[at] == side })
    and every own, at in loose {
      at < region.sides.size and whole.sides[count + own] == region.sides[at]
    }
}

// Whether an old input has a point's values for the loose fields, after this many classes.
spec fn has_values(from: [Int], count: Int, loose: [Size], point: [Int]) -> Bool {
  count >= 0
    and from.size == count + loose.size
    and every own, at in loose { at < point.size and from[count + own] == point[at] }
}

proof fn values_agree(
  whole: Region,
  classes: Region,
  region: Region,
  loose: [Size],
  point: [Int],
  from: [Int],
) {
  spec count = classes.sides.size

  require is_with_values(whole, classes, region, loose), has_values(from, count, loose, point)

  claim whole.has(from) == (classes.has_start_of(from) and region.allows_own(loose, point))
}

// Whether a tie has the classes of a coarse axis, as regions of whole old inputs.
spec fn is_tie_of(
  tie: Tie,
  links: [Link],
  axes: [Axis],
  classes: Region,
  space: Region,
  loose: [Size],
) -> Bool {
  tie.axis < links.size
    and tie.axis < axes.size
    and axes[tie.axis].is_coarse
    and tie.classes.size == axes[tie.axis].classes.size
    and every class, own in axes[tie.axis].classes {
      is_class_region(tie.classes[class], own, links[tie.axis].old_positions, classes, space, loose)
    }
}

spec fn is_class_region(
  whole: Region,
  own: Region,
  positions: [Size],
  classes: Region,
  space: Region,
  loose: [Size],
) -> Bool {
  every point: List<Int> {
    every from: List<Int> {
      if space.has(point)
          and classes.has_start_of(from)
          and has_values(from, classes.sides.size, loose, point) {
        whole.has(from) == own.has_at(positions, point)
      }
    }
  }
}

spec fn are_classes_in(classes: IntSet, axis: Axis, rule: Region, positions: [Size]) -> Bool {
  every class, members in axis.classes {
    classes.has(class)
      == any member: List<Int> { members.has(member) and rule.allows(positions, member) }
  }
}

spec fn is_image_of(
  image: RuleImage,
  rule: Region,
  links: [Link],
  axes: [Axis],
  loose: [Size],
) -> Bool {
  any matches: Region { is_image_with(image, matches, rule, links, axes, loose) }
}

// `matches` has the classes that the rule allows on each axis.
spec fn is_image_with(
  image: RuleImage,
  matches: Region,
  rule: Region,
  links: [Link],
  axes: [Axis],
  loose: [Size],
) -> Bool {
  is_with_values(image.matches, matches, rule, loose)
    and matches.sides.size == links.size
    and axes.size == links.size
    and (every at, classes in matches.sides {
      are_classes_in(classes, axes[at], rule, links[at].old_positions)
    })
    and every from: List<Int> {
      every to: List<Int> {
        if is_path(links, axes, from, to) { image.allows(from, to) }
      }
    }
}

// These two are `RuleImage.allows`, on the first few axes and on a single one.
spec fn allow_so_far(matches: Region, pieces: [Piece], from: [Int], to: [Int]) -> Bool {
  (not matches.has_start_of(from) or any piece in pieces { piece.new.has_start_of(to) })
    and every piece in pieces {
      not piece.new.has_start_of(to) or piece.old.has_start_of(from)
    }
}

spec fn allow_on_axis(classes: IntSet, pieces: [Piece], class: Int, to: [Int]) -> Bool {
  (not classes.has(class) or any piece in pieces { piece.new.has(to) }) and every piece in pieces {
    not piece.new.has(to) or (piece.old.sides[..] is [behind] and behind.has(class))
  }
}

// Whether each region is that of a cell which only stands for some of these classes.
spec fn are_cells_for(regions: [Region], classes: IntSet, cells: [Cell]) -> Bool {
  every region in regions {
    any cell in cells { cell.region == region and is_subset(cell.classes, classes) }
  }
}

// Whether each point of a piece is in a cell, all of whose classes the piece stands for.
spec fn is_backed(piece: Piece, cells: [Cell]) -> Bool {
  piece.old.sides[..] is [behind] and every to: List<Int> {
    if piece.new.has(to) {
      any cell in cells { cell.region.has(to) and is_subset(cell.classes, behind) }
    }
  }
}

spec fn have_width(regions: [Region], width: Int) -> Bool {
  every region in regions { region.sides.size == width }
}

spec fn is_in_any(point: [Int], regions: [Region]) -> Bool {
  any region in regions { region.has(point) }
}

spec fn are_pairs(pairs: [Piece], firsts: [Piece], seconds: [Piece]) -> Bool {
  (every pair in pairs {
    any first in firsts {
      any second in seconds { is_pair(pair, first, second) }
    }
  })
    and every first in firsts {
      every second in seconds {
        any pair in pairs { is_pair(pair, first, second) }
      }
    }
}

spec fn is_pair(pair: Piece, first: Piece, second: Piece) -> Bool {
  pair.new.sides == first.new.sides + second.new.sides
    and pair.old.sides == first.old.sides + second.old.sides
}

proof fn one_more_axis(
  matched: Region,
  matches: Region,
  classes: IntSet,
  firsts: [Piece],
  seconds: [Piece],
  pairs: [Piece],
  from: [Int],
  to: [Int],
  start: Int,
  end: Int,
) {
  spec at = matched.sides.size

  require matches.sides == matched.sides + [classes], are_pairs(pairs, firsts, seconds)
  require at < from.size, 0 <= start <= end <= to.size
  require every first in firsts { first.new.sides.size == start and first.old.sides.size == at }
  require every second in seconds {
    second.new.sides.size == end - start and second.old.sides.size == 1
  }

  require allow_so_far(matched, firsts, from, to),
    allow_on_axis(classes, seconds, from[at], to[start..end])

  claim allow_so_far(matches, pairs, from, to)
}

proof fn sees_every_conversion(view: View, table: Table, conversion: Conversion, classes: Region) {
  spec links = conversion.links
  spec space = table.vocabulary.space

  require identical(conversion.source, table.vocabulary),
    view.axes.size == links.size,
    view.rules.size == table.regions.size
  require every at, axis in view.axes { axis.is_for(links[at], table) }
  require every at, rule in view.rules {
    is_image_of(rule, table.regions[at], links, view.axes, view.loose)
  }

  require classes.sides.size == links.size and every at, axis in view.axes {
    every class in 0..axis.classes.size { classes.sides[at].has(class) }
  }

  require are_loose(view.loose, links, view.axes),
    is_with_values(view.whole.old, classes, space, view.loose)
  require every tie in view.ties { is_tie_of(tie, links, view.axes, classes, space, view.loose) }

  claim every point: List<Int> {
    every to: List<Int> {
      if table.vocabulary.space.has(point)
          and conversion.target.space.has(to)
          and conversion.represents(point, to) {
        any from: List<Int> { view.sees(table, point, from, to) }
      }
    }
  } by {
    prove every at, link in links {
      any class in 0..view.axes[at].classes.size {
        is_class_of(class, links, view.axes, at, table, point, to)
      }
    } by {
      has_class(conversion, view.axes, at, table, point, to)
    }

    spec from = range_list(0, links.size)
        .map(at => class_of(links, view.axes, at, table, point, to))
      + view.loose.map(at => point[at])
    prove every at in 0..links.size {
      is_class_of(from[at], links, view.axes, at, table, point, to)
    }

    prove every at, rule in view.rules {
      rule.matches.has(from) == table.regions[at].has(point)
    } by {
      prove every matches: Region {
        if is_image_with(rule, matches, table.regions[at], links, view.axes, view.loose) {
          rule.matches.has(from) == table.regions[at].has(point)
        }
      } by {
        matches_alike(rule, matches, at, conversion, view.axes, view.loose, table, point, from, to)
      }
    }

    values_agree(view.whole.old, classes, space, view.loose, point, from)
    prove every tie in view.ties { tie.is_kept(from) } by {
      prove every class, own in view.axes[tie.axis].classes {
        tie.classes[class].has(from) == own.has_at(links[tie.axis].old_positions, point)
      }
    }

    prove is_path(links, view.axes, from, to)
  }
}

// Whether a class stands in for an old point on one axis, and a new point is traced to it.
spec fn is_class_of(
  class: Int,
  links: [Link],
  axes: [Axis],
  at: Int,
  table: Table,
  point: [Int],
  to: [Int],
) -> Bool {
  0 <= at < links.size
    and at < axes.size
    and is_step(links[at], axes[at], class, to, start_of(links, at))
    and axes[at].puts_in(class, links[at].old_positions, point, table.regions)
}

spec fn class_of(
  links: [Link],
  axes: [Axis],
  at: Int,
  table: Table,
  point: [Int],
  to: [Int],
) -> Int {
  claim 0 <= result <= Int.max_value()
  claim if 0 <= at < axes.size and any class in 0..axes[at].classes.size {
    is_class_of(class, links, axes, at, table, point, to)
  } {
    is_class_of(result, links, axes, at, table, point, to)
  }

  axis = axes.get(at) else return 0
  range_list(0, axis.classes.size)
      .find_where(class => is_class_of(class, links, axes, at, table, point, to))
    else 0
}

proof fn has_class(
  conversion: Conversion,
  axes: [Axis],
  at: Int,
  table: Table,
  point: [Int],
  to: [Int],
) {
  spec links = conversion.links

  require 0 <= at < links.size, axes.size == links.size, axes[at].is_for(links[at], table)
  require table.vocabulary.space.has(point),
    conversion.target.space.has(to),
    conversion.represents(point, to)

  claim any class in 0..axes[at].classes.size {
    is_class_of(class, links, axes, at, table, point, to)
  }

  fields_line_up(links, at)
  spec start = start_of(links, at)
  spec part = to[start..start + links[at].new.fields.size]
  prove links[at].new.space.has(part) and links[at].represents(point, part)
}

proof fn matches_alike(
  image: RuleImage,
  matches: Region,
  rule: Int,
  conversion: Conversion,
  axes: [Axis],
  loose: [Size],
  table: Table,
  point: [Int],
  from: [Int],
  to: [Int],
) {
  spec links = conversion.links

  require identical(conversion.source, table.vocabulary), table.vocabulary.space.has(point)
  require 0 <= rule < table.regions.size,
    is_image_with(image, matches, table.regions[rule], links, axes, loose),
    are_loose(loose, links, axes),
    has_values(from, links.size, loose, point)
  require every at in 0..links.size { is_class_of(from[at], links, axes, at, table, point, to) }

  claim image.matches.has(from) == table.regions[rule].has(point)

  spec region = table.regions[rule]
  values_agree(image.matches, matches, region, loose, point, from)
  prove every at, link in links {
    if not axes[at].is_coarse {
      matches.sides[at].has(from[at]) == region.allows_own(link.old_positions, point)
    }
  } by {
    spec members = axes[at].classes[from[at]]
    prove not members.is_empty()
  }

  // On a coarse axis the class may be allowed where the point isn't, but then its values aren't.
  prove every at, link in links {
    if axes[at].is_coarse and region.allows_own(link.old_positions, point) {
      matches.sides[at].has(from[at])
    }
  } by {
    spec member = link.old_positions.map(each => point[each])
    prove axes[at].classes[from[at]].has(member) and region.allows(link.old_positions, member)
  }

  prove every link in links {
    if image.matches.has(from) { region.allows_own(link.old_positions, point) }
  }

  prove every at in 0..point.size { is_linked(links, at) }
}
