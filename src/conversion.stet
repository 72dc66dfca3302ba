part proofs/conversion

import ./change { Change, Link, Trial, becomes, renamed, represents }
import ./int_set { IntSet }
import ./problem { Problem }
import ./region { Region }
import ./vocabulary { Fact, Field, Vocabulary, are_facts_of, gives, is_input, is_within, point_of }

// How a whole input is converted. Each old field is in exactly one link, and the new fields are
// those of the links, in order.
pub type Conversion {
  pub readonly source: Vocabulary,
  pub readonly target: Vocabulary,
  pub readonly links: List<Link>,
  pub readonly new_positions: List<List<Size>>,  // Where each link's fields are in the target.
  pub readonly changes: ProofOnly<List<Change>>,
}
  claim are_links_of(@links, @source) and @target.fields == fields_of(@links)
  claim follow(@links, @changes, @source)

// The changes all happen at once, and a field that none of them names is kept.
pub fn Conversion.new(source: Vocabulary, changes: [Change]) -> Conversion fails Problem {
  claim if succeeds {
    identical(result.source, source) and result.changes == changes
  }

  claim if succeeds {
    every change in changes { change.has_valid_cases(source.fields) }
  }

  var links = changes.map(change => change.link(source))
  links.append(kept_fields(source, links))
  spec unsorted = links

  // A new field takes the place of the one that it replaces, and added ones go last.
  links.sort_by(link => link.old_positions.min() else source.fields.size)
  proof order_is_ignored(unsorted, links, changes, source)
  target = Vocabulary(links.flat_map(link => link.new.fields))
  new_positions = positions_of(links)
  Conversion { source, target, links, new_positions, changes: proof_only(changes) }
}

fn positions_of(links: [Link]) -> List<List<Size>> {
  var positions = List<List<Size>>(), start = 0
  for link in links {
    positions.push(List<Size>.filled_by(link.new.fields.size, own => start + own))
    start += link.new.fields.size
  }

  positions
}

// Returns a link for each field that has none.
fn kept_fields(source: Vocabulary, links: [Link]) -> List<Link> fails Problem {
  claim if succeeds { keep_the_rest(result, links, source) }

  var changed = Set<Size>(), kept = List<Link>()
  for link in links {
    for at in link.old_positions {
      if changed.has(at) { fail :changed_twice(source.fields[at].name) }
      changed.add(at)
    }
  }

  prove every at: Size { changed.has(at) == is_linked(links, at) }
  for at, field in source.fields {
    invariant every link in kept {
      any own in 0..at { not is_linked(links, own) and keeps(link, own, source) }
    }

    invariant every own in 0..at {
      is_linked(links, own) or any link in kept { keeps(link, own, source) }
    }

    if not changed.has(at) { kept.push(renamed(source, at, field.name)) }
  }

  kept
}

// `details` gives the new values that the old input doesn't settle.
pub fn Conversion.convert(self, input: [Fact], details: [Fact]) -> List<Fact> fails Problem {
  claim if succeeds {
    @may_convert(input, result) and every fact in details { result.has(fact) }
  }

  claim if succeeds { are_facts_of(@target.fields, details) }
  claim if @may_convert(input, details) { succeeds }

  point = @source.encode(input)
  given = @target.encode_some(details)
  image = @image(point)
  prove if @may_convert(input, details) { image.has(point_of(@target, details)) } by {
    leads_as_changed(self, input, point, details, point_of(@target, details))
  }

  var converted = List<Int>()
  for at, possible in image.sides {
    invariant converted.size == at and every done, code in converted {
      image.sides[done].has(code) and (given[done] is none or given[done] == code)
    }

    code = given[at] else possible.lowest()
    name = @target.fields[at].name[..]
    if not possible.has(code) { fail :contradicts_input(name) }
    if given[at] is none and possible != IntSet.only(code) { fail :missing_field(name) }
    converted.push(code)
  }

  prove image.has(converted) and @target.space.has(converted)
  output = @target.decode(converted)
  proof leads_as_changed(self, input, point, output, converted)
  output
}

// Returns the new points that an old one may become.
fn Conversion.image(self, point: [Int]) -> Region {
  proved require @source.space.has(point)
  claim is_within(result, @target.fields)
  claim every to: List<Int> { result.has(to) == @leads(point, to) }

  var image = Region { sides: [] }
  for at, link in @links {
    invariant is_within(image, fields_of(@links[..at]))
    invariant every to: List<Int> {
      if to.size == @target.fields.size {
        image.has_start_of(to) == all_lead(@links, at, point, to)
      }
    }

    image.append(link.image(point))
  }

  image
}

// What a conversion means to the caller.
pub spec fn Conversion.may_convert(self, before: [Fact], after: [Fact]) -> Bool {
  is_input(@source.fields, before)
    and is_input(@target.fields, after)
    and becomes(@source.fields, @changes, before, after)
}

pub spec fn Conversion.may_represent(self, before: [Fact], after: [Fact]) -> Bool {
  is_input(@source.fields, before)
    and is_input(@target.fields, after)
    and represents(@source.fields, @changes, before, after)
}

// The same, in terms of codes.
pub spec fn Conversion.has_pair(self, point: [Int], to: [Int]) -> Bool {
  @source.space.has(point) and @target.space.has(to) and @represents(point, to)
}

pub spec fn Conversion.represents(self, point: [Int], to: [Int]) -> Bool {
  to.size == @target.fields.size
    and every at, link in @links { link.represents_at(point, to, start_of(@links, at)) }
}

pub spec fn Conversion.leads(self, point: [Int], to: [Int]) -> Bool {
  to.size == @target.fields.size and all_lead(@links, @links.size, point, to)
}

// Whether each of the first few links leads from an old point to its part of a new one.
pub spec fn all_lead(links: [Link], count: Int, point: [Int], to: [Int]) -> Bool {
  every at, link in links { at >= count or link.leads_at(point, to, start_of(links, at)) }
}

// Where a link's new fields start among all of them.
pub spec fn start_of(links: [Link], at: Int) -> Int {
  fields_of(links[..at.clamp(0, links.size)]).size
}

pub spec fn fields_of(links: [Link]) -> [Field] { links.flat_map(link => link.new.fields) }

// Whether the links are sound, and each old field is in one.
spec fn are_links_of(links: [Link], source: Vocabulary) -> Bool {
  (every link in links { link.is_sound(source) })
    and every at in 0..source.fields.size { is_linked(links, at) }
}

pub spec fn is_linked(links: [Link], at: Int) -> Bool {
  any link in links {
    any own in link.old_positions { own == at }
  }
}
