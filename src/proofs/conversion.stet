// Why the links, taken together, mean what the list of changes says.

part of conversion

// Whether each link follows a change or keeps a field, and none of those is left without a link.
spec fn follow(links: [Link], changes: [Change], source: Vocabulary) -> Bool {
  (every link in links {
    (any change in changes { link.follows(change, source) })
      or any at, field in source.fields { is_kept(changes, field) and keeps(link, at, source) }
  })
    and (every change in changes {
      any link in links { link.follows(change, source) }
    })
    and every at, field in source.fields {
      not is_kept(changes, field) or any link in links { keeps(link, at, source) }
    }
}

spec fn is_kept(changes: [Change], field: Field) -> Bool {
  every change in changes { not change.replaces(field.name) }
}

spec fn keeps(link: Link, at: Int, source: Vocabulary) -> Bool {
  opaque
  Field { name, .. } = source.fields.get(at) else return false
  link.is_sound(source)
    and link.old_positions[..] is [own]
    and own == at
    and link.follows(:rename(name, name), source)
}

spec fn keep_the_rest(kept: [Link], links: [Link], source: Vocabulary) -> Bool {
  (every link in kept {
    any at in 0..source.fields.size { not is_linked(links, at) and keeps(link, at, source) }
  })
    and every at in 0..source.fields.size {
      is_linked(links, at) or any link in kept { keeps(link, at, source) }
    }
}

proof fn order_is_ignored(links: [Link], sorted: [Link], changes: [Change], source: Vocabulary) {
  require is_permutation(sorted, links)
  require are_links_of(links, source), follow(links, changes, source)
  claim are_links_of(sorted, source) and follow(sorted, changes, source)
}

// A link's new fields come just after those of the links before it.
pub proof fn fields_line_up(links: [Link], at: Int) {
  require 0 <= at < links.size
  claim fields_of(links[..at + 1]) == fields_of(links[..at]) + links[at].new.fields
  claim fields_of(links) == fields_of(links[..at + 1]) + fields_of(links[at + 1..])
}

pub proof fn leads_as_changed(
  conversion: Conversion,
  before: [Fact],
  point: [Int],
  after: [Fact],
  to: [Int],
) {
  require gives(before, conversion.source.fields, point), gives(after, conversion.target.fields, to)
  claim conversion.leads(point, to)
    == becomes(conversion.source.fields, conversion.changes, before, after)

  spec links = conversion.links
  prove every at, link in links {
    every change: Change {
      if link.follows(change, conversion.source) {
        link.leads_at(point, to, start_of(links, at)) == change.leads(before, after)
      }
    }
  } by {
    spec trial = Trial {
      before,
      point,
      after,
      part: to[start_of(links, at)..start_of(links, at + 1)],
    }

    prove trial.is_for(conversion.source.fields, link.new.fields)
  }
}

pub proof fn represents_as_changed(
  conversion: Conversion,
  before: [Fact],
  point: [Int],
  after: [Fact],
  to: [Int],
) {
  spec (links, source) = (conversion.links, conversion.source)

  require gives(before, source.fields, point), gives(after, conversion.target.fields, to)
  require represents(source.fields, conversion.changes, before, after)

  claim conversion.represents(point, to)

  prove every at, link in links {
    every change: Change {
      if link.follows(change, source)
          and (change.leads(before, after) or change.records(source.fields, before, after)) {
        link.represents_at(point, to, start_of(links, at))
      }
    }
  } by {
    fields_line_up(links, at)
    spec trial = Trial {
      before,
      point,
      after,
      part: to[start_of(links, at)..start_of(links, at + 1)],
    }

    prove trial.is_for(source.fields, link.new.fields)
  }
}
