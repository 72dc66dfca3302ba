import ./change { Change, Link, renamed }
import ./int_set { IntSet }
import ./problem { Problem }
import ./vocabulary { Fact, Vocabulary }

// How a whole input is converted. Each old field is in exactly one link, and the new fields are
// those of the links, in order.
pub type Conversion {
  pub readonly source: Vocabulary,
  pub readonly target: Vocabulary,
  pub readonly links: List<Link>,
}

// The changes all happen at once, and a field that none of them names is kept.
pub fn Conversion.new(source: Vocabulary, changes: [Change]) -> Conversion fails Problem {
  var links = changes.map(change => change.link(source)), changed = Set<Size>()
  for link in links {
    for at in link.old_positions {
      if changed.has(at) { fail :changed_twice(source.fields[at].name) }
      changed.add(at)
    }
  }

  for at, field in source.fields {
    if not changed.has(at) { links.push(renamed(source, at, field.name)) }
  }

  // A new field takes the place of the one that it replaces, and added ones go last.
  links.sort_by(link => link.old_positions.min() else source.fields.size)
  Conversion { source, target: Vocabulary(links.flat_map(link => link.new.fields)), links }
}

// `details` gives the new values that the old input doesn't settle.
pub fn Conversion.convert(self, input: [Fact], details: [Fact]) -> List<Fact> fails Problem {
  point = @source.encode(input)
  given = @target.encode_some(details)
  var converted = List<Int>()
  for at, possible in @links.flat_map(link => link.image(point).sides) {
    code = given[at] else possible.lowest()
    name = @target.fields[at].name[..]
    if not possible.has(code) { fail :contradicts_input(name) }
    if given[at] is none and possible != IntSet.only(code) { fail :missing_field(name) }
    converted.push(code)
  }

  @target.decode(converted)
}
