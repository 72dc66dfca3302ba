// Makes up small tables and changes of every kind.

import carryover { Case, Change, Condition, Field, Formula, Number, Rule, Ruling }
import random { Rng }
import ./model { World, fallback, is_slip }

const outcomes: List<Text> = ["p", "q", "r", fallback]

pub fn pick<T: Copy + Owned>(edit rng: Rng, choices: [T]) -> T { choices[rng.below(choices.size)] }

fn quarters(count: Int) -> Number { Number(0.25) * count }

// A world has up to three narrow fields, or else a wide one and perhaps a narrow one.
pub fn random_world(edit rng: Rng) -> World {
  is_wide = rng.below(4) == 0
  fields = List.filled_by(1 + rng.below(if is_wide { 2 } else { 3 }), at => {
    if is_wide and at == 0 {
      wide_field(edit rng, "old0")
    } else {
      random_field(edit rng, "old{at}")
    }
  })

  rules = List.filled_by(
    rng.below(if is_wide { 14 } else { 7 }),
    _ => Rule(random_conditions(edit rng, fields), pick(edit rng, outcomes)),
  )
  var changes = List<Change>(), rest = copy fields
  rng.shuffle(edit rest)
  while not rest.is_empty() {
    to = "new{changes.size}"
    if rng.below(10) == 0 {
      _ = rest.remove(0)  // No change names this field, so it's kept.
    } else if rng.below(4) == 0 {
      changes.push(random_recode(edit rng, rest.split_off(rng.below(rest.size)), to))
    } else {
      changes.push(random_change(edit rng, rest.remove(0), to))
    }
  }

  if rng.below(8) == 0 { changes.push(:add(Field.categories("added", ["a", "b"]))) }
  World { fields, rules, changes }
}

// A world whose fields are mostly flags, and are merged by one recode or two. One may be left out
// of those, and be kept or changed in some other way.
pub fn random_merge(edit rng: Rng) -> World {
  fields = List.filled_by(2 + rng.below(4), at => {
    if at > 1 { Field.categories("old{at}", ["a", "b"]) } else { random_field(edit rng, "old{at}") }
  })

  rules = List.filled_by(
    rng.below(9),
    _ => Rule(random_conditions(edit rng, fields), pick(edit rng, outcomes)),
  )
  var changes = List<Change>(), rest = copy fields
  rng.shuffle(edit rest)
  if rng.below(3) > 0 {
    other = rest.remove(0)
    if rng.below(2) == 0 { changes.push(random_change(edit rng, other, "other")) }
  }

  if rest.size > 1 and rng.below(3) == 0 {
    changes.push(random_recode(edit rng, rest.split_off(rest.size / 2), "second"))
  }

  changes.push(random_recode(edit rng, rest, "first"))
  World { fields, rules, changes }
}

// Replaces a world's rules by a dozen narrow ones or more, which mostly have one outcome.
pub fn with_repeats(edit rng: Rng, take world: World) -> World {
  world.rules = List.filled_by(12 + rng.below(4), _ => {
    when = List.filled_by(2, _ => random_condition(edit rng, pick(edit rng, world.fields)))
    Rule(when, if rng.below(4) > 0 { outcomes[0] } else { pick(edit rng, outcomes) })
  })

  world
}

// Gives each recode more flags to merge, in cases that are never reached.
pub fn widened(take world: World) -> World {
  for edit change in world.changes {
    if edit change is :recode(names, to, cases) {
      for n in 0..24 {
        flag = "{to[0].name}_flag{n}"
        world.fields.push(Field.categories(flag, ["no", "yes"]))
        names.push(flag)
        cases.push(Case([:one_of(flag, ["yes"])], []))
      }
    }
  }

  world
}

fn random_field(edit rng: Rng, name: Str) -> Field {
  if rng.below(2) == 0 {
    return Field.categories(name, ["a", "b", "c", "d", "e"][..1 + rng.below(5)])
  }

  step = quarters(pick(edit rng, [2, 4]))
  min = step * (rng.below(5) - 3)
  Field.numbers(name, min, min + step * rng.below(7), step)
}

fn wide_field(edit rng: Rng, name: Str) -> Field {
  size = 6 + rng.below(45)
  if rng.below(3) == 0 { return Field.numbers(name, -10, Number(size - 11)) }
  Field { name, kind: :categories(List.filled_by(size, n => "c{n}")) }
}

pub fn random_conditions(edit rng: Rng, fields: [Field]) -> List<Condition> {
  if fields.is_empty() { return [] }
  List.filled_by(
    pick(edit rng, [0, 1, 1, 1, 1, 2, 2, 2, 3]),
    _ => random_condition(edit rng, pick(edit rng, fields)),
  )
}

fn random_condition(edit rng: Rng, field: Field) -> Condition {
  loop {
    condition = condition_or_slip(edit rng, field)
    if not is_slip(condition, field) { return condition }
  }
}

fn condition_or_slip(edit rng: Rng, field: Field) -> Condition {
  name = field.name[..]
  match field.kind {
    :categories(categories) => {
      odds = if categories.size > 5 { pick(edit rng, [2, 5, 12]) } else { 2 }
      chosen = categories.filter(_ => rng.below(odds) == 0)
      if rng.below(2) == 0 { :one_of(name, chosen) } else { :none_of(name, chosen) }
    }
    :numbers(min, max, step) => {
      off_step = quarters(pick(edit rng, [0, 0, 0, 0, 0, 0, -1, 1]))
      limit = min + step * rng.below((max - min).units / step.units + 1) + off_step
      match rng.below(6) {
        0 => :equals(name, limit)
        1 => :below(name, limit)
        2 => :at_most(name, limit)
        3 => :at_least(name, limit)
        4 => :above(name, limit)
        else => :between(name, limit, limit + step * rng.below(4))
      }
    }
  }
}

pub fn random_change(edit rng: Rng, field: Field, to: Str) -> Change {
  name = field.name[..]
  choice = rng.below(8)
  if choice == 0 { return :drop(name) }
  if choice == 1 { return :rename(name, to) }
  match field.kind {
    :categories(categories) => {
      targets = categories + ["a", "b", "x"].map(target => Text(target))
      :regroup(name, to, List.filled_by(rng.below(max(5, categories.size)), _ => {
        (pick(edit rng, categories), pick(edit rng, targets.last_items(pick(edit rng, [3, 3, 99]))))
      }))
    }
    :numbers(min, max, _) if choice < 4 => {
      var lowest = min
      :band(name, to, List.filled_by(1 + rng.below(if max - min > 6 { 20 } else { 4 }), at => {
        if at > 0 { lowest += quarters(1 + rng.below(9)) }
        (Text(pick(edit rng, ["v", "w", "x", "y"])), lowest)
      }))
    }
    :numbers(_, _, _) => :rescale(name, to, random_formula(edit rng))
  }
}

pub fn random_formula(edit rng: Rng) -> Formula {
  times = quarters(rng.below(17) - 6)
  Formula {
    times,
    plus: quarters(rng.below(9) - 4),
    over: Number(pick(edit rng, [1, 1, 2, 3, -1])),
    step: quarters(pick(edit rng, [2, 4, 4])),
    rounding: pick(edit rng, Round.all),
    was_cut_down: times != 0 and rng.below(3) == 0,
  }
}

// A world with one or two numbers that were cut down, and perhaps a field that changes some other
// way.
pub fn random_cut_down(edit rng: Rng) -> World {
  var fields = List<Field>(), changes = List<Change>()
  for at in 0..1 + rng.below(2) {
    step = quarters(pick(edit rng, [2, 4]))
    min = step * (rng.below(5) - 3)
    fields.push(Field.numbers("old{at}", min, min + step * rng.below([12, 4][at]), step))
    var formula = random_formula(edit rng)
    while not formula.was_cut_down { formula = random_formula(edit rng) }
    changes.push(:rescale("old{at}", "new{at}", formula))
  }

  if rng.below(2) == 0 {
    other = random_field(edit rng, "other")
    fields.push(other)
    changes.push(random_change(edit rng, other, "changed"))
  }

  rules = List.filled_by(
    1 + rng.below(6),
    _ => Rule(random_conditions(edit rng, fields), pick(edit rng, outcomes)),
  )
  World { fields, rules, changes }
}

fn random_recode(edit rng: Rng, fields: [Field], name: Str) -> Change {
  to = List.filled_by(1 + rng.below(2), at => {
    if rng.below(3) == 0 {
      Field.numbers("{name}_{at}", 0, 2)
    } else {
      Field.categories("{name}_{at}", ["a", "b"])
    }
  })

  count = 1 + rng.below(5)
  cases = List.filled_by(count, at => {
    when: List<Condition> = if at + 1 < count { random_conditions(edit rng, fields) } else { [] }
    Case(when, to.filter_map(field => random_target(edit rng, field)))
  })

  :recode(fields.map(field => field.name), to, cases)
}

fn random_target(edit rng: Rng, field: Field) -> Condition? {
  if rng.below(6) == 0 { return none }
  match field.kind {
    :categories(categories) => :one_of(field.name, [pick(edit rng, categories)])
    :numbers(_, _, _) => :equals(field.name, Number(rng.below(3)))
  }
}

// A world with many rules on a few small fields, which are mostly kept or put in another unit.
// Its rules have few outcomes, so many are needless.
pub fn random_clutter(edit rng: Rng) -> World {
  fields = List.filled_by(1 + rng.below(3), at => {
    if at == 1 { random_field(edit rng, "old1") } else { Field.numbers("old{at}", 0, 5) }
  })

  rules = List.filled_by(3 + rng.below(12), _ => {
    when = fields.filter(_ => rng.below(5) > 0).map(field => random_condition(edit rng, field))
    Rule(when + random_conditions(edit rng, fields), pick(edit rng, outcomes[1..]))
  })

  changes: List<Change> = match rng.below(3) {
    0 => []
    1 => [:rescale("old0", "new0", Formula { times: Number(pick(edit rng, [2, 3, -2])) })]
    else => [random_change(edit rng, pick(edit rng, fields), "new0")]
  }

  World { fields, rules, changes }
}

pub fn random_policy(edit rng: Rng, world: World, new_fields: [Field]) -> List<Ruling> {
  known = world.rules.map(rule => rule.outcome) + [Text(fallback)]
  List.filled_by(rng.below(5), _ => Ruling {
    when: if rng.below(3) == 0 { [] } else { random_conditions(edit rng, new_fields) },
    choice: if rng.below(3) == 0 {
      :assign(pick(edit rng, ["p", "review"]))
    } else {
      :prefer(List.filled_by(rng.below(4), _ => pick(edit rng, known)))
    },
  })
}
