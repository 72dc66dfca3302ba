// Mistakes are refused by name. Most of these tests plant one somewhere in a random world.

import carryover {
  Case, Change, Condition, Fact, Field, Formula, Kind, Migration, Problem, Rule, Ruling, Table,
}
import random { Rng }
import ./helpers/migrations { migrate, table_of }
import ./helpers/model { all_inputs, key_of, meets }
import ./helpers/worlds { pick, random_policy, random_world }

fn plant<T: Copy + Owned>(edit rng: Rng, edit items: List<T>, take item: T) {
  items.insert(rng.below(items.size + 1), item)
}

// Returns a condition that nothing could meet, in the field's range or outside it, and its problem.
fn random_slip(edit rng: Rng, name: Str, kind: Kind) -> (Condition, Problem) {
  :numbers(_, _, step) = kind else return (:one_of(name, []), :no_categories(name))
  start = step * (rng.below(41) - 20)
  (low, high) = (start + 0.000001, start + step - 0.000001)
  match rng.below(3) {
    0 => (:equals(name, low), :between_steps(name, low))
    1 => (:between(name, low, high), :no_multiple(name, low, high))
    else => (:between(name, start + step, start), :backwards(name, start + step, start))
  }
}

// Adds a condition that doesn't fit the fields, and returns what's wrong with it.
fn spoil_conditions(edit rng: Rng, edit conditions: List<Condition>, fields: [Field]) -> Problem {
  if fields.is_empty() or rng.below(4) == 0 {
    plant(edit rng, edit conditions, :below("typo", 1))
    return :unknown_field("typo")
  }

  Field { name, kind } = pick(edit rng, fields)
  if rng.below(2) == 0 {
    (slip, problem) = random_slip(edit rng, name, kind)
    plant(edit rng, edit conditions, slip)
    return problem
  }

  :categories(categories) = kind else {
    plant(edit rng, edit conditions, pick(edit rng, [
      Condition.one_of(name, []),
      :none_of(name, []),
    ]))
    return :not_categorical(name)
  }

  if rng.below(3) == 0 {
    plant(edit rng, edit conditions, :between(name, 0, 1))
    return :not_numeric(name)
  }

  var names = copy categories
  plant(edit rng, edit names, "typo")
  condition = pick(edit rng, [Condition.one_of(name, names), :none_of(name, names)])
  plant(edit rng, edit conditions, condition)
  :unknown_category(name, "typo")
}

test "a bad condition is refused in any rule, even one that never matches first" (seed: u64) {
  var rng = random.new(seed), world = random_world(edit rng)
  plant(edit rng, edit world.rules, Rule([], "p"))
  at = rng.below(world.rules.size)
  problem = spoil_conditions(edit rng, edit world.rules[at].when, world.fields)
  expect table_of(world) fails found and found == problem
}

test "a field or a category is refused if it's given twice" (seed: u64) {
  var rng = random.new(seed), world = random_world(edit rng)
  at = rng.below(world.fields.size)
  field = copy world.fields[at]
  if edit world.fields[at].kind is :categories(categories) and rng.below(2) == 0 {
    category = pick(edit rng, categories)
    plant(edit rng, edit categories, category)
    expect table_of(world) fails :repeated_category(name, found)
      and (name, found) == (field.name, category)
  } else {
    plant(edit rng, edit world.fields, field)
    expect table_of(world) fails :repeated_field(name) and name == field.name
  }
}

// Puts a mistake in a change that has a list to hide one in, and returns what's wrong.
fn spoil_change(edit rng: Rng, edit change: Change, old_fields: [Field]) -> Problem? {
  match edit change {
    :regroup(field, _, moves) => {
      plant(edit rng, edit moves, ("typo", "a"))
      :unknown_category(field, "typo")
    }
    :band(_, to, bands) => {
      band = pick(edit rng, bands)
      plant(edit rng, edit bands, band)
      :bands_out_of_order(to)
    }
    :recode(names, to, cases) => {
      at = rng.below(cases.size)
      match rng.below(3) {
        0 => spoil_conditions(edit rng, edit cases[at].then, to)
        1 => {
          replaced = old_fields.filter(field => names.has(field.name))
          spoil_conditions(edit rng, edit cases[at].when, replaced)
        }
        else => {
          impossible: Condition = if to[0].kind is :categories(all) {
            :none_of(to[0].name, all)
          } else {
            :below(to[0].name, 0)
          }

          plant(edit rng, edit cases, Case([], [impossible]))
          :impossible_case("{impossible}")
        }
      }
    }
    else => none
  }
}

test "a bad move, band or case is refused wherever it is" (seed: u64) {
  var rng = random.new(seed), world = random_world(edit rng)
  if world.changes.is_empty() { return }
  at = rng.below(world.changes.size)
  problem = spoil_change(edit rng, edit world.changes[at], world.fields) else return
  expect migrate(world) fails found and found == problem
}

test "a change is refused if its field is unknown, or is changed twice" (seed: u64) {
  var rng = random.new(seed), world = random_world(edit rng), doubled = copy world
  plant(edit rng, edit world.changes, :drop("typo"))
  expect migrate(world) fails :unknown_field("typo")
  name = pick(edit rng, world.fields).name
  is_kept =
    doubled.changes.all(change => not world.replaced_by(change).any(each => each.name == name))
  if is_kept {
    plant(edit rng, edit doubled.changes, :rename(name, "renamed"))
  }

  plant(edit rng, edit doubled.changes, :drop(name))
  expect migrate(doubled) fails :changed_twice(found) and found == name
}

test "cases are refused just when they leave an old value out" (seed: u64) {
  var rng = random.new(seed), world = random_world(edit rng)
  at = world.changes.find_where(change => change is :recode(_, _, _)) else return
  if edit world.changes[at] is :recode(_, _, cases) { _ = cases.pop() }
  :recode(_, _, cases) = world.changes[at] else panic("it's a recode")
  left_out = all_inputs(world.replaced_by(world.changes[at]))
    .filter(input => not cases.any(case => meets(input, case.when)))
  if left_out.is_empty() {
    expect migrate(world) succeeds
  } else {
    expect migrate(world) fails :not_covered(text)
      and left_out.map(key_of).has(text.split_text(", ").list().sorted().join(", "))
  }
}

test "a mistake is refused anywhere in a policy, even if it isn't needed" (seed: u64) {
  var rng = random.new(seed)
  world = random_world(edit rng)
  migration = migrate(world)
  var policy = random_policy(edit rng, world, migration.fields())
  plant(edit rng, edit policy, Ruling.assign("review"))
  at = rng.below(policy.size)
  problem: Problem = if edit policy[at].choice is :prefer(ranking) and rng.below(3) > 0 {
    plant(edit rng, edit ranking, "typo")
    :unknown_outcome("typo")
  } else {
    spoil_conditions(edit rng, edit policy[at].when, migration.fields())
  }

  expect migration.resolve(policy) fails found and found == problem
}

// Puts a mistake in an input that has a fact for each field in order, and returns what's wrong.
fn spoil_input(edit rng: Rng, edit input: List<Fact>, fields: [Field]) -> Problem {
  if fields.is_empty() or rng.below(5) == 0 {
    plant(edit rng, edit input, :number("typo", 1))
    return :unknown_field("typo")
  }

  at = rng.below(fields.size)
  Field { name, kind } = fields[at]
  (fact, problem): (Fact, Problem) = match (kind, rng.below(5)) {
    (_, 0) => {
      plant(edit rng, edit input, copy input[at])
      return :repeated_field(name)
    }
    (:categories(_), 1) => (:number(name, 0), :not_numeric(name))
    (:categories(_), _) => (:category(name, "typo"), :unknown_category(name, "typo"))
    (:numbers(_, _, _), 1) => (:category(name, "a"), :not_categorical(name))
    (:numbers(min, _, step), 2) => (:number(name, min - step), :out_of_range(name, min - step))
    (:numbers(_, max, step), 3) => (:number(name, max + step), :out_of_range(name, max + step))
    (:numbers(min, _, _), _) => (:number(name, min + 0.1), :between_steps(name, min + 0.1))
  }

  input[at] = fact
  problem
}

test "a bad fact is refused in an old input, a new one or the details" (seed: u64) {
  var rng = random.new(seed)
  world = random_world(edit rng)
  migration = migrate(world)
  input = pick(edit rng, all_inputs(world.fields))
  image = migration.convert(input, pick(edit rng, world.images(input)))

  var bad_input = copy input, bad_image = copy image
  old_problem = spoil_input(edit rng, edit bad_input, world.fields)
  expect table_of(world).decide(bad_input) fails found and found == old_problem
  expect migration.convert(bad_input, image) fails found and found == old_problem
  new_problem = spoil_input(edit rng, edit bad_image, migration.fields())
  expect migration.decide(bad_image) fails found and found == new_problem
  expect migration.convert(input, bad_image) fails found and found == new_problem
}

test "a missing fact is never guessed at" (seed: u64) {
  var rng = random.new(seed)
  world = random_world(edit rng)
  migration = migrate(world)
  var input = pick(edit rng, all_inputs(world.fields))
  var image = pick(edit rng, world.images(input))
  lost = input.remove(rng.below(input.size))
  expect table_of(world).decide(input) fails :missing_field(name) and name == lost.field()
  expect migration.convert(input, image) fails :missing_field(name) and name == lost.field()
  if image.is_empty() { return }
  new_lost = image.remove(rng.below(image.size))
  expect migration.decide(image) fails :missing_field(name) and name == new_lost.field()
}

test "an input is converted just when its details leave one way to" (seed: u64) {
  var rng = random.new(seed)
  world = random_world(edit rng)
  migration = migrate(world)
  input = pick(edit rng, all_inputs(world.fields))
  details = pick(edit rng, all_inputs(migration.fields())).filter(_ => rng.below(3) == 0)
  ways = world.images(input).filter(image => details.all(detail => image.has(detail)))
  match Set.of(ways.map(key_of)).keys() {
    [] => expect migration.convert(input, details) fails :contradicts_input(_) | :missing_field(_)
    [only] => expect key_of(migration.convert(input, details)) == only
    else => expect migration.convert(input, details) fails :missing_field(_)
  }
}

test "a problem's message says what to mend" {
  table = Table([Field.numbers("age", 0, 120)], [Rule([:below("age", 18)], "half")], "full")
  expect (table.decide([:number("age", 17.5)]) catch e { "{e}" })
    == "17.5 isn't a multiple of age's step"
  expect ("{Migration(table, [:band("age", "group", [("adult", 18)])])}" catch e { "{e}" })
    == "no band or case covers age = 0"
  flat = Formula { times: 0, was_cut_down: true }
  expect ("{Migration(table, [:rescale("age", "months", flat)])}" catch e { "{e}" })
    == "the formula for months multiplies by 0, so it can't be worked backwards"
  migration = Migration(table, [:band("age", "group", [("young", 0), ("older", 16)])])
  expect ("{migration.resolve([])}" catch e { "{e}" })
    == "row 2 is ambiguous, and no ruling applies to group = older"
}
