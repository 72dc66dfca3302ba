// Holds marked rescalings to the owner's rules, in many small worlds.

import carryover { Condition, Field, Formula, Migration, Number, Rule, Table }
import random { Rng }
import ./helpers/migrations { full_policy, migrate }
import ./helpers/model { all_inputs, fallback }
import ./helpers/worlds { pick, random_conditions, random_cut_down }

// Returns a condition's limits in other words, which the same values of its field meet.
fn reworded(edit rng: Rng, condition: Condition, field: Field) -> List<Condition> {
  :numbers(_, _, step) = field.kind else return [condition]
  (name, slack) = (field.name[..], pick(edit rng, [step, Number(0.25)]))
  match condition {
    :at_most(_, limit) if limit % step == 0 => [:below(name, limit + slack)]
    :below(_, limit) if limit % step == 0 => [:at_most(name, limit - slack)]
    :at_least(_, limit) if limit % step == 0 => [:above(name, limit - slack)]
    :above(_, limit) if limit % step == 0 => [:at_least(name, limit + slack)]
    :equals(_, number) => [:above(name, number - slack), :below(name, number + slack)]
    :between(_, low, high) => reworded(edit rng, :at_least(name, low), field)
      + reworded(edit rng, :at_most(name, high), field)
    else => [condition]
  }
}

test "it makes no difference how a limit on a marked field is written" (seed: u64) {
  var rng = random.new(seed)
  world = random_cut_down(edit rng)
  var other = copy world
  for field in world.fields.filter(field => field.name != "other") {
    for edit rule in other.rules {
      rule.when = rule.when.flat_map(condition => {
        is_chosen = condition.field() == field.name and rng.below(3) > 0
        if is_chosen { reworded(edit rng, condition, field) } else { [condition] }
      })
    }
  }

  (a, b) = (migrate(world), migrate(other))
  policy = full_policy(edit rng, world, a)
  expect a.fields() == b.fields() and a.rows == b.rows and a.ambiguities == b.ambiguities
  expect a.resolve(policy).rules == b.resolve(policy).rules
  expect "{a.shorten(policy)}" == "{b.shorten(policy)}"
}

test "lines on new steps are in the same places whether a finer unit comes later" (seed: u64) {
  var rng = random.new(seed)
  fields = [Field.numbers("x", -3, 3), Field.categories("kind", ["a", "b"])]
  rules = List.filled_by(
    rng.below(7),
    _ => Rule(random_conditions(edit rng, fields), ["p", "q", fallback][rng.below(3)]),
  )
  table = Table(fields, rules, fallback)
  (times, plus) = (Number(pick(edit rng, [1, 2, 5, -1, -2, -5])), Number(rng.below(9) - 4))
  first = Migration(table, [:rescale("x", "y", Formula { times, plus, was_cut_down: true })])
  direct = Migration(table, [
    :rescale("x", "z", Formula { times: times * 3, plus: plus * 3, was_cut_down: true }),
  ])

  for resolved in [first.resolve([]), first.shorten([]).table] {
    staged = Migration(resolved, [:rescale("y", "z", Formula { times: 3 })])
    for input in all_inputs(staged.fields()) { expect staged.decide(input) == direct.decide(input) }
  }
}
