// What `shorten` says of the old rules and the rulings. The random tests compare that with what the
// model finds by trying every input.

import carryover {
  Case, Change, Condition, Fact, Field, Formula, LostRule, Migration, Number, Rule, Ruling,
  Shortened, Table, Verdict,
}
import random
import ./helpers/migrations { Job, full_policy, migrate, random_job }
import ./helpers/model { all_inputs, fallback, meets }
import ./helpers/short_tables { fares, trail, trail_of }
import ./helpers/worlds { random_merge, widened }

const kg = Field.numbers("kg", 0, 30)
const to_grams = Change.rescale("kg", "g", Formula { times: 1000 })

const lost_fares = [LostRule { rule: 0, loss: :overruled }, LostRule { rule: 2, loss: :never_used }]

test "a preference overrules an old rule, and leaves a later ruling idle" {
  short = fares().shorten([Ruling.prefer(["half"]), Ruling.assign("review")])
  expect short.table.rules == [Rule([:one_of("group", ["child", "teen"])], "half")]
  expect short.trails == [trail([1], [0]), trail([none])]
  expect short.lost == lost_fares and short.idle == [1]
  expect "{short}" == """
    1. group in (child, teen) -> half
      carries on old rule 2; rests on ruling 1
    2. otherwise -> full
      carries on the old otherwise; rests on no ruling

    lost rules:
      old rule 1: overruled
      old rule 3: never used

    idle rulings: ruling 2
    """
}

test "a rule for an assigned outcome carries on nothing" {
  short = fares().shorten([Ruling.assign("review")])
  expect short.table.rules.size == 2
  expect trail_of(short, "half") == trail([1]) and trail_of(short, "review") == trail([], [0])
  expect short.lost == lost_fares
}

fn sizes_in_grams(policy: [Ruling]) -> Shortened {
  rules = [Rule([:between("kg", 0, 5)], "S"), Rule([:between("kg", 6, 10)], "M")]
  Migration(Table([kg], rules, "L"), [to_grams]).shorten(policy)
}

fn grams_that_get(short: Shortened, outcome: Str) -> List<Int> {
  all = List.filled_by(30_001, grams => grams)
  all.filter(grams => short.table.decide([:number("g", Number(grams))]) == outcome)
}

test "a rule for the values between two old ones only rests on its ruling" {
  short = sizes_in_grams([Ruling.assign("weigh")])
  expect short.table.rules.size == 3
  expect grams_that_get(short, "weigh") == List.filled_by(999, n => 5001 + n)
  expect trail_of(short, "weigh") == trail([], [0])
  expect short.lost.is_empty() and short.idle.is_empty()
}

test "the values between two old ones join the neighbor that's preferred" {
  short = sizes_in_grams([Ruling.prefer(["M"])])
  expect grams_that_get(short, "M") == List.filled_by(5000, n => 5001 + n)
  expect "{short}" == """
    1. g <= 5000 -> S
      carries on old rule 1; rests on no ruling
    2. g <= 10000 -> M
      carries on old rule 2; rests on ruling 1
    3. otherwise -> L
      carries on the old otherwise; rests on no ruling
    """
}

test "a ruling that only gives a rule's outcome between two old values doesn't save that rule" {
  plan = Field.categories("plan", ["free", "gold"])
  table = Table([kg, plan], [Rule([:one_of("plan", ["gold"])], "cheap")], "dear")
  policy = [Ruling.prefer(["cheap"], when: [:between("g", 5001, 5999)]), Ruling.prefer(["dear"])]
  short = Migration(table, [to_grams, :drop("plan")]).shorten(policy)
  expect short.trails == [trail([], [0]), trail([none], [1])]
  expect short.lost == [LostRule { rule: 0, loss: :overruled }]
}

test "a rule is overruled if rulings take each part of its split category" {
  plan = Field.categories("plan", ["free", "gold"])
  tier = Field.categories("tier", ["basic", "plus", "max", "unheard of"])
  split = Change.recode(
    ["plan", "kg"],
    [tier],
    [
      Case([:one_of("plan", ["gold"])], [:one_of("tier", ["plus", "max"])]),
      Case([], [:one_of("tier", ["basic"])]),
    ],
  )

  gold = Condition.one_of("plan", ["gold"])
  table = Table([plan, kg], [Rule([gold, :at_most("kg", 5)], "S"), Rule([gold], "L")], "L")
  short = Migration(table, [split]).shorten([
    Ruling.prefer(["S"], when: [:one_of("tier", ["plus"])]),
    Ruling.assign("review", when: [:one_of("tier", ["max"])]),
    Ruling.prefer(["L"]),
  ])

  expect short.trails == [trail([0], [0]), trail([], [1]), trail([none], [2])]
  expect short.lost == [LostRule { rule: 1, loss: :overruled }]
}

// The position of the rule that decides an input, where `otherwise` comes after the others.
fn decider(rules: [Rule], input: [Fact]) -> Size {
  rules.find_where(rule => meets(input, rule.when)) else rules.size
}

fn settler(policy: [Ruling], verdict: Verdict, input: [Fact]) -> Size? {
  :ambiguous(outcomes) = verdict else return none
  policy.find_where(
    ruling => meets(input, ruling.when) and match ruling.choice {
      :assign(_) => true
      :prefer(ranking) => ranking.any(outcome => outcomes.has(outcome))
    }
  )
}

test "a rule rests on the rulings that settled its inputs, and the others are idle" (seed: u64) {
  job = random_job(seed)
  short = job.migration.shorten(job.policy)
  var expected = List.filled(short.table.rules.size + 1, List<Size>())
  for input in all_inputs(short.table.fields()) {
    ruling = settler(job.policy, job.migration.decide(input), input) else continue
    expected[decider(short.table.rules, input)].push_unique(ruling)
  }

  expect short.trails.map(trail => trail.rests_on) == expected.map(own => own.sorted())
  all = List<Size>.filled_by(job.policy.size, ruling => ruling)
  expect short.idle == all.filter(ruling => not expected.any(own => own.has(ruling)))
}

fn expect_old_rules_traced(job: Job) {
  short = job.migration.shorten(job.policy)
  (olds, news) = (job.world.rules[..], short.table.rules[..])
  var carried = List.filled(news.size + 1, Set<Size>()), used = Set<Size>()
  for input in all_inputs(job.world.fields) {
    used.add(decider(olds, input))
    for image in job.world.images(input) {
      rule = decider(news, image)
      if (news.get(rule)?.outcome else fallback) == job.world.outcome(input) {
        carried[rule].add(decider(olds, input))
      }
    }
  }

  positions = List<Size?>.filled_by(olds.size, rule => rule) + [none]
  expect short.trails.map(trail => trail.carries_on)
    == carried.map(own => own.keys().sorted().map(rule => positions[rule]))

  var lost = List<LostRule>()
  for at, rule in positions {
    if carried.any(own => own.has(at)) { continue }
    lost.push(LostRule { rule, loss: if used.has(at) { :overruled } else { :never_used } })
  }

  expect short.lost == lost
}

test "a rule carries on the old rules behind it, and the others are lost" (seed: u64) {
  expect_old_rules_traced(random_job(seed))
}

test "old rules are traced through a merge of dozens of fields" (seed: u64) {
  var rng = random.new(seed)
  world = random_merge(edit rng)
  migration = migrate(widened(world))
  expect_old_rules_traced(Job { world, migration, policy: full_policy(edit rng, world, migration) })
}
