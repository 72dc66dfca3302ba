// Tables that are migrated more than once, which is when the wording of their lines shows.

import carryover {
  Case, Change, Condition, Field, Formula, Migration, Number, Rule, Ruling, Table, Verdict,
}
import random { Rng }
import ./helpers/migrations { migrate, random_job, ranked }
import ./helpers/model { World, all_inputs, by_formula, fallback, is_exact, number_in }
import ./helpers/short_tables { finer_units, verdicts }
import ./helpers/worlds { pick, random_change, random_conditions, random_formula, random_world }

const kg = Field.numbers("kg", 0, 8)
const plan = Field.categories("plan", ["free", "gold"])
const size = Field.categories("size", ["light", "heavy"])
const to_grams = Change.rescale("kg", "g", Formula { times: 1000 })

fn in_stages(table: Table, first: Change, policy: [Ruling] = []) -> Migration {
  Migration(Migration(table, [first]).resolve(policy), [to_grams])
}

test "a limit between two steps is still in doubt after another field is renamed" {
  table = Table([kg, plan], [Rule([:below("kg", 5.5)], "cheap")], "dear")
  migration = in_stages(table, :rename("plan", "tier"))
  expect migration.decide([:number("g", 5200), :category("tier", "free")])
    == :ambiguous(["cheap", "dear"])
}

test "a line that's drawn both ways is still in doubt after another field is renamed" {
  rules = [
    Rule([:below("kg", 6), :one_of("plan", ["gold"])], "free"),
    Rule([:at_most("kg", 5)], "cheap"),
  ]

  migration = in_stages(Table([kg, plan], rules, "dear"), :rename("plan", "tier"))
  expect migration.decide([:number("g", 5500), :category("tier", "gold")])
    == :ambiguous(["free", "dear"])
}

test "a line that a recode's cases draw is kept as they wrote it" {
  weigh = Change.recode(
    ["size"],
    [kg],
    [Case([:one_of("size", ["light"])], [:below("kg", 6)]), Case([], [:at_least("kg", 6)])],
  )

  table = Table([size], [Rule([:one_of("size", ["light"])], "cheap")], "dear")
  expect in_stages(table, weigh).decide([:number("g", 5500)]) == :decided("cheap")
}

// One ranking settles every stage, which makes their order irrelevant.
test "changes give the same outcomes whether a finer unit comes with them or later" (seed: u64) {
  var rng = random.new(seed), world = random_world(edit rng)
  weight = Field.numbers("kg", 0, 3)
  for edit rule in world.rules { rule.when.append(random_conditions(edit rng, [weight])) }
  table = Table(world.fields + [weight], world.rules, fallback)
  var ranking = Set.of(world.rules.map(rule => rule.outcome) + [table.otherwise]).keys()
  rng.shuffle(edit ranking)

  // The first stage keeps the weight, or puts it in another unit that has just as many values.
  factor = Number(pick(edit rng, [1, 1, 5, -5]))
  first: List<Change> = if factor == 1 {
    []
  } else {
    [:rescale("kg", "kg", Formula { times: factor, step: 5 })]
  }

  halves = Change.rescale("kg", "halves", Formula { times: 2, over: factor })
  staged = ranked(ranked(table, world.changes + first, ranking), [halves], ranking)
  direct =
    ranked(table, world.changes + [Change.rescale("kg", "halves", Formula { times: 2 })], ranking)
  for input in all_inputs(direct.fields()) { expect staged.decide(input) == direct.decide(input) }
}

// Each way to write the line between 5 and 6 kg, from below it and from above.
const lighter: List<Condition> = [:below("kg", 6), :at_most("kg", 5), :below("kg", 5.5)]
const heavier: List<Condition> = [:at_least("kg", 6), :above("kg", 5), :above("kg", 5.5)]

fn expect_as_for(rules: [Rule], staged: Migration) {
  direct = Migration(Table([kg], rules, "dear"), [to_grams])
  for g in [5000, 5200, 5800, 6000] {
    expect staged.decide([:number("g", Number(g))]) == direct.decide([:number("g", Number(g))])
  }
}

test "the lines of a recode's cases count in a later stage as a rule's would" {
  (light, heavy) = (lighter[each(0..3)], heavier[each(0..3)])
  weigh =
    Change.recode(["size"], [kg], [Case([:one_of("size", ["light"])], [light]), Case([], [heavy])])
  table = Table([size], [Rule([:one_of("size", ["light"])], "cheap")], "dear")
  expect_as_for([Rule([light], "cheap"), Rule([heavy], "dear")], in_stages(table, weigh))
}

test "a ruling's lines count in a later stage as a rule's would, even if its row implies them" {
  limits = each(lighter, heavier)
  (own, ruled) = (limits[each(0..3)], limits[each(0..3)])
  table = Table([kg, plan], [Rule([own, :one_of("plan", ["gold"])], "cheap")], "dear")
  staged = in_stages(table, :drop("plan"), [Ruling.prefer(["cheap"], when: [ruled])])
  expect_as_for([Rule([own, ruled], "cheap")], staged)
}

test "a resolved table only repeats a limit if it wouldn't otherwise draw that line both ways" {
  resolved =
    Migration(Table([kg], [Rule([:below("kg", 5.5)], "cheap")], "dear"), []).resolve([]).rules
  expect resolved == [Rule([:at_most("kg", 5), :below("kg", 6)], "cheap")]
  ranges = [Rule([:between("kg", 1, 5)], "cheap"), Rule([:between("kg", 6, 7)], "fair")]
  expect Migration(Table([kg], ranges, "dear"), []).resolve([]).rules == ranges
}

// Lines that are rounded without the mark, and then taken to a finer unit.

const grams = Field.numbers("g", 0, 10_000)
const to_kg = Change.rescale("g", "kg", Formula { over: 1000, rounding: :floor })

fn verdict_at(migration: Migration, g: Number) -> Verdict { migration.decide([:number("g", g)]) }

test "pounds that are rounded to kilograms leave the grams around their line in doubt" {
  table = Table([Field.numbers("lb", 0, 150)], [Rule([:above("lb", 50)], "freight")], "parcel")
  formula = Formula { times: 45.359237, over: 100, rounding: :floor }
  first = Migration(table, [:rescale("lb", "kg", formula)])
  expect first.ambiguities.is_empty()
  expect first.decide([:number("kg", 22)]) == :decided("parcel")
  expect first.decide([:number("kg", 23)]) == :decided("freight")

  later = Migration(each(first.resolve([]), first.shorten([]).table), [to_grams])
  expect verdict_at(later, 22_000) == :decided("parcel")
  expect verdict_at(later, 23_000) == :decided("freight")
  expect verdict_at(later, each(22_001, 22_100, 22_999)) == :ambiguous(["freight", "parcel"])
  expect later.ambiguities.map(report => report.cause) == [:no_precedent]
}

// Takes a table to whole kilograms, and the resolved table back to grams.
fn there_and_back(rules: [Rule]) -> Migration {
  Migration(Migration(Table([grams], rules, "light"), [to_kg]).resolve([]), [to_grams])
}

test "a limit that's rounded down leaves the values up to the next step in doubt" {
  later = there_and_back([Rule([:above("g", 4999)], "heavy")])
  expect verdict_at(later, 4000) == :decided("light")
  expect verdict_at(later, 5000) == :decided("heavy")
  for g in 4001..=4999 {
    expect verdict_at(later, Number(g)) == :ambiguous(["heavy", "light"])
  }
}

test "a limit that rounding leaves in place keeps its wording" {
  later = there_and_back([Rule([:at_least("g", 5000)], "heavy")])
  expect later.ambiguities.is_empty()
  expect verdict_at(later, 4999) == :decided("light")
  expect verdict_at(later, 5000) == :decided("heavy")
}

test "a line that's blurred into its own limit still names that limit" {
  rule = each(Rule([:above("g", 5000)], "heavy"), Rule([:at_most("g", 5000)], "light"))
  table = Table([grams], [rule], if rule.outcome == "heavy" { "light" } else { "heavy" })
  resolved = Migration(table, [to_kg]).resolve([Ruling.prefer([each("heavy", "light")])])
  later = Migration(resolved, [to_grams])
  expect verdict_at(later, 4999) == :decided("light")
  expect verdict_at(later, 5001) == :decided("heavy")
}

// Rounding leaves the line for the EU in place, and blurs the one for the UK into a value beside
// it.
fn verdict_beside_line(uk_limit: Number, preferred: Str, sign: Number, zone: Str) -> Verdict {
  rules = [
    Rule([:one_of("zone", ["eu"]), :at_least("g", 5000)], "heavy"),
    Rule([:one_of("zone", ["uk"]), :above("g", uk_limit)], "heavy"),
  ]

  table = Table([Field.categories("zone", ["eu", "uk"]), grams], rules, "light")
  rounded = Change.rescale("g", "kg", Formula { times: sign, over: 1000, rounding: :down })
  resolved = Migration(table, [rounded]).resolve([Ruling.prefer([preferred])])
  later = Migration(resolved, [:rescale("kg", "g", Formula { times: sign * 1000 })])
  later.decide([:category("zone", zone), :number("g", 4700)])
}

test "a blurred line only puts one that's left in place in doubt if the policy moves it there" {
  sign = Number(each(1, -1))
  (limit, toward, away) = each((4500, "light", "heavy"), (5500, "heavy", "light"))
  expect verdict_beside_line(Number(limit), toward, sign, "uk") == :ambiguous(["heavy", "light"])
  expect verdict_beside_line(Number(limit), away, sign, "eu") == :decided("light")
}

test "a limit between two old steps counts as a limit on each" {
  table = Table([Field.numbers("x", 0, 24)], [Rule([:below("x", 7.5)], "low")], "high")
  first = Migration(table, [:rescale("x", "y", Formula { times: 1.5, rounding: :half_even })])
  expect first.decide([:number("y", 10)]) == :decided("low")
  expect first.decide([:number("y", 11)]) == :ambiguous(["low", "high"])
  expect first.decide([:number("y", 12)]) == :decided("high")

  // Rounding leaves the limit on 8 in place, so the line just before 12 isn't in doubt.
  resolved = first.resolve([Ruling.prefer(["low"])])
  later = Migration(resolved, [:rescale("y", "z", Formula { times: 2 })])
  expect later.decide([:number("z", each(22, 23))]) == :decided("low")
  expect later.decide([:number("z", 24)]) == :decided("high")
}

test "a finer unit only decides beside a line that's exactly where a limit was" (seed: u64) {
  var rng = random.new(seed)
  for _ in 0..10 { check_lines(edit rng) }
}

// Rescales a random table, and looks halfway between each two new steps that get different
// outcomes.
fn check_lines(edit rng: Rng) {
  fields = [Field.numbers("x", -6, 6), Field.categories("kind", ["a", "b"])]
  rules = List.filled_by(
    1 + rng.below(4),
    _ => Rule(random_conditions(edit rng, fields), ["p", "q", fallback][rng.below(3)]),
  )
  formula = Formula { ..random_formula(edit rng), was_cut_down: false }
  world = World { fields: copy fields, rules, changes: [:rescale("x", "y", formula)] }
  first = migrate(world)
  var ranking = world.rules.map(rule => rule.outcome) + [Text(fallback)]
  rng.shuffle(edit ranking)
  resolved = first.resolve([Ruling { when: [], choice: :prefer(ranking) }])
  later = Migration(resolved, [:rescale("y", "z", Formula { times: 2, step: formula.step })])

  limits = world.limits_on(fields[0])
  kept = limits.filter(limit => is_exact(limit, formula)).map(limit => by_formula(limit, formula))
  moved =
    limits.filter(limit => not is_exact(limit, formula)).map(limit => by_formula(limit, formula))
  inputs = all_inputs(resolved.fields())
  for input in inputs {
    (low, kind) = (number_in(input, "y"), input[1])
    high = low + formula.step
    next = inputs.first_where(each => each == [:number("y", high), kind]) else continue
    (below, above) = (resolved.decide(input), resolved.decide(next))
    if below == above { continue }
    match later.decide([:number("z", low + high), kind]) {
      :decided(outcome) => expect kept.has(if outcome == below { high } else { low })
      :ambiguous(_) =>
        expect moved.has(low) or moved.has(high) or (kept.has(low) and kept.has(high))
    }
  }
}

// The short table and the resolved one, in later migrations.

// Takes the resolved table and the short one to whole kilograms, preferring L, and back to grams.
fn from_either_table(rules: [Rule]) -> List<Migration> {
  first = Migration(Table([grams], rules, "S"), [])
  [first.resolve([]), first.shorten([]).table].map(
    table => Migration(Migration(table, [to_kg]).resolve([Ruling.prefer(["L"])]), [to_grams])
  )
}

test "a needless limit doesn't part the short table from the resolved one two stages later" {
  lasts = from_either_table([Rule([:above("g", 5500)], "L"), Rule([:above("g", 4999)], "S")])
  for g in 0..=10_000 {
    expect verdict_at(lasts[0], Number(g)) == verdict_at(lasts[1], Number(g))
  }

  expect verdict_at(lasts[0], 4000) == :decided("S")
  expect verdict_at(lasts[0], 4500) == :ambiguous(["L", "S"])
  expect verdict_at(lasts[0], 5000) == :decided("L")
}

test "a needless limit that's moved puts nothing in doubt" {
  rules = [Rule([:at_least("g", 5000)], "L"), Rule([:above("g", 4500)], "S")]
  expect Migration(Table([grams], rules, "S"), [to_kg]).ambiguities.is_empty()
  for last in from_either_table(rules) {
    expect last.ambiguities.is_empty()
    expect verdict_at(last, each(4500, 4999)) == :decided("S")
    expect verdict_at(last, 5000) == :decided("L")
  }
}

test "a ruling that draws its own line can part the short table from the resolved one" {
  fields = [Field.categories("card", ["staff", "none"]), Field.numbers("kg", 0, 10)]
  rules = [Rule([:one_of("card", ["staff"])], "A"), Rule([:at_most("kg", 5)], "B")]
  first = Migration(Table(fields, rules, "B"), [])
  policy = [Ruling.prefer(["A"], when: [:below("kg", 6)]), Ruling.prefer(["B"])]
  lasts = [first.resolve([]), first.shorten([]).table].map(
    table => Migration(Migration(table, [:drop("card")]).resolve(policy), [to_grams])
  )

  expect lasts.map(last => verdict_at(last, 5000)) == [:decided("A"), :decided("A")]
  expect lasts.map(last => verdict_at(last, 5500)) == [:ambiguous(["A", "B"]), :decided("A")]
  expect lasts.map(last => verdict_at(last, 6000)) == [:decided("B"), :decided("B")]
}

test "a finer unit gives the same verdicts from the short table as from the resolved one" (
  seed: u64,
) {
  job = random_job(seed)
  (resolved, short) = (job.migration.resolve(job.policy), job.migration.shorten(job.policy).table)
  changes = finer_units(resolved.fields())
  expect verdicts(short, changes) == verdicts(resolved, changes)
}

test "any later change gives the same verdicts from the short and resolved tables" (seed: u64) {
  var rng = random.new(seed)
  job = random_job(seed)
  (resolved, short) = (job.migration.resolve(job.policy), job.migration.shorten(job.policy).table)
  if resolved.fields().is_empty() { return }
  changed = pick(edit rng, resolved.fields())
  others = resolved.fields().filter(field => field != changed)
  changes = finer_units(others) + [random_change(edit rng, changed, "later")]
  expect verdicts(short, changes) == verdicts(resolved, changes)
}

// Changes two tables alike in three stages, which mostly rescale. The second may be shortened
// again.
fn expect_alike_in_stages(edit rng: Rng, take resolved: Table, take short: Table) {
  var (a, b) = (resolved, short)
  var ranking = Set.of(a.rules.map(rule => rule.outcome) + [a.otherwise]).keys()
  for _ in 0..3 {
    if a.fields().is_empty() or all_inputs(a.fields()).size > 200 { return }
    field = pick(edit rng, a.fields())
    change = if field.kind is :numbers(_, _, _) and rng.below(5) > 0 {
      Change.rescale(field.name, field.name, random_formula(edit rng))
    } else {
      random_change(edit rng, field, field.name)
    }

    rng.shuffle(edit ranking)
    a = ranked(a, [change], ranking)
    b = ranked(b, [change], ranking)
    if rng.below(2) == 0 { b = Migration(b, []).shorten([]).table }
    expect verdicts(b, finer_units(b.fields())) == verdicts(a, finer_units(a.fields()))
  }
}

test "short and resolved tables give the same verdicts, however many migrations follow" (
  seed: u64,
) {
  var rng = random.new(seed)
  job = random_job(seed)
  (resolved, short) = (job.migration.resolve(job.policy), job.migration.shorten(job.policy).table)
  expect_alike_in_stages(edit rng, resolved, short)
}

test "short and resolved tables stay alike in later stages with many limits on one number" (
  seed: u64,
) {
  var rng = random.new(seed)
  fields = [Field.numbers("x", -6, 6), Field.categories("kind", ["a", "b"])]
  for _ in 0..5 {
    rules = List.filled_by(
      2 + rng.below(6),
      _ => Rule(random_conditions(edit rng, fields), ["p", "q", fallback][rng.below(3)]),
    )
    first = Migration(Table(fields, rules, fallback), [])
    expect_alike_in_stages(edit rng, first.resolve([]), first.shorten([]).table)
  }
}
