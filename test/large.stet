// Migrates large made-up tables, times that, and tries the results on a sample of old inputs.

import carryover { Change, Condition, Field, Formula, Migration, Number, Rule, Ruling, Table }
import random { Rng }
import ../tests/helpers/samples { categories, names, random_input }
import ../tests/helpers/verdicts { possible_outcomes }

data Job { fields: List<Field>, rules: List<Rule>, changes: List<Change> }

// Merges a field's categories in groups.
fn merged(name: Str, count: Int, group_size: Int) -> Change {
  :regroup(name, name, List.filled_by(count, n => ("{name}{n}", "group{n / group_size}")))
}

const age_bands = Change.band("age", "age", List.filled_by(12, n => ("{n * 10}s", Number(n * 10))))

// One number with a threshold for every rule, which is rounded to a coarser unit.
fn brackets(count: Int) -> Job {
  Job {
    fields: [Field.numbers("cents", 0, Number(count * 1300))],
    rules: List.filled_by(count, n => Rule([:below("cents", Number((n + 1) * 1234))], "rate{n}")),
    changes: [:rescale("cents", "dollars", Formula { over: 100, rounding: :half_even })],
  }
}

// 40,000 postcodes, dealt out among the rules, which are merged into districts.
fn postcodes(edit rng: Rng, count: Int) -> Job {
  var lists = List.filled(count, List<Text>())
  for code in names("code", 40_000) { lists[rng.below(count)].push(code) }
  Job {
    fields: [categories("code", 40_000)],
    rules: List.filled_by(count, n => Rule([:one_of("code", lists[n])], "zone{n % 9}")),
    changes: [merged("code", 40_000, 10)],
  }
}

// A price list with a rule for each product, region and age range.
fn tariff(count: Int) -> Job {
  products = count.ceil_div(100)
  Job {
    fields: [
      categories("product", products),
      categories("region", 20),
      Field.numbers("age", 0, 120),
    ],
    rules: List.filled_by(
      count,
      n => Rule(
        [
          :one_of("product", ["product{n / 100}"]),
          :one_of("region", ["region{n / 5 % 20}"]),
          :below("age", Number([5, 18, 26, 65, 121][n % 5])),
        ],
        "price{n % 97}",
      ),
    ),
    changes: [merged("region", 20, 2), age_bands],
  }
}

// Rules that overlap freely, each on a number and three of twelve other fields.
fn scattered(edit rng: Rng, count: Int, changes: [Change]) -> Job {
  others = List.filled_by(12, n => categories("f{n}_", 8))
  rules = List.filled_by(count, _ => {
    var when = List<Condition>.filled_by(3, _ => {
      name = "f{rng.below(12)}_"
      :one_of(name, ["{name}{rng.below(8)}"])
    })

    when.push(:below("age", Number(rng.below(120))))
    Rule(when, "outcome{rng.below(4)}")
  })

  Job { fields: others + [Field.numbers("age", 0, 120)], rules, changes: copy changes }
}

fn run(title: Str, job: Job) {
  var rng = random.new(2)
  start = Clock.monotonic()
  table = Table(job.fields, job.rules, "none")
  migration = Migration(table, job.changes)
  resolved = migration.resolve([Ruling.assign("review")])
  Console.print(
    "{title}: {job.rules.size} rules, {migration.ambiguities.size} ambiguities, {Clock.monotonic() - start}"
  )
  for _ in 0..300 {
    input = random_input(edit rng, job.fields)
    converted = migration.convert(input)
    (outcome, possible) = (table.decide(input), possible_outcomes(migration.decide(converted)))
    settled = if possible.size == 1 { outcome[..] } else { "review" }
    if not possible.has(outcome) or resolved.decide(converted) != settled {
      panic("{title} changed the outcome of {input}")
    }
  }

  for report in migration.ambiguities.first_items(300) {
    if report.first.outcome == report.second.outcome
        or migration.convert(report.first.input) != report.example
        or migration.convert(report.second.input) != report.example {
      panic("{title} has a false report: {report}")
    }
  }
}

fn main() {
  var rng = random.new(1)
  run("brackets", brackets(3_000))
  run("postcodes", postcodes(edit rng, 1_000))
  run("tariff", tariff(10_000))
  run("scattered", scattered(edit rng, 300, [age_bands]))
  run("dropped", scattered(edit rng, 150, [:drop("age")]))
}
