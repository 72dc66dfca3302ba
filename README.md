# carryover
This Stet package keeps a table of rules working when the data that it was written for changes shape.

Say that your fares go by a traveler's exact age, but your new form only asks for an age group. You give the package your old table, in which the first rule that matches decides, and say how the old fields become the new ones. It rewrites the rules in terms of the new fields. Fields can be renamed, split, merged, put into bands or given new units.

Sometimes the new fields can't make a distinction that your rules relied on. A "teen" may be 17, who paid half, or 18, who paid in full. The package reports each such case, and never settles one unless you say how. Every other input that's converted keeps the outcome that it had.

## From the old table to the new one
Add the package to your program with `stet add PATH_TO_THIS_FOLDER local/carryover`. The job then takes four steps, which this program follows.

```stet
import local/carryover { Field, Migration, Rule, Ruling, Table }

fn main() {
  // 1. Describe the old table.
  fields = [Field.numbers("age", 0, 120), Field.categories("card", ["none", "staff"])]
  rules = [Rule([:one_of("card", ["staff"])], "free"), Rule([:below("age", 18)], "half")]
  fares = Table(fields, rules, otherwise: "full")

  // 2. Say how its fields change.
  migration = Migration(fares, [
    :band("age", "group", [("child", 0), ("teen", 13), ("adult", 20)]),
    :rename("card", "pass"),
  ])

  // 3. Read the rewritten rules, and the report of what's now ambiguous.
  Console.print("{migration}\n")
  traveler = migration.convert([:number("age", 18), :category("card", "none")])
  match migration.decide(traveler) {
    :decided(outcome) => Console.print("This traveler pays {outcome}.")
    :ambiguous(outcomes) => Console.print("This traveler could pay {outcomes.join(" or ")}.")
  }

  // 4. Settle the ambiguous cases by a policy, to get a finished table.
  policy = [Ruling.prefer(["half"])]
  new_fares = migration.resolve(policy)
  Console.print("With the policy, they pay {new_fares.decide(traveler)}.\n")

  // Or get the same outcomes from a shorter table, which says where each old rule went.
  Console.print("{migration.shorten(policy)}")
}
```

It prints this:

```text
1. pass = staff -> free
2. group = child -> half
3. group = teen and pass = none -> ambiguous: half or full
4. otherwise -> full

row 3: group = teen and pass = none
  could be half or full
  these old inputs both become group = teen, pass = none:
    age = 17, card = none -> half (rule 2)
    age = 18, card = none -> full (otherwise)

This traveler could pay half or full.
With the policy, they pay half.

1. pass = staff -> free
  carries on old rule 1; rests on no ruling
2. group in (child, teen) -> half
  carries on old rule 2; rests on ruling 1
3. otherwise -> full
  carries on the old otherwise; rests on no ruling
```

demo/main.stet is a longer example, with a merge and a change of unit. At any step, a mistake in what you pass fails with a `Problem`, which prints as a sentence. Positions count from 0 in your code, and from 1 when they're printed.

### 1. Describe the old table
A field holds categories, or the multiples of a step in a range, as in `Field.numbers("kg", 0, 30, step: 0.1)`. A `Number` is an exact decimal with up to six places, between -9 trillion and 9 trillion. An input is a list with a `:number(field, n)` or a `:category(field, name)` for every field, and each has to be one of that field's values.

A rule matches if all of its conditions do. They are `:one_of`, `:none_of`, `:equals`, `:below`, `:at_most`, `:at_least`, `:above` and `:between`, which includes both ends. Outcomes are texts.

### 2. Say how its fields change
The changes in a list all happen at once. An old field can be in only one, and a field that's in none is kept.

| Change | What it does |
|-|-|
| `:rename(field, to)` | Gives a field a new name. |
| `:regroup(field, to, moves)` | Renames, merges or splits categories. Each move is a pair `(old, new)`, and a category with no move stays. |
| `:rescale(field, to, Formula { … })` | Takes a number to `(old * times + plus) / over`, rounded to a multiple of `step`. Give the `rounding` that your data is really converted with. It can be left out if the formula is exact. Add `was_cut_down: true` if the old numbers were cut down to their step. |
| `:band(field, to, bands)` | Replaces a number by a category. Each band is a pair `(name, lowest value)`. |
| `:recode(fields, new_fields, cases)` | Merges or splits fields. The first `Case(when, then)` whose `when` the old values meet says what the new values meet. Arithmetic across fields, such as feet and inches to inches, needs a case for each value. |
| `:drop(field)`, `:add(Field)` | Removes a field, or adds one that the old data says nothing about. |

### 3. Read the result
| On a `Migration` | What it gives |
|-|-|
| `fields()` | The new fields. |
| `rows` | The rewritten table. Each row has conditions (`when`), a `verdict`, and the old rule that it came from (`origin`). |
| `ambiguities` | One for each ambiguous row. The affected inputs meet its `when`, and match none of the earlier rows in its `unless`. It also has the `outcomes`, an `example`, and two old inputs, `first` and `second`. |
| `convert(input, details)` | The new form of an old input. `details` is only needed for what the old input can't say, such as which part of a split category it's in. |
| `decide(input)` | `:decided(outcome)` or `:ambiguous(outcomes)`, for a new input. |
| `resolve(policy)` | An ordinary `Table` over the new fields. |
| `shorten(policy)` | A `Shortened`, which has a short table with the same outcomes, and its trail. |

An ambiguity's `cause` says why it's in doubt.
- `:lost_distinction` is the usual one. Both old inputs convert to its example.
- `:no_precedent` means that no old input converts to the affected ones, and the old rules don't settle them either. The two old inputs are ones that the example could be taken for. Rules for 0 to 5 kg and 6 to 10 kg say nothing about 5500 g, so even an exact change of unit can need a policy.
- `:cut_down` only comes with [numbers that were cut down](#numbers-that-were-cut-down).

### 4. Settle what's ambiguous
A policy is a list of rulings, and the first that applies to an ambiguous input wins. `Ruling.prefer(["deny", "refer"])` takes the first of those outcomes that competes, and `Ruling.assign("review")` gives that outcome whichever ones compete. Pass either one `when: [conditions]` to limit it to some of the inputs. If nothing was reported, the policy can be `[]`.

`resolve` gives the finished table, and fails if your policy leaves any ambiguous input open. `shorten` refuses just what `resolve` does. It gives a table with nothing needless, and a trail that says where each old rule went.

| On a `Shortened` | What it gives |
|-|-|
| `table` | An ordinary `Table`, with the resolved one's outcomes and `otherwise`, and no more rules. |
| `trails` | A `Trail` for each of its rules, and then one for its `otherwise`. `carries_on` lists the old rules that have its outcome, and decided some old input that can convert to an input that it decides. `rests_on` lists the rulings that settled some ambiguous input that it decides. |
| `lost` | The old rules that nothing carries on. Each has its position (`rule`), and a `loss`, which is `:never_used` if it decided no old input, and `:overruled` if it did. |
| `idle` | The rulings that settled no input. |

The lists are in the order that you gave, and have `none` for the old `otherwise`. Printed, a `Shortened` shows the numbered rules with their trails, and then any lost rules and idle rulings.

To tidy a table that you already have, write `Migration(table, []).shorten([])`.

## What could surprise you
- **A category that a recode brings in is decided with no report if the old ones agree,** even where `otherwise` denies. If roles a and b are both allowed, and a recode adds guest, guests are allowed too.
- **An allow list can come back as `not in` or `always`.** `role in (a, b, c, d)` becomes `role not in (guest)` if that's the only other role, and `always` if there's no other. Either would let in a category that you later add by hand.
- **A value that a recode skips competes with every old value,** and not only its neighbors. So does any new category, or combination of new fields, that nothing becomes. If feet and inches are recoded as centimeters, and heights under 5 feet are denied, 180 and 183 cm are allowed, but 181 and 182 are reported.
- **A rule that contradicts itself is accepted, and so is a case that's never reached.** `age >= 65 and age < 18` just gets no row, though `shorten` lists it as never used. If a case for `age >= 18` comes before one for `age >= 65`, 70 takes the first.
- **A ruling for one report's `when` can also settle the reports in its `unless`,** since a ruling has no exceptions of its own. Put the rulings for those earlier reports first.
- **Your own program has to match on a `Verdict` to print it,** as the example does.

## What's proved, and what's tested
### Proved
These are proved for every table, list of changes, policy and input. If you migrate in stages, they hold for each stage by itself. They don't promise that the stages together match one direct migration.
- **A converted input keeps its outcome.** Either `decide` gives the old outcome, or the input is reported as ambiguous, with the old outcome among those that compete. Your own code may do the converting, if it follows your changes.
- **With [`was_cut_down`](#numbers-that-were-cut-down), a new value gets the outcome of the old one that you'd have recorded for it,** or is reported in the same way. That holds if the recorded value is in the old range, and the rest of the input comes from old values too. Widening the new range is only tested.
- **`convert` does what the changes say,** for every kind of change, and keeps the details that you give. A rescaled number is what your formula gives, worked out exactly and rounded once as you chose. If you chose no rounding, it's exact.
- **Rescaling never takes one value past another,** apart from turning the whole order around if the factor is negative. No threshold changes a converted input's outcome without a report. If two inputs with different outcomes become the same one, that's reported.
- **A slip in a condition is never skipped.** A table, a recode or a policy that has one of the slips listed under [Slips](#slips) is refused. Conditions that contradict each other aren't a slip.
- **The rows mean what they say.** `decide` gives the verdict of the first row whose `when` the input meets. Each ambiguous row has one report, whose `when` and `unless` pick out exactly the inputs that reach that row. `unless` has just the earlier rows that overlap it.
- **A policy settles the ambiguous inputs, and no others.** The table from `resolve` leaves every decided outcome alone, and gives each ambiguous input what the first ruling that applies says. A policy is refused exactly when some ambiguous input has no ruling, a condition doesn't fit the new fields, or it prefers an outcome that the old table doesn't have.
- **Shortening changes no outcome.** The short table has the resolved one's fields and `otherwise`, no more rules, and the same outcome for every input. `shorten` fails exactly when `resolve` does, with the same `Problem`.
- **No old rule disappears without a word.** After `shorten`, each one, and the old `otherwise`, is either carried on or listed as lost, and never both. A rule that carries it on has its outcome. Finding which rules those are is only tested.
- **A table decides by its first match.** A `Table` is refused exactly when a field or a condition is invalid, and either kind of `decide` fails exactly when its input is. `convert` never accepts an invalid input or detail.

### Only tested
The proofs stop there. Most of the tests compare the package with a model that lists every input of thousands of small random tables, whose fields have up to 50 values. Some of those have their recodes widened to dozens of fields. Large tables, and merges of 50 fields that the rules all use, are tried on samples.
- **That there are no false alarms.** A migration that called everything ambiguous would meet the claims. The tests check that each outcome really competes, that each row has some input, and that a report's `example`, `cause` and two old inputs are right.
- **The verdict on a new input that no old one converts to,** such as a value between two old ones. Unless `was_cut_down` covers it, nothing proved ties that verdict to your old rules.
- **The wording of limits,** such as `< 6` or `<= 5`, which decides the values in between for a later, finer unit. The tests round random tables, and check that a finer unit only decides the values beside a line that's exactly where a limit was.
- **That with `was_cut_down` it makes no difference how a limit was written.** The tests reword the limits of random tables, and compare the rows, reports, resolved tables and short tables.
- **That later migrations give the same verdicts from the short table** as from the resolved one, however many follow. The tests follow both through up to four. The exception is a later ruling that draws a line of its own where the short table has forgotten one, since no outcome changed across it.
- **That nothing in a short table is needless,** and that a resolved table with nothing needless is left alone. The tests try every deletion and every join.
- **What's in the trail:** which rules carry on which, whether a lost rule was ever used, which rulings a rule rests on, and which are idle.
- **Which changes are accepted,** and that `convert` asks for a detail just when it needs one. It's only proved to succeed when the details are a whole new input that the changes allow.
- **Time and memory.** The scripts in test/ hold large tables, wide merges, zoned price lists and shortening to limits, and tests/speed.tests does that for small tables on many fields. Splitting a field into many is held to a count of its work, and not to a time.
- **Which `Problem` a mistake gets.** The tests plant mistakes at random places in tables, changes, policies and inputs.
- **How the results are presented:** the new fields' order and ranges, each row's `origin`, and all printed text.

### What the proofs rely on
The claims are on `Table`'s and `Migration`'s functions, and proved.stet has the ones about several calls. They use the code's own `Condition.field` and `Fact.field` to read a field's name, so those two are only tested. The proofs don't rule out a panic, or running out of stack or time. Indexes, overflow and a few assumptions of the code's own, such as that an ambiguous row has two old inputs to show, are checked at run time.

In your own project, `stet prove deps` proves these claims again. A claim of your own can't build on them yet, since some of the package's lemmas aren't proved when the prover reaches them from another package's code.

## The finer points
### Slips
Some conditions are slips, and are refused in a rule, a case or a ruling, even one that would never be reached. Those are a `:one_of` with no categories, and a `:between` or an `:equals` that holds no multiple of its field's step, as when it's backwards. Any other condition is accepted even if it never matches, such as a limit outside the field's range. A limit may also be between two steps.

### Migrating in stages
To make changes in stages, migrate the table that `resolve` or `shorten` gives. It may repeat a limit, as in `kg <= 5 and kg < 6`. Keep both if you save its rules, since they tell a later stage that the values in between are in doubt. NOTES.md has the exact rules for how limits are worded.

**Rounding can move a line by up to a step, so stages needn't match one direct migration.** If your formula doesn't take a limit exactly to a new step, the resolved table draws its line both ways, by repeating the limit, and a later, finer unit reports the values between those two steps. Rounded down to whole kilograms, `lb > 50` becomes `kg >= 23 and kg > 22`, so 22,001 to 22,999 g are in doubt. A line that rounding leaves in place keeps its wording, as when `g >= 5000` becomes `kg >= 5`.

### Numbers that were cut down
Rescaling takes an old number to be exact, and not already rounded. So `age <= 17` in years becomes `months <= 204`, while `age < 18` becomes `months < 216`. Someone of 17 and a half only matches the second, and that isn't reported. If your old numbers were cut down to their step, as completed years are, mark the rescaling:

```
:rescale("age", "months", Formula { times: 12, was_cut_down: true })
```

An old value then stands for everything from itself up to the next step, so 17 is anything short of 18, and a whole -1 covers -0.5.
- **A new value is treated as the old one that you'd have recorded for it,** which is the formula worked backwards and cut down to the old step. So both of those limits become `months < 216`, and a later, finer unit finds the line there without the mark. A line that falls between two new steps is drawn both ways.
- **The new range is widened** to take in every value that you'd have recorded within the old one. Ages from 0 to 120 become months from 0 to 1451.
- **`convert` gives what it would without the mark,** so 17 becomes 204.
- **Any formula and rounding will do,** except that one that multiplies by 0 is refused.
- **Rounding can still need a policy.** Rounded down to 0.1 kg, 51 lb converts to 23.1 kg, which you'd have recorded as 50 lb. If 50 and 51 get different outcomes, 23.1 is reported, since a converted input never changes its outcome without a report. The `cause` is `:cut_down`. Some old input converts to the example, but at least one of the two that are shown doesn't, and has a number that you'd have recorded for it.

### How short a short table is
Nothing in a short table is needless. Deleting a rule would change an outcome, and so would joining two rules that have one outcome, at the place of either. Deleting a condition would change an outcome, or a verdict in a later migration. So a limit that looks needless, as in `kg <= 5 and kg < 6`, keeps the values in between in doubt. The table needn't be the shortest possible, but the same request always gives the same one, and a resolved table with nothing needless comes back unchanged.

## Size
A wide range of numbers costs no more than a narrow one. A price list of 10,000 rules takes a few seconds, and so does merging 40,000 postcodes. Time usually grows with the square of the number of rules or rows. These were measured on one core:

| Table and changes | Rules | Time |
|-|-|-|
| Refusals on a flag and a region each, before prices that cover everything, with no changes | 44, 204 | 8 ms, 0.6 s |
| One outcome for a flag each and an age that's banded, or for flags that `unknown` is merged into | 40 | 20 ms |
| Fifty zones with their own weight limits, kept zone by zone or sorted by limit, and dropped | 2,000, 4,000 | 1 to 2 s, 4 s by zone |
| The same, merged into five zones | 5,000, 10,000 | 3 s, 15 s by zone |
| Products with their own weight limits, with a finer unit and a merge together | 4,000, 8,000 | 3 s, 13 s |

These stay slow:
- **Many overlapping rules that all depend on what was lost.** In test/large.stet, 300 random ones give 5,900 ambiguities in a few seconds, while 600 give 30,000 in 70 seconds.
- **Rules with different outcomes that each depend on a loss of their own.** Each rule doubles the rows, so 12 give 4,096 in 2.5 seconds. The rows also grow exponentially if one rule depends on many fields that each lose something.
- **Rules with one outcome that can hide later rules with others.** Forty, each on a flag and an age that's banded, give 4,500 rows in 9 seconds if two rules with other outcomes follow them.
- **Rules with one outcome that each test a kept flag, and another that one wide `:recode` merges.** There's only a row for each, but each doubles the time: 1 second for 14 rules, and 26 for 18.

One `:recode` can merge dozens of fields. Replacing 50 yes-or-no fields by the first that's yes takes under a tenth of a second with a rule for each, in any order, and about a second and 50 MB if those rules also test an age that's kept. The time still grows with the rows, so rules that test a kept field of 200 categories, or ten different kept fields, give nearly 6,000 rows in 5 to 15 seconds. Rules that each test several of the merged fields are usually quick too, but even a few dozen can be arranged to take exponential time.

Two other kinds of `:recode` can be slow even if they lose nothing:
- **Splitting a field into many** reports the combinations that nothing becomes. 50 yes-or-no fields give 1,200 reports, in 10 to 15 seconds with a rule for each category.
- **Thousands of cases that overlap,** such as 3,000 rising limits in each of two regions, take minutes.

Shortening adds to those times. Together with the migration, it takes under a second for fifty overlapping rules on seven fields that resolve to 500, or for a merge of 50 flags. A price list of 2,000 rules usually takes about a second, and up to 6 if its rules are for overlapping sets of zones. 300 random overlapping rules, which resolve to 7,000, take 45 seconds, and the 204 refusals and prices above take 40.

There's no built-in limit, so run tables that you don't trust under a CPU limit, with `tasks.isolated`.

## Working on the package
NOTES.md has the rules that must always hold, and tests/README.md says where the tests go. carryover.stet lists what a caller can use, and src/migration.stet puts the steps together. The rewriting is in src/rewrite.stet, and src/wording/limits.stet explains why a table's limits are worded as they are.
