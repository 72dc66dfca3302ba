# Reviews

## 2027-01-09, of 1512a5d

**Tried,** through a caller that isn't committed:
- 146,000 small random migrations, of every kind of change but `:rename` and `:add`, against a new model in exact fractions. Ranges, verdicts, witnesses, causes, trails, lost rules and idle rulings all agreed, with the mark and without.
- 150,000 rescalings with steps, factors and limits from 0.000001 to 9 trillion. Each kept the outcomes of the values that I sampled, or was refused as too large.
- 100,000 chains of four migrations, from a short table and from the resolved one. They always agreed in the next migration, and 58 parted after that (bug 2).
- Over 20 shapes of large table, of up to 10,000 rules. By hand, swapped names, rotated categories, no fields, the README's example and `stet prove deps`.

### Bugs
**1. A rounded rescaling moves a line, and a later, finer unit then decides values on the wrong side of it.**
```
table = Table([Field.numbers("lb", 0, 150)], [Rule([:above("lb", 50)], "freight")], "parcel")
first = Migration(table, [:rescale("lb", "kg", Formula { times: 45.359237, over: 100, rounding: :floor })])
later = Migration(first.resolve([]), [:rescale("kg", "g", Formula { times: 1000 })])
later.decide([:number("g", 22_100)])
```
- **Right:** parcel, or else a report. 22,100 g is 48.7 lb, and going straight from pounds to grams gives parcel. SPEC.md and rule 3 keep every value on its side of a threshold, and NOTES.md says that a resolved table draws its lines so that a later, finer unit treats them alike. A limit written between two steps stays in doubt, and so does a marked line that falls there.
- **Got:** `:decided("freight")`, with no report in either stage. The line has moved from 22,679 g to 22,000. Likewise `g > 4999`, taken down to whole kilograms and back to grams, becomes `g > 4000`.
- Inputs that are converted through both stages keep their outcomes. Mending this changes an unmarked answer, so rule 11 would need an exception.

**2. Shortening changes an outcome two migrations later.**
```
rules = [Rule([:above("g", 5500)], "L"), Rule([:above("g", 4999)], "S")]
first = Migration(Table([Field.numbers("g", 0, 10_000)], rules, "S"), [])
for table in [first.resolve([]), first.shorten([]).table] {
  to_kg = Migration(table, [:rescale("g", "kg", Formula { over: 1000, rounding: :floor })])
  later = Migration(to_kg.resolve([Ruling.prefer(["L"])]), [:rescale("kg", "g", Formula { times: 1000 })])
  Console.print("{later.decide([:number("g", 4500)])}")
}
```
- **Right:** the same verdict twice, by rule 8. The exception in NOTES.md is for a ruling that draws a line, and this one has no conditions.
- **Got:** L from the resolved table and S from the short one, with no report in the last stage. In most of the 58 random chains, one table reported a value that the other decided.

**3. Merging or dropping the zones of a price list takes minutes if each zone has its own weight limits.** Take 50 zones and whole `kg` from 0 to 50n. For each zone z in turn, and each b from 0 to n - 1, there's a rule for zone z and `kg <= 50b + z`, with a price of its own.

| Change | Rules | Rows | `Migration` took | With the same rules sorted by limit |
|-|-|-|-|-|
| `:drop("zone")` | 1,000 | 1,001 | 4 s | |
| `:drop("zone")` | 2,000 | 2,001 | 29 s | 2 s |
| `:drop("zone")` | 4,000 | 4,001 | 194 s | 7 s |
| `:regroup` into five zones | 10,000 | 10,001 | 227 s | 10 s |

- **Right:** seconds. README.md gives a few for a price list of 10,000 rules, and says that time usually grows with the square of the rules or rows. None of its slow cases fits, since there's only one row for each rule. Sorting the rules changes no outcome.
- **Got:** about seven times as long for twice the rules. Random limits are as slow, and so are 10 zones. So is a `:recode` that keeps every zone and adds one (26 s for 2,000 rules). Four jobs were running at once, on four cores.

### For the owner to decide
README.md or NOTES.md allows each of these. I tried them, and each could hurt a user.
- **A new category can get an outcome with no report.** If roles a and b are both allowed, and `otherwise` denies, a third role that a `:recode` brings in is allowed too.
- **So can values between two old ones, against the rules as written.** With `kg = 5` and `kg = 6` for one outcome, 5500 g gets it too. A rule for `kg > 5 and kg < 6` isn't applied to 5500 g.
- **A rule that contradicts itself is accepted.** `age >= 65 and age < 18`, where "or" was meant, is gone from the rows and the resolved table. Only `shorten` mentions it. The same range as a backwards `:between` is refused.
- **One zone's wording puts another's in doubt.** With `kg <= 5` for the UK and `kg < 6` for the EU, 5500 g is reported in both, though each zone's rule is clear.
- **A later ruling can hide a doubt in a short table,** against rule 8. Shorten a table with a needless `kg <= 5`, and settle the next stage by a ruling for `kg < 6`. Then 5500 g is decided, where the resolved table has it reported.
- **The open question in NOTES.md comes up often.** A marked list of 2,000 prices, taken from pounds to the nearest 0.1 kg, got 1,000 reports.
- **There's no limit on time.** 600 random overlapping rules took a minute to migrate and another to resolve, with 35,000 reports.

## 2027-01-09, of 53e13d7

The code is as it was for the review above, so bugs 1 to 3 still stand. This one looked elsewhere.

**Tried,** from another package that imports this one, and isn't committed:
- 4,000 random merges of 13 fields, with `:add`, `:rename` and marked or rounded rescalings beside them, and the fields and changes in any order. Each was compared with all 24,576 of its old inputs. Verdicts, witnesses, trails and the kinds of loss all agreed.
- 20,000 random tables put through stages that should change nothing: tidying once or twice, swapping two names and back, adding a field and dropping it, and turning a scale around and back. A finer unit then gave the same verdicts as from the original. A second tidying sometimes reorders a rule's conditions.
- About 35 shapes of table for time, many with few rules on many fields, or with two changes at once. Up to four jobs ran at once, on four cores.
- By hand, printed text, empty and odd names, and bands, recodes and trails at 9 trillion.

I found no wrong answer and no panic. The three bugs are all about time.

### Bugs
**4. Two dozen rules with one outcome take minutes, and each further rule doubles that.** Each rule is on a yes-or-no field of its own, and on an age that's then banded.
```
flags = List.filled_by(24, n => Field.categories("f{n}", ["no", "yes"]))
rules = List.filled_by(24, n => Rule([:one_of("f{n}", ["yes"]), :at_least("age", Number(64 - n))], "refer"))
table = Table(flags + [Field.numbers("age", 0, 120)], rules, "none")
Migration(table, [:band("age", "band", [("child", 0), ("adult", 18), ("senior", 65)])])
```
- **Right:** at once. The answer has 49 rows, and takes 2 ms if the limits rise from 20 instead. README.md warns that the number of rows can grow exponentially, but here there are just two for each rule.
- **Got:** 1 s for 16 rules, 22 s for 20, and 530 s for 24.
- It doesn't need a number. Give each field a third category, `unknown`, that's regrouped into `yes`, and make each rule just `fN = yes`. The 25 rows take 436 s. Rules for a flag and a region, with the region dropped, grow in the same way.

**5. A table of 28 rules takes minutes with no changes at all, if its last rules leave nothing for `otherwise`.** Here 24 refusals come before a price for each of four combinations.
```
flags = List.filled_by(24, n => Field.categories("f{n}", ["no", "yes"]))
region = Field { name: "r", kind: :categories(List.filled_by(50, n => "r{n}")) }
others = [region, Field.categories("p", ["p0", "p1"]), Field.categories("q", ["q0", "q1"])]
refusals = List.filled_by(24, n => Rule([:one_of("f{n}", ["yes"]), :one_of("r", ["r{n}"])], "deny"))
prices = List.filled_by(4, n => Rule([:one_of("p", ["p{n / 2}"]), :one_of("q", ["q{n % 2}"])], "price{n}"))
Migration(Table(flags + others, refusals + prices, "none"), [])
```
- **Right:** at once. Nothing is lost or reported, and the rows are the 28 rules, so none of README.md's slow cases fits. It takes 2 ms without the last price, and 1 ms if `r` is listed before the flags.
- **Got:** 7 s with 20 refusals, 26 s with 22, and 147 s with 24. With 26 I stopped it after 9 minutes. Refusals on two flags each, or on a flag and an age, also ran for over a minute at 24.

**6. A finer unit and a merge take minutes together, and seconds apart.** Take n products, zones z0 to z3, and whole `kg` from 0 to 3n. Rule i, from 0, gives one outcome for product i, zone z0 and `kg <= 3i`. The changes merge the zones in pairs, and take `kg` to whole grams. There are n + 1 rows.

| Rules | Both changes | Just the grams | Just the merge |
|-|-|-|-|
| 2,000 | 4 s | | |
| 4,000 | 40 s | | |
| 8,000 | 293 s | 5 s | 7 s |

- **Right:** seconds, as README.md gives for a price list of 10,000 rules. Unlike in bug 3, no two rules overlap, they're already sorted by limit, and the merge alone is quick.
- **Got:** seven to nine times as long for twice the rules. Random limits are as slow, and the mark doesn't help.

### For the owner to decide
README.md or NOTES.md allows each of these. I tried them, and each could hurt a user.
- **A value that a `:recode` skips can get the outcome of one that's far away.** Take feet and inches to centimeters, with a case for each value, under a rule that denies those below 5 feet. 180 and 183 cm are allowed, but 181 and 182 are reported, and a policy that prefers deny then denies them. Likewise a band from 100, on ages that end at 99, competes between child and adult.
- **A ruling for one report's `when` also settles the reports in its `unless`.** With one report for "deny or full" and a later one for "half or full", assigning half to the later one's `when` gives half to both. `resolve` no longer refuses the first, and a ruling can't say `unless`.
- **An allow list can come back as a deny list.** With no changes, `role in (a, b, c, d) -> allow` resolves to `role not in (guest) -> allow`, or to `always -> allow` if those are all the roles. `kg <= 30` goes too, if the range ends there. If I keep those rules and later add a role or widen the range by hand, what's new is allowed.
- **A case that's never reached is accepted.** With `age >= 18` for adult before `age >= 65` for senior, 70 converts to adult. Nothing says so, unless the old outcomes differ and senior is reported as having no precedent.
- **A dozen simple rules can give thousands of rows.** Twelve rules with one outcome, each a limit on its own rounded number, give 6,144 rows and 2,048 reports. `shorten` takes 32 s to bring them back to 12.
- **Another package can't print a `Verdict`.** `"{migration.decide(input)}"` doesn't compile there, so bug 2's example needs `trace` or a `match`.
