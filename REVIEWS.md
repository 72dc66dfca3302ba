# Reviews

## 2027-01-09, of 1512a5d

**Tried,** through a caller that isn't committed:
- 146,000 small random migrations, of every kind of change but `:rename` and `:add`, against a new model in exact fractions. Ranges, verdicts, witnesses, causes, trails, lost rules and idle rulings all agreed, with the mark and without.
- 150,000 rescalings with steps, factors and limits from 0.000001 to 9 trillion. Each kept the outcomes of the values that I sampled, or was refused as too large.
- 100,000 chains of four migrations, from a short table and from the resolved one. They always agreed in the next migration, and 58 parted after that (bug 2).
- Over 20 shapes of large table, of up to 10,000 rules. By hand, swapped names, rotated categories, no fields, the README's example and `stet prove deps`.

### Bugs
**1. A rounded rescaling moves a line, and a later, finer unit then decides values on the wrong side of it.**
```
table = Table([Field.numbers("lb", 0, 150)], [Rule([:above("lb", 50)], "freight")], "parcel")
first = Migration(table, [:rescale("lb", "kg", Formula { times: 45.359237, over: 100, rounding: :floor })])
later = Migration(first.resolve([]), [:rescale("kg", "g", Formula { times: 1000 })])
later.decide([:number("g", 22_100)])
```
- **Right:** parcel, or else a report. 22,100 g is 48.7 lb, and going straight from pounds to grams gives parcel. SPEC.md and rule 3 keep every value on its side of a threshold, and NOTES.md says that a resolved table draws its lines so that a later, finer unit treats them alike. A limit written between two steps stays in doubt, and so does a marked line that falls there.
- **Got:** `:decided("freight")`, with no report in either stage. The line has moved from 22,679 g to 22,000. Likewise `g > 4999`, taken down to whole kilograms and back to grams, becomes `g > 4000`.
- Inputs that are converted through both stages keep their outcomes. Mending this changes an unmarked answer, so rule 11 would need an exception.

**2. Shortening changes an outcome two migrations later.**
```
rules = [Rule([:above("g", 5500)], "L"), Rule([:above("g", 4999)], "S")]
first = Migration(Table([Field.numbers("g", 0, 10_000)], rules, "S"), [])
for table in [first.resolve([]), first.shorten([]).table] {
  to_kg = Migration(table, [:rescale("g", "kg", Formula { over: 1000, rounding: :floor })])
  later = Migration(to_kg.resolve([Ruling.prefer(["L"])]), [:rescale("kg", "g", Formula { times: 1000 })])
  Console.print("{later.decide([:number("g", 4500)])}")
}
```
- **Right:** the same verdict twice, by rule 8. The exception in NOTES.md is for a ruling that draws a line, and this one has no conditions.
- **Got:** L from the resolved table and S from the short one, with no report in the last stage. In most of the 58 random chains, one table reported a value that the other decided.

**3. Merging or dropping the zones of a price list takes minutes if each zone has its own weight limits.** Take 50 zones and whole `kg` from 0 to 50n. For each zone z in turn, and each b from 0 to n - 1, there's a rule for zone z and `kg <= 50b + z`, with a price of its own.

| Change | Rules | Rows | `Migration` took | With the same rules sorted by limit |
|-|-|-|-|-|
| `:drop("zone")` | 1,000 | 1,001 | 4 s | |
| `:drop("zone")` | 2,000 | 2,001 | 29 s | 2 s |
| `:drop("zone")` | 4,000 | 4,001 | 194 s | 7 s |
| `:regroup` into five zones | 10,000 | 10,001 | 227 s | 10 s |

- **Right:** seconds. README.md gives a few for a price list of 10,000 rules, and says that time usually grows with the square of the rules or rows. None of its slow cases fits, since there's only one row for each rule. Sorting the rules changes no outcome.
- **Got:** about seven times as long for twice the rules. Random limits are as slow, and so are 10 zones. So is a `:recode` that keeps every zone and adds one (26 s for 2,000 rules). Four jobs were running at once, on four cores.

### For the owner to decide
README.md or NOTES.md allows each of these. I tried them, and each could hurt a user.
- **A new category can get an outcome with no report.** If roles a and b are both allowed, and `otherwise` denies, a third role that a `:recode` brings in is allowed too.
- **So can values between two old ones, against the rules as written.** With `kg = 5` and `kg = 6` for one outcome, 5500 g gets it too. A rule for `kg > 5 and kg < 6` isn't applied to 5500 g.
- **A rule that contradicts itself is accepted.** `age >= 65 and age < 18`, where "or" was meant, is gone from the rows and the resolved table. Only `shorten` mentions it. The same range as a backwards `:between` is refused.
- **One zone's wording puts another's in doubt.** With `kg <= 5` for the UK and `kg < 6` for the EU, 5500 g is reported in both, though each zone's rule is clear.
- **A later ruling can hide a doubt in a short table,** against rule 8. Shorten a table with a needless `kg <= 5`, and settle the next stage by a ruling for `kg < 6`. Then 5500 g is decided, where the resolved table has it reported.
- **The open question in NOTES.md comes up often.** A marked list of 2,000 prices, taken from pounds to the nearest 0.1 kg, got 1,000 reports.
- **There's no limit on time.** 600 random overlapping rules took a minute to migrate and another to resolve, with 35,000 reports.
