# Notes

## Open questions
- **Should a line that rounding left in place be in doubt, if my policy moves another onto it?** With `g >= 5000` for the EU and `g > 4500` for the UK, rounded down to kilograms and settled as light, both lines end up between 4 and 5 kg. Rule 12 asks for a report, so for now 4700 g is reported later, in both zones. With the mark, the line that's on the step wins instead, as it did before.

## Rules that must always hold
1. Outside the reported ambiguous cases, a converted input gets exactly the outcome that it had before.
2. An ambiguous case is never resolved without my stated policy, and my policy changes nothing else.
3. Rescaling keeps every value on its side of every threshold. If rounding joins values from both sides, and that matters, I'm told.
4. I'm not sent after false alarms: every reported case has new inputs, each of its outcomes really competes, and its two old inputs really get different outcomes.
5. A mistake in my table, changes, policy or input is refused, and never skipped or guessed at.
6. However many fields I merge, a converted input keeps its outcome outside the reported cases, and no report is a false alarm.
7. A mistake in a condition is refused wherever I give it, and never skipped.
8. Shortening never changes an outcome, now or in a later migration. The short table and the resolved one give the same verdicts however many follow, apart from the exception below for a ruling that draws its own line.
9. No old rule disappears without my being told: it's either carried on or listed as lost, and never both.
10. If I mark my old numbers as cut down, it makes no difference whether I wrote `age <= 17` or `age < 18`.
11. Without that mark, a rescaling gives every answer that it gave before there was one. The exception is the wording of limits, with what follows from it in later stages, as far as rules 8 and 12 need.
12. If rounding moves one of my lines, a later, finer unit reports the values between the two steps where it's now drawn.

## Other rules
- A number is an exact decimal, in a field that has a range and a step.
- An old number is taken to be exact, unless its rescaling has the mark `was_cut_down`. So without the mark, `age <= 17` in years becomes `months <= 204`, with no report.
- With the mark, a new value stands for the old one that I'd have recorded for it, and for any that convert to it. Rounding can leave a value at the end of the range that I'd have recorded outside the old range, and it only stands for those that convert to it.
- With the mark, a value that an old one is rounded back onto from across a line is reported, with the cause `:cut_down`, and my policy settles it.
- Without the mark, rounding moves a line if my formula doesn't take its limit exactly to a new step. That line is drawn both ways, and any other keeps its wording.
- If one new value stands for both sides of a line, my policy decides which side of that value the line ends up on. It's drawn both ways there, unless the value is exactly my limit, and then the line names it. So rounded down to kilograms, `g > 5000` becomes `kg >= 5` or `kg > 5`.
- Without the mark, a line that rounding left in place is in doubt too if my policy moves another onto it. That's when the value beside it has such a line, and my policy overrules the nearest old number behind that value.
- The wording of a line that no outcome changes across has no say in how rounding draws any other.
- With the mark, a line that falls between two new steps is drawn both ways. But if another line falls exactly on the step that ends that gap, only that one's wording counts.
- A new input that no old one converts to is reported if the old rules leave its outcome open, with the cause `:no_precedent`. So an exact change of unit can need a policy. The report's two old inputs are ones that it could be taken for, and not ones that convert to it.
- A value between two old ones only ever gets a neighbor's outcome, and isn't reported if they agree. So rules for exactly 5 and exactly 6 kg with one outcome also take 5500 g.
- Without the mark, a value between two old ones goes by the threshold as it was written, so 5500 g is `above 5` kg, and also `below 6` kg. If the table draws that line both ways, or has a limit between two steps, the value could be taken for either neighbor.
- A resolved table draws each of its lines in every way that my rules, cases and rulings did, so that a finer unit in a later stage treats it alike. That can repeat a limit: among whole kilograms, `kg < 5.5` becomes `kg <= 5 and kg < 6`.
- A report on a value between two old ones illustrates it by those neighbors, and not by values further off.
- A new category, or a combination of a recode's new fields, that no old value becomes could be taken for any old value of the fields that it replaces.
- A limit may be outside its field's range or between its steps, so long as its condition isn't one of the slips in README.md. An input may be neither.
- A case whose `then` isn't a slip, but that no new value meets, is refused too.
- A rule that never matches first gets no row. Nor does one that only ever competes with an earlier rule, and its outcome is listed in that rule's ambiguous row.
- If more than eight rules repeat an outcome, one that adds no outcome to an earlier rule's row, and hides none, may get no row of its own within it.
- A row's `origin` is the first rule that wins for any old input behind it.
- Bands that have the same name are one category. The bands or cases of a change have to cover every old value.
- A new field takes the place of the first old field that it replaces, and added fields go last. A rescaled field's range is the old range, converted. The mark widens it to every new value that I'd have recorded within the old range, and it's refused as too large if that passes 9 trillion.
- A preference for an outcome that the old table doesn't have is refused, since it's likely to be a misspelling.
- Names of fields, categories and outcomes are compared exactly, including their case.
- A short table words a line as the resolved table does if some input's outcome changes across it. It may forget any other line, so if a later stage's ruling draws a line in that same place, only the ruling's wording counts from then on.
- An old rule is only carried on through inputs that really convert. A value between two old ones, with the mark or without, or a category that nothing becomes, carries nothing on, though it can rest on a ruling.
- A rule rests on a ruling that settled any of its inputs, even if an old rule with the same outcome is behind those inputs too.
