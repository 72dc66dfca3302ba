# Notes

## Rules that must always hold
1. Outside the reported ambiguous cases, a converted input gets exactly the outcome that it had before, however many fields I merge.
2. An ambiguous case is never resolved without my stated policy, and my policy changes nothing else.
3. Rescaling keeps every value on its side of every threshold. If rounding joins values from both sides, and that matters, I'm told.
4. I'm not sent after false alarms: every reported case has new inputs, each of its outcomes really competes, and its two old inputs really get different outcomes.
5. A mistake in my table, changes, policy or input, including one in any of their conditions, is refused, and never skipped or guessed at.
6. Shortening never changes an outcome, now or in a later migration. The short table and the resolved one give the same verdicts however many follow, apart from the exception below for a ruling that draws its own line.
7. No old rule disappears without my being told: it's either carried on or listed as lost, and never both.
8. If I mark my old numbers as cut down, it makes no difference whether I wrote `age <= 17` or `age < 18`.
9. If rounding moves one of my lines, a later, finer unit reports the values between the two steps where it's now drawn.

## Other rules
### The wording of lines
A limit draws a line between two neighboring steps, and names one of them. Among whole kilograms, `kg <= 5` and `kg < 6` draw the same line, and a table that has both draws it *both ways*. **A limit between two old steps counts as a limit on each,** so `kg < 5.5` is just `kg <= 5 and kg < 6`. The *mark* is `was_cut_down`.

- **A finer unit goes by the wording,** unless it has the mark. 5500 g is `above 5` kg, and also `below 6` kg, and could be taken for either neighbor if the line is drawn both ways. It only ever gets a neighbor's outcome, and a report illustrates it by those neighbors. It isn't reported if they agree, so rules for exactly 5 and exactly 6 kg with one outcome also take 5500 g.
- **Without the mark, a limit keeps its wording if my formula takes it exactly to a new step.** Rounding moves any other, and its line is drawn both ways. Times 1.5 and rounded half to even, `x < 7.5` is a limit on 7 that's moved to 10, and one on 8 that's left in place at 12. So 11 is reported, and if I settle it with 10, the line is just `y < 12`.
- **With the mark, a line that falls between two new steps is drawn both ways.** But if another line falls exactly on the step that ends that gap, only that one's wording counts.
- **If one new value stands for both sides of a line, my policy decides which side of that value the line ends up on.** It's drawn both ways there, unless the value is exactly my limit, and then the line names it. So rounded down to kilograms, `g > 5000` becomes `kg >= 5` or `kg > 5`. Without the mark, if it ends up on a line that rounding left in place, both are in doubt. That's when my policy overrules the old number behind that value that's nearest to the unmoved line.
- **A resolved table draws each line in every way that my rules, cases and rulings did,** and so does a short table if some input's outcome changes across it. Any other line has no say in how rounding draws the rest, and a short table may forget it. That's the exception to rule 6: if a later ruling draws its own line in that place, only the ruling's wording counts from then on.

### Changes
- Names of fields, categories and outcomes are compared exactly, including their case.
- The bands or cases of a change have to cover every old value, and bands that have the same name are one category. A case is refused if no new value meets its `then`, even if that isn't a slip.
- A new field takes the place of the first old field that it replaces, and added fields go last.
- A rescaled field's range is the old range, converted. It's refused as too large if that passes 9 trillion, or if the mark widens it that far.
- With the mark, a new value also stands for any old ones that convert to it. Rounding can leave a value at the end of the range that I'd have recorded outside the old range, and it only stands for those.

### Rows and trails
- A row's `origin` is the first rule that wins for any old input behind it. So a rule that never matches first gets no row. Nor does one that only ever competes with an earlier rule, and its outcome is listed in that rule's ambiguous row.
- If more than eight rules repeat an outcome, one that adds no outcome to an earlier rule's row, and hides none, may get no row of its own within it.
- A new input that no old one converts to carries no old rule on, with the mark or without, though it can rest on a ruling. A rule rests on a ruling even if an old rule with the same outcome is behind those inputs too.
