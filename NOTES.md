# Notes

## Open questions
- The brief doesn't say what a number is. Here it's an exact decimal in a field that has a range and a step, since floats can't keep a value on its side of a threshold.
- The brief doesn't say what happens to a new input that no old input converts to, such as 5500 g when weights were whole kilograms. If the old rules leave its outcome open, it's reported as an ambiguity with the cause `:no_precedent`, though nothing was lost. So an exact change of unit can need a policy. Its two old inputs are then ones that it could be taken for, and not ones that convert to it.
- The brief doesn't say whether a condition that nothing can meet is a mistake, such as `:between("age", 65, 18)` or a `:one_of` with no categories. In a rule or a ruling it's accepted and never matches, as a limit outside the field's range is, and its rule gets no row. Rule 5 could be read as refusing it.
- A value between two old ones is never reported if the neighbors that it could be taken for agree, and never gets an outcome that neither has. So with whole kilograms, a rule for 5.2 to 5.8 kg gets no row even in grams, and rules for exactly 5 and exactly 6 kg with one outcome also take 5500 g. The alternative is to apply the conditions as they're written, or to report those values.
- An old number is taken to be exact, and not already rounded. So `age <= 17` in years becomes `months <= 204`, and someone of 17 and a half no longer matches, with no report. `age < 18` gives `months < 216`. The alternative is to report every value between the two sides of a threshold, so that any finer unit needs a policy.
- The brief gives no sizes. Does a single `:recode` have to merge or split dozens of fields? Today that takes far too long, as README.md says, and mending it means changing how old values are put in classes.

## Rules that must always hold
1. Outside the reported ambiguous cases, a converted input gets exactly the outcome that it had before.
2. An ambiguous case is never resolved without my stated policy, and my policy changes nothing else.
3. Rescaling keeps every value on its side of every threshold. If rounding joins values from both sides, and that matters, I'm told.
4. I'm not sent after false alarms: every reported case has new inputs, each of its outcomes really competes, and its two old inputs really get different outcomes.
5. A mistake in my table, changes, policy or input is refused, and never skipped or guessed at.

## Other rules
- A value between two old ones goes by the threshold as it was written, so 5500 g is `above 5` kg, and also `below 6` kg. If the table draws that line both ways, or has a limit between two steps, the value could be taken for either neighbor.
- A resolved table draws each of its lines in every way that my rules, cases and rulings did, so that a finer unit in a later stage treats it alike. That can repeat a limit: among whole kilograms, `kg < 5.5` becomes `kg <= 5 and kg < 6`.
- A report on a value between two old ones illustrates it by those neighbors, and not by values further off.
- A new category, or a combination of a recode's new fields, that no old value becomes could be taken for any old value of the fields that it replaces.
- A limit may be outside its field's range or between its steps, but an input may not.
- A rule that never matches first gets no row. Nor does one that only ever competes with an earlier rule, and its outcome is listed in that rule's ambiguous row.
- A row's `origin` is the first rule that wins for any old input behind it.
- Bands that have the same name are one category. The bands or cases of a change have to cover every old value.
- A new field takes the place of the first old field that it replaces, and added fields go last. A rescaled field's range is the old range, converted.
- A preference for an outcome that the old table doesn't have is refused, since it's likely to be a misspelling.
- Names of fields, categories and outcomes are compared exactly, including their case.
