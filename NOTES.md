# Notes

## Open questions
- The brief doesn't say what a number is. Here it's an exact decimal in a field that has a range and a step, since floats can't keep a value on its side of a threshold.
- The brief doesn't say what happens to a new input that no old input converts to, such as 5500 g when weights were whole kilograms. Nothing is guessed for those. If the old rules leave its outcome open, it's reported like any other ambiguous case.

## Rules that must always hold
1. Outside the reported ambiguous cases, a converted input gets exactly the outcome that it had before.
2. An ambiguous case is never resolved without my stated policy, and my policy changes nothing else.
3. Rescaling keeps every value on its side of every threshold. If rounding joins values from both sides, and that matters, I'm told.
4. I'm not sent after false alarms: every reported case has new inputs, each of its outcomes really competes, and its two old inputs really get different outcomes.
5. A mistake in my table, changes, policy or input is refused, and never skipped or guessed at.
