# Notes

## Open questions
None.

## Rules that must always hold
A banded field's permitted variations are its trial values, including those added beside an invalid
one, or its whole range if a threshold was missed. Rules 2 to 6 go by the permitted
variations, as they do for a list of numbers.

1. My explanation is called insufficient only with a valid case that keeps all cited fields and
   changes the decision.
2. My explanation is called proven, and I'm offered a smaller or repaired one, only after all its
   permitted variations were checked.
3. My advice passes only if it can be followed, and every permitted way to follow it was checked and
   yields the promised outcome.
4. I'm never told that I can drop a reason unless the decision stands without it.
5. My answer never passes if it's wrong, and never fails if it's right.
6. A question is only left open if it's over my budget.
7. My decision function is never given a case that I ruled out.
8. A threshold is called missed only with two valid cases that differ in that field alone, within
   one band, and get different decisions.
9. A missed threshold never hides a counterexample that the trial values show, if the question fits
   my budget on those values.
10. In an audit, a field's missed threshold counts for every case of that space.
11. Bringing a counterexample near only moves its numbers toward the case's own, and never past
    them. It changes no verdict, finding, count, omitted field or better explanation.

## Other rules
- Repeats among a field's values or thresholds, or among the cited fields, count once. The order of
  thresholds doesn't matter.
- A cited name that isn't a field holds nothing fixed.
- Only the decision is compared between cases. A variation's own reasons and advice are ignored.
- A reason is judged by behavior among valid cases, and not by what the function reads. If the
  validity rule makes two fields equal, citing the one that's never read passes.
- Advice leaves alone the fields that it doesn't name, even if that makes the case invalid. Several
  changes to one field all apply.
- The ways to follow each piece of advice are also searched for a counterexample to the explanation,
  whether or not the advice works. After a missed threshold, that search falls back as the others do.
- The better explanation drops added causes first, and then cited fields from the last, so it isn't
  always the shortest.
- A counterexample loses each group of changes that it can do without, as far as one search's budget
  goes. Over the budget, an omitted field may still be one that only changed along with a real
  cause.
- A sample's count of valid variations leaves out repeats, and stops at a million. The searches that
  follow a missed threshold add nothing to it.
- A number that advice names is a trial value even if the advice can't be followed. Looking for
  valid numbers beside a trial value spends no budget.
- If a field has several missed thresholds, any one may be reported.
- The cases of an audit share missed thresholds and nothing else, so one is never tried against
  another. A case that takes one has the other fields put back to its own values where they can be,
  and only takes it if its two cases show it in the taker's space too.
- Any two validity rules that hold a NaN count as equal.
- An audit of no cases is unconfirmed. Printing an audit leaves out the cases that passed, and gives
  the first missed threshold for each field name before its totals.
- A text value prints as a JSON string. A field's name and a decision print as they are.
- The cases that a report holds, and those that my functions are given, are of my own space. So they
  compare equal to mine, and one that's checked again gets trial values of its own.
