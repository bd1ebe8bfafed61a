# Notes

## Open questions
None.

## Rules that must always hold
A banded field's permitted variations are its trial values, including those added beside an invalid
one, or its whole range if a threshold was missed. Rules 2 to 6 go by the permitted
variations, as they do for a list of numbers.

1. My explanation is called insufficient only with a valid case that keeps all cited fields and
   changes the decision.
2. My explanation is called proven, and I'm offered a smaller or repaired one, only after all its
   permitted variations were checked.
3. My advice passes only if it can be followed, and every permitted way to follow it was checked and
   yields the promised outcome.
4. I'm never told that I can drop a reason unless the decision stands without it.
5. My answer never passes if it's wrong, and never fails if it's right.
6. A question is only left open if it's over my budget.
7. My decision function is never given a case that I ruled out.
8. A threshold is called missed only with two valid cases that differ in that field alone, within
   one band, and get different decisions.
9. A missed threshold never hides a counterexample that the trial values show, if the question fits
   my budget on those values.
10. In an audit, a field's missed threshold counts for every case of that space.
11. Bringing a counterexample near only moves its numbers toward the case's own, and never past
    them. It changes no verdict, finding, count, omitted field or better explanation.

## Other rules
**What I supply**
- Repeats among a field's values or thresholds, or among the cited fields, count once. The order of
  thresholds doesn't matter, and each has to be above the lowest number and at most the highest.
- A cited name that isn't a field holds nothing fixed.
- Only the decision is compared between cases. A variation's own reasons and advice are ignored.
- Several changes to one field in a piece of advice all apply.

**Explanations**
- The ways to follow each piece of advice are also searched for a counterexample to the explanation,
  whether or not the advice works.
- The better explanation drops added causes first, and then cited fields from the last, so it isn't
  always the shortest.
- A counterexample loses each group of changes that it can do without, as far as one search's budget
  goes. Over the budget, an omitted field may still be one that only changed along with a real
  cause.
- A step brings one changed number of a counterexample to its field's next permitted value, and the
  decision that's reported is the one it ends with. It stops short of the case's own value, except
  for broken advice, where the field is then no longer listed as changed. Texts, flags, the example
  of advice that works and a missed threshold's two cases take no steps.

**Missed thresholds**
- A number that advice names is a trial value if it's in the range, even if the advice can't be
  followed. A trial value that makes the case invalid stays one.
- If a field has several missed thresholds, any one may be reported.
- If a question is then over the budget, each missed threshold's two cases are tried, if they're
  permitted variations. Next it's searched in full on the trial values, if it fits there, and then
  with each missed threshold's two numbers too. Each search has a budget of the same size, and only
  ever finds a counterexample. The search of the ways to follow advice does the same.
- The cases of an audit share missed thresholds and nothing else, so one is never tried against
  another. A case that takes one has the other fields put back to its own values where they can be,
  and only takes it if its two cases show it in the taker's space too.
- Two spaces are the same if their fields, in order, and their rules are equal. Any two rules that
  hold a NaN count as equal.

**Budgets and counts**
- Invalid cases count toward each budget, and each banded field has `max_threshold_cases` to itself.
- Bringing numbers near, looking for a valid number beside a trial value, and pinning down a missed
  threshold spend no budget. Those and the searches after a missed threshold add to no count.
- A sample's count of valid variations leaves out repeats, and stops at a million.
- Checking a whole space can take a byte of memory for each of its cases.

**Reports**
- The cases that a report holds, and those that my functions are given, are of my own space. So they
  compare equal to mine, and one that's checked again gets trial values of its own.
- A report has an entry and a line for each banded field, in the space's order. A missed threshold's
  line ends by naming any other fields in which its cases differ from mine.
- An audit of no cases is unconfirmed. Printing an audit leaves out the cases that passed, and gives
  the first missed threshold for each field name before its totals, even if every case passed.
- A text value prints as a JSON string. A field's name and a decision print as they are.
