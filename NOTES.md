# Notes

## Open questions
None.

## Rules that must always hold
A banded field's permitted variations are its trial values, or its whole range if a threshold was
missed. Rules 2 to 5, 7 and 8 go by the permitted variations, as they do for a list of numbers.

1. My explanation is called insufficient only with a valid case that keeps all cited fields and
   changes the decision.
2. My explanation is called proven only after all permitted variations were checked.
3. My advice passes only if it can be followed, and following it yields the promised outcome.
4. A smaller or repaired explanation that I'm offered is itself proven sufficient.
5. I'm never told that I can drop a reason unless the decision stands without it.
6. My decision function is never given a case that I ruled out.
7. My answer never passes if it's wrong, and never fails if it's right.
8. A question is only left open if it's over my budget.
9. A threshold is called missed only with two valid cases that differ in that field alone, within
   one band, and get different decisions.
10. With banded fields, my explanation is proven, and my advice works, only after all permitted
    variations were checked, the numbers added beside an invalid trial value too.
11. A space without banded fields gets the same reports as before there were any, as fast, apart
    from bringing its counterexamples near.
12. Bringing counterexamples near changes no verdict, finding, count, omitted field or better
    explanation.
13. A counterexample's number only moves toward the case's own value, and never past it.
14. A missed threshold never hides a counterexample that the trial values show, if the question fits
    my budget on those values.
15. In an audit, a field's missed threshold counts for every case of that space.

## Other rules
- A true reason that isn't needed is redundant and passes. Only one that belongs to no minimal
  explanation is irrelevant. Over the budget, one that can be dropped is unconfirmed.
- A reason is judged by behavior among valid cases, and not by what the function reads. If the
  validity rule makes two fields equal, citing the one that's never read passes.
- Open-ended advice is taken strictly: every valid way to follow it has to yield the promised
  outcome, and there has to be one. A list of numbers isn't tried on any other number that advice
  names.
- The cases of an audit share missed thresholds and nothing else, so one is never tried against
  another. A case whose own search finds none in a field takes the first that the audit found there,
  with the other fields put back to its own values where they can be.
- Two spaces are the same if their fields, in order, and their rules are equal, even if they were
  made separately. Any two rules that hold a NaN count as equal. A threshold is only taken over if
  its two cases show it in the taker's space too.
- A case that the tester supplies is refused if it has a value that isn't allowed. It's never
  rounded.
- Repeats among a field's values, or among the cited fields, count once.
- A cited name that isn't a field is a finding and not a setup error, since that's how explanations
  drift. It holds nothing fixed.
- Only the decision is compared between cases. A variation's own reasons and advice are ignored.
- Advice leaves alone the fields that it doesn't name, even if that makes the case invalid. Several
  changes to one field all apply.
- The ways to follow each piece of advice are also searched for a counterexample to the explanation,
  whether or not the advice works.
- The better explanation drops added causes first, and then cited fields from the last. It's minimal
  when the budget allows, though not always the shortest.
- A counterexample loses each group of changes that it can do without, as far as one search's budget
  goes. Over the budget, an omitted field may still be one that only changed along with a real
  cause.
- After that, the numbers of every counterexample are brought near the case, until no single step
  would leave it a counterexample to the same thing. A step moves one changed number to its field's
  next permitted value toward the case's own. The decision that's reported is the one it ends with.
- A number stops short of the case's own value. Only for broken advice may it reach that value, and
  then the field is no longer listed as changed.
- Texts, flags, the example of advice that works and a missed threshold's two cases take no steps.
- The cases that are tried on the way count toward no budget and no count of variations, and aren't
  used as evidence for any finding. With a simple limit, it's quick on a range of any width.
- Invalid variations count toward the budget, and the same seed gives the same report.
- A sample's count of valid variations leaves out repeats, and stops at a million.
- An audit of no cases is unconfirmed. Printing an audit leaves out the cases that passed.
- A text value prints as a JSON string. A field's name and a decision print as they are.
- A banded field is refused if its range is empty, or a threshold isn't above the lowest number and
  at most the highest. The order of its thresholds and any repeats don't matter.
- Its trial values are both ends of every band, the case's own value, and each number in the range
  that this case's advice names for it, even in advice that can't be followed. Where one of those
  would make the case invalid, it stays, and the nearest valid number on each side is added, within
  its band. Those are looked for as far as the threshold search's budget, and spend none of it.
- Each banded field's full range is first searched for a missed threshold, by the seed and within a
  budget of its own, which invalid cases count toward. If the whole space fits that budget, one is
  found in every field that has one. If a field has several, any one may be reported.
- No valid case lies between a missed threshold's two cases, unless the invalid ones between them
  outnumber that budget. They differ from the case being checked in no other field that could go
  back alone, and putting fields back counts toward no budget.
- A field with a missed threshold is checked as a plain range. That isn't a fault.
- If the search for sufficiency, a reason or a piece of advice then gives up, each missed
  threshold's two cases are tried, if they're permitted variations. Next it's searched on the trial
  values of all the banded fields and each missed threshold's two numbers, with a budget of the same
  size. The same goes for the search of the ways to follow advice. All this only ever finds a
  counterexample, and adds to no count of variations.
- If such a question fits on the trial values alone, those are searched in full before the two
  numbers are added, with a budget of their own, since two more numbers could put it over.
- A report has a line for each banded field. An audit prints the first missed threshold for each
  field name before its totals, even if every case passed.
- The cases that a report holds, and those that my functions are given, are of my own space. So they
  compare equal to mine, and one that's checked again gets trial values of its own.
