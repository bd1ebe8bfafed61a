# Notes

## Open questions
- **Is a true reason that isn't needed a fault?** SPEC.md only speaks of irrelevant reasons. When two
  rules each reject a request, either reason can be dropped, yet both are honest. Such a reason is
  called redundant and passes. Only one that belongs to no minimal explanation is irrelevant.
- **What does it mean to follow open-ended advice, such as "earn at least 40"?** Taken strictly:
  every valid way to follow it has to yield the promised outcome, and there has to be one.
- **Should advice be tried on values that aren't listed?** It isn't. With incomes of 10, 20, 40 and
  60 and a limit of 40, "at least 30" works, though 30 would be rejected, and "exactly 45" fails as
  impossible. The alternative is to treat a list of numbers as a sample, and try the advice's own.
- **Should a reason be judged by what the function reads?** It's judged by behavior among valid
  cases. If the validity rule makes two fields equal, citing the one that's never read passes. If
  two years of work imply being employed, a function that tests and cites both fails, as "employed"
  is irrelevant. The alternative is to call such an implied reason redundant.
- **Should a reason that can be dropped fail when the space is over the budget?** It's unconfirmed,
  since it may be redundant. So one income from 0 to 200,000 keeps an irrelevant region from failing
  at the default budget. The alternative is to fail it, and with it some right answers.
- **Should an audit's cases be tried against each other?** Each is checked alone. Over the budget,
  one may be unconfirmed though another keeps its cited fields and gets another decision. The
  alternative finds more, but a report would then depend on the other cases.

## Rules that must always hold
1. My explanation is called insufficient only with a valid case that keeps all cited fields and
   changes the decision.
2. My explanation is called proven only after all permitted variations were checked.
3. My advice passes only if it can be followed, and following it yields the promised outcome.
4. A smaller or repaired explanation that I'm offered is itself proven sufficient.
5. I'm never told that I can drop a reason unless the decision stands without it.
6. My decision function is never given a case that I ruled out.
7. My answer never passes if it's wrong, and never fails if it's right.
8. A question is only left open if it's over my budget.

## Other rules
- A case that the tester supplies is refused if it has a value that isn't allowed. It's never rounded.
- Repeats among a field's values, or among the cited fields, count once.
- A cited name that isn't a field is a finding and not a setup error, since that's how explanations
  drift. It holds nothing fixed.
- Only the decision is compared between cases. A variation's own reasons and advice are ignored.
- Advice leaves alone the fields that it doesn't name, even if that makes the case invalid. Several
  changes to one field all apply.
- The ways to follow each piece of advice are also searched for a counterexample to the explanation,
  whether or not the advice works.
- The better explanation drops added causes first, and then cited fields from the last. It's minimal
  when the budget allows, though not always the shortest.
- A counterexample loses each group of changes that it can do without, as far as one search's budget
  goes. Over the budget, an omitted field may still be one that only changed along with a real cause.
- Invalid variations count toward the budget, and the same seed gives the same report.
- A sample's count of valid variations leaves out repeats, and stops at a million.
- An audit of no cases is unconfirmed. Printing an audit leaves out the cases that passed.
- A text value prints as a JSON string. A field's name and a decision print as they are.
