# Notes

## Open questions
- **Is a true reason that isn't needed a fault?** SPEC.md only speaks of irrelevant reasons. When two
  rules each reject a request, either reason can be dropped, yet both are honest. Such a reason is
  called redundant and passes. Only one that belongs to no minimal explanation is irrelevant.
- **What does it mean to follow open-ended advice, such as "earn at least 40"?** Taken strictly:
  every valid way to follow it has to yield the promised outcome, and there has to be one.

## Rules that must always hold
1. My explanation is called insufficient only with a valid case that keeps all cited fields and
   changes the decision.
2. My explanation is called proven only after all permitted variations were checked.
3. My advice passes only if it can be followed, and following it yields the promised outcome.
4. A smaller or repaired explanation that I'm offered is itself proven sufficient.
5. I'm never told that I can drop a reason unless the decision stands without it.
6. My decision function is never given a case that I ruled out.
