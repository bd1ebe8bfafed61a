# Reviews

## 2027-01-09, at d2c4b74
**No bug found.** I read the code and its claims, and called the package from a separate program.

- The README's examples print what it shows, and a program that imports the package can be released.
- Edges: no fields, the widest range, thresholds at its ends, the least and greatest seeds and
  budgets, repeated, empty and unknown cited names, empty advice, and an audit that repeats a case
  and mixes spaces.
- Near counterexamples: over 1,000 spaces with up to 13 numbers tied by rates or sums, in ranges of
  up to 10^18, and a few with very tight ratios. The slowest took 1.2 s.
- Scores over 20 and 100 fields, plain and banded. The slowest, with 50 reasons, took 12 s.

### Gaps for the owner to decide
Each of these keeps to the rules as written, but could hurt a user. The worst is first. Unless it
says otherwise, income is banded from 0 to 200000 with the threshold 40000, region is "north" or
"south", the lender approves from 40000, and the applicant has income 25300.

1. **A wrong answer can pass though every threshold is right, if a validity rule forbids trial
   values.** Say that incomes have to be whole hundreds. No valid number is tried in place of an
   invalid one, and the report still lists it under "tried at". README.md only warned of rules that
   tie fields, and now warns of this too. Should the nearest valid number be tried, or the question
   be left unconfirmed?
   - A rejection cites income, and advises `income >= 30001`. It gets `works` and PASSED, though
     30100 is valid and is rejected. The trial values 30001 and 39999 are both invalid.
   - The lender approves above 40000 and below 50000, and the thresholds are 40001 and 50000. A
     rejection that cites nothing gets `proven over 10 valid variations` and PASSED, though 45000 is
     approved. One that rightly cites income gets `irrelevant` and FAILED.
   - Salary and bonus, both banded, have to add up to a total that's banded at 40000 and 60000. For
     22000, 3317 and 25317, the advice `total >= 30000 and salary >= 22000` is called impossible,
     though a salary of 26683 follows it.
2. **A narrow window usually passes.** The lender also rejects 70000 to 70010, and the applicant has
   25317. The advice `income >= 40000` passed for 81 of the seeds 1 to 100. The report says `works`,
   with no sign that the search for thresholds was only a sample. Should it say so?
3. **A report can print a counterexample and say that it found none.** Income is banded from 0 to
   10^12 with no thresholds, and the lender approves 30000 to 39999. For 25317, a rejection that
   cites only region prints `missed threshold: income = 29999 gives reject, and 30000 gives
   approve`, and then `no counterexample in 25,104 valid variations`. It's UNCONFIRMED, not FAILED.
   Should a missed threshold's cases count as evidence?
4. **A reason that the function really tests can fail.** If years of work imply being employed, an
   approval that tests and cites both gets `reason employed: irrelevant`. This was settled as built.
5. **A counterexample can stay far away.** With a plain range and incomes in whole hundreds, income
   is needed since `income = 200000 gives approve`, and not 40000. Should a step skip invalid cases?
6. **Bringing numbers near has no budget.** Two plain ranges go from 0 to N, y has to be within 1 of
   x * x / N, approval takes x >= 40000, and the case is 0 and 0, citing nothing. The check took
   1.4 s for N = 10^10 and 18 s for 10^12. For 10^14, I stopped it after 100 s.
