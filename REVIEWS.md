# Reviews

## 2027-01-09, at d2c4b74
**No bug found.** I read the code and its claims, and called the package from a separate program.

- The README's examples print what it shows, and a program that imports the package can be released.
- Edges: no fields, the widest range, thresholds at its ends, the least and greatest seeds and
  budgets, repeated, empty and unknown cited names, empty advice, and an audit that repeats a case
  and mixes spaces.
- Near counterexamples: over 1,000 spaces with up to 13 numbers tied by rates or sums, in ranges of
  up to 10^18, and a few with very tight ratios. The slowest took 1.2 s.
- Scores over 20 and 100 fields, plain and banded. The slowest, with 50 reasons, took 12 s.

### Gaps for the owner to decide
Each of these keeps to the rules as written, but could hurt a user. The worst is first. Unless it
says otherwise, income is banded from 0 to 200000 with the threshold 40000, region is "north" or
"south", the lender approves from 40000, and the applicant has income 25300.

1. **A wrong answer can pass though every threshold is right, if a validity rule forbids trial
   values.** Say that incomes have to be whole hundreds. No valid number is tried in place of an
   invalid one, and the report still lists it under "tried at". README.md only warned of rules that
   tie fields, and now warns of this too. Should the nearest valid number be tried, or the question
   be left unconfirmed?
   - A rejection cites income, and advises `income >= 30001`. It gets `works` and PASSED, though
     30100 is valid and is rejected. The trial values 30001 and 39999 are both invalid.
   - The lender approves above 40000 and below 50000, and the thresholds are 40001 and 50000. A
     rejection that cites nothing gets `proven over 10 valid variations` and PASSED, though 45000 is
     approved. One that rightly cites income gets `irrelevant` and FAILED.
   - Salary and bonus, both banded, have to add up to a total that's banded at 40000 and 60000. For
     22000, 3317 and 25317, the advice `total >= 30000 and salary >= 22000` is called impossible,
     though a salary of 26683 follows it.
2. **A narrow window usually passes.** The lender also rejects 70000 to 70010, and the applicant has
   25317. The advice `income >= 40000` passed for 81 of the seeds 1 to 100. The report says `works`,
   with no sign that the search for thresholds was only a sample. Should it say so?
3. **A report can print a counterexample and say that it found none.** Income is banded from 0 to
   10^12 with no thresholds, and the lender approves 30000 to 39999. For 25317, a rejection that
   cites only region prints `missed threshold: income = 29999 gives reject, and 30000 gives
   approve`, and then `no counterexample in 25,104 valid variations`. It's UNCONFIRMED, not FAILED.
   Should a missed threshold's cases count as evidence?
4. **A reason that the function really tests can fail.** If years of work imply being employed, an
   approval that tests and cites both gets `reason employed: irrelevant`. This was settled as built.
5. **A counterexample can stay far away.** With a plain range and incomes in whole hundreds, income
   is needed since `income = 200000 gives approve`, and not 40000. Should a step skip invalid cases?
6. **Bringing numbers near has no budget.** Two plain ranges go from 0 to N, y has to be within 1 of
   x * x / N, approval takes x >= 40000, and the case is 0 and 0, citing nothing. The check took
   1.4 s for N = 10^10 and 18 s for 10^12. For 10^14, I stopped it after 100 s.

## 2027-01-09, at 21e73a7
**No bug found.** I looked where the review above didn't, from a separate program and its tests.

- 60,000 made-up checks, with up to 12 fields of all kinds, numbers at the ends of the Ints,
  decisions and validity rules that jump about, and budgets from 1 to 5,000. None panicked or took
  0.1 s. Every counterexample was valid, near enough and printed as its data says, with banded
  fields too. 200 of those checks gave the same text as JavaScript and as Wasm.
- Decisions that are texts, flags, tuples, records, Decimals and optionals, a decision function that
  has a port of its own, a validity rule with a bound argument, and checks in parallel tasks.
- 40,000 texts in a field, 100,000 thresholds and 300 pieces of advice each took under a second.
  1,000 flags took under 5 s. Reasons that stay unconfirmed cost the most: 50 of them among 100
  flags took 21 s, and I stopped 150 among 300 after a minute.
- An audit of 200 applicants in a test. With plain ranges it took 22 s of a test's 30 s, as tests
  aren't optimized.

### More gaps for the owner to decide
These also keep to the rules as written. The worst is first, and the setting is the one above, but
the applicant has income 25317 and region "north".

7. **An audit can pass though one of its own cases refutes another's report.** Income has no
   thresholds, and the lender approves just 70000 to 70010. The audit has 25317, whose rejection
   cites nothing, and 70005, whose approval cites income. The first gets `proven over 6 valid
   variations`, though the second differs only in income and is approved. The audit prints
   `missed threshold: income = 69999 gives reject, and 70000 gives approve`, and then `2 cases: 2
   passed`. It passed for 77 of the seeds 1 to 100. The advice of gap 2 gets through an audit with
   70005 in the same way. Should a threshold that's missed for one case count for all of its space?
8. **Missing one threshold throws away the ones that were given.** Income goes up to 10,000,000,
   with the thresholds 40000, 70000 and 70011, and the lender also rejects 70000 to 70010. The
   advice `income >= 45000` is `broken, since income = 70000 gives reject` for all of 100 seeds. If
   the limit moves to 42000, the same advice is unconfirmed for 97 of them, so a second fault turns
   FAILED into UNCONFIRMED. Should the trial values still be tried first?
9. **A missed threshold's line can be untrue of the applicant.** The limit is 50000 in the south.
   The northern applicant's report prints `missed threshold: income = 49999 gives reject, and 50000
   gives approve`, and then `needed, since income = 40000 gives approve`. Only the data shows that
   the first is about the south, while every other line names the fields that it changes. Should it
   name them too?
10. **Stale advice passes on a list of numbers.** Income is the list 20000, 50000, 90000, and the
    applicant has 20000. The advice `income >= 30000` gets `works` and PASSED, though the limit is
    40000. README.md warns of this, but the report doesn't say that 30000 was never tried. Should it?
11. **A field that's never read can pass as the only reason.** Years of work imply being employed,
    and the lender only asks for two years. For someone with no job, a rejection that cites just
    "employed" gets PASSED. One that rightly cites years, and advises `years >= 2`, gets FAILED, as
    that advice is `impossible` unless it names "employed" too. NOTES.md has the rules behind both.
