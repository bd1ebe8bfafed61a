# reasons
Programs that approve, reject or route requests often explain themselves through separate code,
which drifts out of date. This package tests whether the reasons that a decision function gives
really account for its decisions. It holds the cited fields fixed while varying the others, tries
dropping each reason, and follows the advice. You get counterexamples, and a smaller or repaired
explanation where one can be confirmed.

## Checking a decision function
Add the package to your program with `stet add PATH_TO_THIS_FOLDER local/reasons`. Then put this in
src/main.stet, and start it with `stet run`.

```stet
import local/reasons { Advice, Answer, Case, Change, Field, Space, check }

type Decision = approve | reject

fn lender(case: Case) -> Answer<Decision> {
  if case.number("income") >= 40 { return Answer { decision: :approve, cited: ["income"] } }
  raise = Advice<Decision> {
    changes: [Change { field: "income", to: :at_least(30) }],
    promise: :approve,
  }

  Answer { decision: :reject, cited: ["region"], advice: [raise] }
}

fn main() {
  space = Space.new([Field.range("income", 0, 100), Field.texts("region", ["north", "south"])])
  case = space.case([("income", :number(25)), ("region", :text("north"))])
  Console.print("{check(case, lender)}")
}
```
```text
FAILED: income = 25, region = "north"
  decision: reject, citing region
  insufficient: income = 40 gives approve
  reason region: irrelevant
  repaired explanation: income
  advice to get approve by income >= 30: broken, since income = 30 gives reject
```
This lender cites the region though only the income matters, and its advice falls short of its
limit. To check many cases in a test, write `expect check_all(cases, lender).verdict() == :passed`.
demo/main.stet checks a program that has a record type of its own.

You supply three things.
- **A space** has the fields and their allowed values. Make each field with `Field.range`,
  `Field.banded`, `Field.numbers`, `Field.texts` or `Field.flag`. Numbers are Ints, so count money
  in cents. To rule out some combinations, pass a validity rule, as in
  `Space.new(fields, is_valid)`.
- **A case** is one request. `space.case(values)` fails unless each field has an allowed value and
  the case is valid.
- **A decision function** reads a case by `number`, `text` and `flag`, which panic on a wrong name,
  or by `get`. It returns a decision of your own type, the cited fields and any advice. A piece of
  advice promises a decision for some changes, each of which is `:exactly(value)`, `:at_least(n)` or
  `:at_most(n)`. The function can't fail or reach the outside world, so give it fixed providers for
  your own ports with `with`, and turn a failure into a decision.

## Reading a report
`check` returns a Report, and `check_all` returns an Audit that has one for each case. Both print,
and both have a `verdict()`, which is the worst of these findings.

| Part of a report | `:passed` | `:unconfirmed` | `:failed` |
|-|-|-|-|
| `explanation.sufficiency` | `:proven` | `:unconfirmed` | `:insufficient` |
| The `role` of each of `explanation.reasons` | `:needed`, `:redundant` | `:droppable`, `:unconfirmed` | `:irrelevant`, `:unknown_field` |
| The `result` of each of `advice` | `:works` | `:unconfirmed` | `:broken`, `:impossible` |

An explanation is *sufficient* if every valid case that keeps its fields gets the same decision, and
*minimal* if it also needs each of them. A reason that the decision stands without is *redundant* if
it's part of some minimal explanation, as when two rules each reject a request, and *irrelevant* if
it's part of none. If the space is too large to tell which, the reason is just *droppable*.

`explanation.counterexamples` keep the cited fields and change the decision, `explanation.omitted`
names the fields that they change, and `explanation.improved` is the better explanation, if there is
one. A counterexample's numbers are brought near your case's own, so you usually see the program's
limit.

Each search has a budget of 100,000 cases, which you can change by passing
`Options { max_variations, seed }`. A larger question is sampled by the seed. A sample can find a
counterexample but never proves anything, so the question may be left unconfirmed.

## Wide ranges
A realistic range of income is too wide to check in full, so make it a *banded field* and give its
thresholds. A threshold of 40000 says that the decision may change between 39999 and 40000. The
field is then checked at its *trial values*, which are both ends of every band, the case's own
value, and the numbers that its advice names. If one of those makes the case invalid, the nearest
valid number on each side is added, within its band.

```stet
import local/reasons { Answer, Case, Field, Space, check }

type Decision = approve | reject

fn lender(case: Case) -> Answer<Decision> {
  if case.number("income") < 40_000 { return Answer { decision: :reject, cited: ["income"] } }
  if not (21 <= case.number("age") <= 65) { return Answer { decision: :reject, cited: ["age"] } }
  Answer { decision: :approve, cited: ["income", "age"] }
}

fn main() {
  fields = [Field.banded("income", 0, 200_000, [40_000]), Field.banded("age", 18, 90, [21])]
  case = Space.new(fields).case([("income", :number(25_317)), ("age", :number(34))])
  Console.print("{check(case, lender)}")
}
```
```text
PASSED: income = 25317, age = 34
  decision: reject, citing income
  income tried at: 0, 25317, 39999, 40000, 200000
  missed threshold: age = 65 gives approve, and 66 gives reject, with income = 40000
  sufficient: proven over 73 valid variations
  reason income: needed, since income = 40000 gives approve
```
The checker first searches each banded field for a threshold that you missed, as it found 66 here.
That isn't a fault, but the field is then checked as a plain range. `report.banded` has each field's
trial values or missed threshold as data.

## When a wrong answer can pass, or a right one fail
- **A finding only speaks of the values that you allowed.** If you list incomes of 20 and 40, advice
  to earn at least 30 is only tried at 40, and advice to earn exactly 30 is impossible.
- **A cited field that your validity rule implies is called irrelevant,** even if your function
  tests it. If two years of work imply being employed, an approval that cites both fails on
  "employed". Likewise, a field that's never read can pass as a reason if your rule ties it to one
  that is.
- **Advice leaves the other fields alone, even if that makes it impossible.** For someone with no
  job under that rule, `years >= 2` is impossible, while `years >= 2 and employed = true` works.
- **With banded fields, "proven" and "works" say nothing of the numbers between the trial values.**
  If the space has more cases than the option `max_threshold_cases`, which is 10,000 by default, the
  search for a missed threshold is only a sample. It can then overlook a narrow window, such as
  incomes from 70000 to 70010. A rule on a ratio, such as debt to income, has no fixed thresholds,
  so bands don't suit it.
- **A valid number is only looked for within `max_threshold_cases` numbers of an invalid trial
  value.** If valid ones are further apart, you can be misled even if your thresholds are right.
- **Banded fields that can only change together may get few valid trials,** as a total and its parts
  do. An explanation may then be proven over very few variations, a real reason be called
  irrelevant, or advice be called impossible. Look at the count of valid variations.

A counterexample also needn't be the nearest one, if the decision changes back and forth or your
rule forbids the next value. Bringing it near can be very slow if two numbers have to keep to a
narrow curve in a huge range, as when one is about the square of another.

## What's proved
These hold for any space, budget and decision function, whenever the call returns. A question *fits*
if it has at most `max_variations` variations, counting the invalid ones. **With banded fields,
"right", "every valid case" and "the whole space" go by the trial values alone,** except in a field
where a threshold was missed.

- **A wrong answer never passes, and a right one never fails.** An answer is right if its cited
  fields are sufficient, each is part of some minimal explanation, and all its advice works.
- **A question that fits is never left unconfirmed.** If the whole space fits, every answer passes
  or fails.
- **A verdict is the worst of the findings,** by the table above. An audit fails exactly when one of
  its reports does, and passes exactly when it has reports and they all pass.
- **An explanation is called insufficient only with a valid case that keeps all cited fields and
  changes the decision.** It's called proven only if it's sufficient. The omitted fields are those
  that the counterexamples change, and each is part of some minimal explanation if the question
  fits.
- **A smaller or repaired explanation is sufficient,** and has only cited and omitted fields. If the
  whole space fits, either you're offered a minimal one, or yours is already minimal.
- **Each cited name gets one true role.** It's called redundant, irrelevant or droppable only if the
  other reasons and the omitted fields are sufficient without it, and needed only with a valid case
  that keeps those and changes both it and the decision. A redundant one is part of some minimal
  explanation, an irrelevant one is part of none, and an unknown one is no field.
- **Advice works only if there's a valid way to follow it, and every valid way gets the promised
  decision.** It's broken only with a valid way that gets another, and impossible only if there's no
  valid way. A field that's named as the obstacle is really at fault.
- **No number of a counterexample could move to its next value toward your case's own,** and leave
  it a counterexample to the same thing. Numbers never move past your own, and no other finding
  changes.
- **A report gives the right trial values, or a real missed threshold.** That has two valid cases
  that differ in that field alone, within one band, and get different decisions. They differ from
  your case in no other field that could go back alone, and no valid case lies between them unless
  more than `max_threshold_cases` invalid ones do. If your space has at most that many cases, one is
  found in every field that has one.
- **A missed threshold hides no counterexample that the trial values show,** if the question fits on
  them. That such a counterexample is one in the plain range too is checked on every call.
- **In an audit, a field has a missed threshold for all the cases of one space or for none.** A case
  keeps any that it finds by itself, and all that's proved of a report holds in an audit too.
- **Fields, spaces and cases hold just what you gave,** and are only refused for a mistake in the
  setup, such as a repeated name or a value that isn't allowed.
- **Your decision function is never given an invalid variation.** That the case you pass in is valid
  is checked on every call.

The claims are on `check` and `check_all` in reasons.stet, on `report_from_survey` and
`report_on_plain_case` in checking.stet, on `near_findings`, `near_advice`, `verdict`, the
constructors and `Case.get`, and in proved.stet. They're checked with Ints as decisions, and those
of `check` with the demo's variant too. A case on which your own code would panic doesn't count when
they speak of a minimal explanation, a missed threshold or a valid number to add.

## What's only tested
- A check ends, doesn't panic, and asks your validity rule whether a case is valid.
- With banded fields, a report is made on the trial values and then copied into your own space. The
  copy is proved to have the same verdict and true counterexamples, and to be right about
  sufficiency and about following advice. It's only tested that the copy keeps what's said above of
  minimal explanations, omitted fields, unknown names, obstacles, nearness and questions that fit.
- A sample finds what it should, keeps to its budget, and is the same for the same seed.
- A better explanation differs from yours, and is offered where it can be confirmed though the whole
  space doesn't fit.
- Over the budget, a counterexample loses the changes that it can do without. The ways to follow
  advice count as evidence, and so do a missed threshold's two cases and two numbers.
- In an audit, a case takes the first missed threshold that was found. Equal spaces that were made
  separately share theirs, and other spaces aren't affected.
- Counterexamples are brought near quickly, and the nearer ones are never used to make a finding.
- The counts of variations are right, as are the order of reasons and changed fields, the choice
  among minimal explanations, and the error for each mistake in the setup.
- A printed report or audit says what its data does. The proofs are about the data.

Reports and audits are also compared with a plain model, on thousands of small made-up programs.
NOTES.md has the finer rules, and AGENTS.md says where things are in the code.
