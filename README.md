# reasons
Tests whether the reasons that a decision function gives really account for its decisions. It holds
the cited fields fixed while varying the others, tries dropping each reason, and follows the advice.
You get counterexamples, and a smaller or repaired explanation where one can be confirmed.

Add it to a program with `stet add PATH_TO_THIS_FOLDER local/reasons`.

```stet
import local/reasons { Advice, Answer, Case, Change, Field, Space, check }

type Decision = approve | reject

fn lender(case: Case) -> Answer<Decision> {
  if case.number("income") >= 40 { return Answer { decision: :approve, cited: ["income"] } }
  raise = Advice<Decision> {
    changes: [Change { field: "income", to: :at_least(30) }],
    promise: :approve,
  }

  Answer { decision: :reject, cited: ["region"], advice: [raise] }
}

fn main() {
  space = Space.new([Field.range("income", 0, 100), Field.texts("region", ["north", "south"])])
  case = space.case([("income", :number(25)), ("region", :text("north"))])
  Console.print("{check(case, lender)}")
}
```
```text
FAILED: income = 25, region = "north"
  decision: reject, citing region
  insufficient: income = 40 gives approve
  reason region: irrelevant
  repaired explanation: income
  advice to get approve by income >= 30: broken, since income = 30 gives reject
```
In a test, write `expect check_all(cases, lender).verdict() == :passed`. demo/main.stet checks a
program that has a record type of its own, and a rule about which cases are valid.

## What you supply
| | |
|-|-|
| Fields | `Field.range(name, low, high)`, `Field.banded(name, low, high, thresholds)`, `Field.numbers(name, list)`, `Field.texts(name, list)` and `Field.flag(name)`. Numbers are Ints, so count money in cents. |
| A space | `Space.new(fields)`, or `Space.new(fields, is_valid)` to rule out some combinations. |
| Cases | `space.case(values)`, which fails unless each field has an allowed value and the case is valid. |
| A decision function | It reads a case by `number`, `text` and `flag`, which panic on a wrong name, or by `get`. It returns a decision of your own type, the cited fields and any advice. |
| Advice | Changes to make together, each `:exactly(value)`, `:at_least(n)` or `:at_most(n)`, and the decision that they promise. |

The decision function has to give the same answer each time, so it can't fail or reach the outside
world. Give it fixed providers for your own ports with `with`, and turn a failure into a decision.

## What you get
`check` returns a Report, and `check_all` an Audit that has one for each case. Both print, and both
have a `verdict()`, which is the worst of these findings.

| Part of a report | `:passed` | `:unconfirmed` | `:failed` |
|-|-|-|-|
| `explanation.sufficiency` | `:proven` | `:unconfirmed` | `:insufficient` |
| The `role` of each of `explanation.reasons` | `:needed`, `:redundant` | `:droppable`, `:unconfirmed` | `:irrelevant`, `:unknown_field` |
| The `result` of each of `advice` | `:works` | `:unconfirmed` | `:broken`, `:impossible` |

- `explanation.counterexamples` keep the cited fields and change the decision. `explanation.omitted`
  names the fields that they change, and `explanation.improved` is the better explanation, if any.
- Each reason is dropped in turn, with the other reasons and the omitted causes held. One that the
  decision stands without is *redundant* if it's part of some minimal explanation, as when two rules
  each reject a request, and *irrelevant* if it's part of none. Telling those apart takes a check of
  the whole space, and if that's over the budget, the reason is just *droppable*.
- **A cited field that your validity rule implies is called irrelevant,** even if your function
  tests it. If two years of work imply being employed, an approval that cites both fails on
  "employed".

## Near counterexamples
The numbers of every counterexample are brought near the case being checked, in the data and in
print. So for an income of 25317 and a limit of 40000, you read "income = 40000 gives approve".

- A *step* moves one changed number to its field's next value toward the case's own. That's the next
  whole number in a range, and the next by size in a list. In a banded field it's the next trial
  value, or the next whole number if a threshold was missed.
- A counterexample is near enough when no single step would leave it a counterexample to the same
  thing. Its decision may change on the way, and you get the one that it ends with.
- A number stops short of the case's own value. Only for broken advice may it reach that value, and
  then the field is no longer listed as changed.
- Texts, flags, the example of advice that works and a missed threshold's two cases take no steps.

**Another counterexample may be nearer still, if the decision changes back and forth.** The same
goes if your validity rule forbids the next step, as when incomes have to be whole hundreds, or two
fields have to be equal.

The cases that this tries count toward no budget and no count of variations. With a simple limit,
it takes at most about 65 for a number, however wide its range. It's also quick if numbers have to
stay close to each other, or to a fixed ratio. It can be very slow if they have to keep to a narrow
curve in a huge range, as when one is about the square of another.

## Banded fields
A realistic range of income is too wide to check in full. Make it a *banded field*, and give its
thresholds. A threshold of 40000 says that the decision may change between 39999 and 40000, so the
thresholds cut the range into bands. Each has to be above the lowest number and at most the highest.
A case may have any number in the range.

```stet
import local/reasons { Answer, Case, Field, Space, check }

type Decision = approve | reject

fn lender(case: Case) -> Answer<Decision> {
  if case.number("income") < 40_000 { return Answer { decision: :reject, cited: ["income"] } }
  if not (21 <= case.number("age") <= 65) { return Answer { decision: :reject, cited: ["age"] } }
  Answer { decision: :approve, cited: ["income", "age"] }
}

fn main() {
  fields = [Field.banded("income", 0, 200_000, [40_000]), Field.banded("age", 18, 90, [21])]
  case = Space.new(fields).case([("income", :number(25_317)), ("age", :number(34))])
  Console.print("{check(case, lender)}")
}
```
```text
PASSED: income = 25317, age = 34
  decision: reject, citing income
  income tried at: 0, 25317, 39999, 40000, 200000
  missed threshold: age = 65 gives approve, and 66 gives reject, with income = 40000
  sufficient: proven over 73 valid variations
  reason income: needed, since income = 40000 gives approve
```
- **Trial values.** A banded field is tried at both ends of every band, at the case's own value, and
  at each number in the range that this case's advice names for it. Where one of those would make
  the case invalid, with its other fields kept, the nearest number below it and the nearest above it
  that wouldn't are added, within its band. The budget, the counts and every finding go by all of
  these, as if you had listed them.
- **Missed thresholds.** First its full range is searched for two valid cases that differ in that
  field alone, within one band, and get different decisions. If some are found, the field is checked
  as a plain range. That isn't a fault, but an audit prints it even if every case passed. No valid
  case lies between the two, unless the invalid ones between them outnumber the search's budget.
- **If the two differ from your case in other fields,** the line ends by naming them, as in
  `, with region = "south" and owner = true`. None of those could go back alone to your case's
  value, and leave both cases valid with different decisions.
- **Over the budget.** A plain range can put sufficiency, a reason or a piece of advice over
  `max_variations`. That question is then also searched on the trial values of all the banded
  fields and each missed threshold's two numbers, with a budget of the same size. If it fits on the
  trial values alone, they're all tried. A missed threshold's two cases count as evidence too, if
  all their values are among those that are checked. This can find a counterexample, but it never
  proves anything, or makes a reason irrelevant or advice impossible.
- **In an audit,** a threshold that's missed for one case counts for all the cases of that space,
  earlier or later. One whose own search finds none in that field takes the first that the audit
  found there. Spaces that you made separately are the same if their fields and rules are equal.
- **The threshold search's budget** is `Options { max_threshold_cases }`, which is 10,000 for each
  banded field by default, besides the cases that bring the two numbers together and put other
  fields back. If the whole space, with its full ranges, has no more cases than that, it's searched
  in full. Otherwise it's sampled, by `seed`.
- **As data,** `report.banded` has each such `field` and its `coverage`, which is
  `:tried_at(numbers)` or `:missed(found)`. `found.lower` and `found.higher` each have a `case` and
  its `decision`.

**With banded fields, the proofs cover only the trial values.** "Proven" and "works" say nothing of
the numbers between them, so a wrong answer can pass, and a right one can fail.
- A sample can overlook a narrow window, such as a rule for incomes from 70000 to 70010.
- A rule on a ratio, such as debt to income, has no fixed thresholds, so bands don't suit it.
- A valid number is only looked for within `max_threshold_cases` numbers of an invalid trial value.
  If valid ones are further apart than that, you can be misled even if your thresholds are right.
- **The added numbers don't help fields that can only change together,** such as a total and its
  parts, and such a rule can forbid most trials. An explanation may then be proven over very few
  variations, a real reason be called irrelevant, or advice impossible. Look at the count of valid
  variations.

## The budget
Each search tries at most `max_variations` cases, 100,000 by default. Pass
`Options { max_variations, seed }` to change that. A larger question is sampled, which can find a
counterexample but never proves anything. So use a banded field in place of a wide range.

Every finding only speaks of valid cases with the values that you allowed. If you list incomes of 20
and 40, advice to earn at least 30 is only tried at 40, and advice to earn exactly 30 is impossible.

A check makes a few searches for each field and each piece of advice, and one more for each field
that a counterexample changes. After a missed threshold, one that gives up is followed by up to two
more. With a simple decision function, an optimized build tries several million cases a second. Keep
the budget to what you'd wait for: checking a whole space can also take a byte of memory for each of
its cases.

## What's proved
These hold for any space, budget and decision function, whenever the call returns. A question *fits*
if it has at most `max_variations` variations, counting the invalid ones. An explanation is
*minimal* if it's sufficient, and wouldn't be without any one of its fields.

**With banded fields, "right", "every valid case" and "the whole space" go by the trial values
alone,** except in a field where a threshold was missed. An answer that's only wrong between trial
values can still pass. "Banded fields", above, says how that happens.

**Verdicts**
- An answer is right if its cited fields are sufficient, each is part of some minimal explanation,
  and all its advice works. A wrong answer never passes, and a right one never fails. If the whole
  space fits, the verdict is never unconfirmed.
- A report's verdict is the worst of its findings, by the table above. An audit fails exactly when
  one of its reports does, and passes exactly when it has reports and they all pass.
- Sufficiency, a reason or a piece of advice is only unconfirmed if its own question doesn't fit. A
  reason is only left as droppable if the whole space doesn't.

**Explanations**
- An explanation is called insufficient only with a valid case that keeps all cited fields and
  changes the decision. A counterexample's `changed` names just the fields that it changes.
- An explanation is called proven only if every valid case that keeps the cited fields gets the same
  decision.
- A smaller or repaired explanation is sufficient in the same way, and has only cited and omitted
  fields. If the whole space fits, either you're offered a minimal one, or yours is already minimal.
- The omitted fields are those that the counterexamples change, once each, and none was cited. If
  the question of sufficiency fits, each is part of some minimal explanation.
- Each cited name gets one role, which is `:unknown_field` exactly when there's no such field.
- A reason is called redundant, irrelevant or droppable only if the other reasons and the omitted
  causes are sufficient without it. A redundant one is part of some minimal explanation, and an
  irrelevant one of none.
- A reason is called needed only with a valid case that changes it and the decision, while keeping
  the other reasons and the omitted causes.

**Advice**
- Every piece of advice is followed. It works only if there's a valid way to follow it, and every
  valid way gets the promised decision. It's broken only with a valid case that follows it and gets
  another, and impossible only if no valid case follows it. A field that's named as the obstacle is
  really unknown, or has no allowed value that would do.

**Near counterexamples**
- Each counterexample for an insufficient explanation, a needed reason or broken advice is near
  enough: after one more step, it would no longer be a counterexample to the same thing. That
  doesn't make it the nearest one.
- Bringing one near only moves numbers toward the case's own, and never past them. Its decision may
  change, and one for broken advice may end with fewer changed fields. The other findings, and
  the results of advice, stay as they were.

**Banded fields**
- A report has an entry for each, in the space's order. Its trial values are just those described
  above, the added numbers too, rising, and the space that's checked has just those values.
- A threshold is called missed only with two valid cases that differ in that field alone, within one
  band, and get the different decisions that are reported. No valid case lies between them, unless
  more than `max_threshold_cases` invalid ones do. No other field in which they differ from your
  case could go back alone, and leave both valid with different decisions.
- If your space has at most `max_threshold_cases` cases, counting its full ranges, a missed
  threshold is found in every field that has one. A larger space is only sampled.
- In an audit, a field has a missed threshold for all the cases of one space or for none, and a case
  keeps any that its own search finds. All that's proved of a report holds for those of an audit.
- An explanation is proven, and advice works, only if that holds for every valid case of your own
  space whose banded fields have trial values, or any value where a threshold was missed.
- After a missed threshold, sufficiency, a reason or a piece of advice is only unconfirmed if the
  trial values have no counterexample to it, or the question doesn't fit on them either. That a
  counterexample found there is one in the plain range too is checked on every call.

**What you supply**
- A field allows just the values that you gave, and is only refused if there are none, or a
  threshold is out of range. A banded field has just the thresholds that you gave. A space has your
  fields and your rule, and is only refused if two fields share a name.
- A case reads back the values that you gave. It's only refused if they don't give each field one
  allowed value and name nothing else, or if your rule refuses them. To keep a field, change it or
  follow advice means what `Case.get` shows.
- The decision function is never given an invalid variation. That the case you pass in is valid is
  checked on every call, and `Space.case` makes no other kind.

**Where the proofs stop**
- They're checked with Ints as decisions, and the claims of `check` with the demo's variant too.
- In "minimal explanation", a case on which your own code would panic doesn't count as changing the
  decision. Nor does it count in the search for a missed threshold, or as a valid number to add.
- The claims are on `check`, `check_all`, `check_surveyed`, `check_variations`, `near_findings`,
  `near_advice`, `verdict`, the constructors and `Case.get`, and in proved.stet. They share
  `Case.is_valid` with the code. That it asks your rule is only tested.
- With banded fields, a report is made on the trial values, and then copied into your own space. The
  copy is proved to have the same verdict and true counterexamples, and to be right about
  sufficiency and about following advice. That it keeps what's said of minimal explanations, omitted
  fields, unknown names, obstacles and nearness, and that a question that fits isn't left open, is
  only tested.

## What's only tested
- That a check ends, and doesn't panic.
- What sampling finds, that a search keeps to its budget, and that a seed repeats its report.
- That a better explanation differs from yours, and that one is offered where it can be confirmed
  though the whole space doesn't fit.
- Over the budget, that a counterexample loses the changes that it can do without, and that one is
  found among the ways to follow advice.
- That a missed threshold's two cases and two numbers are used as evidence.
- In an audit, that the threshold a case takes is the first that was found, that equal spaces made
  separately share theirs, and that other spaces aren't affected.
- That counterexamples are brought near quickly, and that the nearer ones are never used to make a
  finding.
- The counts of variations, the order of reasons and changed fields, and which of several minimal
  explanations is offered.
- Which error a mistake in the setup gets.
- That a printed report or audit says what its data does. The proofs are about the data.

Reports are also compared with a plain model, on thousands of small made-up programs. Each has a
space of its own, with up to six fields of any kinds. One with banded fields also has to get the
same findings as it does with its trial values listed, unless a threshold was missed and a question
is over the budget. The model checks audits too.
