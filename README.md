# reasons
Tests whether the reasons that a decision function gives really account for its decisions. It holds
the cited fields fixed while varying the others, tries dropping each reason, and follows the advice.
You get counterexamples, and a smaller or repaired explanation where one can be confirmed.

Add it to a program with `stet add PATH_TO_THIS_FOLDER local/reasons`.

```stet
import local/reasons { Advice, Answer, Case, Change, Field, Space, check }

type Decision = approve | reject

fn lender(case: Case) -> Answer<Decision> {
  if case.number("income") >= 40 { return Answer { decision: :approve, cited: ["income"] } }
  raise = Advice<Decision> {
    changes: [Change { field: "income", to: :at_least(30) }],
    promise: :approve,
  }

  Answer { decision: :reject, cited: ["region"], advice: [raise] }
}

fn main() {
  space = Space.new([Field.range("income", 0, 100), Field.texts("region", ["north", "south"])])
  case = space.case([("income", :number(25)), ("region", :text("north"))])
  Console.print("{check(case, lender)}")
}
```
```text
FAILED: income = 25, region = "north"
  decision: reject, citing region
  insufficient: income = 40 gives approve
  reason region: irrelevant
  repaired explanation: income
  advice to get approve by income >= 30: broken, since income = 30 gives reject
```
In a test, write `expect check_all(cases, lender).verdict() == :passed`. demo/main.stet checks a
program that has a record type of its own, and a rule about which cases are valid.

## What you supply
| | |
|-|-|
| Fields | `Field.range(name, low, high)`, `Field.numbers(name, list)`, `Field.texts(name, list)` and `Field.flag(name)`. Numbers are Ints, so count money in cents. |
| A space | `Space.new(fields)`, or `Space.new(fields, is_valid)` to rule out some combinations. |
| Cases | `space.case(values)`, which fails unless each field has an allowed value and the case is valid. |
| A decision function | It reads a case by `number`, `text` and `flag`, which panic on a wrong name, or by `get`. It returns a decision of your own type, the cited fields and any advice. |
| Advice | Changes to make together, each `:exactly(value)`, `:at_least(n)` or `:at_most(n)`, and the decision that they promise. |

The decision function has to give the same answer each time, so it can't fail or reach the outside
world. Give it fixed providers for your own ports with `with`, and turn a failure into a decision.

## What you get
`check` returns a Report, and `check_all` an Audit that has one for each case. Both print, and both
have a `verdict()`, which is the worst of these findings.

| Part of a report | `:passed` | `:unconfirmed` | `:failed` |
|-|-|-|-|
| `explanation.sufficiency` | `:proven` | `:unconfirmed` | `:insufficient` |
| The `role` of each of `explanation.reasons` | `:needed`, `:redundant` | `:droppable`, `:unconfirmed` | `:irrelevant`, `:unknown_field` |
| The `result` of each of `advice` | `:works` | `:unconfirmed` | `:broken`, `:impossible` |

- `explanation.counterexamples` keep the cited fields and change the decision. `explanation.omitted`
  names the fields that they change, and `explanation.improved` is the better explanation, if any.
- Each reason is dropped in turn, with the other reasons and the omitted causes held. One that the
  decision stands without is *redundant* if it's part of some minimal explanation, as when two rules
  each reject a request, and *irrelevant* if it's part of none. Telling those apart takes a check of
  the whole space, and if that's over the budget, the reason is just *droppable*.

## The budget
Each search tries at most `max_variations` cases, 100,000 by default, and a check makes a few
searches for each field and each piece of advice. Pass `Options { max_variations, seed }` to change
that. A larger question is sampled, which can find a counterexample but never proves anything. So
list the values that matter, such as those on each side of a threshold, in place of a wide range.
"Proven" only speaks of the values that you allowed. With a simple decision function, an optimized
build tries several million cases a second.

## What's proved
These hold for any space, budget and decision function, whenever the check returns. The proofs are
checked with Ints and the demo's variant as decisions.
- An explanation is called insufficient only with a valid case that keeps all cited fields and
  changes the decision.
- An explanation is called proven only if every valid case that keeps the cited fields gets the same
  decision. The same goes for a smaller or repaired explanation.
- A reason is called redundant, irrelevant or droppable only if the other reasons and the omitted
  causes are sufficient without it, and needed only with a valid case that shows that they aren't.
- Every piece of advice is followed. It works only if there's a valid way to follow it, and every
  valid way gets the promised decision. It's broken only with a valid case that follows it and gets
  another, and impossible only if no valid case follows it.
- A report passes exactly when all its findings are in the `:passed` column, and an audit when it
  has reports and they all pass.

## What's only tested
Most of these are compared with a plain model, on thousands of small made-up programs.
- Fields and cases have the values that you gave, and reading one by name returns its value.
- Every question is settled if the whole space fits in the budget. The better explanation is then
  minimal, and the omitted fields are real causes.
- Each cited field gets a role, and redundant reasons are told from irrelevant ones.
- The decision function is never given an invalid case.
- That a check ends, what sampling finds, a counterexample's list of changed fields, the counts of
  variations, which verdict a report gets if it doesn't pass, and the wording.
