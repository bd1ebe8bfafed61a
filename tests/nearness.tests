// Counterexamples are shown near the applicant.
import random
import reasons {
  Advice, Answer, Case, Change, Counterexample, Field, Options, Report, Space, check,
}
import ./helpers/lenders { Decision, income_lender }
import ./helpers/printing { prints }
import ./helpers/spaces { earning, plain_income }

// The case that shows the first reason to be needed.
fn need<D: Copy + Owned>(report: Report<D>) -> Counterexample<D> {
  :needed(found) = report.explanation.reasons[0].role else panic("the reason isn't needed")
  found
}

test "a needed reason is shown at the lender's limit" {
  options = Options { seed: each(1..=5) }
  report = check(earning(25_317, plain_income()), case => income_lender(case, ["income"]), options)
  expect prints(report, "reason income: needed, since income = 40000 gives approve")
  expect need(report).case == earning(40_000, plain_income()) and report.verdict() == :passed
}

test "an insufficient explanation is shown at the lender's limit" {
  options = Options { seed: each(1..=5) }
  report = check(earning(25_317, plain_income()), case => income_lender(case, ["region"]), options)
  expect prints(report, "insufficient: income = 40000 gives approve")
  expect prints(report, "repaired explanation: income")
  expect report.explanation.sufficiency is :insufficient(found)
    and found.case == earning(40_000, plain_income())
}

test "a list steps by size, and a banded field by its trial values" {
  (field, nearest) = each(
    (Field.numbers("income", [50_000, 0, 90_000, 20_000, 10_000]), 20_000),
    (Field.banded("income", 0, 200_000, [40_000]), 39_999),
  )

  report = check(earning(90_000, field), case => income_lender(case, ["income"]))
  expect prints(report, "reason income: needed, since income = {nearest} gives reject")
  expect need(report).case == earning(nearest, field)
}

type Routing = approve | refer | reject

fn referring_lender(case: Case) -> Answer<Routing> {
  decision: Routing = match case.number("income") {
    0..=29_999 => :reject
    30_000..=39_999 => :refer
    else => :approve
  }

  Answer { decision, cited: ["income"] }
}

test "the decision is the one that a counterexample ends with" {
  report = check(earning(25_317, plain_income()), referring_lender)
  expect prints(report, "reason income: needed, since income = 30000 gives refer")
}

fn debtor(income: Int) -> Case {
  fields = [
    Field.range("income", 0, 200_000),
    Field.texts("region", ["north", "south"]),
    Field.range("debt", 0, 100_000),
  ]

  Space.new(fields)
    .case([("income", :number(income)), ("region", :text("north")), ("debt", :number(23_784))])
}

fn minding_debt(case: Case, answer: Answer<Decision>) -> Answer<Decision> {
  if case.number("debt") <= 20_000 { answer } else { Answer { ..answer, decision: :reject } }
}

test "each changed number is brought near" {
  report = check(debtor(25_317), case => minding_debt(case, income_lender(case, ["income"])))
  expect prints(
    report,
    "reason income: needed, since income = 40000 and debt = 20000 gives approve",
  )
  expect report.explanation.sufficiency is :unconfirmed(_)
}

fn any_income() -> Field { Field.range("income", Int.min_value(), Int.max_value()) }

test "the widest range is no obstacle" {
  report = check(earning(25_317, any_income()), case => income_lender(case, ["income"]))
  expect prints(report, "reason income: needed, since income = 40000 gives approve")
}

test "a limit is reached from either side, anywhere among the Ints" (
  own: Int,
  below: Int,
  seed: Int,
) {
  limit = if below == Int.max_value() { below } else { below + 1 }
  report = check(
    earning(own, any_income()),
    case => income_lender(case, ["income"], limit: limit),
    Options { max_variations: 1000, seed },
  )

  expect need(report).case.number("income") == if own < limit { limit } else { limit - 1 }
}

test "a text stays as it was found, and a number stops short of the case's own" {
  fields = [Field.texts("region", ["north", "west", "south"]), Field.range("floor", 0, 2)]
  case = Space.new(fields).case([("region", :text("south")), ("floor", :number(2))])
  report = check(case, other => Answer {
    decision: other.text("region") == "south" or other.number("floor") == 2,
  })

  expect prints(report, `insufficient: region = "north" and floor = 1 gives false`)
}

test "broken advice is shown at the lender's limit" {
  report = check(
    earning(90_000, plain_income()),
    case => income_lender(case, ["income"], [:at_least(30_000)]),
  )
  expect prints(report, "reason income: needed, since income = 39999 gives reject")
  expect prints(
    report,
    "advice to get approve by income >= 30000: broken, since income = 39999 gives reject",
  )
}

test "broken advice may come back to the case's own number" {
  report = check(
    debtor(52_000),
    case => minding_debt(case, income_lender(case, ["debt"], [:at_least(30_000)])),
  )
  expect prints(report, "reason debt: needed, since debt = 20000 gives approve")
  expect prints(
    report,
    "advice to get approve by income >= 30000: broken, since no change gives reject",
  )
  expect report.advice[0].result is :broken(found)
    and found.changed.is_empty()
    and found.case == debtor(52_000)
}

test "broken advice is still followed, and the example of advice that works isn't moved" {
  report = check(
    earning(90_000, plain_income()),
    case => income_lender(case, ["income"], [:at_most(20_000)]),
  )
  expect report.advice[0].result is :broken(found) and found.case == earning(20_000, plain_income())

  working = check(
    earning(90_000, plain_income(100_000)),
    case => income_lender(case, ["income"], [:at_least(50_000)]),
  )

  expect working.advice[0].result is :works(example) and example.number("income") == 50_000
}

test "the findings go by the way to break advice that was found, and not by the nearer one" {
  changes: List<Change> = [
    Change { field: "income", to: :at_least(1000) },
    Change { field: "income", to: :at_most(1010) },
  ]

  // A sample would miss the one income that's referred.
  report = check(earning(2000, any_income()), case => Answer {
    decision: if case.number("income") == 1000 { Routing.refer } else { Routing.reject },
    cited: ["income"],
    advice: [Advice { changes, promise: Routing.approve }],
  })

  expect need(report).case.number("income") == 1000
  expect report.advice[0].result is :broken(found)
    and found.case.number("income") == 1010
    and found.decision == :reject
}

// Whether the tax is within some slack of the income at a rate, which is in millionths.
fn is_taxed(case: Case, rate: Int, slack: Int) -> Bool {
  (case.number("tax") - tax_on(case.number("income"), rate)).abs() <= slack
}

fn tax_on(income: Int, rate: Int) -> Int { Int(i128(income) * rate / 1_000_000) }

test "numbers that can only inch along by turns cross the widest range" (seed: Int) {
  var rng = random.new(seed)
  rate = [1_000_000, 999_999, 500_000, rng.between(10_000, 1_000_000)][rng.below(4)]
  slack = [1, 2, 1000][rng.below(3)]
  fields = [
    Field.range("income", 0, Int.max_value()),
    Field.range("tax", 0, tax_on(Int.max_value(), rate)),
  ]

  case = Space.new(fields, is_taxed(_, rate, slack))
    .case([("income", :number(25_317)), ("tax", :number(tax_on(25_317, rate)))])
  report = check(
    case,
    other => {
      if not is_taxed(other, rate, slack) { panic("the lender got an invalid case") }
      income_lender(other, [], limit: 4_000_000)
    },
    Options { max_variations: 2000, seed },
  )

  found = report.explanation.counterexamples[0].case
  expect found.number("income") == 4_000_000
  expect found.number("tax") == tax_on(4_000_000, rate) - slack
}

test "numbers that the decision ties together cross it too" {
  names: List<Text> = ["stated", "verified", "declared"]
  case = Space.new(names.map(name => Field.range(name, 0, Int.max_value())))
    .case([("stated", :number(25_317)), ("verified", :number(900)), ("declared", :number(7))])
  report = check(case, other => {
    amounts = names.map(name => other.number(name)).sorted()
    Answer { decision: other.number("stated") >= 40_000 and amounts[2] - amounts[0] <= 5 }
  })

  expect prints(
    report,
    "insufficient: stated = 40000 and verified = 39995 and declared = 39995 gives true",
  )
}
