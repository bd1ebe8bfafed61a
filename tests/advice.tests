import random
import reasons {
  Advice, AdviceResult, Answer, Case, Change, Field, Options, Space, Target, Value, check,
}
import ./helpers/lenders { Decision, citing }
import ./helpers/spaces { applicant }

// Promises approval to an applicant who makes these changes.
fn advise(case: Case, changes: [(Text, Target)]) -> AdviceResult<Decision> {
  advice = Advice {
    changes: changes.map(((field, to)) => Change { field, to }),
    promise: Decision.approve,
  }

  check(case, other => Answer { ..citing(other, []), advice: [advice] }).advice[0].result
}

test "advice that gets what it promised works" {
  target = each(Target.exactly(:number(40)), Target.at_least(40), Target.at_least(21))
  expect advise(applicant(20, 10), [("income", target)]) is :works(case)
    and case == applicant(40, 10)
}

test "advice that stops short is broken" {
  expect advise(applicant(10, 10), [("income", :exactly(:number(20)))]) is :broken(found)
    and found.case == applicant(20, 10)
    and found.decision == :reject
    and found.changed == ["income"]
}

test "open-ended advice is broken if any way to follow it fails" {
  expect advise(applicant(10, 10), [("income", :at_least(20))]) is :broken(_)
  expect advise(applicant(60, 50), [("debt", :at_most(50))]) is :broken(_)
  expect advise(applicant(60, 50), [("debt", :at_most(49))]) is :works(_)
}

test "changes are made together" {
  case = applicant(20, 10)
  expect advise(case, [("income", :at_least(40)), ("debt", :at_least(10))]) is :broken(_)
  expect advise(case, [("income", :at_least(40)), ("debt", :at_least(10)), ("debt", :at_most(20))])
    is :works(_)
}

test "advice to change nothing is judged like any other" {
  expect advise(applicant(20, 10), []) is :broken(_) and advise(applicant(60, 10), []) is :works(_)
}

test "advice that nobody can follow doesn't pass" {
  case = applicant(20, 10)
  expect advise(case, [("salary", :at_least(40))]) == :impossible(:unknown_field("salary"))
  expect advise(case, [("region", :at_least(0))]) == :impossible(:no_allowed_value("region"))
  expect advise(case, [("debt", :exactly(:number(50)))]) == :impossible(:no_valid_case)

  no_income = AdviceResult<Decision>.impossible(:no_allowed_value("income"))
  expect advise(case, [("income", :at_least(61))]) == no_income
  expect advise(case, [("income", :exactly(:number(45)))]) == no_income
  expect advise(case, [("income", :at_least(40)), ("income", :at_most(20))]) == no_income
}

fn any_code() -> Case {
  Space.new([Field.range("code", 0, Int.max_value())]).case([("code", Value.number(0))])
}

test "advice doesn't pass on the strength of a sample" {
  advice = Advice { changes: [Change { field: "code", to: :at_least(5) }], promise: true }
  report = check(any_code(), case => Answer {
    decision: case.number("code") >= 5,
    cited: ["code"],
    advice: [advice],
  })

  expect report.advice[0].result is :unconfirmed
}

test "advice that works on an uncited field refutes the explanation, however large the space" {
  advice = Advice {
    changes: [Change { field: "code", to: :exactly(:number(8_675_309)) }],
    promise: true,
  }

  report = check(any_code(), case => Answer {
    decision: case.number("code") == 8_675_309,
    advice: [advice],
  })

  expect report.advice[0].result is :works(_)
  expect report.explanation.omitted == ["code"] and report.explanation.improved == ["code"]
}

test "advice with too many ways to confirm still refutes the explanation" {
  advice = Advice {
    changes: [
      Change { field: "code", to: :at_least(1000) },
      Change { field: "code", to: :at_most(500_000) },
    ],
    promise: true,
  }

  report = check(
    any_code(),
    case => Answer { decision: 1000 <= case.number("code") <= 500_000, advice: [advice] },
    Options { max_variations: 2000 },
  )

  expect report.advice[0].result is :unconfirmed
  expect report.explanation.omitted == ["code"] and report.verdict() == :failed
}

test "a way to follow advice refutes the explanation, however the advice fares" (seed: Int) {
  var rng = random.new(seed)
  fields = [Field.range("code", 0, Int.max_value()), Field.range("tier", 0, 3)]
  case = Space.new(fields).case([("code", :number(0)), ("tier", :number(rng.below(4)))])

  // The decision only changes in a window of codes, which a sample of all codes would miss.
  low = rng.between(1000, 9000)
  high = low + [0, 9, 100_000][rng.below(3)]
  var changes: List<Change> = [
    Change { field: "code", to: :at_least(low - rng.below(2)) },
    Change { field: "code", to: :at_most(high + rng.below(2)) },
  ]

  if rng.chance(0.5) { changes.push(Change { field: "tier", to: :at_least(0) }) }
  advice = Advice { changes, promise: rng.chance(0.8) }
  report = check(
    case,
    other => Answer {
      decision: low <= other.number("code") <= high,
      cited: ["tier"],
      advice: [advice],
    },
    Options { max_variations: 200, seed },
  )

  expect report.explanation.omitted == ["code"]
}
