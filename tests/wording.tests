import reasons { Advice, Answer, Change, Options, Target, check, check_all }
import ./lender { Decision, applicant, citing }

fn to_approve(field: Str, to: Target) -> Advice<Decision> {
  Advice { changes: [Change { field, to }], promise: :approve }
}

test "a report names each fault" {
  advice: List<Advice<Decision>> = [
    to_approve("income", :at_least(40)),
    to_approve("region", :exactly(:text("west"))),
    to_approve("debt", :at_most(-1)),
    to_approve("debt", :at_least(50)),
    to_approve("salary", :at_least(40)),
    Advice { changes: [], promise: :approve },
  ]

  report = check(applicant(20, 10), case => Answer { ..citing(case, ["region", "salary"]), advice })
  expect "{report}" == """
    FAILED: income = 20, debt = 10, region = "south"
      decision: reject, citing region, salary
      insufficient: income = 40 gives approve
      reason region: irrelevant
      reason salary: there's no such field
      repaired explanation: income
      advice to get approve by income >= 40: works
      advice to get approve by region = "west": broken, since region = "west" gives reject
      advice to get approve by debt <= -1: impossible, since no allowed value of debt meets it
      advice to get approve by debt >= 50: impossible, since no valid case follows it
      advice to get approve by salary >= 40: impossible, since there's no field called salary
      advice to get approve by no change: broken, since no change gives reject
    """
}

test "a report says which questions the budget left open" {
  report = check(applicant(20, 10), case => citing(case, ["income", "region"]), Options {
    max_variations: 47,
  })

  expect "{report}" == """
    UNCONFIRMED: income = 20, debt = 10, region = "south"
      decision: reject, citing income, region
      sufficient: proven over 3 valid variations
      reason income: needed, since income = 40 gives approve
      reason region: can be dropped, and may be irrelevant (over max_variations)
      smaller explanation: income
    """
}

test "an audit shows the cases that didn't pass, and counts them all" {
  audit = check_all([applicant(20, 10), applicant(60, 10)], case => citing(case, ["income"]))
  expect "{audit}" == "{audit.reports[1]}\n\n2 cases: 1 passed, 0 unconfirmed, 1 failed"
}
