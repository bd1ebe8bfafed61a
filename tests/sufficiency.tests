import reasons { Options, check }
import ./helpers/lenders { citing }
import ./helpers/spaces { applicant }

test "the real cause is proven sufficient, over the valid variations alone" {
  expect check(applicant(20, 10), case => citing(case, ["income"])).explanation.sufficiency
    is :proven(9)
}

test "a wrong reason is refuted by a case that keeps it" {
  report = check(applicant(20, 10), case => citing(case, ["debt", "region"]))
  :insufficient(found) = report.explanation.sufficiency else panic("no counterexample")
  expect "{found.case}" == `income = 40, debt = 10, region = "south"`
  expect found.decision == :approve and found.changed == ["income"]
}

test "citing nothing isn't enough for a decision that varies" {
  expect check(applicant(20, 10), case => citing(case, [])).explanation.sufficiency
    is :insufficient(_)
}

test "nothing is proven unless every variation fits in the budget" {
  case = applicant(20, 10)
  enough = check(case, c => citing(c, ["income"]), Options { max_variations: 12 })
  too_few = check(case, c => citing(c, ["income"]), Options { max_variations: 11 })
  expect enough.explanation.sufficiency is :proven(9)
    and too_few.explanation.sufficiency is :unconfirmed(_)
}
