// Banded fields whose thresholds are right.
import reasons { Answer, Case, Field, Options, Report, Space, check, check_all }
import ./helpers/lenders { Decision, approving, income_lender, mortgage_lender }
import ./helpers/spaces { banded_income, earning, mortgage_applicant }

fn honest_lender(case: Case) -> Answer<Decision> {
  income_lender(case, ["income"], [:at_least(40_000)])
}

fn stale_lender(case: Case) -> Answer<Decision> {
  income_lender(case, ["income", "region"], [:at_least(30_000)])
}

fn trial_values(report: Report<Decision>) -> List<Int> {
  :tried_at(numbers) = report.banded[0].coverage else panic("a threshold was called missed")
  numbers
}

test "an honest rejection is proven over the trial values" {
  expect "{check(earning(25_317), honest_lender)}" == """
    PASSED: income = 25317, region = "north"
      decision: reject, citing income
      income tried at: 0, 25317, 39999, 40000, 200000
      sufficient: proven over 2 valid variations
      reason income: needed, since income = 40000 gives approve
      advice to get approve by income >= 40000: works
    """
}

test "an irrelevant region and stale advice both fail" {
  expect "{check(earning(25_317), stale_lender)}" == """
    FAILED: income = 25317, region = "north"
      decision: reject, citing income, region
      income tried at: 0, 25317, 30000, 39999, 40000, 200000
      sufficient: proven over 1 valid variation
      reason income: needed, since income = 40000 gives approve
      reason region: irrelevant
      smaller explanation: income
      advice to get approve by income >= 30000: broken, since income = 30000 gives reject
    """
}

test "the budget goes by the trial values" {
  enough = check(earning(25_317), stale_lender, Options { max_variations: 12 })
  too_few = check(earning(25_317), stale_lender, Options { max_variations: 11 })
  expect enough.explanation.reasons[1].role is :irrelevant
  expect too_few.explanation.reasons[1].role is :droppable
}

test "a number that advice names is tried if it's in the range" {
  report = check(
    earning(25_317),
    case => income_lender(case, ["income"], [:exactly(:number(45_000)), :at_least(250_000)]),
  )

  expect trial_values(report) == [0, 25_317, 39_999, 40_000, 45_000, 200_000]
  expect report.advice[0].result == :works(earning(45_000))
  expect report.advice[1].result == :impossible(:no_allowed_value("income"))
}

test "a band may have just one number" {
  report = check(earning(25_317, banded_income([200_000, 40_000, 40_000])), honest_lender)
  expect trial_values(report) == [0, 25_317, 39_999, 40_000, 199_999, 200_000]
}

test "a banded field may have just one number" {
  case = Space.new([Field.banded("income", 5, 5, [])]).case([("income", :number(5))])
  expect "{check(case, _ => approving(false))}" == """
    PASSED: income = 5
      decision: reject, citing nothing
      income tried at: 5
      sufficient: proven over 1 valid variation
    """
}

test "each case of an audit has its own trial values" {
  audit = check_all(
    [earning(100), earning(39_999)],
    case => income_lender(case, ["income"], [:at_most(case.number("income") + 5)]),
  )

  expect audit.reports.map(report => trial_values(report))
    == [[0, 100, 105, 39_999, 40_000, 200_000], [0, 39_999, 40_000, 40_004, 200_000]]
}

test "a report's cases are of the tester's space, and can be checked in their turn" {
  report = check(earning(25_317), case => income_lender(case, ["region"], [:at_least(30_000)]))
  :insufficient(found) = report.explanation.sufficiency else panic("no counterexample")
  :broken(way) = report.advice[0].result else panic("the advice isn't broken")
  expect report.case == earning(25_317) and way.case == earning(30_000)
  expect found.case == earning(40_000) and report.explanation.counterexamples == [found]
  expect trial_values(check(found.case, honest_lender)) == [0, 39_999, 40_000, 200_000]

  :needed(proof_of_need) = check(earning(25_317), honest_lender).explanation.reasons[0].role
    else panic("income isn't needed")
  expect proof_of_need.case == earning(40_000)
}

test "the decision function is given cases of the tester's space" {
  favorite = earning(0, banded_income([1]), "south")
  report = check(earning(0, banded_income([1])), case => Answer {
    decision: case == favorite,
    cited: ["income"],
  })

  expect report.explanation.omitted == ["region"]
}

test "five banded fields are checked in full" {
  honest = check(mortgage_applicant(), case => mortgage_lender(case, ["score"]))
  expect "{honest}" == """
    PASSED: income = 52340, debt = 8100, score = 601, age = 34, years = 10, region = "region 3"
      decision: reject, citing score
      income tried at: 0, 39999, 40000, 52340, 300000
      debt tried at: 0, 8100, 20000, 20001, 100000
      score tried at: 300, 601, 619, 620, 850
      age tried at: 18, 20, 21, 26, 34, 90
      years tried at: 0, 10, 18, 40
      sufficient: proven over 2,400 valid variations
      reason score: needed, since score = 620 gives approve
    """

  padded = check(mortgage_applicant(), case => mortgage_lender(case, ["score", "region"]))
  expect padded.verdict() == :failed and padded.explanation.reasons[1].role is :irrelevant
  expect padded.banded == honest.banded
}

fn is_in_hundreds(case: Case) -> Bool { case.number("income") % 100 == 0 }

// An applicant who earns 25300, where incomes have to be whole hundreds.
fn paid_in_hundreds(thresholds: List<Int> = [40_000]) -> Case {
  earning(25_300, banded_income(thresholds), is_valid: is_in_hundreds)
}

fn advising(case: Case, bound: Int) -> Answer<Decision> {
  income_lender(case, ["income"], [:at_least(bound)])
}

test "the valid numbers next to an invalid trial value are tried too" {
  expect "{check(paid_in_hundreds(), case => advising(case, 30_001))}" == """
    FAILED: income = 25300, region = "north"
      decision: reject, citing income
      income tried at: 0, 25300, 30000, 30001, 30100, 39900, 39999, 40000, 200000
      sufficient: proven over 2 valid variations
      reason income: needed, since income = 40000 gives approve
      advice to get approve by income >= 30001: broken, since income = 30100 gives reject
    """

  honest = check(paid_in_hundreds(), case => advising(case, 40_000))
  expect trial_values(honest) == [0, 25_300, 39_900, 39_999, 40_000, 200_000]
  expect honest.verdict() == :passed
}

test "a valid number is only looked for as far as the threshold search's budget" {
  far_enough =
    check(paid_in_hundreds(), case => advising(case, 30_001), Options { max_threshold_cases: 99 })
  too_short =
    check(paid_in_hundreds(), case => advising(case, 30_001), Options { max_threshold_cases: 98 })
  expect trial_values(far_enough)
    == [0, 25_300, 30_000, 30_001, 30_100, 39_900, 39_999, 40_000, 200_000]
  expect trial_values(too_short) == [0, 25_300, 30_000, 30_001, 39_999, 40_000, 200_000]
}

fn middle_lender(case: Case, cited: [Text]) -> Answer<Decision> {
  approving(40_000 < case.number("income") < 50_000, cited)
}

test "a band whose ends are both invalid is still tried" {
  applicant = paid_in_hundreds([40_001, 50_000])
  expect "{check(applicant, case => middle_lender(case, []))}" == """
    FAILED: income = 25300, region = "north"
      decision: reject, citing nothing
      income tried at: 0, 25300, 40000, 40001, 40100, 49900, 49999, 50000, 200000
      insufficient: income = 40100 gives approve
      repaired explanation: income
    """

  honest = check(applicant, case => middle_lender(case, ["income"]))
  expect honest.verdict() == :passed and honest.explanation.reasons[0].role is :needed(_)
}
