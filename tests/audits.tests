// A threshold that's missed for one case of an audit, and that another's own search may overlook.
import reasons { Answer, Case, Options, Space, check, check_all }
import ./helpers/lenders { Decision, approving, income_lender, is_in_window }
import ./helpers/printing { missed_line }
import ./helpers/spaces { banded_income, earning }

// Approves just 70000 to 70010, and gives no reason for a rejection.
fn window_lender(case: Case) -> Answer<Decision> {
  if is_in_window(case) { approving(true, ["income"]) } else { approving(false) }
}

// An applicant whose income has no thresholds.
fn in_one_band(income: Int, region: Str = "north") -> Case {
  earning(income, banded_income([]), region)
}

// A small budget keeps these quick. The search for a missed threshold has its usual one.
fn quick_options(seed: Int) -> Options { Options { max_variations: 100, seed } }

test "an audit fails if one of its cases refutes another, in either order" {
  (incomes, at) = each(([25_317, 70_005], 0), ([70_005, 25_317], 1))
  audit = check_all(
    incomes.map(income => in_one_band(income)),
    window_lender,
    quick_options(each(1..=100)),
  )
  expect audit.verdict() == :failed and audit.reports[at].banded[0].coverage is :missed(_)
  expect "{audit.reports[at]}".contains("insufficient: income = 70000 gives approve\n")
}

test "a case of another space isn't affected" {
  modest = earning(25_317, banded_income([], highest: 60_000))
  audit = check_all([in_one_band(25_317), in_one_band(70_005), modest], window_lender)
  expect "{audit}" == """
    FAILED: income = 25317, region = "north"
      decision: reject, citing nothing
      missed threshold: income = 69999 gives reject, and 70000 gives approve
      insufficient: income = 70000 gives approve
      repaired explanation: income

    missed threshold: income = 69999 gives reject, and 70000 gives approve

    3 cases: 2 passed, 0 unconfirmed, 1 failed
    """

  expect audit.reports[2].verdict() == :passed
  expect audit.reports[2].banded[0].coverage == :tried_at([0, 25_317, 60_000])
}

fn missed_at(limit: Int) -> Text {
  "missed threshold: income = {limit - 1} gives reject, and {limit} gives approve"
}

test "a case that takes another's missed threshold has it in its own region" {
  report = check_all([in_one_band(25_317, "south"), in_one_band(70_005)], window_lender).reports[0]
  expect missed_line(report) == missed_at(70_000)
  expect report.banded[0].coverage is :missed(missed)
    and missed.lower.case == in_one_band(69_999, "south")
    and missed.higher.case == in_one_band(70_000, "south")
}

fn two_window_lender(case: Case) -> Answer<Decision> {
  if 150_000 <= case.number("income") <= 150_010 { return approving(true, ["income"]) }
  window_lender(case)
}

test "a case keeps its own missed threshold, or else takes the audit's first" {
  (first, second) = each((70_000, 150_000), (150_000, 70_000))
  audit =
    check_all([25_317, first + 5, second + 5].map(income => in_one_band(income)), two_window_lender)
  expect audit.reports.map(report => missed_line(report))
    == [missed_at(first), missed_at(first), missed_at(second)]
  expect "{audit}".ends_with("\n\n{missed_at(first)}\n\n3 cases: 2 passed, 0 unconfirmed, 1 failed")
}

// Approves from 40000, apart from 70000 to 70010.
fn gap_lender(case: Case) -> Answer<Decision> {
  if case.number("income") < 40_000 { return income_lender(case, ["income"], [:at_least(40_000)]) }
  approving(not is_in_window(case), ["income"])
}

test "one case of an audit breaks the advice to another" {
  audit = check_all([earning(25_317), earning(70_005)], gap_lender, quick_options(each(1..=100)))
  expect "{audit.reports[0]}".ends_with("broken, since income = 70000 gives reject")
}

fn is_within_first_cap(case: Case, caps: Map<Text, Int>) -> Bool {
  case.number("income") <= caps.values()[0]
}

fn capped(income: Int, caps: [(Text, Int)]) -> Case {
  Space.new([banded_income([])], is_within_first_cap(_, Map.of_pairs(caps)))
    .case([("income", :number(income))])
}

test "spaces that only seem equal, as Maps ignore their order, are kept apart" {
  caps: List<(Text, Int)> = [("low", 60_000), ("high", 200_000)]
  expect capped(0, caps) == capped(0, caps.reversed())
  audit = check_all([capped(70_005, caps.reversed()), capped(25_317, caps)], window_lender)
  expect audit.reports[0].banded[0].coverage is :missed(_)
  expect audit.reports[1] == check(capped(25_317, caps), window_lender)
}

fn is_under_cap(case: Case, cap: F64) -> Bool { cap.is_nan() or F64(case.number("income")) < cap }

test "a space whose rule holds a NaN is still the same as itself" {
  space = Space.new([banded_income([])], is_under_cap(_, 0.0 / 0.0))
  cases = [25_317, 70_005].map(income => space.case([("income", :number(income))]))
  expect check_all(cases, window_lender).reports[0].verdict() == :failed
}
