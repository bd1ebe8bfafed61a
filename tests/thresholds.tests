// Banded fields whose thresholds have gone stale.
import reasons { Answer, Case, Field, Options, Report, Space, Value, check, check_all }
import ./helpers/lenders { Decision, approving, income_lender, mortgage_lender }
import ./helpers/printing { missed_line }
import ./helpers/spaces { earning, mortgage_applicant }

fn aged(age: Int) -> Case {
  Space.new([Field.banded("age", 18, 90, [21])]).case([("age", :number(age))])
}

fn of_working_age(case: Case) -> Answer<Decision> {
  approving(21 <= case.number("age") <= 65, ["age"])
}

test "a missed threshold isn't a fault, but an audit that passes still prints it" {
  audit = check_all([aged(40), aged(70)], of_working_age)
  expect audit.verdict() == :passed
  expect audit.reports.all(report => report.explanation.reasons[0].role is :needed(_))
  expect "{audit}" == """
    missed threshold: age = 65 gives approve, and 66 gives reject

    2 cases: 2 passed, 0 unconfirmed, 0 failed
    """
}

test "a report has the two cases and their decisions" {
  :missed(missed) = check(aged(40), of_working_age).banded[0].coverage else panic("none is missed")
  expect missed.lower.case == aged(65) and missed.lower.decision == :approve
  expect missed.higher.case == aged(66) and missed.higher.decision == :reject
}

fn is_not_thirtysomething(case: Case) -> Bool { not (30 <= case.number("age") <= 39) }

fn line_for_age(thresholds: [Int]) -> Text {
  space = Space.new([Field.banded("age", 18, 90, thresholds)], is_not_thirtysomething)
  report = check(space.case([("age", :number(25))]), case => {
    if not is_not_thirtysomething(case) { panic("the program got an invalid case") }
    approving(case.number("age") >= 35, ["age"])
  })

  "{report}".lines()[2].trim()
}

test "invalid cases may lie between the two, but a threshold may not" {
  expect line_for_age([]) == "missed threshold: age = 29 gives reject, and 40 gives approve"
  expect line_for_age([35]) == "age tried at: 18, 25, 29, 34, 35, 40, 90"
}

// Each field is banded from 0 to 9 with no threshold, and is 0 in this case.
fn zeros(names: [Text]) -> Case {
  Space.new(names.map(name => Field.banded(name, 0, 9, [])))
    .case(names.map(name => (name, Value.number(0))))
}

test "a space that just fits is searched in full, and the other fields keep their trial values" {
  report = check(
    zeros(["a", "b", "c"]),
    case => approving(case.number("a") == 7 and case.number("c") == 4, ["a"]),
    Options { max_threshold_cases: 1000 },
  )

  expect "{report}" == """
    PASSED: a = 0, b = 0, c = 0
      decision: reject, citing a
      missed threshold: a = 6 gives reject, and 7 gives approve, with c = 4
      b tried at: 0, 9
      missed threshold: c = 3 gives reject, and 4 gives approve, with a = 7
      sufficient: proven over 20 valid variations
      reason a: needed, since a = 7 and c = 4 gives approve
    """
}

test "an audit gives the first missed threshold for each name, in the order met" {
  audit = check_all([zeros(["b"]), zeros(["a", "b"])], case => {
    if case.get("a") is none { return approving(case.number("b") >= 3, []) }
    approving(case.number("a") >= 5 and case.number("b") >= 6, ["a"])
  })

  expect "{audit}" == "{audit.reports[0]}\n\n" + """
    missed threshold: b = 2 gives reject, and 3 gives approve
    missed threshold: a = 4 gives reject, and 5 gives approve, with b = 6

    2 cases: 1 passed, 0 unconfirmed, 1 failed
    """
}

test "a limit that has moved is pinned down, and its field is checked as a plain range" {
  report = check(earning(25_317), case => income_lender(case, ["income", "region"], limit: 42_000))
  expect "{report}" == """
    UNCONFIRMED: income = 25317, region = "north"
      decision: reject, citing income, region
      missed threshold: income = 41999 gives reject, and 42000 gives approve
      sufficient: proven over 1 valid variation
      reason income: needed, since income = 42000 gives approve
      reason region: can be dropped, and may be irrelevant (over max_variations)
      smaller explanation: income
    """
}

// The two numbers of each missed threshold.
fn missed_numbers(report: Report<Decision>) -> List<(Text, Int, Int)> {
  report.banded.filter_map(banded => {
    :missed(missed) = banded.coverage else return none
    (banded.field, missed.lower.case.number(banded.field), missed.higher.case.number(banded.field))
  })
}

// The findings don't matter to the tests below, so they get the least budget.
fn least_budget(seed: Int) -> Options { Options { max_variations: 1, seed } }

test "a threshold is found though this applicant is rejected on both sides of it" (seed: Int) {
  report =
    check(mortgage_applicant(), case => mortgage_lender(case, [], 18_500), least_budget(seed))
  expect missed_numbers(report) == [("debt", 18_500, 18_501)]
}

test "a window inside a band is found" (seed: Int) {
  report = check(
    earning(25_317),
    case => approving(100_000 <= case.number("income") < 102_000, []),
    least_budget(seed),
  )

  expect missed_numbers(report) is [("income", 99_999, 100_000)] | [("income", 101_999, 102_000)]
}

test "the case's own number is never overlooked" (seed: Int) {
  report = check(
    earning(25_317),
    case => approving(case.number("income") == 25_317, []),
    least_budget(seed),
  )
  expect missed_numbers(report) is [("income", 25_316, 25_317)] | [("income", 25_317, 25_318)]
}

test "one odd number of a narrow field is found, whatever the seed" (seed: Int) {
  fields = [Field.banded("branch", 0, 4999, []), Field.range("id", 0, 999_999)]
  case = Space.new(fields).case([("branch", :number(0)), ("id", :number(5))])
  report = check(
    case,
    other => approving(other.number("branch") == 617 and other.number("id") == 5, []),
    least_budget(seed),
  )

  expect missed_numbers(report) == [("branch", 616, 617)]
}

// A case of a field that may be any Int, and has no thresholds.
fn any_int(own: Int, take is_valid: fn(Case) -> Bool) -> Case {
  Space.new([Field.banded("n", Int.min_value(), Int.max_value(), [])], is_valid)
    .case([("n", :number(own))])
}

fn is_outside(case: Case, low: Int, high: Int) -> Bool { not (low <= case.number("n") <= high) }

test "a threshold is pinned down anywhere among the Ints" (own: Int, below: Int, seed: Int) {
  limit = if below == Int.max_value() { below } else { below + 1 }
  case = any_int(own, is_outside(_, 1, 0))
  report = check(case, other => approving(other.number("n") >= limit, []), least_budget(seed))
  expect missed_numbers(report) == [("n", limit - 1, limit)]
}

test "the two numbers are brought up to a run of invalid cases that fits the budget" (seed: Int) {
  case = any_int(0, is_outside(_, 5000, 5099))
  options = Options { ..least_budget(seed), max_threshold_cases: 100 }
  report = check(case, other => approving(other.number("n") >= 5050, []), options)
  expect missed_numbers(report) == [("n", 4999, 5100)]
}

test "a run of invalid cases that's far over the budget doesn't hold the search up" {
  case = any_int(0, is_outside(_, 1, 1 << 60))
  report = check(case, other => approving(other.number("n") >= 1, []), least_budget(1))
  [(_, lower, higher)] = missed_numbers(report) else panic("none is missed")
  expect lower <= 0 and higher > 1 << 60
}

fn is_realistic(case: Case) -> Bool { 0 <= case.number("n") <= 1_000_000 }

test "a threshold is found where just a corner of the range is valid" (seed: Int) {
  case = any_int(25_317, is_realistic)
  report = check(case, other => approving(other.number("n") >= 42_000, []), least_budget(seed))
  expect missed_numbers(report) == [("n", 41_999, 42_000)]
}

fn resident(region: Str) -> Case {
  fields = [
    Field.banded("income", 0, 200_000, [40_000]),
    Field.texts("region", ["north", "south"]),
    Field.flag("owner"),
  ]

  Space.new(fields)
    .case([("income", :number(25_317)), ("region", :text(region)), ("owner", :flag(false))])
}

// The limit is 50000 in the south, or just for the owners there, and otherwise 40000.
fn southern_lender(case: Case, is_for_owners: Bool = false) -> Answer<Decision> {
  is_higher = case.text("region") == "south" and (case.flag("owner") or not is_for_owners)
  income_lender(case, ["income"], limit: if is_higher { 50_000 } else { 40_000 })
}

const southern_limit = "missed threshold: income = 49999 gives reject, and 50000 gives approve"

test "a missed threshold's line names the other fields that have to differ from the applicant's" {
  options = least_budget(each(1..=100))
  northern = check(resident("north"), case => southern_lender(case), options)
  expect missed_line(northern) == southern_limit + `, with region = "south"`
  :missed(missed) = northern.banded[0].coverage else panic("none is missed")
  expect not missed.lower.case.flag("owner") and not missed.higher.case.flag("owner")

  expect missed_line(check(resident("south"), case => southern_lender(case), options))
    == southern_limit
  expect missed_line(check(resident("north"), case => southern_lender(case, true), options))
    == southern_limit + `, with region = "south" and owner = true`
}

test "an audit prints a missed threshold as the first report does" {
  audit = check_all([resident("north"), resident("south")], case => southern_lender(case))
  expect "{audit}" == """
    {southern_limit}, with region = "south"

    2 cases: 2 passed, 0 unconfirmed, 0 failed
    """
}
