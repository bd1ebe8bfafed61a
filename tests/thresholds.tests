// Banded fields whose thresholds have gone stale.
import reasons { Answer, Case, Field, Options, Space, Value, check, check_all }
import ./lender { Decision }

fn approving(is_approved: Bool, cited: [Text]) -> Answer<Decision> {
  Answer { decision: if is_approved { :approve } else { :reject }, cited: copy cited }
}

fn aged(age: Int) -> Case {
  Space.new([Field.banded("age", 18, 90, [21])]).case([("age", :number(age))])
}

fn of_working_age(case: Case) -> Answer<Decision> {
  approving(21 <= case.number("age") <= 65, ["age"])
}

test "a missed threshold isn't a fault, but an audit that passes still prints it" {
  audit = check_all([aged(40), aged(70)], of_working_age)
  expect audit.verdict() == :passed
  expect audit.reports.all(report => report.explanation.reasons[0].role is :needed(_))
  expect "{audit}" == """
    missed threshold: age = 65 gives approve, and 66 gives reject

    2 cases: 2 passed, 0 unconfirmed, 0 failed
    """
}

test "a report has the two cases and their decisions" {
  :missed(missed) = check(aged(40), of_working_age).banded[0].coverage else panic("none is missed")
  expect missed.lower.case == aged(65) and missed.lower.decision == :approve
  expect missed.higher.case == aged(66) and missed.higher.decision == :reject
}

fn is_not_thirtysomething(case: Case) -> Bool { not (30 <= case.number("age") <= 39) }

fn line_for_age(thresholds: [Int]) -> Text {
  space = Space.new([Field.banded("age", 18, 90, thresholds)], is_not_thirtysomething)
  report = check(space.case([("age", :number(25))]), case => {
    if not is_not_thirtysomething(case) { panic("the program got an invalid case") }
    approving(case.number("age") >= 35, ["age"])
  })

  "{report}".lines()[2].trim()
}

test "invalid cases may lie between the two, but a threshold may not" {
  expect line_for_age([]) == "missed threshold: age = 29 gives reject, and 40 gives approve"
  expect line_for_age([35]) == "age tried at: 18, 25, 34, 35, 90"
}

// Each field is banded from 0 to 9 with no threshold, and is 0 in this case.
fn zeros(names: [Text]) -> Case {
  Space.new(names.map(name => Field.banded(name, 0, 9, [])))
    .case(names.map(name => (name, Value.number(0))))
}

test "a space that just fits is searched in full, and the other fields keep their trial values" {
  report = check(
    zeros(["a", "b", "c"]),
    case => approving(case.number("a") == 7 and case.number("c") == 4, ["a"]),
    Options { max_threshold_cases: 1000 },
  )

  expect "{report}" == """
    PASSED: a = 0, b = 0, c = 0
      decision: reject, citing a
      missed threshold: a = 6 gives reject, and 7 gives approve
      b tried at: 0, 9
      missed threshold: c = 3 gives reject, and 4 gives approve
      sufficient: proven over 20 valid variations
      reason a: needed, since a = 7 and c = 4 gives approve
    """
}

test "an audit gives the first missed threshold for each name, in the order met" {
  audit = check_all([zeros(["b"]), zeros(["a", "b"])], case => {
    if case.get("a") is none { return approving(case.number("b") >= 3, []) }
    approving(case.number("a") >= 5 and case.number("b") >= 6, ["a"])
  })

  expect "{audit}" == "{audit.reports[0]}\n\n" + """
    missed threshold: b = 2 gives reject, and 3 gives approve
    missed threshold: a = 4 gives reject, and 5 gives approve

    2 cases: 1 passed, 0 unconfirmed, 1 failed
    """
}
