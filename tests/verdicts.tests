import reasons { Answer, Options, Verdict, check, check_all }
import ./helpers/lenders { citing, to_approve }
import ./helpers/spaces { applicant }

fn verdict_citing(cited: [Text], max_variations: reasons.Budget = 48) -> Verdict {
  check(applicant(20, 10), case => citing(case, cited), Options { max_variations }).verdict()
}

test "a right explanation passes, and each kind of wrong one fails" {
  expect verdict_citing(["income"]) == :passed
  expect verdict_citing([]) == :failed
  expect verdict_citing(["income", "region"]) == :failed
  expect verdict_citing(["income", "salary"]) == :failed
}

test "giving every true reason passes, though one would do" {
  report = check(applicant(60, 50), case => Answer {
    decision: case.number("debt") > 20 or case.text("region") == "south",
    cited: ["debt", "region"],
  })

  expect report.verdict() == :passed
}

test "an open question doesn't pass, and doesn't hide a fault" {
  expect verdict_citing(["income"], 11) == :unconfirmed
  expect verdict_citing(["income", "region"], 47) == :unconfirmed
  expect verdict_citing(["income", "salary"], 11) == :failed
}

test "advice counts toward the verdict" {
  (bound, expected) = each((40, Verdict.passed), (20, Verdict.failed), (99, Verdict.failed))
  advice = to_approve("income", :at_least(bound))
  report = check(applicant(20, 10), case => Answer { ..citing(case, ["income"]), advice: [advice] })
  expect report.verdict() == expected
}

test "an audit is as bad as its worst case, and an empty one doesn't pass" {
  cases = [applicant(20, 10), applicant(60, 10)]
  audit = check_all(cases, case => citing(case, ["income"]))
  expect audit.reports.map(report => report.verdict()) == [:passed, :failed]
  expect audit.verdict() == :failed
  expect check_all(cases[..1], case => citing(case, ["income"])).verdict() == :passed
  expect check_all(cases[..0], case => citing(case, ["income"])).verdict() == :unconfirmed
}
