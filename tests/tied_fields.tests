// A validity rule that ties two fields together: only the employed have any years of work.
import reasons { Advice, Answer, Case, Change, Field, Space, check }
import ./helpers/lenders { Decision, approving, to_approve }

fn has_years_only_if_employed(case: Case) -> Bool {
  case.flag("employed") or case.number("years") == 0
}

fn worker(is_employed: Bool, years: Int) -> Case {
  Space.new([Field.flag("employed"), Field.range("years", 0, 40)], has_years_only_if_employed)
    .case([("employed", :flag(is_employed)), ("years", :number(years))])
}

fn years_lender(case: Case) -> Answer<Decision> {
  if case.number("years") >= 2 { return approving(true, ["employed", "years"]) }
  with_a_job = Advice<Decision> {
    changes: [
      Change { field: "years", to: :at_least(2) },
      Change { field: "employed", to: :exactly(:flag(true)) },
    ],
    promise: :approve,
  }

  Answer { ..approving(false, ["years"]), advice: [to_approve("years", :at_least(2)), with_a_job] }
}

test "a cited field that the validity rule implies is irrelevant" {
  expect "{check(worker(true, 5), years_lender)}" == """
    FAILED: employed = true, years = 5
      decision: approve, citing employed, years
      sufficient: proven over 1 valid variation
      reason employed: irrelevant
      reason years: needed, since years = 1 gives reject
      smaller explanation: years
    """
}

test "advice leaves the other fields alone, even if that makes it impossible" {
  expect "{check(worker(false, 0), years_lender)}" == """
    FAILED: employed = false, years = 0
      decision: reject, citing years
      sufficient: proven over 2 valid variations
      reason years: needed, since employed = true and years = 2 gives approve
      advice to get approve by years >= 2: impossible, since no valid case follows it
      advice to get approve by years >= 2 and employed = true: works
    """
}
