// The decision functions that several test files check.
import reasons { Advice, Answer, Case, Change, Target }
import ./spaces { owes_no_more_than_income, started_at_16_or_later }

pub type Decision = approve | reject

pub fn approving(is_approved: Bool, cited: [Text] = []) -> Answer<Decision> {
  Answer { decision: if is_approved { :approve } else { :reject }, cited: copy cited }
}

pub fn to_approve(field: Str, to: Target) -> Advice<Decision> {
  Advice { changes: [Change { field, to }], promise: :approve }
}

// The lender for `applicant`. It approves an income of 40 or more with a debt of at most 20, and
// takes no notice of the region.
pub fn citing(case: Case, cited: [Text]) -> Answer<Decision> {
  if not owes_no_more_than_income(case) { panic("the lender got an invalid case") }
  approving(case.number("income") >= 40 and case.number("debt") <= 20, cited)
}

// Approves an income from the limit up. Each target is a piece of advice about the income.
pub fn income_lender(
  case: Case,
  cited: [Text],
  targets: [Target] = [],
  limit: Int = 40_000,
) -> Answer<Decision> {
  Answer {
    ..approving(case.number("income") >= limit, cited),
    advice: targets.map(to => to_approve("income", to)),
  }
}

// A sample of the incomes would tend to overlook these few.
pub fn is_in_window(case: Case) -> Bool { 70_000 <= case.number("income") <= 70_010 }

pub fn mortgage_lender(case: Case, cited: [Text], max_debt: Int = 20_000) -> Answer<Decision> {
  if not started_at_16_or_later(case) { panic("the lender got an invalid case") }
  is_approved = case.number("income") >= 40_000
    and case.number("debt") <= max_debt
    and case.number("score") >= 620
    and case.number("age") >= 21
  approving(is_approved, cited)
}
