// Two lenders with realistic amounts, for the tests of banded fields.
import reasons { Advice, Answer, Case, Change, Field, Space, Target }
import ./lender { Decision }

pub fn earning(income: Int, thresholds: List<Int> = [40_000], region: Str = "north") -> Case {
  fields = [
    Field.banded("income", 0, 200_000, thresholds),
    Field.texts("region", ["north", "south"]),
  ]
  Space.new(fields).case([("income", :number(income)), ("region", :text(region))])
}

// Approves an income from the limit up. Each target is a piece of advice about the income.
pub fn income_lender(
  case: Case,
  cited: [Text],
  targets: [Target] = [],
  limit: Int = 40_000,
) -> Answer<Decision> {
  Answer {
    decision: if case.number("income") >= limit { :approve } else { :reject },
    cited: copy cited,
    advice: targets.map(to => Advice {
      changes: [Change { field: "income", to }],
      promise: Decision.approve,
    }),
  }
}

fn started_at_16_or_later(case: Case) -> Bool { case.number("age") - case.number("years") >= 16 }

pub fn mortgage_applicant() -> Case {
  fields = [
    Field.banded("income", 0, 300_000, [40_000]),
    Field.banded("debt", 0, 100_000, [20_001]),
    Field.banded("score", 300, 850, [620]),
    Field.banded("age", 18, 90, [21]),
    Field.banded("years", 0, 40, []),
    Field.texts("region", List.filled_by(8, at => "region {at}")),
  ]

  Space.new(fields, started_at_16_or_later).case([
    ("income", :number(52_340)),
    ("debt", :number(8100)),
    ("score", :number(601)),
    ("age", :number(34)),
    ("years", :number(10)),
    ("region", :text("region 3")),
  ])
}

pub fn mortgage_lender(case: Case, cited: [Text], max_debt: Int = 20_000) -> Answer<Decision> {
  if not started_at_16_or_later(case) { panic("the lender got an invalid case") }
  is_approved = case.number("income") >= 40_000
    and case.number("debt") <= max_debt
    and case.number("score") >= 620
    and case.number("age") >= 21
  Answer { decision: if is_approved { :approve } else { :reject }, cited: copy cited }
}
