// A small lender for the other tests. It approves an income of 40 or more with a debt of at most
// 20, and takes no notice of the region.
import reasons { Answer, Case, Field, Space }

pub type Decision = approve | reject

// Nobody has been lent more than they earn.
fn is_possible(case: Case) -> Bool { case.number("debt") <= case.number("income") }

pub fn applicant(income: Int, debt: Int) -> Case {
  fields = [
    Field.numbers("income", [10, 20, 40, 60]),
    Field.numbers("debt", [0, 10, 20, 50]),
    Field.texts("region", ["north", "south", "west"]),
  ]

  Space.new(fields, is_possible)
    .case([("income", :number(income)), ("debt", :number(debt)), ("region", :text("south"))])
}

pub fn decision_for(case: Case) -> Decision {
  if case.number("debt") > case.number("income") { panic("the lender got an invalid case") }
  if case.number("income") >= 40 and case.number("debt") <= 20 { :approve } else { :reject }
}

pub fn citing(case: Case, cited: [Text]) -> Answer<Decision> {
  Answer { decision: decision_for(case), cited: copy cited }
}
