// A lender has changed its rules, and nobody updated the code that explains them.
import reasons { Advice, Answer, Case, Change, Field, Space, check_all }

// The program under test, which knows nothing of the checker.

data Application { income: Int, debt: Int, years_employed: Int, is_employed: Bool, region: Text }

type Decision = approve | reject

// The income limit used to be 30, the region used to matter, and the debt didn't.
fn decide(application: Application) -> Decision {
  if application.income >= 40 and application.debt <= 20 and application.years_employed >= 2 {
    :approve
  } else {
    :reject
  }
}

fn explain(application: Application) -> List<Text> {
  if decide(application) == :approve { return ["income", "years_employed"] }
  var cited = List<Text>()
  if application.income < 40 { cited.push("income") }
  if application.years_employed < 2 { cited.push("years_employed") }
  if application.region == "islands" { cited.push("region") }
  cited
}

fn income_to_aim_for(application: Application) -> Int? {
  if application.income < 30 { 30 } else { none }
}

// What the tester writes.

fn answer(case: Case) -> Answer<Decision> {
  application = Application {
    income: case.number("income"),
    debt: case.number("debt"),
    years_employed: case.number("years_employed"),
    is_employed: case.flag("is_employed"),
    region: case.text("region"),
  }

  var advice = List<Advice<Decision>>()
  if income_to_aim_for(application) is some(income) {
    advice.push(Advice {
      changes: [Change { field: "income", to: :at_least(income) }],
      promise: :approve,
    })
  }

  Answer { decision: decide(application), cited: explain(application), advice }
}

fn is_possible(case: Case) -> Bool {
  case.flag("is_employed") or case.number("years_employed") == 0
}

fn applicant(space: Space, income: Int, debt: Int, years: Int, region: Str) -> Case {
  space.case([
    ("income", :number(income)),
    ("debt", :number(debt)),
    ("years_employed", :number(years)),
    ("is_employed", :flag(true)),
    ("region", :text(region)),
  ])
}

fn main() {
  fields = [
    Field.range("income", 0, 100),
    Field.numbers("debt", [0, 10, 20, 30, 50]),
    Field.range("years_employed", 0, 10),
    Field.flag("is_employed"),
    Field.texts("region", ["north", "south", "islands"]),
  ]

  space = Space.new(fields, is_possible)
  cases = [
    applicant(space, 35, 0, 1, "north"),
    applicant(space, 25, 10, 5, "north"),
    applicant(space, 70, 30, 5, "islands"),
    applicant(space, 70, 10, 5, "south"),
  ]

  Console.print("{check_all(cases, answer)}")
}
