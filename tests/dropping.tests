import reasons { Answer, Case, Field, Options, Space, Value, check }
import ./helpers/lenders { citing }
import ./helpers/spaces { applicant }

test "a needed reason comes with a case that shows why" {
  findings = check(applicant(60, 10), case => citing(case, ["debt", "income"])).explanation
  expect findings.reasons.map(reason => reason.field) == ["debt", "income"]
  for reason in findings.reasons {
    expect reason.role is :needed(found) and found.changed == [reason.field]
  }
}

test "a reason that does nothing is exposed, whether or not the real one is cited" {
  cited: List<Text> = if each(true, false) { ["region", "income"] } else { ["region"] }
  findings = check(applicant(20, 10), case => citing(case, cited)).explanation
  expect findings.reasons[0].role is :irrelevant
}

test "when either of two reasons would do, both are redundant, and the first is kept" {
  // A debt of 50 rules out a loan, and so does a second rule about the region.
  findings = check(applicant(60, 50), case => Answer {
    decision: citing(case, []).decision == :approve and case.text("region") != "south",
    cited: ["region", "debt", "income"],
  }).explanation

  expect findings.reasons.map(reason => reason.role) == [:redundant, :redundant, :irrelevant]
  expect findings.improved == ["region"]
}

test "a reason is just droppable if the whole space is over the budget" {
  options = Options { max_variations: 47 }
  findings =
    check(applicant(20, 10), case => citing(case, ["region", "income"]), options).explanation
  expect findings.reasons[0].role is :droppable and findings.improved == ["income"]
}

test "a name that's no longer a field is reported, and left out of the better explanation" {
  findings = check(applicant(20, 10), case => citing(case, ["salary", "income"])).explanation
  expect findings.reasons[0].role is :unknown_field and findings.improved == ["income"]
}

fn two_wide_fields() -> Case {
  fields = [Field.range("a", 0, 1_000_000), Field.range("b", 0, 1_000_000)]
  Space.new(fields).case(fields.map(field => (field.name, Value.number(1))))
}

test "a reason isn't called droppable on the strength of a sample" {
  answer = Answer { decision: 0, cited: ["a", "b"] }
  findings = check(two_wide_fields(), _ => answer, Options { max_variations: 100 }).explanation
  expect findings.reasons.all(reason => reason.role is :unconfirmed) and findings.improved is none
}

fn rare_b(case: Case) -> Answer<Bool> {
  Answer { decision: case.number("b") % 10 == 7, cited: ["a"] }
}

test "a counterexample that turns up while a reason is dropped refutes the explanation" {
  for seed in 0..200 {
    findings = check(two_wide_fields(), rare_b, Options { max_variations: 20, seed }).explanation
    expect findings.reasons[0].role is :unconfirmed
    expect (findings.omitted == ["b"]) == (findings.sufficiency is :insufficient(_))
  }
}
