import reasons { Answer, Field, Space, Value, check }
import ./helpers/lenders { citing }
import ./helpers/spaces { applicant, twins_agree }

test "a wrong reason is replaced by the omitted cause" {
  findings = check(applicant(20, 10), case => citing(case, ["region"])).explanation
  expect findings.omitted == ["income"] and findings.improved == ["income"]
}

test "a partial explanation is completed" {
  findings = check(applicant(60, 10), case => citing(case, ["debt"])).explanation
  expect findings.omitted == ["income"] and findings.improved == ["debt", "income"]
}

test "each omitted cause has a counterexample of its own" {
  findings = check(applicant(60, 10), case => citing(case, [])).explanation
  expect findings.counterexamples.map(found => found.changed).sorted() == [["debt"], ["income"]]
}

test "a padded explanation is made smaller" {
  findings =
    check(applicant(20, 10), case => citing(case, ["region", "income", "debt"])).explanation
  expect findings.sufficiency is :proven(1) and findings.improved == ["income"]
}

test "an explanation that's already minimal is left alone, even if it repeats itself" {
  expect check(applicant(20, 10), case => citing(case, ["income", "income"])).explanation.improved
    is none
}

test "repeating the first reason doesn't make it the one that's dropped" {
  findings = check(applicant(60, 50), case => Answer {
    decision: case.number("debt") > 20 or case.text("region") == "south",
    cited: ["region", "debt", "region"],
  }).explanation

  expect findings.improved == ["region"]
}

test "fields that can only change together aren't blamed for another's effect" {
  fields = ["twin_a", "twin_b", "cause"].map(name => Field.flag(name))
  case = Space.new(fields, twins_agree).case(fields.map(field => (field.name, Value.flag(true))))
  findings = check(case, other => Answer { decision: other.flag("cause") }).explanation
  expect findings.omitted == ["cause"]
}

test "a repair that can't be confirmed isn't offered" {
  fields = [Field.range("cause", 0, 1), Field.range("wide", 0, 1_000_000_000)]
  case = Space.new(fields).case([("cause", :number(0)), ("wide", :number(7))])
  findings = check(case, other => Answer { decision: other.number("cause") }).explanation
  expect findings.omitted == ["cause"] and findings.improved is none
}
