// Spaces that are too large to check in full.
import random
import reasons { Answer, Case, Field, Options, Space, Value, check }
import ./helpers/spaces { twins_agree }

const small_budget = Options { max_variations: 2000 }

// Three fields that may be any Int, and a branch from 0 to 899. All are 0 in this case.
fn wide_case() -> Case {
  var fields = ["a", "b", "c"].map(name => Field.range(name, Int.min_value(), Int.max_value()))
  fields.push(Field.range("branch", 0, 899))
  Space.new(fields).case(fields.map(field => (field.name, Value.number(0))))
}

test "a sample never proves anything" {
  report = check(wide_case(), _ => Answer { decision: true }, small_budget)

  // The other 416 tries were repeats.
  expect report.explanation.sufficiency is :unconfirmed(1584)
}

test "one odd value is found, whatever the seed" (seed: Int) {
  options = Options { ..small_budget, seed }
  report = check(wide_case(), case => Answer { decision: case.number("branch") == 617 }, options)
  :insufficient(found) = report.explanation.sufficiency else panic("no counterexample")
  expect found.changed == ["branch"] and found.case.number("branch") == 617
}

fn is_extreme(case: Case) -> Answer<Bool> {
  Answer { decision: case.number("a") == Int.max_value() and case.number("b") < -5, cited: ["c"] }
}

test "a rule that takes two changes is found, and the cited field is kept" {
  report = check(wide_case(), is_extreme, small_budget)
  :insufficient(found) = report.explanation.sufficiency else panic("no counterexample")
  expect found.decision and found.case.number("c") == 0
}

test "the same seed gives the same report" (seed: Int) {
  options = Options { ..small_budget, seed }
  expect check(wide_case(), is_extreme, options) == check(wide_case(), is_extreme, options)
}

test "the smallest budget is one variation" {
  report = check(wide_case(), _ => Answer { decision: true }, Options { max_variations: 1 })
  expect report.explanation.sufficiency is :unconfirmed(1)
}

test "fields that change together are put back together, even beside a wide one" (seed: Int) {
  fields = [
    Field.range("a", 0, 1_000_000),
    Field.range("b", 0, 1_000_000),
    Field.flag("twin_a"),
    Field.flag("twin_b"),
  ]
  case = Space.new(fields, twins_agree).case([
    ("a", :number(0)),
    ("b", :number(0)),
    ("twin_a", :flag(false)),
    ("twin_b", :flag(false)),
  ])
  report = check(case, other => Answer { decision: other.number("a") % 10 == 7 }, Options {
    ..small_budget,
    seed,
  })

  expect report.explanation.omitted == ["a"]
}

test "a score over a hundred fields is examined in good time" {
  fields = List.filled_by(100, at => Field.flag("f{at}"))
  case = Space.new(fields).case(fields.map(field => (field.name, Value.flag(true))))
  report = check(
    case,
    other => Answer { decision: fields.count(field => other.flag(field.name)) > 75 },
    small_budget,
  )

  // It takes 25 changes to alter the decision, and no counterexample has more.
  expect report.explanation.counterexamples.map(found => found.changed.size) == [25, 25, 25, 25]
}

fn adds_up(case: Case) -> Bool {
  case.number("total") == case.number("salary") + case.number("bonus")
}

test "a sample that only ever meets the original case doesn't count it many times" {
  fields = [
    Field.range("salary", 1, 9_000_000),
    Field.range("bonus", 1, 5_000_000),
    Field.range("total", 0, 20_000_000),
  ]

  case = Space.new(fields, adds_up).case([
    ("salary", :number(3_000_000)),
    ("bonus", :number(500_000)),
    ("total", :number(3_500_000)),
  ])

  report = check(case, _ => Answer { decision: true, cited: ["salary", "total"] }, small_budget)
  expect report.explanation.sufficiency == :unconfirmed(1)
}

fn amounts_agree(case: Case) -> Bool { case.number("billed") == case.number("paid") }

test "two wide fields that are tied together aren't blamed for another's effect" {
  fields = ["billed", "paid", "income"].map(name => Field.range(name, 0, 10_000_000))
  case = Space.new(fields, amounts_agree).case(fields.map(field => (field.name, Value.number(77))))
  findings = check(
    case,
    other => Answer { decision: other.number("income") >= 4_000_000 },
    Options { seed: 0 },
  ).explanation

  expect findings.omitted == ["income"]
}

fn groups_agree(case: Case, groups: [List<Text>]) -> Bool {
  groups.all(group => group.all(name => case.get(name) == case.get(group[0])))
}

test "fields that are never read aren't blamed, whatever groups they're tied in" (seed: Int) {
  var rng = random.new(seed)
  groups = List.filled_by(
    rng.between(1, 2),
    group => List.filled_by(rng.between(2, 3), at => "tied {group}.{at}"),
  )

  causes = List.filled_by(rng.between(1, 3), at => "cause {at}")
  var names = groups.flat_map(group => group) + causes
  rng.shuffle(edit names)
  space = Space.new(names.map(name => Field.range(name, 0, 1_000_000)), groups_agree(_, groups))
  findings = check(
    space.case(names.map(name => (name, Value.number(77)))),
    other => Answer { decision: causes.all(name => other.number(name) > 500_000) },
    Options { ..small_budget, seed },
  ).explanation

  expect findings.omitted.all(name => causes.has(name))
  if causes.size == 1 { expect findings.omitted == causes }
}
