// Compares the checker with a plain model, on small programs that are made up at random. The model
// lists every case and every set of fields, and shares no code with the package.
import random
import reasons { Advice, Answer, Case, Change, Field, Options, Report, Space, Target, Value, check }

const names: List<Text> = ["a", "b", "c", "d"]
const case_count = 3 * 3 * 3 * 2

// A case is a number below case_count, with a digit for each field.
fn values_of(number: Int) -> List<Value> {
  [
    Value.number(number % 3 - 1),
    Value.number(number / 3 % 3 * 2),
    Value.text("t{number / 9 % 3}"),
    Value.flag(number / 27 == 1),
  ]
}

fn number_of(case: Case) -> Int {
  text = case.text("c")[1..].to_int() else panic("not one of the texts")
  case.number("a") + 1 + case.number("b") / 2 * 3 + text * 9 + Int(case.flag("d")) * 27
}

fn changed_fields(a: Int, b: Int) -> List<Text> {
  left = values_of(a)
  right = values_of(b)
  List.filled_by(4, at => at).filter(at => left[at] != right[at]).map(at => names[at])
}

data Program {
  valid: List<Bool>,
  decisions: List<Int>,
  start: Int,
  cited: List<Text>,
  advice: List<Advice<Int>>,
}

fn made_up(seed: Int) -> Program {
  var rng = random.new(seed)
  start = rng.below(case_count)
  density = [1.0, 0.8, 0.3][rng.below(3)]
  valid = List.filled_by(case_count, number => number == start or rng.chance(density))

  // Each rule decides the cases that agree with some example on some fields.
  var decisions = List.filled(case_count, 0)
  for _ in 0..rng.below(6) {
    example = if rng.chance(0.5) { start } else { rng.below(case_count) }
    tested = names.filter(_ => rng.chance(0.5))
    decision = rng.below(3)
    for number in 0..case_count {
      if not changed_fields(example, number).any(name => tested.has(name)) {
        decisions[number] = decision
      }
    }
  }

  var cited = names.filter(_ => rng.chance(0.6))
  rng.shuffle(edit cited)
  advice = List.filled_by(3, _ => Advice {
    changes: List.filled_by(rng.below(4), _ => made_up_change(edit rng)),
    promise: rng.below(2),
  })

  Program { valid, decisions, start, cited, advice }
}

fn made_up_change(edit rng: random.Rng) -> Change {
  at = rng.below(4)
  to: Target = match rng.below(4) {
    0 => :at_least(rng.between(-2, 5))
    1 => :at_most(rng.between(-2, 5))
    else => :exactly(values_of(rng.below(case_count))[at])
  }

  Change { field: names[at], to }
}

fn is_listed(case: Case, valid: [Bool]) -> Bool { valid[number_of(case)] }

fn Program.run(self, options: Options) -> Report<Int> {
  fields = [
    Field.range("a", -1, 1),
    Field.numbers("b", [4, 0, 2]),
    Field.texts("c", ["t2", "t0", "t1"]),
    Field.flag("d"),
  ]

  values = values_of(@start)
  case =
    Space.new(fields, is_listed(_, @valid)).case(List.filled_by(4, at => (names[at], values[at])))
  check(case, other => {
    if not @valid[number_of(other)] { panic("the program was given an invalid case") }
    Answer { decision: @decisions[number_of(other)], cited: @cited, advice: @advice }
  }, options)
}

fn Program.valid_cases(self) -> List<Int> {
  List.filled_by(case_count, number => number).filter(number => @valid[number])
}

fn Program.keeping(self, held: [Text]) -> List<Int> {
  @valid_cases().filter(number => not changed_fields(@start, number).any(name => held.has(name)))
}

fn Program.suffices(self, held: [Text]) -> Bool {
  @keeping(held).all(number => @decisions[number] == @decisions[@start])
}

fn Program.is_minimal(self, held: [Text]) -> Bool {
  @suffices(held) and held.all(name => not @suffices(held.filter(other => other != name)))
}

fn Program.is_cause(self, name: Text) -> Bool {
  var sets: List<List<Text>> = [[name]]
  for other in names {
    if other != name { sets.append(sets.map(set => set + [other])) }
  }

  sets.any(set => @is_minimal(set))
}

fn Program.following(self, changes: [Change]) -> List<Int> {
  @valid_cases().filter(number => {
    changed_fields(@start, number).all(name => changes.any(change => change.field == name))
      and changes.all(change => {
        value = values_of(number)[names.find(change.field) else panic("not a field")]
        match change.to {
          :exactly(wanted) => value == wanted
          :at_least(bound) => value is :number(n) and n >= bound
          :at_most(bound) => value is :number(n) and n <= bound
        }
      })
  })
}

// Expects all that the report says to be true. It may leave questions open.
fn Program.expect_truth(self, report: Report<Int>) {
  findings = report.explanation
  match findings.sufficiency {
    :proven(checked) => {
      expect @suffices(@cited) and checked == @keeping(@cited).size
    }
    :insufficient(found) => { expect findings.counterexamples.first() == found }
    :unconfirmed(_) => { expect findings.counterexamples.is_empty() }
  }

  for found in findings.counterexamples {
    number = number_of(found.case)
    expect @keeping(@cited).has(number) and found.changed == changed_fields(@start, number)
    expect found.decision == @decisions[number] and found.decision != @decisions[@start]
  }

  expect findings.omitted == findings.counterexamples.flat_map(found => found.changed)
  expect findings.omitted.size == Set.of(findings.omitted).size
  if findings.improved is some(improved) { expect @suffices(improved) and improved != @cited }

  expect findings.reasons.map(reason => reason.field) == @cited
  for reason in findings.reasons {
    others = (@cited + findings.omitted).filter(name => name != reason.field)
    match reason.role {
      :needed(found) => {
        expect @keeping(others).has(number_of(found.case)) and found.changed.has(reason.field)
        expect @decisions[number_of(found.case)] != @decisions[@start]
      }
      :redundant => { expect @suffices(others) and @is_cause(reason.field) }
      :irrelevant => { expect @suffices(others) and not @is_cause(reason.field) }
      :droppable => { expect @suffices(others) }
      :unconfirmed => {}
      :unknown_field => panic("{reason.field} is a field")
    }
  }

  expect report.advice.map(followed => followed.advice) == @advice
  for followed in report.advice {
    ways = @following(followed.advice.changes)
    promise = followed.advice.promise
    match followed.result {
      :works(case) => {
        expect ways.has(number_of(case)) and ways.all(way => @decisions[way] == promise)
      }
      :broken(found) => {
        expect ways.has(number_of(found.case)) and @decisions[number_of(found.case)] != promise
      }
      :impossible(_) => { expect ways.is_empty() }
      :unconfirmed => {}
    }
  }
}

type SmallBudget = Int where 1 <= it <= case_count

test "whatever the budget, all that's reported is true" (seed: Int, budget: SmallBudget) {
  program = made_up(seed)
  program.expect_truth(program.run(Options { max_variations: budget, seed }))
}

test "with a budget for the whole space, every question is settled" (seed: Int) {
  program = made_up(seed)
  report = program.run(Options { max_variations: case_count })
  program.expect_truth(report)

  findings = report.explanation
  expect findings.sufficiency is not :unconfirmed(_)
  expect findings.reasons.all(reason => reason.role is not (:unconfirmed | :droppable))
  expect report.advice.all(followed => followed.result is not :unconfirmed)
  expect findings.omitted.all(name => program.is_cause(name))
  expect program.is_minimal(findings.improved else program.cited)
}
