// Compares a report with what the model says of the same program.
import reasons { Field, Report, Value }
import ./grids { once_each }
import ./model { Program, no_such_field }

// Expects all that the report says to be true. It may leave open the questions that are over the
// budget, and only those.
pub fn expect_truth(program: Program, report: Report<Int>, budget: Int) {
  findings = report.explanation
  cited = once_each(program.cited)
  match findings.sufficiency {
    :proven(checked) => {
      expect program.suffices(cited) and checked == program.keeping(cited).size
      expect program.variations(cited).size <= budget
    }
    :insufficient(found) => { expect findings.counterexamples.first() == found }
    :unconfirmed(checked) => {
      expect findings.counterexamples.is_empty()
      expect checked <= budget < program.variations(cited).size
      expect checked <= program.keeping(cited).size
    }
  }

  for found in findings.counterexamples {
    number = program.grid.number_of(found.case)
    expect program.keeping(cited).has(number)
      and found.changed == program.grid.changed_fields(program.start, number)
    expect found.decision == program.decisions[number]
      and found.decision != program.decisions[program.start]
    expect program.is_near(number)
  }

  expect findings.omitted == findings.counterexamples.flat_map(found => found.changed)
  expect findings.omitted.size == Set.of(findings.omitted).size
  if findings.improved is some(improved) { expect program.suffices(improved) and improved != cited }

  // A repair is offered if it can be confirmed, and so is dropping a field.
  if program.variations(cited).size <= budget {
    better = findings.improved else cited
    expect program.suffices(better)
    for dropped in better {
      rest = better.filter(name => name != dropped)
      expect program.variations(rest).size > budget or not program.suffices(rest)
    }
  }

  expect findings.reasons.map(reason => reason.field) == cited
  for reason in findings.reasons {
    others = (cited + findings.omitted).filter(name => name != reason.field)
    expect (reason.role is :unknown_field) == (reason.field == no_such_field)
    match reason.role {
      :needed(found) => {
        number = program.grid.number_of(found.case)
        expect program.keeping(others).has(number) and found.changed.has(reason.field)
        expect program.decisions[number] != program.decisions[program.start]
          and found.decision == program.decisions[number]
        expect found.changed == program.grid.changed_fields(program.start, number)
          and program.is_near(number)
      }
      :redundant => {
        expect program.suffices(others) and program.is_cause(reason.field)
      }
      :irrelevant => {
        expect program.suffices(others) and not program.is_cause(reason.field)
      }
      :droppable => {
        expect program.suffices(others) and program.grid.rows.size > budget
      }
      :unconfirmed => { expect program.variations(others).size > budget }
      :unknown_field => {}
    }
  }

  expect report.advice.map(followed => followed.advice) == program.advice
  for followed in report.advice {
    ways = program.following(followed.advice.changes)
    promise = followed.advice.promise

    // Every way was tried, so any that refutes the explanation has been seen.
    if program.attempts(followed.advice.changes).size <= budget
        and program.keeping(cited).any(
          way => ways.has(way) and program.decisions[way] != program.decisions[program.start]
        ) {
      expect findings.sufficiency is :insufficient(_)
    }

    match followed.result {
      :works(case) => {
        expect ways.has(program.grid.number_of(case))
          and ways.all(way => program.decisions[way] == promise)
      }
      :broken(found) => {
        number = program.grid.number_of(found.case)
        expect ways.has(number) and program.decisions[number] != promise
        expect found.decision == program.decisions[number]
        expect found.changed == program.grid.changed_fields(program.start, number)
        expect not program.steps(number)
          .any(step => ways.has(step) and program.decisions[step] != promise)
      }
      :impossible(obstacle) => {
        expect ways.is_empty()
        expect (obstacle is :no_valid_case) == (program.attempts(followed.advice.changes).size > 0)
      }
      :unconfirmed => {
        expect program.attempts(followed.advice.changes).size > budget
      }
    }
  }

  expect report.verdict() == :unconfirmed or report.verdict() == program.verdict()
}

// Expects all that the report says of the banded fields to be true, and returns the program that
// lists their permitted variations.
pub fn expect_true_coverage(program: Program, report: Report<Int>, budget: Int) -> Program {
  expect report.banded.map(banded => banded.field)
    == program.grid.columns
      .filter(column => column.thresholds is not none)
      .map(column => column.name)

  var listed = copy program
  for banded in report.banded {
    at = program.grid.names().find(banded.field) else panic("there's no such field")
    match banded.coverage {
      :tried_at(numbers) => {
        expect numbers == program.trial_values(at, budget)
        expect program.grid.rows.size > budget or not program.has_missed_threshold(at)
        values = numbers.map(number => Value.number(number))
        listed = listed.listing(at, Field.numbers(banded.field, numbers), values)
      }
      :missed(missed) => {
        (a, b) =
          (program.grid.number_of(missed.lower.case), program.grid.number_of(missed.higher.case))
        expect a < b
          and program.valid[a]
          and program.valid[b]
          and program.grid.neighbors(a, at).has(b)
        expect missed.lower.decision == program.decisions[a]
          and missed.higher.decision == program.decisions[b]
        expect program.decisions[a] != program.decisions[b]
        between = program.grid.neighbors(a, at).filter(number => a < number < b)
        expect between.all(number => not program.valid[number])
          or between.count(number => not program.valid[number]) > budget
        expect_true_of_the_start(program, a, b, at, "{report}")

        range = Field.range(
          banded.field,
          program.grid.amount(0, at),
          program.grid.amount(program.grid.rows.size - 1, at),
        )
        listed = listed.listing(at, range, program.grid.columns[at].values)
      }
    }
  }

  listed
}

// Expects a missed threshold's line to give all that it takes to get from the start to its two
// cases, and none of those changes to be spare.
fn expect_true_of_the_start(program: Program, lower: Int, higher: Int, at: Int, printed: Str) {
  var changes = List<Text>()
  for other, name in program.grid.names() {
    own = program.grid.rows[program.start][other]
    if other == at or program.grid.rows[lower][other] == own { continue }
    changes.push("{name} = {program.grid.rows[lower][other]}")
    (a, b) = (program.grid.changing(lower, other, own), program.grid.changing(higher, other, own))
    expect not (program.valid[a]
      and program.valid[b]
      and program.decisions[a] != program.decisions[b])
  }

  line = "  missed threshold: {program.grid.columns[at].name} = {program.grid.amount(lower, at)} gives {program.decisions[lower]}, and {program.grid.amount(higher, at)} gives {program.decisions[higher]}"
  expect printed.lines()
    .has(if changes.is_empty() { line } else { "{line}, with {changes.join(" and ")}" })
}

// Expects a report on a wider space to leave no question open that fits the budget in this one, and
// has a counterexample here.
pub fn expect_none_hidden(program: Program, report: Report<Int>, budget: Int) {
  findings = report.explanation
  if findings.sufficiency is :unconfirmed(_) {
    expect program.variations(program.cited).size > budget or program.suffices(program.cited)
  }

  for reason in findings.reasons {
    others = (program.cited + findings.omitted).filter(name => name != reason.field)
    if reason.role is :unconfirmed {
      expect program.variations(others).size > budget or program.suffices(others)
    }
  }

  for followed in report.advice {
    if program.attempts(followed.advice.changes).size > budget { continue }
    ways = program.following(followed.advice.changes)
    if ways.any(way => program.decisions[way] != followed.advice.promise) {
      expect followed.result is :broken(_)
    }

    if program.keeping(program.cited)
        .any(way => ways.has(way) and program.decisions[way] != program.decisions[program.start]) {
      expect findings.sufficiency is :insufficient(_)
    }
  }
}
