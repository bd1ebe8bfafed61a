// Compares the checker with the model, on made-up programs that have no banded fields.
import reasons { Options }
import ./helpers/comparisons { expect_truth }
import ./helpers/grids { once_each }
import ./helpers/made_up { made_up }
import ./helpers/model { Program }

test "whatever the budget, all that's reported is true" (seed: Int, share: Size) {
  program = made_up(seed)
  budget = 1 + share % program.grid.rows.size
  expect_truth(program, program.run(Options { max_variations: budget, seed }), budget)
}

test "with a budget for the whole space, every question is settled" (seed: Int) {
  program = made_up(seed)
  budget = program.grid.rows.size
  report = program.run(Options { max_variations: budget })
  expect_truth(program, report, budget)

  findings = report.explanation
  expect findings.sufficiency is not :unconfirmed(_)
  expect findings.reasons.all(reason => reason.role is not (:unconfirmed | :droppable))
  expect report.advice.all(followed => followed.result is not :unconfirmed)
  expect findings.omitted.all(name => program.is_cause(name))
  expect program.is_minimal(findings.improved else program.cited)
  expect report.verdict() == program.verdict()

  // The better explanation drops added causes first, and then cited fields from the last.
  var kept = once_each(program.cited) + findings.omitted
  for name in (copy kept).reversed() {
    rest = kept.filter(other => other != name)
    if program.suffices(rest) { kept = rest }
  }

  expect (findings.improved else once_each(program.cited)) == kept
}

test "a sample counts just the cases in which it would catch another decision" (seed: Int) {
  given = made_up(seed)
  steady = Program { ..given, decisions: given.decisions.map(_ => 0), cited: [], advice: [] }
  options = Options { max_variations: max(given.grid.rows.size / 2, 1), seed }
  :unconfirmed(checked) = steady.run(options).explanation.sufficiency else return

  caught = steady.keeping([]).count(odd => {
    planted = Program { ..steady, decisions: steady.grid.numbers().map(at => Int(at == odd)) }
    odd != steady.start and planted.run(options).verdict() == :failed
  })

  // The original case may have been tried too, and it can't differ from itself.
  expect caught <= checked <= caught + 1
}
