// Compares the checker with the model, on made-up programs that have banded fields.
import random
import reasons { Advice, Answer, Case, Change, Options, Report, Target, check_all }
import ./helpers/comparisons { expect_none_hidden, expect_true_coverage, expect_truth }
import ./helpers/grids { once_each }
import ./helpers/made_up { made_up, with_odd_cases }
import ./helpers/model { Program }

test "banded fields are checked as if their trial values were listed" (
  seed: Int,
  shares: (Size, Size),
) {
  program = made_up(seed, has_bands: true)
  size = program.grid.rows.size
  options = Options {
    max_variations: each(size, 1 + shares.0 % size),
    max_threshold_cases: each(size, 1 + shares.1 % size),
    seed,
  }

  report = program.run(options)
  listed = expect_true_coverage(program, report, options.max_threshold_cases)
  expect_truth(listed, report, options.max_variations)
  expect report == program.run(options)

  // Only a missed threshold makes a report say more, and only of a question that's over the budget.
  if report.banded.all(banded => banded.coverage is :tried_at(_))
      or listed.largest_question(report) <= options.max_variations {
    expect "{Report { ..report, banded: [] }}" == "{listed.run(options)}"
  }
}

// The two cases of each missed threshold, and the name of its field.
fn missed_cases(report: Report<Int>) -> List<(Text, Case)> {
  report.banded.flat_map(banded => {
    :missed(missed) = banded.coverage else return List<(Text, Case)>()
    [(banded.field, missed.lower.case), (banded.field, missed.higher.case)]
  })
}

test "a missed threshold never hides a counterexample that the trial values show" (seed: Int) {
  program = with_odd_cases(seed)
  reach = program.grid.rows.size
  tried = program.on_trial_values(reach)

  // Each of these budgets is just enough for some question, on the trial values.
  budgets = [tried.variations(program.cited).size]
    + program.cited.map(
      dropped => tried.variations(program.cited.filter(name => name != dropped)).size
    )
    + program.advice.map(advice => max(tried.attempts(advice.changes).size, 1))
  for budget in once_each(budgets) {
    report = program.run(Options { max_variations: budget, max_threshold_cases: reach, seed })
    expect_truth(expect_true_coverage(program, report, reach), report, budget)
    expect_none_hidden(tried, report, budget)
  }
}

test "a report never overlooks what its own missed thresholds show" (seed: Int, share: Size) {
  program = with_odd_cases(seed)
  reach = program.grid.rows.size
  budget = each(1, 1 + share % reach)
  report = program.run(Options { max_variations: budget, max_threshold_cases: reach, seed })
  listed = expect_true_coverage(program, report, reach)
  expect_truth(listed, report, budget)
  expect_none_hidden(program.on_trial_values(reach, missed_cases(report)), report, budget)

  // The cases themselves count whatever the budget, if they're permitted.
  shown = missed_cases(report).map(((_, case)) => program.grid.rows[program.grid.number_of(case)])
  just_shown = Program { ..listed, valid: listed.grid.rows.map(row => shown.has(row)) }
  expect_none_hidden(just_shown, report, reach)
}

test "in an audit, a missed threshold counts for every case of its space, and no other" (
  seed: Int,
  shares: (Size, Size),
) {
  given = each(made_up(seed, has_bands: true), with_odd_cases(seed))
  size = given.grid.rows.size
  (budget, reach) = (1 + shares.0 % size, 1 + shares.1 % size)
  options = Options { max_variations: budget, max_threshold_cases: reach, seed }

  // The two spaces differ in nothing but their rule.
  var rng = random.new(seed)
  programs = List.filled_by(4, _ => {
    valid = if rng.chance(0.6) { given.valid } else { given.valid.map(_ => true) }
    starts = given.grid.numbers().filter(number => valid[number])
    Program { ..given, valid, start: starts[rng.below(starts.size)] }
  })

  alone = programs.map(program => program.run(options))
  audit = check_all(
    programs.map(program => program.case()),
    case => Answer {
      decision: given.decisions[given.grid.number_of(case)],
      cited: given.cited,
      advice: given.advice,
    },
    options,
  )

  for at, program in programs {
    report = audit.reports[at]
    expect_truth(expect_true_coverage(program, report, reach), report, budget)
    expect_none_hidden(program.on_trial_values(reach, missed_cases(report)), report, budget)
    if report.banded == alone[at].banded { expect report == alone[at] }

    peers = List
      .filled_by(programs.size, peer => peer)
      .filter(peer => programs[peer].valid == program.valid)
    for entry, banded in report.banded {
      own = alone[at].banded[entry].coverage
      first = peers
        .map(peer => alone[peer].banded[entry].coverage)
        .first_where(found => found is :missed(_))
      if own is :tried_at(_) and first is some(:missed(found)) {
        // It's the same threshold, though putting a field back may bring its numbers closer.
        expect banded.coverage is :missed(taken)
          and taken.lower.case.number(banded.field) >= found.lower.case.number(banded.field)
          and taken.higher.case.number(banded.field) <= found.higher.case.number(banded.field)
      } else {
        expect banded.coverage == own
      }
    }
  }
}

test "a rule on each field's own values never makes the trial values mislead" (seed: Int) {
  given = made_up(seed, has_bands: true)
  var rng = random.new(seed), valid = given.valid.map(_ => true)
  var decisions = given.decisions.map(_ => Int(rng.chance(0.3)))
  for at, column in given.grid.columns {
    forbidden =
      column.values.filter(value => value != given.grid.rows[given.start][at] and rng.chance(0.5))
    for number, row in given.grid.rows {
      if forbidden.has(row[at]) { valid[number] = false }

      // All the thresholds are right.
      if column.thresholds is not none {
        decisions[number] = decisions[given.grid.neighbors(number, at)[0]]
      }
    }
  }

  // The model goes by every number in the range, and knows nothing of trial values.
  for column in given.grid.columns {
    :number(bound) = column.values[rng.below(column.values.size)] else continue
    targets: List<Target> = [:at_least(bound), :at_most(bound)]
    program = Program {
      ..given,
      valid,
      decisions,
      cited: given.grid.names().filter(name => name != column.name),
      advice: targets.map(to => Advice {
        changes: [Change { field: column.name, to }],
        promise: 0,
      }),
    }

    report = program.run(Options {})
    expect report.verdict() == program.verdict()
    expect (report.explanation.sufficiency is :proven(_)) == program.suffices(program.cited)
    for followed in report.advice {
      ways = program.following(followed.advice.changes)
      expect (followed.result is :impossible(_)) == ways.is_empty()
      expect (followed.result is :broken(_)) == ways.any(way => decisions[way] != 0)
    }
  }
}

test "the search for a missed threshold keeps to its budget" (seed: Int, share: Size) {
  given = made_up(seed, has_bands: true)
  steady = Program { ..given, cited: [], advice: [] }
  budget = 1 + share % max(given.grid.rows.size / 2, 1)
  options = Options { max_variations: 1, max_threshold_cases: budget, seed }

  // A case that alone gets another decision can only be caught by trying it.
  caught = steady.keeping([]).flat_map(odd => {
    planted = Program { ..steady, decisions: steady.grid.numbers().map(at => Int(at == odd)) }
    planted.run(options).banded.filter(banded => banded.coverage is :missed(_))
  })

  expect given.grid.names().all(name => caught.count(banded => banded.field == name) <= budget)
}
