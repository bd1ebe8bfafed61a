// Questions that a missed threshold has put over the budget.
import reasons { Advice, Answer, Case, Change, Field, Options, Space, check }
import ./helpers/lenders { Decision, approving, income_lender, is_in_window }
import ./helpers/spaces { banded_income, earning }

// Its limit has moved from 40000 to 42000, and it still rejects 70000 to 70010.
fn moved_limit_lender(case: Case, advised: Int) -> Answer<Decision> {
  answer = income_lender(case, ["income"], [:at_least(advised)], limit: 42_000)
  if is_in_window(case) { Answer { ..answer, decision: :reject } } else { answer }
}

fn moved_limit_report(advised: Int, options: Options) -> Text {
  case = earning(25_317, banded_income([40_000, 70_000, 70_011], highest: 10_000_000))
  "{check(case, other => moved_limit_lender(other, advised), options)}"
}

const broken_at_70000 = """
  FAILED: income = 25317, region = "north"
    decision: reject, citing income
    missed threshold: income = 41999 gives reject, and 42000 gives approve
    sufficient: proven over 2 valid variations
    reason income: needed, since income = 42000 gives approve
    advice to get approve by income >= 45000: broken, since income = 70000 gives reject
  """

test "a limit that has moved doesn't hide advice that's broken at a given threshold" {
  expect moved_limit_report(45_000, Options {}) == broken_at_70000
}

test "whatever the seed, the given thresholds are still tried" {
  expect moved_limit_report(45_000, Options { max_variations: 100, seed: each(1..=100) })
    == broken_at_70000
}

test "the trial values prove nothing once a threshold is missed" {
  expect moved_limit_report(80_000, Options {}).lines().last()
    == "  advice to get approve by income >= 80000: unconfirmed (over max_variations)"
}

test "a question that's over the budget on the trial values too is sampled on them" {
  fields = [
    Field.banded("income", 0, 1_000_000_000_000, [40_000, 70_000, 70_011]),
    Field.range("savings", 0, 1_000_000),
  ]

  advice = Advice {
    changes: [
      Change { field: "income", to: :at_least(45_000) },
      Change { field: "savings", to: :at_least(0) },
    ],
    promise: Decision.approve,
  }

  report = check(
    Space.new(fields).case([("income", :number(25_317)), ("savings", :number(0))]),
    case => Answer { ..moved_limit_lender(case, 45_000), advice: [advice] },
    Options { max_variations: 100 },
  )

  expect report.banded[0].coverage is :missed(_)
  expect report.advice[0].result is :broken(found) and found.case.number("income") == 70_000
}

fn window_report(options: Options) -> Text {
  report = check(
    earning(25_317, banded_income([], highest: 1_000_000_000_000)),
    case => approving(30_000 <= case.number("income") <= 39_999, ["region"]),
    options,
  )

  "{report}"
}

test "a missed threshold's own cases refute an explanation" {
  expect window_report(Options {}) == """
    FAILED: income = 25317, region = "north"
      decision: reject, citing region
      missed threshold: income = 29999 gives reject, and 30000 gives approve
      insufficient: income = 30000 gives approve
      reason region: can be dropped, and may be irrelevant (over max_variations)
      repaired explanation: income
    """
}

test "whatever the seed, a missed threshold's own cases are evidence" {
  text = window_report(Options { max_variations: 100, seed: each(1..=100) })
  expect text.starts_with("FAILED")
    and text.contains("insufficient: income = 30000 gives approve\n")
}
