import reasons { Advice, Answer, Options, SetupError, Value, check, check_all }
import ./helpers/lenders { Decision, citing, to_approve }
import ./helpers/spaces { applicant }

test "a report names each fault" {
  advice: List<Advice<Decision>> = [
    to_approve("income", :at_least(40)),
    to_approve("region", :exactly(:text("west"))),
    to_approve("debt", :at_most(-1)),
    to_approve("debt", :at_least(50)),
    to_approve("salary", :at_least(40)),
    Advice { changes: [], promise: :approve },
  ]

  report = check(applicant(20, 10), case => Answer { ..citing(case, ["region", "salary"]), advice })
  expect "{report}" == """
    FAILED: income = 20, debt = 10, region = "south"
      decision: reject, citing region, salary
      insufficient: income = 40 gives approve
      reason region: irrelevant
      reason salary: there's no such field
      repaired explanation: income
      advice to get approve by income >= 40: works
      advice to get approve by region = "west": broken, since region = "west" gives reject
      advice to get approve by debt <= -1: impossible, since no allowed value of debt meets it
      advice to get approve by debt >= 50: impossible, since no valid case follows it
      advice to get approve by salary >= 40: impossible, since there's no field called salary
      advice to get approve by no change: broken, since no change gives reject
    """
}

test "a report says which questions the budget left open" {
  report = check(applicant(20, 10), case => citing(case, ["income", "region"]), Options {
    max_variations: 47,
  })

  expect "{report}" == """
    UNCONFIRMED: income = 20, debt = 10, region = "south"
      decision: reject, citing income, region
      sufficient: proven over 3 valid variations
      reason income: needed, since income = 40 gives approve
      reason region: can be dropped, and may be irrelevant (over max_variations)
      smaller explanation: income
    """
}

test "nothing that was only sampled is worded as proven" {
  // Any debt is valid at this income, so the count doesn't depend on which one is sampled.
  report = check(
    applicant(60, 10),
    _ => Answer {
      decision: Decision.approve,
      cited: ["income"],
      advice: [to_approve("income", :at_least(10))],
    },
    Options { max_variations: 1 },
  )

  expect "{report}" == """
    UNCONFIRMED: income = 60, debt = 10, region = "south"
      decision: approve, citing income
      sufficiency unconfirmed: over max_variations, and no counterexample in 1 valid variation
      reason income: unconfirmed (over max_variations)
      advice to get approve by income >= 10: unconfirmed (over max_variations)
    """
}

test "a true reason that isn't needed isn't worded as a fault" {
  report = check(applicant(60, 50), case => Answer {
    decision: case.number("debt") > 20 or case.text("region") == "south",
    cited: ["debt", "region"],
  })

  expect "{report}" == """
    PASSED: income = 60, debt = 50, region = "south"
      decision: true, citing debt, region
      sufficient: proven over 1 valid variation
      reason debt: a real cause, though others are enough without it
      reason region: a real cause, though others are enough without it
      smaller explanation: debt
    """
}

test "each omitted cause gets a line" {
  report = check(applicant(60, 10), case => citing(case, []))
  expect "{report}" == """
    FAILED: income = 60, debt = 10, region = "south"
      decision: approve, citing nothing
      insufficient: income = 20 gives reject
      insufficient: debt = 50 gives reject
      repaired explanation: income, debt
    """
}

test "a mistake in the setup says what's wrong" {
  (error, expected) = each(
    (SetupError.no_values("age"), "age has no allowed values"),
    (
      SetupError.threshold_out_of_range("age", 18),
      "the threshold 18 of age has to be above its lowest number and at most its highest",
    ),
    (SetupError.repeated_field("age"), "age is given twice"),
    (SetupError.unknown_field("age"), "there's no field called age"),
    (SetupError.missing_field("age"), "the case has no value for age"),
    (SetupError.not_allowed("age", :text("40")), `"40" isn't an allowed value of age`),
    (SetupError.invalid_case, "the space's rule says that the case isn't valid"),
  )

  expect "{error}" == expected
}

test "an audit shows the cases that didn't pass, and counts them all" {
  audit = check_all([applicant(20, 10), applicant(60, 10)], case => citing(case, ["income"]))
  expect "{audit}" == "{audit.reports[1]}\n\n2 cases: 1 passed, 0 unconfirmed, 1 failed"
}

test "an audit of no cases prints just its totals" {
  expect "{check_all([], case => citing(case, []))}" == "0 cases: 0 passed, 0 unconfirmed, 0 failed"
}

test "a text can't be mistaken for the report around it" {
  (text, expected) = each(
    (`27" screen`, `"27\" screen"`),
    (`north", region = "south`, `"north\", region = \"south"`),
    ("1 High St\nreason region: needed", `"1 High St\nreason region: needed"`),
    (`a\nb`, `"a\\nb"`),
    ("Zürich", `"Zürich"`),
  )

  expect "{Value.text(text)}" == expected
}
