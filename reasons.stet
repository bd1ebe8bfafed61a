// Tests whether the reasons that a decision function gives really account for its decisions.

pub module

import ./advice { follow, is_borne_out, is_unbroken_in_fallback, refuting_way, way_count }
import ./answers
import ./audits { keeps_its_own, miss_alike, survey_all }
import ./cases
import ./counterexamples
import ./explanations {
  accounts_for_omitted, has_one_for_each, is_cause, is_fair, is_minimal, is_settled_if_it_fits,
  overlooks_nothing, refutes, shows_own_change, suffices,
}
import ./fallback { Searcher, fallback_for }
import ./fields
import ./nearness { are_near_enough, is_broken_near_enough, near_advice, near_findings }
import ./reports
import ./restoring {
  is_borne_out_as_permitted, is_fair_as_permitted, restored_advice, restored_findings,
  suffices_within,
}
import ./search
import ./stand_ins { stand_in_case }
import ./surveys { SurveyedField, is_true_survey, reported_field, survey, tells_of_all }
import ./thresholds

pub type Budget = search.Budget

// What the tester supplies.
pub type Value = fields.Value
pub type Field = fields.Field
pub type SetupError = fields.SetupError
pub type Space = cases.Space
pub type Case = cases.Case
pub type Answer<D: Owned> = answers.Answer<D>
pub type Advice<D: Owned> = answers.Advice<D>
pub type Change = answers.Change
pub type Target = fields.Target
pub type Options = search.Options

// What comes back.
pub type Report<D: Owned> = reports.Report<D>
pub type Audit<D: Owned> = reports.Audit<D>
pub type Verdict = reports.Verdict
pub type BandedField<D: Owned> = surveys.BandedField<D>
pub type Coverage<D: Owned> = surveys.Coverage<D>
pub type MissedThreshold<D: Owned> = thresholds.MissedThreshold<D>
pub type Decided<D: Owned> = thresholds.Decided<D>
pub type Findings<D: Owned> = explanations.Findings<D>
pub type Sufficiency<D: Owned> = explanations.Sufficiency<D>
pub type Reason<D: Owned> = explanations.Reason<D>
pub type Role<D: Owned> = explanations.Role<D>
pub type Counterexample<D: Owned> = counterexamples.Counterexample<D>
pub type FollowedAdvice<D: Owned> = advice.FollowedAdvice<D>
pub type AdviceResult<D: Owned> = advice.AdviceResult<D>
pub type Obstacle = advice.Obstacle

// Tests the explanation and the advice that decide gives for one case. decide can't use ports,
// since nothing could be proven about a function that may answer the same case in two ways.
pub fn check<D: Key + Copy + Owned>(
  case: Case,
  decide: pure fn(Case) -> Answer<D> uses nothing,
  options: Options = Options {},
) -> Report<D> {
  // Space.case only makes valid cases, but a space's rule is also shown the others.
  require case.is_valid()
  spec surveyed = survey(case, decide, options)

  claim is_true_survey(surveyed, case, decide(case).advice, decide, options)
  claim identical(result, check_surveyed(case, surveyed, decide, options))

  check_surveyed(case, survey(case, decide, options), decide, options)
}

// Makes a report, once it's settled how to check each banded field. What's claimed here is true of
// every report, whether it's from `check` or part of an audit.
internal fn check_surveyed<D: Key + Copy + Owned>(
  case: Case,
  surveyed: [SurveyedField<D>],
  decide: pure fn(Case) -> Answer<D> uses nothing,
  options: Options,
) -> Report<D> {
  proved require case.is_valid()
  proved require is_true_survey(surveyed, case, decide(case).advice, decide, options)
  spec cited = decide(case).cited

  claim identical(result.case, case) and identical(result.answer, decide(case))
  claim tells_of_all(result.banded, surveyed)
  claim if result.explanation.sufficiency is :insufficient(found) {
    refutes(found, case, cited, decide)
  }

  claim every found in result.explanation.counterexamples { refutes(found, case, cited, decide) }
  claim if result.explanation.sufficiency is :proven(_) {
    suffices_within(cited, case, surveyed, :permitted, decide)
  }

  claim if result.explanation.improved is some(names) {
    suffices_within(names, case, surveyed, :permitted, decide)
  }

  claim every reason in result.explanation.reasons {
    is_fair_as_permitted(reason, case, cited + result.explanation.omitted, surveyed, decide)
  }

  claim identical(result.advice.map(followed => followed.advice), decide(case).advice)
  claim every followed in result.advice {
    is_borne_out_as_permitted(followed, case, surveyed, decide)
  }

  // All that check_variations claims is true of the case itself, or else of its trial values.
  claim if surveyed.is_empty() {
    identical(result, check_variations(case, decide, Searcher { options }))
  } else {
    searcher = Searcher { options, fallback: fallback_for(case, surveyed) }
    on_stand_in = check_stand_in(stand_in_case(case, surveyed, :permitted), decide, searcher)
    identical(result.explanation, restored_findings(on_stand_in.explanation))
      and identical(result.advice, on_stand_in.advice.map(followed => restored_advice(followed)))
  }

  if surveyed.is_empty() { return check_variations(case, decide, Searcher { options }) }
  answer = decide(case)
  stand_in = stand_in_case(case, surveyed, :permitted)
  proof cases.restoring(stand_in, case)
  report =
    check_stand_in(stand_in, decide, Searcher { options, fallback: fallback_for(case, surveyed) })
  proof restoring.restored_findings_are_true(
    report.explanation, cited, stand_in, case, surveyed, decide,
  )
  prove every followed in report.advice {
    is_borne_out_as_permitted(restored_advice(followed), case, surveyed, decide)
  } by {
    restoring.restored_advice_is_true(followed, stand_in, case, surveyed, decide)
  }

  Report {
    case,
    answer,
    banded: surveyed.map(entry => reported_field(entry)),
    explanation: restored_findings(report.explanation),
    advice: report.advice.map(followed => restored_advice(followed)),
  }
}

// Checks a stand-in, and only shows decide the tester's own space.
internal fn check_stand_in<D: Key + Copy + Owned>(
  stand_in: Case,
  decide: pure fn(Case) -> Answer<D> uses nothing,
  searcher: Searcher,
) -> Report<D> {
  proved require stand_in.is_valid()

  check_variations(stand_in, other => decide(other.restored()), searcher)
}

// Checks a case against every value that its space allows.
internal fn check_variations<D: Key + Copy + Owned>(
  case: Case,
  decide: pure fn(Case) -> Answer<D> uses nothing,
  searcher: Searcher,
) -> Report<D> {
  proved require case.is_valid()
  spec cited = decide(case).cited

  claim identical(result.case, case) and identical(result.answer, decide(case))
  claim result.banded.is_empty()
  claim if result.explanation.sufficiency is :insufficient(found) {
    refutes(found, case, cited, decide)
  }

  claim every found in result.explanation.counterexamples { refutes(found, case, cited, decide) }
  claim accounts_for_omitted(result.explanation, cited)
  claim if case.variation_count(cited) <= searcher.options.max_variations {
    every name in result.explanation.omitted { is_cause(name, case, decide) }
  }

  claim if result.explanation.sufficiency is :proven(_) { suffices(cited, case, decide) }
  claim if result.explanation.improved is some(names) { suffices(names, case, decide) }
  claim if result.explanation.improved is some(names) {
    every name in names { (cited + result.explanation.omitted).has(name) }
  }

  claim if case.variation_count([]) <= searcher.options.max_variations {
    if result.explanation.improved is some(names) {
      is_minimal(names, case, decide)
    } else {
      is_minimal(cited, case, decide)
    }
  }

  claim has_one_for_each(result.explanation.reasons, cited)
  claim every reason in result.explanation.reasons {
    is_fair(reason, case, cited + result.explanation.omitted, decide) and shows_own_change(reason)
  }

  claim identical(result.advice.map(followed => followed.advice), decide(case).advice)
  claim every followed in result.advice {
    is_borne_out(followed.result, followed.advice, case, decide)
  }

  claim are_near_enough(result.explanation, case, decide)
  claim every followed in result.advice { is_broken_near_enough(followed, case, decide) }

  // A question is only left open if it's over the budget.
  claim if result.explanation.sufficiency is :unconfirmed(_) {
    case.variation_count(cited) > searcher.options.max_variations
  }

  claim every reason in result.explanation.reasons {
    is_settled_if_it_fits(reason, case, cited + result.explanation.omitted, searcher.options)
  }

  claim every followed in result.advice {
    if followed.result is :unconfirmed {
      way_count(case, followed.advice.changes) > searcher.options.max_variations
    }
  }

  // And only if the fallback's trial values don't settle it within the budget.
  claim overlooks_nothing(result.explanation, cited, case, decide, searcher)
  claim every followed in result.advice {
    if followed.result is :unconfirmed {
      is_unbroken_in_fallback(followed.advice, decide, searcher)
    }
  }

  answer = decide(case)
  var followed = List<FollowedAdvice<D>>(), leads = List<Case>()
  for suggestion in answer.advice {
    outcome = follow(case, suggestion, decide, searcher)

    // Advice points to cases that refute the explanation or need a reason, which a sample of a
    // large space could miss.
    if outcome is :works(example) { leads.push(example) }
    if outcome is :broken(found) { leads.push(found.case) }
    if refuting_way(case, suggestion.changes, decide, searcher) is some(way) { leads.push(way) }

    followed.push(FollowedAdvice { advice: suggestion, result: outcome })
  }

  findings = explanations.examine(case, answer.cited, leads, decide, searcher)
  Report {
    case,
    answer,
    explanation: near_findings(findings, case, decide),
    advice: followed.map(each => near_advice(each, case, decide)),
  }
}

// Checks each of the cases. A threshold that's missed for one counts for all of the same space.
pub fn check_all<D: Key + Copy + Owned>(
  cases: [Case],
  decide: pure fn(Case) -> Answer<D> uses nothing,
  options: Options = Options {},
) -> Audit<D> {
  require cases.all(case => case.is_valid())
  spec all_surveyed = survey_all(cases, decide, options)

  claim result.reports.size == cases.size
  claim every at, case in cases {
    is_true_survey(all_surveyed[at], case, decide(case).advice, decide, options)
      and identical(result.reports[at], check_surveyed(case, all_surveyed[at], decide, options))
  }

  // No case loses a missed threshold that it finds by itself, and it counts for all of its space.
  claim every at, case in cases {
    keeps_its_own(all_surveyed[at], survey(case, decide, options))
  }

  claim every i, one in cases {
    every j, other in cases {
      if identical(one.layout, other.layout) { miss_alike(all_surveyed[i], all_surveyed[j]) }
    }
  }

  settled = survey_all(cases, decide, options)
  Audit {
    reports: List.filled_by(
      cases.size,
      at => check_surveyed(cases[at], settled[at], decide, options),
    ),
  }
}
