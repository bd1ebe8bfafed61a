// The main path from a surveyed case to its report.
//
// All the checking is done in a *plain* space, which has no banded fields. A case that has some is
// replaced by a stand-in, and what's found about that is restored to the tester's own space.

import ./advice {
  FollowedAdvice, follow, is_borne_out, is_unbroken_in_fallback, refuting_way, way_count,
}
import ./answers { Answer }
import ./cases { Case }
import ./explanations {
  accounts_for_omitted, has_one_for_each, is_cause, is_fair, is_minimal, is_settled_if_it_fits,
  overlooks_nothing, refutes, shows_own_change, suffices,
}
import ./fallback { Searcher, fallback_for }
import ./nearness { are_near_enough, is_broken_near_enough, near_advice, near_findings }
import ./reports { Report }
import ./restoring {
  is_borne_out_as_permitted, is_fair_as_permitted, restored_advice, restored_findings,
  suffices_within,
}
import ./search { Options }
import ./stand_ins { stand_in_case }
import ./surveys { SurveyedField, fits_space, is_true_survey, reported_field, tells_of_all }

// Reports on a case of the tester's own space, once its banded fields have been surveyed. What's
// claimed here is true of every report, whether it's from `check` or part of an audit.
internal fn report_from_survey<D: Key + Copy + Owned>(
  case: Case,
  surveyed: [SurveyedField<D>],
  decide: pure fn(Case) -> Answer<D> uses nothing,
  options: Options,
) -> Report<D> {
  proved require case.is_valid()
  proved require is_true_survey(surveyed, case, decide(case).advice, decide, options)
  spec cited = decide(case).cited

  claim identical(result.case, case) and identical(result.answer, decide(case))
  claim tells_of_all(result.banded, surveyed)
  claim if result.explanation.sufficiency is :insufficient(found) {
    refutes(found, case, cited, decide)
  }

  claim every found in result.explanation.counterexamples { refutes(found, case, cited, decide) }
  claim if result.explanation.sufficiency is :proven(_) {
    suffices_within(cited, case, surveyed, :permitted, decide)
  }

  claim if result.explanation.improved is some(names) {
    suffices_within(names, case, surveyed, :permitted, decide)
  }

  claim every reason in result.explanation.reasons {
    is_fair_as_permitted(reason, case, cited + result.explanation.omitted, surveyed, decide)
  }

  claim identical(result.advice.map(followed => followed.advice), decide(case).advice)
  claim every followed in result.advice {
    is_borne_out_as_permitted(followed, case, surveyed, decide)
  }

  // All that report_on_plain_case claims is true of the case itself, or else of its stand-in.
  claim if surveyed.is_empty() {
    identical(result, report_on_plain_case(case, decide, Searcher { options }))
  } else {
    report = report_on_stand_in(case, surveyed, decide, options)
    identical(result.explanation, restored_findings(report.explanation))
      and identical(result.advice, report.advice.map(followed => restored_advice(followed)))
  }

  if surveyed.is_empty() {
    return report_on_plain_case(case, decide, Searcher { options })
  }

  report = report_on_stand_in(case, surveyed, decide, options)
  proof restoring.restored_findings_are_true(
    report.explanation, cited, report.case, case, surveyed, decide,
  )
  prove every followed in report.advice {
    is_borne_out_as_permitted(restored_advice(followed), case, surveyed, decide)
  } by {
    restoring.restored_advice_is_true(followed, report.case, case, surveyed, decide)
  }

  Report {
    case,
    answer: report.answer,
    banded: surveyed.map(entry => reported_field(entry)),
    explanation: restored_findings(report.explanation),
    advice: report.advice.map(followed => restored_advice(followed)),
  }
}

// Reports on the case's stand-in, in the space of its permitted variations. The report's cases are
// of that space, but decide is only shown the tester's own.
internal fn report_on_stand_in<D: Key + Copy + Owned>(
  case: Case,
  surveyed: [SurveyedField<D>],
  decide: pure fn(Case) -> Answer<D> uses nothing,
  options: Options,
) -> Report<D> {
  proved require case.is_valid() and case.layout.full is none and fits_space(surveyed, case)

  stand_in = stand_in_case(case, surveyed, :permitted)
  proof cases.restoring(stand_in, case)
  searcher = Searcher { options, fallback: fallback_for(case, surveyed) }
  report_on_plain_case(stand_in, other => decide(other.restored()), searcher)
}

// Reports on a case whose space has no banded fields, by every value that the space allows.
fn report_on_plain_case<D: Key + Copy + Owned>(
  case: Case,
  decide: pure fn(Case) -> Answer<D> uses nothing,
  searcher: Searcher,
) -> Report<D> {
  proved require case.is_valid()
  spec cited = decide(case).cited

  claim identical(result.case, case) and identical(result.answer, decide(case))
  claim result.banded.is_empty()
  claim if result.explanation.sufficiency is :insufficient(found) {
    refutes(found, case, cited, decide)
  }

  claim every found in result.explanation.counterexamples { refutes(found, case, cited, decide) }
  claim accounts_for_omitted(result.explanation, cited)
  claim if case.variation_count(cited) <= searcher.options.max_variations {
    every name in result.explanation.omitted { is_cause(name, case, decide) }
  }

  claim if result.explanation.sufficiency is :proven(_) { suffices(cited, case, decide) }
  claim if result.explanation.improved is some(names) { suffices(names, case, decide) }
  claim if result.explanation.improved is some(names) {
    every name in names { (cited + result.explanation.omitted).has(name) }
  }

  claim if case.variation_count([]) <= searcher.options.max_variations {
    if result.explanation.improved is some(names) {
      is_minimal(names, case, decide)
    } else {
      is_minimal(cited, case, decide)
    }
  }

  claim has_one_for_each(result.explanation.reasons, cited)
  claim every reason in result.explanation.reasons {
    is_fair(reason, case, cited + result.explanation.omitted, decide) and shows_own_change(reason)
  }

  claim identical(result.advice.map(followed => followed.advice), decide(case).advice)
  claim every followed in result.advice {
    is_borne_out(followed.result, followed.advice, case, decide)
  }

  claim are_near_enough(result.explanation, case, decide)
  claim every followed in result.advice { is_broken_near_enough(followed, case, decide) }

  // A question is only left open if it's over the budget.
  claim if result.explanation.sufficiency is :unconfirmed(_) {
    case.variation_count(cited) > searcher.options.max_variations
  }

  claim every reason in result.explanation.reasons {
    is_settled_if_it_fits(reason, case, cited + result.explanation.omitted, searcher.options)
  }

  claim every followed in result.advice {
    if followed.result is :unconfirmed {
      way_count(case, followed.advice.changes) > searcher.options.max_variations
    }
  }

  // And only if the fallback's trial values don't settle it within the budget.
  claim overlooks_nothing(result.explanation, cited, case, decide, searcher)
  claim every followed in result.advice {
    if followed.result is :unconfirmed {
      is_unbroken_in_fallback(followed.advice, decide, searcher)
    }
  }

  answer = decide(case)
  var followed = List<FollowedAdvice<D>>(), leads = List<Case>()
  for suggestion in answer.advice {
    outcome = follow(case, suggestion, decide, searcher)

    // Advice points to cases that refute the explanation or need a reason, which a sample of a
    // large space could miss.
    if outcome is :works(example) { leads.push(example) }
    if outcome is :broken(found) { leads.push(found.case) }
    if refuting_way(case, suggestion.changes, decide, searcher) is some(way) { leads.push(way) }

    followed.push(FollowedAdvice { advice: suggestion, result: outcome })
  }

  findings = explanations.examine(case, answer.cited, leads, decide, searcher)
  Report {
    case,
    answer,
    explanation: near_findings(findings, case, decide),
    advice: followed.map(each => near_advice(each, case, decide)),
  }
}
