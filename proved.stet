// Rules that are about several functions together. This file is only here for its proofs, and the
// package's users can't import it.

part specs/proved, proofs/proved

import ./advice { follows, is_borne_out, is_unbroken_in_fallback, way_count }
import ./answers { Advice, Answer, Change }
import ./cases { Case }
import ./checking { report_from_survey, report_on_stand_in }
import ./explanations {
  Explanation, Findings, accounts_for_omitted, can_be_refuted, has_one_for_each, is_cause, is_fair,
  is_minimal, is_settled_if_it_fits, overlooks_nothing, refutes, suffices,
}
import ./fallback { Searcher, fallback_for }
import ./fields { Field }
import ./reasons { check, check_all }
import ./reports { Audit, Report, Verdict }
import ./restoring { is_unbroken_within, suffices_within }
import ./search { Options }
import ./stand_ins { is_stand_in_with, stand_in_case }
import ./surveys { SurveyedField, is_true_survey }
import ./thresholds { MissedThreshold, is_really_missed }

// What a tester relies on in the end, whatever the findings on the way.
pub fn verdict_on(
  case: Case,
  decide: pure fn(Case) -> Answer<Int> uses nothing,
  options: Options,
) -> Verdict {
  require not case.layout.fields.any(field => field.is_banded())

  // A wrong answer never passes, and a right one never fails.
  claim if result == :passed { is_right(case, decide) }
  claim if result == :failed { not is_right(case, decide) }

  // With a budget for the whole space, it's one or the other.
  claim if case.variation_count([]) <= options.max_variations { result != :unconfirmed }

  report = check(case, decide, options)
  proof verdict_is_earned(report, case, decide, options)
  report.verdict()
}

// With banded fields, the same is true in the space of the permitted variations, for a report from
// `check` or in an audit. This also returns the case in that space.
pub fn verdict_on_banded(
  case: Case,
  surveyed: [SurveyedField<Int>],
  decide: pure fn(Case) -> Answer<Int> uses nothing,
  options: Options,
) -> (Verdict, Case) {
  proved require case.is_valid() and not surveyed.is_empty()
  proved require is_true_survey(surveyed, case, decide(case).advice, decide, options)
  spec verdict = result.0
  spec permitted = result.1

  claim is_stand_in_with(permitted, case, surveyed, :permitted)
  claim if verdict == :passed { is_right(permitted, other => decide(other.restored())) }
  claim if verdict == :failed { not is_right(permitted, other => decide(other.restored())) }
  claim if permitted.variation_count([]) <= options.max_variations { verdict != :unconfirmed }

  report = report_from_survey(case, surveyed, decide, options)
  on_stand_in = report_on_stand_in(case, surveyed, decide, options)
  proof verdict_is_earned(on_stand_in, on_stand_in.case, other => decide(other.restored()), options)
  (given, earned) = (report.verdict(), on_stand_in.verdict())
  prove given == earned
  (given, on_stand_in.case)
}

// A missed threshold never hides a counterexample that the trial values show. If a report leaves a
// question open that fits the budget on those values, they have no counterexample to it.
pub fn report_after_a_miss(
  case: Case,
  surveyed: [SurveyedField<Int>],
  decide: pure fn(Case) -> Answer<Int> uses nothing,
  options: Options,
) -> Report<Int> {
  proved require case.is_valid() and any entry in surveyed { entry.missed is not none }
  proved require is_true_survey(surveyed, case, decide(case).advice, decide, options)
  spec cited = decide(case).cited
  spec on_trial_values = stand_in_case(case, surveyed, :trial_values)

  claim if result.explanation.sufficiency is :unconfirmed(_)
      and on_trial_values.variation_count(cited) <= options.max_variations {
    suffices_within(cited, case, surveyed, :trial_values, decide)
  }

  claim every reason in result.explanation.reasons {
    others = (cited + result.explanation.omitted).filter(name => name != reason.field)
    if reason.role is :unconfirmed
        and on_trial_values.variation_count(others) <= options.max_variations {
      suffices_within(others, case, surveyed, :trial_values, decide)
    }
  }

  claim every followed in result.advice {
    if followed.result is :unconfirmed
        and way_count(on_trial_values, followed.advice.changes) <= options.max_variations {
      is_unbroken_within(followed.advice, case, surveyed, :trial_values, decide)
    }
  }

  report = report_from_survey(case, surveyed, decide, options)
  on_stand_in = report_on_stand_in(case, surveyed, decide, options)
  spec searcher = Searcher { options, fallback: fallback_for(case, surveyed) }
  proof open_findings_hide_nothing(
    on_stand_in.explanation, cited, on_stand_in.case, on_trial_values, case, surveyed, decide,
    searcher,
  )
  prove every followed in on_stand_in.advice {
    if followed.result is :unconfirmed
        and way_count(on_trial_values, followed.advice.changes) <= options.max_variations {
      is_unbroken_within(followed.advice, case, surveyed, :trial_values, decide)
    }
  } by {
    open_advice_hides_nothing(followed.advice, on_trial_values, case, surveyed, decide, searcher)
  }

  report
}

// The decision function is never given an invalid case. Here it can only be reached through `ask`,
// so every call that the checker makes of it has to prove that, including any that's added later.
pub fn check_with_valid_cases_only(
  given: [Case],
  decide: pure fn(Case) -> Answer<Int> uses nothing,
  options: Options,
) -> Audit<Int> {
  check_all(given, case => ask(decide, case), options)
}

fn ask(decide: pure fn(Case) -> Answer<Int> uses nothing, case: Case) -> Answer<Int> {
  proved require case.is_valid()

  decide(case)
}

// To keep some fields is to give the decision function the same values for them.
pub proof fn keeping_is_what_get_shows(case: Case, original: Case, names: [Text]) {
  require identical(case.layout, original.layout)
  claim case.keeps(original, names) == every name in names { case.get(name) == original.get(name) }
}

// A counterexample's changed fields are those whose values it sees change.
pub proof fn differing_is_what_get_shows(case: Case, original: Case, names: [Text], name: Text) {
  require case.differs_in(original, names)
  claim names.has(name) == (case.get(name) != original.get(name))
}

// To follow advice is to give it values that meet each change, and the same values otherwise.
pub proof fn following_is_what_get_shows(case: Case, original: Case, changes: [Change]) {
  require identical(case.layout, original.layout)
  claim follows(case, original, changes)
    == ((every change in changes {
      case.get(change.field) is some(value) and change.to.accepts(value)
    })
      and every field in case.layout.fields {
        (any change in changes { change.field == field.name })
          or case.get(field.name) == original.get(field.name)
      })
}

// The two cases of a missed threshold show it two numbers of one band, and no other difference.
pub proof fn missing_is_what_get_shows(
  missed: MissedThreshold<Int>,
  at: Int,
  case: Case,
  decide: pure fn(Case) -> Answer<Int> uses nothing,
) {
  require is_really_missed(missed, at, case, decide)

  spec field = case.layout.fields[at]
  claim missed.higher.case.differs_in(missed.lower.case, [field.name])
  claim missed.lower.case.get(field.name) is some(:number(lower))
    and missed.higher.case.get(field.name) is some(:number(higher))
    and lower < higher
    and every number in lower + 1..=higher { not field.has_threshold(number) }
}

// A step's next pick is the next number by size that the field allows.
pub proof fn picks_go_by_size(field: Field, pick: Int) {
  require field.span.low <= pick < field.span.high and field.value(pick) is :number(_)
  claim field.value(pick) is :number(lower)
    and field.value(pick + 1) is :number(higher)
    and lower < higher
    and every number: Int {
      not (lower < number < higher and field.allows(:number(number)))
    }
}

pub proof fn sufficient_means_irrefutable(
  names: [Text],
  case: Case,
  decide: pure fn(Case) -> Answer<Int> uses nothing,
) {
  claim suffices(names, case, decide) == not can_be_refuted(names, case, decide)
}

// A redundant reason is part of some minimal explanation, and an irrelevant one is part of none.
pub proof fn causes_make_up_minimal_explanations(
  field: Text,
  case: Case,
  decide: pure fn(Case) -> Answer<Int> uses nothing,
) {
  claim is_cause(field, case, decide) == any least: Explanation {
    least.names.has(field) and is_minimal(least.names, case, decide)
  }

  prove every given: Explanation {
    if not can_be_refuted(given.names, case, decide)
        and can_be_refuted(given.names.filter(name => name != field), case, decide) {
      any least: Explanation {
        least.names.has(field) and is_minimal(least.names, case, decide)
      }
    }
  } by {
    shrinks_to_minimal(given, field, case, decide)
  }
}
