part of proved

proof fn verdict_is_earned(
  report: Report<Int>,
  case: Case,
  decide: pure fn(Case) -> Answer<Int> uses nothing,
  options: Options,
) {
  spec cited = decide(case).cited
  spec held = cited + report.explanation.omitted

  require case.is_valid() and match report.explanation.sufficiency {
    :proven(_) => suffices(cited, case, decide)
    :insufficient(found) => refutes(found, case, cited, decide)
    :unconfirmed(_) => case.variation_count(cited) > options.max_variations
  }

  require accounts_for_omitted(report.explanation, cited),
    has_one_for_each(report.explanation.reasons, cited)
  require every reason in report.explanation.reasons {
    is_fair(reason, case, held, decide) and is_settled_if_it_fits(reason, case, held, options)
  }

  require identical(report.advice.map(followed => followed.advice), decide(case).advice)
  require every followed in report.advice {
    is_borne_out(followed.result, followed.advice, case, decide)
      and if followed.result is :unconfirmed {
        way_count(case, followed.advice.changes) > options.max_variations
      } else {
        true
      }
  }

  claim if report.verdict() returns :passed { is_right(case, decide) }
  claim if report.verdict() returns :failed { not is_right(case, decide) }
  claim if report.verdict() returns :unconfirmed {
    case.variation_count([]) > options.max_variations
  }

  sufficient_means_irrefutable(cited, case, decide)

  // A reason that a sufficient explanation needs is a cause, with that explanation to show it.
  prove if report.explanation.sufficiency is :proven(_) {
    every reason in report.explanation.reasons {
      if reason.role is :needed(_) { is_cause(reason.field, case, decide) }
    }
  }

  prove every name in cited { case.has_field(name) or not is_cause(name, case, decide) } by {
    if not case.has_field(name) { unknown_is_no_cause(name, case, decide) }
  }

  cases.holding_more(case, [], cited)
  prove every reason in report.explanation.reasons {
    case.variation_count(held.filter(name => name != reason.field)) <= case.variation_count([])
  } by {
    cases.holding_more(case, [], held.filter(name => name != reason.field))
  }

  prove every followed in report.advice {
    way_count(case, followed.advice.changes) <= case.variation_count([])
  } by {
    advice.ways_are_variations(case, followed.advice.changes)
  }
}

proof fn unknown_is_no_cause(
  field: Text,
  case: Case,
  decide: pure fn(Case) -> Answer<Int> uses nothing,
) {
  require not case.has_field(field)
  claim not is_cause(field, case, decide)
}

proof fn shrinks_to_minimal(
  given: Explanation,
  field: Text,
  case: Case,
  decide: pure fn(Case) -> Answer<Int> uses nothing,
) {
  require not can_be_refuted(given.names, case, decide)
  require can_be_refuted(given.names.filter(name => name != field), case, decide)
  decreases given.names.size
  claim any least: Explanation {
    least.names.has(field) and is_minimal(least.names, case, decide)
  }

  if given.names.first_where(
    spare => not can_be_refuted(given.names.filter(name => name != spare), case, decide)
  ) is some(spare) {
    spec rest = given.names.filter(name => name != spare)
    explanations.holding_fewer(
      rest.filter(name => name != field),
      given.names.filter(name => name != field),
      case,
      decide,
    )
    shrinks_to_minimal(Explanation { names: rest }, field, case, decide)
  }
}

proof fn open_findings_hide_nothing<D: Key + Copy + Owned>(
  findings: Findings<D>,
  cited: [Text],
  stand_in: Case,
  on_trial_values: Case,
  case: Case,
  surveyed: [SurveyedField<D>],
  decide: pure fn(Case) -> Answer<D> uses nothing,
  searcher: Searcher,
) {
  require stand_in.stands_in_for(case),
    is_stand_in_with(on_trial_values, case, surveyed, :trial_values)
  require searcher.fallback is some(fallback)
    and identical(fallback.on_trial_values, on_trial_values)
  require overlooks_nothing(findings, cited, stand_in, other => decide(other.restored()), searcher)
  claim if findings.sufficiency is :unconfirmed(_)
      and on_trial_values.variation_count(cited) <= searcher.options.max_variations {
    suffices_within(cited, case, surveyed, :trial_values, decide)
  } by {
    cases.restoring(stand_in, case)
    restoring.stand_in_shows_sufficiency(
      cited, on_trial_values, case, surveyed, :trial_values, decide,
    )
  }

  claim every reason in findings.reasons {
    if reason.role is :unconfirmed
        and on_trial_values.variation_count(
          (cited + findings.omitted).filter(name => name != reason.field)
        ) <= searcher.options.max_variations {
      suffices_within(
        (cited + findings.omitted).filter(name => name != reason.field),
        case,
        surveyed,
        :trial_values,
        decide,
      )
    }
  } by {
    restoring.stand_in_shows_sufficiency(
      (cited + findings.omitted).filter(name => name != reason.field),
      on_trial_values,
      case,
      surveyed,
      :trial_values,
      decide,
    )
  }
}

proof fn open_advice_hides_nothing<D: Key + Copy + Owned>(
  advice: Advice<D>,
  on_trial_values: Case,
  case: Case,
  surveyed: [SurveyedField<D>],
  decide: pure fn(Case) -> Answer<D> uses nothing,
  searcher: Searcher,
) {
  require is_stand_in_with(on_trial_values, case, surveyed, :trial_values),
    way_count(on_trial_values, advice.changes) <= searcher.options.max_variations
  require searcher.fallback is some(fallback)
    and identical(fallback.on_trial_values, on_trial_values)
  require is_unbroken_in_fallback(advice, other => decide(other.restored()), searcher)
  claim is_unbroken_within(advice, case, surveyed, :trial_values, decide)

  restoring.ways_have_stand_ins(advice.changes, on_trial_values, case, surveyed, :trial_values)
}
