part of trials

proof fn keeping_carries_over(
  other_trial: Case,
  other: Case,
  trial: Case,
  case: Case,
  held: [Text],
) {
  require trial.stands_for(case),
    other_trial.stands_for(other),
    identical(other_trial.layout, trial.layout)
  claim other_trial.keeps(trial, held) == other.keeps(case, held)
  claim other_trial.differs_in(trial, held) == other.differs_in(case, held)
}

proof fn following_carries_over(
  other_trial: Case,
  other: Case,
  trial: Case,
  case: Case,
  changes: [Change],
) {
  require trial.stands_for(case),
    other_trial.stands_for(other),
    identical(other_trial.layout, trial.layout)
  claim follows(other_trial, trial, changes) == follows(other, case, changes)
}

proof fn permitted_is_tried<D: Owned>(
  other: Case,
  trial: Case,
  case: Case,
  banded: [BandedField<D>],
) {
  require is_trial_of(trial, case, banded),
    identical(other.layout, case.layout),
    is_permitted(other, banded)
  claim any stand_in: Case {
    identical(stand_in.layout, trial.layout) and stand_in.stands_for(other)
  }

  cases.has_stand_in(other, trial)
}

proof fn refuting_carries_over<D: Key + Copy + Owned>(
  found: Counterexample<D>,
  held: [Text],
  trial: Case,
  case: Case,
  decide: pure fn(Case) -> Answer<D> uses nothing,
) {
  require trial.stands_for(case), refutes(found, trial, held, other => decide(other.restored()))
  claim refutes(restored_counterexample(found), case, held, decide)

  cases.restoring(trial, case)
  keeping_carries_over(found.case, found.case.restored(), trial, case, held)
  keeping_carries_over(found.case, found.case.restored(), trial, case, found.changed)
}

proof fn sufficiency_carries_over<D: Key + Copy + Owned>(
  held: [Text],
  trial: Case,
  case: Case,
  banded: [BandedField<D>],
  decide: pure fn(Case) -> Answer<D> uses nothing,
) {
  require is_trial_of(trial, case, banded), suffices(held, trial, other => decide(other.restored()))
  claim suffices_as_tried(held, case, banded, decide)

  cases.restoring(trial, case)
  prove every other: Case {
    if other.keeps(case, held) and is_permitted(other, banded) and other.is_valid() {
      decide(other).decision == decide(case).decision
    }
  } by {
    permitted_is_tried(other, trial, case, banded)
    prove every stand_in: Case {
      if identical(stand_in.layout, trial.layout) and stand_in.stands_for(other) {
        decide(other).decision == decide(case).decision
      }
    }
  }
}

internal proof fn findings_carry_over<D: Key + Copy + Owned>(
  findings: Findings<D>,
  cited: [Text],
  trial: Case,
  case: Case,
  banded: [BandedField<D>],
  decide: pure fn(Case) -> Answer<D> uses nothing,
) {
  require is_trial_of(trial, case, banded)
  require every found in findings.counterexamples {
    refutes(found, trial, cited, other => decide(other.restored()))
  }

  require if findings.sufficiency is :insufficient(found) {
    refutes(found, trial, cited, other => decide(other.restored()))
  }

  require if findings.sufficiency is :proven(_) {
    suffices(cited, trial, other => decide(other.restored()))
  }

  require if findings.improved is some(better) {
    suffices(better, trial, other => decide(other.restored()))
  }

  require every reason in findings.reasons {
    is_fair(reason, trial, cited + findings.omitted, other => decide(other.restored()))
  }

  claim every found in findings.counterexamples {
    refutes(restored_counterexample(found), case, cited, decide)
  } by {
    refuting_carries_over(found, cited, trial, case, decide)
  }

  claim every reason in findings.reasons {
    is_fair_as_tried(restored_reason(reason), case, cited + findings.omitted, banded, decide)
  }

  claim if findings.sufficiency is :insufficient(found) {
    refutes(restored_counterexample(found), case, cited, decide)
  }

  claim if findings.sufficiency is :proven(_) { suffices_as_tried(cited, case, banded, decide) }
  claim if findings.improved is some(better) { suffices_as_tried(better, case, banded, decide) }

  if findings.sufficiency is :proven(_) {
    sufficiency_carries_over(cited, trial, case, banded, decide)
  }
}

internal proof fn advice_carries_over<D: Key + Copy + Owned>(
  followed: FollowedAdvice<D>,
  trial: Case,
  case: Case,
  banded: [BandedField<D>],
  decide: pure fn(Case) -> Answer<D> uses nothing,
) {
  require is_trial_of(trial, case, banded)
  require is_borne_out(followed.result, followed.advice, trial, other => decide(other.restored()))
  claim is_borne_out_as_tried(restored_advice(followed), case, banded, decide)

  spec changes = followed.advice.changes
  if followed.result is :works(example) {
    following_carries_over(example, example.restored(), trial, case, changes)
  }

  if followed.result is :broken(found) {
    following_carries_over(found.case, found.case.restored(), trial, case, changes)
    keeping_carries_over(found.case, found.case.restored(), trial, case, found.changed)
  }

  ways_are_tried(changes, trial, case, banded)
}

proof fn ways_are_tried<D: Owned>(
  changes: [Change],
  trial: Case,
  case: Case,
  banded: [BandedField<D>],
) {
  require is_trial_of(trial, case, banded)
  claim every other: Case {
    if follows(other, case, changes) and is_permitted(other, banded) {
      any stand_in: Case {
        follows(stand_in, trial, changes) and identical(stand_in.restored(), other)
      }
    }
  } by {
    permitted_is_tried(other, trial, case, banded)
    prove every stand_in: Case {
      if identical(stand_in.layout, trial.layout) and stand_in.stands_for(other) {
        follows(stand_in, trial, changes) and identical(stand_in.restored(), other)
      }
    } by {
      cases.restoring(stand_in, other)
    }
  }
}

internal proof fn open_findings_carry_over<D: Key + Copy + Owned>(
  findings: Findings<D>,
  cited: [Text],
  trial: Case,
  listed: Case,
  case: Case,
  tried: [BandedField<D>],
  fallback: Fallback?,
  decide: pure fn(Case) -> Answer<D> uses nothing,
  options: Options,
) {
  require trial.stands_for(case), is_trial_of(listed, case, tried)
  require fallback is some(extra) and identical(extra.on_trial_values, listed)
  require overlooks_nothing(
    findings,
    cited,
    trial,
    fallback,
    other => decide(other.restored()),
    options,
  )
  claim if findings.sufficiency is :unconfirmed(_)
      and listed.variation_count(cited) <= options.max_variations {
    suffices_as_tried(cited, case, tried, decide)
  } by {
    cases.restoring(trial, case)
    sufficiency_carries_over(cited, listed, case, tried, decide)
  }

  claim every reason in findings.reasons {
    if reason.role is :unconfirmed
        and listed.variation_count((cited + findings.omitted).filter(name => name != reason.field))
          <= options.max_variations {
      suffices_as_tried(
        (cited + findings.omitted).filter(name => name != reason.field),
        case,
        tried,
        decide,
      )
    }
  } by {
    sufficiency_carries_over(
      (cited + findings.omitted).filter(name => name != reason.field),
      listed,
      case,
      tried,
      decide,
    )
  }
}

internal proof fn open_advice_carries_over<D: Key + Copy + Owned>(
  advice: Advice<D>,
  listed: Case,
  case: Case,
  tried: [BandedField<D>],
  fallback: Fallback?,
  decide: pure fn(Case) -> Answer<D> uses nothing,
  options: Options,
) {
  require is_trial_of(listed, case, tried),
    way_count(listed, advice.changes) <= options.max_variations
  require fallback is some(extra) and identical(extra.on_trial_values, listed)
  require holds_in_fallback(advice, fallback, other => decide(other.restored()), options)
  claim is_unbroken_as_tried(advice, case, tried, decide)

  ways_are_tried(advice.changes, listed, case, tried)
}

internal proof fn survey_stays_true<D: Key + Copy + Owned>(
  after: [BandedField<D>],
  before: [BandedField<D>],
  case: Case,
  advice: [Advice<D>],
  decide: pure fn(Case) -> Answer<D> uses nothing,
  options: Options,
) {
  require is_true_survey(before, case, advice, decide, options), after.size == before.size
  require every i, entry in after {
    entry.field == before[i].field
      and (identical(entry, before[i]) or is_true_miss(entry, case, advice, decide, options))
  }

  claim is_true_survey(after, case, advice, decide, options)

  prove after.map(entry => entry.field) == before.map(entry => entry.field)

  still_fits(after, before, case)
}

proof fn still_fits<D: Owned>(after: [BandedField<D>], before: [BandedField<D>], case: Case) {
  require fits_space(before, case), after.size == before.size
  require every i, entry in after {
    entry.field == before[i].field and every field in case.layout.fields {
      if field.name == entry.field and fits_field(before[i], field) { fits_field(entry, field) }
    }
  }

  claim fits_space(after, case)
}

internal proof fn misses_are_of_space<D: Key + Copy + Owned>(
  banded: [BandedField<D>],
  case: Case,
  advice: [Advice<D>],
  decide: pure fn(Case) -> Answer<D> uses nothing,
  options: Options,
) {
  require is_true_survey(banded, case, advice, decide, options)
  claim every entry in banded { is_of_space(entry, case) }
}
