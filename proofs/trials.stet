part of trials

proof fn stand_ins_keep_alike(
  other_stand_in: Case,
  other: Case,
  stand_in: Case,
  case: Case,
  held: [Text],
) {
  require stand_in.stands_in_for(case),
    other_stand_in.stands_in_for(other),
    identical(other_stand_in.layout, stand_in.layout)
  claim other_stand_in.keeps(stand_in, held) == other.keeps(case, held)
  claim other_stand_in.differs_in(stand_in, held) == other.differs_in(case, held)
}

proof fn stand_ins_follow_alike(
  other_stand_in: Case,
  other: Case,
  stand_in: Case,
  case: Case,
  changes: [Change],
) {
  require stand_in.stands_in_for(case),
    other_stand_in.stands_in_for(other),
    identical(other_stand_in.layout, stand_in.layout)
  claim follows(other_stand_in, stand_in, changes) == follows(other, case, changes)
}

proof fn permitted_has_stand_in<D: Owned>(
  other: Case,
  stand_in: Case,
  case: Case,
  banded: [BandedField<D>],
) {
  require is_stand_in_with(stand_in, case, banded),
    identical(other.layout, case.layout),
    is_permitted(other, banded)
  claim any other_stand_in: Case {
    identical(other_stand_in.layout, stand_in.layout) and other_stand_in.stands_in_for(other)
  }

  cases.has_stand_in(other, stand_in)
}

proof fn restored_counterexample_refutes<D: Key + Copy + Owned>(
  found: Counterexample<D>,
  held: [Text],
  stand_in: Case,
  case: Case,
  decide: pure fn(Case) -> Answer<D> uses nothing,
) {
  require stand_in.stands_in_for(case),
    refutes(found, stand_in, held, other => decide(other.restored()))
  claim refutes(restored_counterexample(found), case, held, decide)

  cases.restoring(stand_in, case)
  stand_ins_keep_alike(found.case, found.case.restored(), stand_in, case, held)
  stand_ins_keep_alike(found.case, found.case.restored(), stand_in, case, found.changed)
}

proof fn stand_in_shows_sufficiency<D: Key + Copy + Owned>(
  held: [Text],
  stand_in: Case,
  case: Case,
  banded: [BandedField<D>],
  decide: pure fn(Case) -> Answer<D> uses nothing,
) {
  require is_stand_in_with(stand_in, case, banded),
    suffices(held, stand_in, other => decide(other.restored()))
  claim suffices_as_tried(held, case, banded, decide)

  cases.restoring(stand_in, case)
  prove every other: Case {
    if other.keeps(case, held) and is_permitted(other, banded) and other.is_valid() {
      decide(other).decision == decide(case).decision
    }
  } by {
    permitted_has_stand_in(other, stand_in, case, banded)
    prove every other_stand_in: Case {
      if identical(other_stand_in.layout, stand_in.layout) and other_stand_in.stands_in_for(other) {
        decide(other).decision == decide(case).decision
      }
    }
  }
}

internal proof fn restored_findings_are_true<D: Key + Copy + Owned>(
  findings: Findings<D>,
  cited: [Text],
  stand_in: Case,
  case: Case,
  banded: [BandedField<D>],
  decide: pure fn(Case) -> Answer<D> uses nothing,
) {
  require is_stand_in_with(stand_in, case, banded)
  require every found in findings.counterexamples {
    refutes(found, stand_in, cited, other => decide(other.restored()))
  }

  require if findings.sufficiency is :insufficient(found) {
    refutes(found, stand_in, cited, other => decide(other.restored()))
  }

  require if findings.sufficiency is :proven(_) {
    suffices(cited, stand_in, other => decide(other.restored()))
  }

  require if findings.improved is some(better) {
    suffices(better, stand_in, other => decide(other.restored()))
  }

  require every reason in findings.reasons {
    is_fair(reason, stand_in, cited + findings.omitted, other => decide(other.restored()))
  }

  claim every found in findings.counterexamples {
    refutes(restored_counterexample(found), case, cited, decide)
  } by {
    restored_counterexample_refutes(found, cited, stand_in, case, decide)
  }

  claim every reason in findings.reasons {
    is_fair_as_tried(restored_reason(reason), case, cited + findings.omitted, banded, decide)
  }

  claim if findings.sufficiency is :insufficient(found) {
    refutes(restored_counterexample(found), case, cited, decide)
  }

  claim if findings.sufficiency is :proven(_) { suffices_as_tried(cited, case, banded, decide) }
  claim if findings.improved is some(better) { suffices_as_tried(better, case, banded, decide) }

  if findings.sufficiency is :proven(_) {
    stand_in_shows_sufficiency(cited, stand_in, case, banded, decide)
  }
}

internal proof fn restored_advice_is_true<D: Key + Copy + Owned>(
  followed: FollowedAdvice<D>,
  stand_in: Case,
  case: Case,
  banded: [BandedField<D>],
  decide: pure fn(Case) -> Answer<D> uses nothing,
) {
  require is_stand_in_with(stand_in, case, banded)
  require is_borne_out(
    followed.result,
    followed.advice,
    stand_in,
    other => decide(other.restored()),
  )
  claim is_borne_out_as_tried(restored_advice(followed), case, banded, decide)

  spec changes = followed.advice.changes
  if followed.result is :works(example) {
    stand_ins_follow_alike(example, example.restored(), stand_in, case, changes)
  }

  if followed.result is :broken(found) {
    stand_ins_follow_alike(found.case, found.case.restored(), stand_in, case, changes)
    stand_ins_keep_alike(found.case, found.case.restored(), stand_in, case, found.changed)
  }

  ways_have_stand_ins(changes, stand_in, case, banded)
}

proof fn ways_have_stand_ins<D: Owned>(
  changes: [Change],
  stand_in: Case,
  case: Case,
  banded: [BandedField<D>],
) {
  require is_stand_in_with(stand_in, case, banded)
  claim every other: Case {
    if follows(other, case, changes) and is_permitted(other, banded) {
      any other_stand_in: Case {
        follows(other_stand_in, stand_in, changes) and identical(other_stand_in.restored(), other)
      }
    }
  } by {
    permitted_has_stand_in(other, stand_in, case, banded)
    prove every other_stand_in: Case {
      if identical(other_stand_in.layout, stand_in.layout) and other_stand_in.stands_in_for(other) {
        follows(other_stand_in, stand_in, changes) and identical(other_stand_in.restored(), other)
      }
    } by {
      cases.restoring(other_stand_in, other)
    }
  }
}

internal proof fn open_findings_hide_nothing<D: Key + Copy + Owned>(
  findings: Findings<D>,
  cited: [Text],
  stand_in: Case,
  on_trial_values: Case,
  case: Case,
  tried: [BandedField<D>],
  fallback: Fallback?,
  decide: pure fn(Case) -> Answer<D> uses nothing,
  options: Options,
) {
  require stand_in.stands_in_for(case), is_stand_in_with(on_trial_values, case, tried)
  require fallback is some(extra) and identical(extra.on_trial_values, on_trial_values)
  require overlooks_nothing(
    findings,
    cited,
    stand_in,
    fallback,
    other => decide(other.restored()),
    options,
  )
  claim if findings.sufficiency is :unconfirmed(_)
      and on_trial_values.variation_count(cited) <= options.max_variations {
    suffices_as_tried(cited, case, tried, decide)
  } by {
    cases.restoring(stand_in, case)
    stand_in_shows_sufficiency(cited, on_trial_values, case, tried, decide)
  }

  claim every reason in findings.reasons {
    if reason.role is :unconfirmed
        and on_trial_values.variation_count(
          (cited + findings.omitted).filter(name => name != reason.field)
        ) <= options.max_variations {
      suffices_as_tried(
        (cited + findings.omitted).filter(name => name != reason.field),
        case,
        tried,
        decide,
      )
    }
  } by {
    stand_in_shows_sufficiency(
      (cited + findings.omitted).filter(name => name != reason.field),
      on_trial_values,
      case,
      tried,
      decide,
    )
  }
}

internal proof fn open_advice_hides_nothing<D: Key + Copy + Owned>(
  advice: Advice<D>,
  on_trial_values: Case,
  case: Case,
  tried: [BandedField<D>],
  fallback: Fallback?,
  decide: pure fn(Case) -> Answer<D> uses nothing,
  options: Options,
) {
  require is_stand_in_with(on_trial_values, case, tried),
    way_count(on_trial_values, advice.changes) <= options.max_variations
  require fallback is some(extra) and identical(extra.on_trial_values, on_trial_values)
  require is_unbroken_in_fallback(advice, fallback, other => decide(other.restored()), options)
  claim is_unbroken_as_tried(advice, case, tried, decide)

  ways_have_stand_ins(advice.changes, on_trial_values, case, tried)
}

internal proof fn survey_stays_true<D: Key + Copy + Owned>(
  after: [BandedField<D>],
  before: [BandedField<D>],
  case: Case,
  advice: [Advice<D>],
  decide: pure fn(Case) -> Answer<D> uses nothing,
  options: Options,
) {
  require is_true_survey(before, case, advice, decide, options), after.size == before.size
  require every i, entry in after {
    entry.field == before[i].field
      and (identical(entry, before[i]) or is_true_miss(entry, case, advice, decide, options))
  }

  claim is_true_survey(after, case, advice, decide, options)

  prove after.map(entry => entry.field) == before.map(entry => entry.field)

  still_fits(after, before, case)
}

proof fn still_fits<D: Owned>(after: [BandedField<D>], before: [BandedField<D>], case: Case) {
  require fits_space(before, case), after.size == before.size
  require every i, entry in after {
    entry.field == before[i].field and every field in case.layout.fields {
      if field.name == entry.field and fits_field(before[i], field) { fits_field(entry, field) }
    }
  }

  claim fits_space(after, case)
}

internal proof fn misses_are_of_space<D: Key + Copy + Owned>(
  banded: [BandedField<D>],
  case: Case,
  advice: [Advice<D>],
  decide: pure fn(Case) -> Answer<D> uses nothing,
  options: Options,
) {
  require is_true_survey(banded, case, advice, decide, options)
  claim every entry in banded { is_of_space(entry, case) }
}
