part of restoring

proof fn stand_ins_keep_alike(
  other_stand_in: Case,
  other: Case,
  stand_in: Case,
  case: Case,
  held: [Text],
) {
  require stand_in.stands_in_for(case),
    other_stand_in.stands_in_for(other),
    identical(other_stand_in.layout, stand_in.layout)
  claim other_stand_in.keeps(stand_in, held) == other.keeps(case, held)
  claim other_stand_in.differs_in(stand_in, held) == other.differs_in(case, held)
}

proof fn stand_ins_follow_alike(
  other_stand_in: Case,
  other: Case,
  stand_in: Case,
  case: Case,
  changes: [Change],
) {
  require stand_in.stands_in_for(case),
    other_stand_in.stands_in_for(other),
    identical(other_stand_in.layout, stand_in.layout)
  claim follows(other_stand_in, stand_in, changes) == follows(other, case, changes)
}

proof fn extent_has_stand_in<D: Owned>(
  other: Case,
  stand_in: Case,
  case: Case,
  surveyed: [SurveyedField<D>],
  extent: Extent,
) {
  require is_stand_in_with(stand_in, case, surveyed, extent),
    identical(other.layout, case.layout),
    is_within(other, surveyed, extent)
  claim any other_stand_in: Case {
    identical(other_stand_in.layout, stand_in.layout) and other_stand_in.stands_in_for(other)
  }

  cases.has_stand_in(other, stand_in)
}

proof fn restored_counterexample_refutes<D: Key + Copy + Owned>(
  found: Counterexample<D>,
  held: [Text],
  stand_in: Case,
  case: Case,
  decide: pure fn(Case) -> Answer<D> uses nothing,
) {
  require stand_in.stands_in_for(case),
    refutes(found, stand_in, held, other => decide(other.restored()))
  claim refutes(restored_counterexample(found), case, held, decide)

  cases.restoring(stand_in, case)
  stand_ins_keep_alike(found.case, found.case.restored(), stand_in, case, held)
  stand_ins_keep_alike(found.case, found.case.restored(), stand_in, case, found.changed)
}

internal proof fn stand_in_shows_sufficiency<D: Key + Copy + Owned>(
  held: [Text],
  stand_in: Case,
  case: Case,
  surveyed: [SurveyedField<D>],
  extent: Extent,
  decide: pure fn(Case) -> Answer<D> uses nothing,
) {
  require is_stand_in_with(stand_in, case, surveyed, extent),
    suffices(held, stand_in, other => decide(other.restored()))
  claim suffices_within(held, case, surveyed, extent, decide)

  cases.restoring(stand_in, case)
  prove every other: Case {
    if other.keeps(case, held) and is_within(other, surveyed, extent) and other.is_valid() {
      decide(other).decision == decide(case).decision
    }
  } by {
    extent_has_stand_in(other, stand_in, case, surveyed, extent)
    prove every other_stand_in: Case {
      if identical(other_stand_in.layout, stand_in.layout) and other_stand_in.stands_in_for(other) {
        decide(other).decision == decide(case).decision
      }
    }
  }
}

internal proof fn restored_findings_are_true<D: Key + Copy + Owned>(
  findings: Findings<D>,
  cited: [Text],
  stand_in: Case,
  case: Case,
  surveyed: [SurveyedField<D>],
  decide: pure fn(Case) -> Answer<D> uses nothing,
) {
  require is_stand_in_with(stand_in, case, surveyed, :permitted)
  require every found in findings.counterexamples {
    refutes(found, stand_in, cited, other => decide(other.restored()))
  }

  require if findings.sufficiency is :insufficient(found) {
    refutes(found, stand_in, cited, other => decide(other.restored()))
  }

  require if findings.sufficiency is :proven(_) {
    suffices(cited, stand_in, other => decide(other.restored()))
  }

  require if findings.improved is some(better) {
    suffices(better, stand_in, other => decide(other.restored()))
  }

  require every reason in findings.reasons {
    is_fair(reason, stand_in, cited + findings.omitted, other => decide(other.restored()))
  }

  claim every found in findings.counterexamples {
    refutes(restored_counterexample(found), case, cited, decide)
  } by {
    restored_counterexample_refutes(found, cited, stand_in, case, decide)
  }

  claim every reason in findings.reasons {
    is_fair_as_permitted(restored_reason(reason), case, cited + findings.omitted, surveyed, decide)
  }

  claim if findings.sufficiency is :insufficient(found) {
    refutes(restored_counterexample(found), case, cited, decide)
  }

  claim if findings.sufficiency is :proven(_) {
    suffices_within(cited, case, surveyed, :permitted, decide)
  }

  claim if findings.improved is some(better) {
    suffices_within(better, case, surveyed, :permitted, decide)
  }

  if findings.sufficiency is :proven(_) {
    stand_in_shows_sufficiency(cited, stand_in, case, surveyed, :permitted, decide)
  }
}

internal proof fn restored_advice_is_true<D: Key + Copy + Owned>(
  followed: FollowedAdvice<D>,
  stand_in: Case,
  case: Case,
  surveyed: [SurveyedField<D>],
  decide: pure fn(Case) -> Answer<D> uses nothing,
) {
  require is_stand_in_with(stand_in, case, surveyed, :permitted)
  require is_borne_out(
    followed.result,
    followed.advice,
    stand_in,
    other => decide(other.restored()),
  )
  claim is_borne_out_as_permitted(restored_advice(followed), case, surveyed, decide)

  spec changes = followed.advice.changes
  if followed.result is :works(example) {
    stand_ins_follow_alike(example, example.restored(), stand_in, case, changes)
  }

  if followed.result is :broken(found) {
    stand_ins_follow_alike(found.case, found.case.restored(), stand_in, case, changes)
    stand_ins_keep_alike(found.case, found.case.restored(), stand_in, case, found.changed)
  }

  ways_have_stand_ins(changes, stand_in, case, surveyed, :permitted)
}

internal proof fn ways_have_stand_ins<D: Owned>(
  changes: [Change],
  stand_in: Case,
  case: Case,
  surveyed: [SurveyedField<D>],
  extent: Extent,
) {
  require is_stand_in_with(stand_in, case, surveyed, extent)
  claim every other: Case {
    if follows(other, case, changes) and is_within(other, surveyed, extent) {
      any other_stand_in: Case {
        follows(other_stand_in, stand_in, changes) and identical(other_stand_in.restored(), other)
      }
    }
  } by {
    extent_has_stand_in(other, stand_in, case, surveyed, extent)
    prove every other_stand_in: Case {
      if identical(other_stand_in.layout, stand_in.layout) and other_stand_in.stands_in_for(other) {
        follows(other_stand_in, stand_in, changes) and identical(other_stand_in.restored(), other)
      }
    } by {
      cases.restoring(other_stand_in, other)
    }
  }
}
