part of restoring

// Whether every valid case within the extent that keeps the named fields gets the same decision.
internal spec fn suffices_within<D: Key + Copy + Owned>(
  held: [Text],
  case: Case,
  surveyed: [SurveyedField<D>],
  extent: Extent,
  decide: pure fn(Case) -> Answer<D> uses nothing,
) -> Bool {
  every other: Case {
    if other.keeps(case, held) and is_within(other, surveyed, extent) and other.is_valid() {
      decide(other).decision == decide(case).decision
    }
  }
}

// Whether what's said of dropping a reason is true of the permitted cases.
internal spec fn is_fair_as_permitted<D: Key + Copy + Owned>(
  reason: Reason<D>,
  case: Case,
  held: [Text],
  surveyed: [SurveyedField<D>],
  decide: pure fn(Case) -> Answer<D> uses nothing,
) -> Bool {
  others = held.filter(name => name != reason.field)
  match reason.role {
    :needed(found) => refutes(found, case, others, decide)
    :redundant | :irrelevant | :droppable =>
      suffices_within(others, case, surveyed, :permitted, decide)
    :unconfirmed | :unknown_field => true
  }
}

// Whether what's said of a piece of advice is true of the permitted ways to follow it.
internal spec fn is_borne_out_as_permitted<D: Key + Copy + Owned>(
  followed: FollowedAdvice<D>,
  case: Case,
  surveyed: [SurveyedField<D>],
  decide: pure fn(Case) -> Answer<D> uses nothing,
) -> Bool {
  changes = followed.advice.changes
  match followed.result {
    :works(example) => example.is_valid()
      and follows(example, case, changes)
      and is_unbroken_within(followed.advice, case, surveyed, :permitted, decide)
    :broken(_) => is_borne_out(followed.result, followed.advice, case, decide)
    :impossible(_) => every other: Case {
      not (follows(other, case, changes)
        and is_within(other, surveyed, :permitted)
        and other.is_valid())
    }
    :unconfirmed => true
  }
}

// Whether every valid way to follow the advice within the extent gets the promised decision.
internal spec fn is_unbroken_within<D: Key + Copy + Owned>(
  advice: Advice<D>,
  case: Case,
  surveyed: [SurveyedField<D>],
  extent: Extent,
  decide: pure fn(Case) -> Answer<D> uses nothing,
) -> Bool {
  every other: Case {
    if follows(other, case, advice.changes)
        and is_within(other, surveyed, extent)
        and other.is_valid() {
      decide(other).decision == advice.promise
    }
  }
}
