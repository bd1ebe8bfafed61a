part of restoring

// Whether every valid, permitted case that keeps the named fields gets the same decision.
pub spec fn suffices_as_tried<D: Key + Copy + Owned>(
  held: [Text],
  case: Case,
  banded: [BandedField<D>],
  decide: pure fn(Case) -> Answer<D> uses nothing,
) -> Bool {
  every other: Case {
    if other.keeps(case, held) and is_permitted(other, banded) and other.is_valid() {
      decide(other).decision == decide(case).decision
    }
  }
}

// Whether what's said of dropping a reason is true of the permitted cases.
pub spec fn is_fair_as_tried<D: Key + Copy + Owned>(
  reason: Reason<D>,
  case: Case,
  held: [Text],
  banded: [BandedField<D>],
  decide: pure fn(Case) -> Answer<D> uses nothing,
) -> Bool {
  others = held.filter(name => name != reason.field)
  match reason.role {
    :needed(found) => refutes(found, case, others, decide)
    :redundant | :irrelevant | :droppable => suffices_as_tried(others, case, banded, decide)
    :unconfirmed | :unknown_field => true
  }
}

// Whether what's said of a piece of advice is true of the permitted ways to follow it.
pub spec fn is_borne_out_as_tried<D: Key + Copy + Owned>(
  followed: FollowedAdvice<D>,
  case: Case,
  banded: [BandedField<D>],
  decide: pure fn(Case) -> Answer<D> uses nothing,
) -> Bool {
  changes = followed.advice.changes
  match followed.result {
    :works(example) => example.is_valid()
      and follows(example, case, changes)
      and is_unbroken_as_tried(followed.advice, case, banded, decide)
    :broken(_) => is_borne_out(followed.result, followed.advice, case, decide)
    :impossible(_) => every other: Case {
      not (follows(other, case, changes) and is_permitted(other, banded) and other.is_valid())
    }
    :unconfirmed => true
  }
}

// Whether every valid, permitted way to follow the advice gets the promised decision.
pub spec fn is_unbroken_as_tried<D: Key + Copy + Owned>(
  advice: Advice<D>,
  case: Case,
  banded: [BandedField<D>],
  decide: pure fn(Case) -> Answer<D> uses nothing,
) -> Bool {
  every other: Case {
    if follows(other, case, advice.changes) and is_permitted(other, banded) and other.is_valid() {
      decide(other).decision == advice.promise
    }
  }
}
