part of thresholds

// Whether these are two valid cases of the origin's space that differ in the banded field at this
// position alone, within one band, and get different decisions. The lower has the lower number.
pub spec fn is_really_missed<D: Key + Copy + Owned>(
  missed: MissedThreshold<D>,
  at: Int,
  origin: Case,
  decide: pure fn(Case) -> Answer<D> uses nothing,
) -> Bool {
  0 <= at < origin.picks.size
    and identical(missed.lower.case.layout, origin.layout)
    and is_on_line(missed.lower, at, missed.lower.case, decide)
    and is_on_line(missed.higher, at, missed.lower.case, decide)
    and missed.lower.case.picks[at] < missed.higher.case.picks[at]
    and origin.layout.fields[at].is_in_one_band(
      missed.lower.case.picks[at],
      missed.higher.case.picks[at],
    )
    and missed.lower.decision != missed.higher.decision
}

// Whether the banded field at this position has all the thresholds that it should.
pub spec fn has_none_missed<D: Key + Copy + Owned>(
  at: Int,
  origin: Case,
  decide: pure fn(Case) -> Answer<D> uses nothing,
) -> Bool {
  every missed: MissedThreshold<D> { not is_really_missed(missed, at, origin, decide) }
}

// Whether no valid case lies between the two, or the invalid ones around halfway outnumber the
// budget.
pub spec fn is_closed_in<D: Key + Copy + Owned>(
  missed: MissedThreshold<D>,
  at: Int,
  budget: Int,
  decide: pure fn(Case) -> Answer<D> uses nothing,
) -> Bool {
  (low, high) = (missed.lower.case.picks[at], missed.higher.case.picks[at])
  first = low + (high - low) / 2 - budget / 2
  are_invalid(missed.lower.case, at, low + 1, high - 1, decide)
    or (low < first
      and first + budget < high
      and are_invalid(missed.lower.case, at, first, first + budget, decide))
}

// Whether the two cases differ from the origin in other fields only where they have to.
pub spec fn has_no_spare_change<D: Key + Copy + Owned>(
  missed: MissedThreshold<D>,
  at: Int,
  origin: Case,
  decide: pure fn(Case) -> Answer<D> uses nothing,
) -> Bool {
  opaque
  every other in 0..origin.picks.size { not is_spare(other, missed, at, origin, decide) }
}

// Whether another field could go back alone to the origin's value, and leave both cases valid with
// different decisions.
spec fn is_spare<D: Key + Copy + Owned>(
  other: Int,
  missed: MissedThreshold<D>,
  at: Int,
  origin: Case,
  decide: pure fn(Case) -> Answer<D> uses nothing,
) -> Bool {
  other != at
    and missed.lower.case.picks[other] != origin.picks[other]
    and any back: MissedThreshold<D> {
      is_on_line(back.lower, other, missed.lower.case, decide)
        and is_on_line(back.higher, other, missed.higher.case, decide)
        and back.lower.case.picks[other] == origin.picks[other]
        and back.higher.case.picks[other] == origin.picks[other]
        and back.lower.decision != back.higher.decision
    }
}

// Whether a line has no valid case, that gets a decision, with a number from low to high.
spec fn are_invalid<D: Key + Copy + Owned>(
  line: Case,
  at: Int,
  low: Int,
  high: Int,
  decide: pure fn(Case) -> Answer<D> uses nothing,
) -> Bool {
  every other: Decided<D> {
    not (is_on_line(other, at, line, decide) and low <= other.case.picks[at] <= high)
  }
}

// Whether the valid cases on a line that are in this span all get one decision.
spec fn is_steady<D: Key + Copy + Owned>(
  line: Case,
  at: Int,
  span: Span,
  decide: pure fn(Case) -> Answer<D> uses nothing,
) -> Bool {
  every a: Decided<D> {
    every b: Decided<D> {
      if is_on_line(a, at, line, decide)
          and span.has(a.case.picks[at])
          and is_on_line(b, at, line, decide)
          and span.has(b.case.picks[at]) {
        a.decision == b.decision
      }
    }
  }
}

// Whether a case is valid, really gets its decision, and differs from the line's in no other field.
spec fn is_on_line<D: Key + Copy + Owned>(
  decided: Decided<D>,
  at: Int,
  line: Case,
  decide: pure fn(Case) -> Answer<D> uses nothing,
) -> Bool {
  identical(decided.case.layout, line.layout)
    and (every i, pick in line.picks { i == at or decided.case.picks[i] == pick })
    and decided.case.is_valid()
    and identical(decided.decision, decide(decided.case).decision)
}
