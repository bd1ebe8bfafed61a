part of nearness

// Whether each of the near case's numbers lies from the far one's to the case's own, and its texts
// and flags are the far one's.
pub spec fn is_toward(near: Case, far: Case, case: Case) -> Bool {
  identical(near.layout, case.layout)
    and identical(far.layout, case.layout)
    and every at, field in case.layout.fields {
      match (field.value(near.picks[at]), field.value(far.picks[at]), field.value(case.picks[at])) {
        (:number(number), :number(from), :number(own)) => min(from, own) <= number <= max(from, own)
        else => near.picks[at] == far.picks[at]
      }
    }
}

// Whether the next case moves one changed number by one pick toward the case's own. proved.stet
// shows that this is its field's next value by size.
pub spec fn is_step(next: Case, from: Case, case: Case) -> Bool {
  identical(next.layout, case.layout)
    and identical(from.layout, case.layout)
    and any at, field in case.layout.fields {
      field.value(from.picks[at]) is :number(_) and steps_at(at, next, from, case)
    }
}

internal spec fn steps_at(at: Int, next: Case, from: Case, goal: Case) -> Bool {
  identical(next.layout, goal.layout)
    and identical(from.layout, goal.layout)
    and 0 <= at < goal.picks.size
    and from.picks[at] != goal.picks[at]
    and next.picks[at] == from.picks[at] + (if from.picks[at] < goal.picks[at] { 1 } else { -1 })
    and every i, pick in from.picks { i == at or next.picks[i] == pick }
}

// Whether no step leaves a valid case that changes the same fields, and the decision.
pub spec fn is_near_enough<D: Key + Copy + Owned>(
  found: Counterexample<D>,
  case: Case,
  decide: pure fn(Case) -> Answer<D> uses nothing,
) -> Bool {
  every next: Case {
    if is_step(next, found.case, case) and next.differs_in(case, found.changed) {
      not is_valid_match(next, case, other => decide(other).decision != decide(case).decision)
    }
  }
}

// Whether that's true of every counterexample among the findings.
pub spec fn are_near_enough<D: Key + Copy + Owned>(
  findings: Findings<D>,
  case: Case,
  decide: pure fn(Case) -> Answer<D> uses nothing,
) -> Bool {
  (every found in findings.counterexamples { is_near_enough(found, case, decide) })
    and every reason in findings.reasons {
      if reason.role is :needed(found) { is_near_enough(found, case, decide) }
    }
}

// Whether no step from the case that breaks a piece of advice, if there is one, leaves a valid case
// that follows it and breaks it too.
pub spec fn is_broken_near_enough<D: Key + Copy + Owned>(
  followed: FollowedAdvice<D>,
  case: Case,
  decide: pure fn(Case) -> Answer<D> uses nothing,
) -> Bool {
  :broken(found) = followed.result else return true
  every next: Case {
    if is_step(next, found.case, case) and follows(next, case, followed.advice.changes) {
      not is_valid_match(next, case, other => decide(other).decision != followed.advice.promise)
    }
  }
}

// Whether the findings are as before, apart from numbers that moved toward the case's own.
spec fn are_only_nearer<D: Key + Copy + Owned>(
  after: Findings<D>,
  before: Findings<D>,
  case: Case,
) -> Bool {
  identical(after.omitted, before.omitted)
    and identical(after.improved, before.improved)
    and (if before.sufficiency is :insufficient(far) {
      after.sufficiency is :insufficient(near) and is_nearer(near, far, case)
    } else {
      identical(after.sufficiency, before.sufficiency)
    })
    and after.counterexamples.size == before.counterexamples.size
    and (every at, far in before.counterexamples {
      is_nearer(after.counterexamples[at], far, case)
    })
    and after.reasons.size == before.reasons.size
    and every at, reason in before.reasons { is_nearer_reason(after.reasons[at], reason, case) }
}

spec fn is_nearer_reason<D: Key + Copy + Owned>(
  after: Reason<D>,
  before: Reason<D>,
  case: Case,
) -> Bool {
  after.field == before.field
    and if before.role is :needed(far) {
      after.role is :needed(near) and is_nearer(near, far, case)
    } else {
      identical(after.role, before.role)
    }
}

spec fn is_nearer<D: Owned>(near: Counterexample<D>, far: Counterexample<D>, case: Case) -> Bool {
  near.changed == far.changed and is_toward(near.case, far.case, case)
}

// Whether each of a case's picks lies from the start's to the goal's.
spec fn is_on_the_way(case: Case, start: Case, goal: Case) -> Bool {
  identical(case.layout, goal.layout)
    and identical(start.layout, goal.layout)
    and every at, pick in goal.picks {
      min(start.picks[at], pick) <= case.picks[at] <= max(start.picks[at], pick)
    }
}

// Whether a step toward the goal, in the field at this position, would leave no valid match.
spec fn is_stuck(
  at: Int,
  case: Case,
  goal: Case,
  is_match: pure fn(Case) -> Bool uses nothing,
) -> Bool {
  every next: Case {
    not (steps_at(at, next, case, goal) and is_valid_match(next, goal, is_match))
  }
}
