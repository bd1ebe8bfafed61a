// Brings the numbers of a counterexample near the case that's being checked.
//
// A *step* moves one number to its field's next value toward the case's own, which is the next
// pick. This is only done once all the findings are made, so that it can't affect them.

part specs/nearness, proofs/nearness

import ./advice { FollowedAdvice, follows, is_borne_out, region_for }
import ./answers { Answer, Change }
import ./cases { Case }
import ./counterexamples { Counterexample, counterexample }
import ./explanations { Findings, Reason, Sufficiency, accounts_for_omitted, is_fair, refutes }
import ./search { is_valid_match }

internal fn near_findings<D: Key + Copy + Owned>(
  findings: Findings<D>,
  case: Case,
  decide: pure fn(Case) -> Answer<D> uses nothing,
) -> Findings<D> {
  spec cited = decide(case).cited

  proved require case.is_valid() and accounts_for_omitted(findings, cited)
  proved require every found in findings.counterexamples { refutes(found, case, cited, decide) }
  proved require every reason in findings.reasons {
    is_fair(reason, case, cited + findings.omitted, decide)
  }

  claim are_only_nearer(result, findings, case) and are_near_enough(result, case, decide)
  claim accounts_for_omitted(result, cited)
  claim every found in result.counterexamples { refutes(found, case, cited, decide) }
  claim every reason in result.reasons { is_fair(reason, case, cited + result.omitted, decide) }

  counterexamples = findings.counterexamples.map(found => near_refutation(found, case, decide))
  proof same_changes(counterexamples, findings.counterexamples)
  sufficiency: Sufficiency<D> = if counterexamples.first() is some(found) {
    :insufficient(found)
  } else {
    findings.sufficiency
  }

  reasons = findings.reasons.map(reason => near_reason(reason, case, decide))
  prove every at, reason in reasons { is_fair(reason, case, cited + findings.omitted, decide) } by {
    nearer_reason_is_fair(reason, findings.reasons[at], cited + findings.omitted, case, decide)
  }

  Findings { ..findings, sufficiency, counterexamples, reasons }
}

fn near_reason<D: Key + Copy + Owned>(
  reason: Reason<D>,
  case: Case,
  decide: pure fn(Case) -> Answer<D> uses nothing,
) -> Reason<D> {
  proved require case.is_valid()
  proved require if reason.role is :needed(found) { refutes(found, case, [], decide) }
  claim is_nearer_reason(result, reason, case)
  claim if result.role is :needed(found) {
    refutes(found, case, [], decide) and is_near_enough(found, case, decide)
  }

  :needed(found) = reason.role else return reason
  Reason { ..reason, role: :needed(near_refutation(found, case, decide)) }
}

// Brings near a case that changes the decision. Each number stops short of the case's own, so the
// same fields are changed.
fn near_refutation<D: Key + Copy + Owned>(
  found: Counterexample<D>,
  case: Case,
  decide: pure fn(Case) -> Answer<D> uses nothing,
) -> Counterexample<D> {
  proved require case.is_valid() and refutes(found, case, [], decide)
  claim refutes(result, case, [], decide)
  claim is_nearer(result, found, case) and is_near_enough(result, case, decide)

  decision = decide(case).decision
  goal = just_short_of(case, found.case)
  near = approach(found.case, goal, other => decide(other).decision != decision)
  proof picks_are_toward(near, found.case, case)
  prove every next: Case {
    if is_step(next, near, case) and next.differs_in(case, found.changed) {
      any at in 0..case.picks.size { steps_at(at, next, near, goal) }
    }
  }

  Counterexample { ..found, case: near, decision: decide(near).decision }
}

// The far case, with each changed number one step from the case's own.
fn just_short_of(case: Case, far: Case) -> Case {
  proved require identical(far.layout, case.layout)
  claim identical(result.layout, case.layout) and every at, own in case.picks {
    result.picks[at]
      == if not case.layout.fields[at].has_numbers() or far.picks[at] == own {
        far.picks[at]
      } else if far.picks[at] < own {
        own - 1
      } else {
        own + 1
      }
  }

  var goal = copy far
  for at, own in case.picks {
    if not case.layout.fields[at].has_numbers() { continue }
    if far.picks[at] < own { goal.set_pick(at, own - 1) }
    if far.picks[at] > own { goal.set_pick(at, own + 1) }
  }

  goal
}

// A way to break advice may come all the way back to the case's own numbers, if the advice allows.
internal fn near_advice<D: Key + Copy + Owned>(
  followed: FollowedAdvice<D>,
  case: Case,
  decide: pure fn(Case) -> Answer<D> uses nothing,
) -> FollowedAdvice<D> {
  proved require is_borne_out(followed.result, followed.advice, case, decide)
  claim is_borne_out(result.result, result.advice, case, decide)
  claim is_broken_near_enough(result, case, decide)
  claim identical(result.advice, followed.advice)
    and if followed.result is :broken(far) {
      result.result is :broken(near) and is_toward(near.case, far.case, case)
    } else {
      identical(result.result, followed.result)
    }

  :broken(found) = followed.result else return followed
  ways = region_for(case, followed.advice.changes) catch _ {
    panic("broken advice can't be followed")
  }

  // Advice leaves no choice of a text or a flag, so only numbers differ from the goal.
  goal = case.nearest_in(ways)
  near = approach(found.case, goal, other => decide(other).decision != followed.advice.promise)
  prove is_on_the_way(goal, found.case, case) and near.is_in(case, ways)
  proof advice_leaves_no_choice(near, found.case, case, followed.advice.changes)
  proof picks_are_toward(near, found.case, case)
  prove every next: Case {
    if is_step(next, near, case) and next.is_in(case, ways) {
      any at in 0..case.picks.size { steps_at(at, next, near, goal) }
    }
  }

  FollowedAdvice { ..followed, result: :broken(counterexample(near, case, decide)) }
}

// Moves a valid match toward the goal, until no step would leave it one. is_match is only given
// valid cases.
fn approach(found: Case, goal: Case, is_match: pure fn(Case) -> Bool uses nothing) -> Case {
  proved require identical(found.layout, goal.layout)
  claim is_on_the_way(result, found, goal)
  claim identical(result, found) or is_valid_match(result, goal, is_match)
  claim every at in 0..goal.picks.size { is_stuck(at, result, goal, is_match) }

  var near = copy found, marks = List<Case>(), round = 0

  // Moving one number may make room for another to move again.
  loop {
    invariant is_on_the_way(near, found, goal)

    // The marks are where some earlier rounds began. The first is replaced in every other round,
    // the second in every fourth, and so on, so there's always one of about any age.
    round += 1
    slot = round.trailing_zeros()
    if slot < marks.size { marks[slot] = near } else { marks.push(near) }

    var has_moved = false
    for at in 0..goal.picks.size {
      if slide(near, at, goal, is_match) is some(next) {
        near = next
        has_moved = true
      }
    }

    if not has_moved { return near }

    // Numbers that have to stay close to each other only inch along by turns, which would take
    // forever in a wide range. So the way that they've come is repeated, twice as far each time.
    for mark in marks {
      while leap(mark, near, goal) is some(next) and next.is_valid() and is_match(next) {
        invariant identical(near, found) or is_valid_match(near, goal, is_match)

        near = next
      }
    }
  }
}

// Moves each number as far again as it has come from the mark. Returns none if that would take one
// past the goal.
fn leap(mark: Case, near: Case, goal: Case) -> Case? {
  proved require identical(near.layout, goal.layout)
  claim if result is some(next) { is_on_the_way(next, near, goal) }

  var next = copy near
  for at, pick in near.picks {
    invariant is_on_the_way(next, near, goal)

    onward = 2 * i128(pick) - mark.picks[at]
    if not (min(pick, goal.picks[at]) <= onward <= max(pick, goal.picks[at])) { return none }
    next.set_pick(at, Int(onward))
  }

  next
}

// Moves one number toward the goal's, by halves, as a valid match. Returns none if it can't take a
// step.
fn slide(start: Case, at: Size, goal: Case, is_match: pure fn(Case) -> Bool uses nothing) -> Case? {
  proved require identical(start.layout, goal.layout) and at < goal.picks.size
  claim if result is some(near) {
    is_on_the_way(near, start, goal) and is_valid_match(near, goal, is_match)
  } else {
    is_stuck(at, start, goal, is_match)
  }

  if start.picks[at] == goal.picks[at] { return none }
  step = if start.picks[at] < goal.picks[at] { 1 } else { -1 }
  var near = try match_with(start, at, start.picks[at] + step, is_match)

  // This pick is out of reach, as it's past the goal or has been tried.
  var barrier = i128(goal.picks[at]) + step
  while (barrier - near.picks[at]).abs() > 1 {
    invariant is_on_the_way(near, start, goal) and is_valid_match(near, goal, is_match)
    invariant if step == 1 {
      near.picks[at] < barrier <= goal.picks[at] + 1
    } else {
      goal.picks[at] - 1 <= barrier < near.picks[at]
    }

    middle = Int((barrier + near.picks[at]) / 2)
    if match_with(near, at, middle, is_match) is some(next) {
      near = next
    } else {
      barrier = middle
    }
  }

  near
}

// The case with another pick in one field, if that's a valid match.
fn match_with(
  case: Case,
  at: Size,
  pick: Int,
  is_match: pure fn(Case) -> Bool uses nothing,
) -> Case? {
  proved require at < case.picks.size and case.layout.fields[at].span.has(pick)
  claim if result is some(moved) {
    is_valid_match(moved, case, is_match) and moved.picks == case.picks.with_item_at(at, pick)
  } else {
    every other: Case {
      not (other.picks == case.picks.with_item_at(at, pick)
        and is_valid_match(other, case, is_match))
    }
  }

  moved = try case.valid_with(at, pick)
  if is_match(moved) { moved } else { none }
}
