// Brings the numbers of a counterexample near the case that's being checked.
//
// A *step* moves one number to its field's next value toward the case's own, which is the next
// pick. This is only done once all the findings are made, so that it can't affect them.

import ./advice { FollowedAdvice, region_for }
import ./answers { Answer }
import ./cases { Case }
import ./explanations { Counterexample, Findings, Reason, Sufficiency }

internal fn near_findings<D: Key + Copy + Owned>(
  findings: Findings<D>,
  case: Case,
  decide: pure fn(Case) -> Answer<D> uses nothing,
) -> Findings<D> {
  counterexamples = findings.counterexamples.map(found => near_refutation(found, case, decide))
  sufficiency: Sufficiency<D> = if counterexamples.first() is some(found) {
    :insufficient(found)
  } else {
    findings.sufficiency
  }

  reasons = findings.reasons.map(reason => near_reason(reason, case, decide))
  Findings { ..findings, sufficiency, counterexamples, reasons }
}

fn near_reason<D: Key + Copy + Owned>(
  reason: Reason<D>,
  case: Case,
  decide: pure fn(Case) -> Answer<D> uses nothing,
) -> Reason<D> {
  :needed(found) = reason.role else return reason
  Reason { ..reason, role: :needed(near_refutation(found, case, decide)) }
}

// Brings near a case that changes the decision. Each number stops short of the case's own, so the
// same fields are changed.
fn near_refutation<D: Key + Copy + Owned>(
  found: Counterexample<D>,
  case: Case,
  decide: pure fn(Case) -> Answer<D> uses nothing,
) -> Counterexample<D> {
  var goal = copy found.case
  for at, own in case.picks {
    if not case.layout.fields[at].has_numbers() { continue }
    if found.case.picks[at] < own { goal.set_pick(at, own - 1) }
    if found.case.picks[at] > own { goal.set_pick(at, own + 1) }
  }

  decision = decide(case).decision
  near = approach(found.case, goal, other => decide(other).decision != decision)
  Counterexample { ..found, case: near, decision: decide(near).decision }
}

// A way to break advice may come all the way back to the case's own numbers, if the advice allows.
internal fn near_advice<D: Key + Copy + Owned>(
  followed: FollowedAdvice<D>,
  case: Case,
  decide: pure fn(Case) -> Answer<D> uses nothing,
) -> FollowedAdvice<D> {
  :broken(found) = followed.result else return followed
  ways = region_for(case, followed.advice.changes) catch _ {
    panic("broken advice can't be followed")
  }

  // Advice leaves no choice of a text or a flag, so only numbers differ from the goal.
  goal = case.nearest_in(ways)
  near = approach(found.case, goal, other => decide(other).decision != followed.advice.promise)
  nearer = Counterexample {
    case: near,
    decision: decide(near).decision,
    changed: case.differences(near),
  }

  FollowedAdvice { ..followed, result: :broken(nearer) }
}

// Moves a valid match toward the goal, until no step would leave it one. is_match is only given
// valid cases.
fn approach(found: Case, goal: Case, is_match: pure fn(Case) -> Bool uses nothing) -> Case {
  var near = copy found, marks = List<Case>(), round = 0

  // Moving one number may make room for another to move again.
  loop {
    // The marks are where some earlier rounds began. The first is replaced in every other round,
    // the second in every fourth, and so on, so there's always one of about any age.
    round += 1
    slot = round.trailing_zeros()
    if slot < marks.size { marks[slot] = near } else { marks.push(near) }

    var has_moved = false
    for at, pick in goal.picks {
      if slide(edit near, at, pick, is_match) { has_moved = true }
    }

    if not has_moved { return near }

    // Numbers that have to stay close to each other only inch along by turns, which would take
    // forever in a wide range. So the way that they've come is repeated, twice as far each time.
    for mark in marks {
      while leap(mark, near, goal) is some(next) and next.is_valid() and is_match(next) {
        near = next
      }
    }
  }
}

// Moves each number as far again as it has come from the mark. Returns none if that would take one
// past the goal.
fn leap(mark: Case, near: Case, goal: Case) -> Case? {
  var next = copy near
  for at, pick in near.picks {
    onward = 2 * i128(pick) - mark.picks[at]
    if not (min(pick, goal.picks[at]) <= onward <= max(pick, goal.picks[at])) { return none }
    next.set_pick(at, Int(onward))
  }

  next
}

// Moves one number of a valid match toward a pick, by halves. Returns false if it can't take a
// step.
fn slide(
  edit near: Case,
  at: Size,
  goal: Int,
  is_match: pure fn(Case) -> Bool uses nothing,
) -> Bool {
  start = near.picks[at]
  if start == goal { return false }
  step = if start < goal { 1 } else { -1 }
  if not try_move(edit near, at, start + step, is_match) { return false }

  // This pick is out of reach, as it's past the goal or has been tried.
  var barrier = i128(goal) + step
  while (barrier - near.picks[at]).abs() > 1 {
    middle = Int((barrier + near.picks[at]) / 2)
    if not try_move(edit near, at, middle, is_match) { barrier = middle }
  }

  true
}

// Moves one number, if that gives a valid match.
fn try_move(
  edit near: Case,
  at: Size,
  pick: Int,
  is_match: pure fn(Case) -> Bool uses nothing,
) -> Bool {
  before = near.picks[at]
  near.set_pick(at, pick)
  if near.is_valid() and is_match(near) { return true }
  near.set_pick(at, before)
  false
}
