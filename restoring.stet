// Puts the cases that were found in a stand-in space back in the tester's own.

part specs/restoring, proofs/restoring

import ./advice { AdviceResult, FollowedAdvice, follows, is_borne_out }
import ./answers { Advice, Answer, Change }
import ./cases { Case }
import ./counterexamples { Counterexample }
import ./explanations { Findings, Reason, Role, Sufficiency, is_fair, refutes, suffices }
import ./stand_ins { Extent, is_stand_in_with, is_within }
import ./surveys { SurveyedField }

internal fn restored_findings<D: Copy + Owned>(findings: Findings<D>) -> Findings<D> {
  sufficiency: Sufficiency<D> = match findings.sufficiency {
    :insufficient(found) => :insufficient(restored_counterexample(found))
    :proven(_) | :unconfirmed(_) => findings.sufficiency
  }

  Findings {
    ..findings,
    sufficiency,
    counterexamples: findings.counterexamples.map(found => restored_counterexample(found)),
    reasons: findings.reasons.map(reason => restored_reason(reason)),
  }
}

fn restored_reason<D: Copy + Owned>(reason: Reason<D>) -> Reason<D> {
  role: Role<D> = match reason.role {
    :needed(found) => :needed(restored_counterexample(found))
    :redundant | :irrelevant | :droppable | :unconfirmed | :unknown_field => reason.role
  }

  Reason { ..reason, role }
}

internal fn restored_advice<D: Copy + Owned>(followed: FollowedAdvice<D>) -> FollowedAdvice<D> {
  outcome: AdviceResult<D> = match followed.result {
    :works(example) => :works(example.restored())
    :broken(found) => :broken(restored_counterexample(found))
    :impossible(_) | :unconfirmed => followed.result
  }

  FollowedAdvice { ..followed, result: outcome }
}

fn restored_counterexample<D: Copy + Owned>(found: Counterexample<D>) -> Counterexample<D> {
  Counterexample { ..found, case: found.case.restored() }
}
