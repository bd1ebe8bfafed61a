// Tests whether the cited fields account for a decision.

import ./answers { Answer }
import ./cases { Case }
import ./search { Options, search }

// A valid case that gets a different decision, and the fields in which it differs from the
// original.
pub data Counterexample<D: Owned> { case: Case, decision: D, changed: List<Text> }

// Each Int is the number of valid variations that were checked.
pub type Sufficiency<D: Owned> =
  // Every valid case that keeps the cited fields gets the same decision.
  | proven(Int)
  // This case keeps them all, and gets another.
  | insufficient(Counterexample<D>)
  // There were too many variations to check them all, and none that was tried got another.
  | unconfirmed(Int)

// Holds some fields fixed, and varies the others in search of a different decision.
internal fn vary<D: Equal + Copy + Owned>(
  case: Case,
  held: [Text],
  decide: pure fn(Case) -> Answer<D> uses nothing,
  options: Options,
) -> Sufficiency<D> {
  claim if result is :insufficient(found) { refutes(found, case, held, decide) }
  claim if result is :proven(_) { suffices(held, case, decide) }

  decision = decide(case).decision
  match search(case, case.holding(held), options, other => decide(other).decision != decision) {
    :exhausted(checked) => :proven(checked)
    :gave_up(checked) => :unconfirmed(checked)
    :found(other) => :insufficient(Counterexample {
      case: other,
      decision: decide(other).decision,
      changed: case.differences(other),
    })
  }
}

// Whether every valid case that keeps the named fields gets the same decision as this one.
pub spec fn suffices<D: Equal + Copy + Owned>(
  names: [Text],
  case: Case,
  decide: pure fn(Case) -> Answer<D> uses nothing,
) -> Bool {
  every other: Case {
    if other.keeps(case, names) and other.is_valid() {
      decide(other).decision == decide(case).decision
    }
  }
}

// Whether a counterexample is a valid case that keeps the named fields and changes the decision.
pub spec fn refutes<D: Equal + Copy + Owned>(
  found: Counterexample<D>,
  case: Case,
  names: [Text],
  decide: pure fn(Case) -> Answer<D> uses nothing,
) -> Bool {
  found.case.is_valid()
    and found.case.keeps(case, names)
    and identical(found.decision, decide(found.case).decision)
    and found.decision != decide(case).decision
}
