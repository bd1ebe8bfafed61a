// The evidence against an explanation or a piece of advice, and for a reason.

import ./answers { Answer }
import ./cases { Case }

// A valid case that gets a different decision, and the fields in which it differs from the
// original.
pub data Counterexample<D: Owned> { case: Case, decision: D, changed: List<Text> }

// Describes a case that a search found, by how it differs from the original.
internal fn counterexample<D: Key + Copy + Owned>(
  take found: Case,
  original: Case,
  decide: pure fn(Case) -> Answer<D> uses nothing,
) -> Counterexample<D> {
  proved require identical(found.layout, original.layout)

  Counterexample {
    decision: decide(found).decision,
    changed: original.differences(found),
    case: found,
  }
}
