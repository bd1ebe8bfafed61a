// Tests whether the cited fields account for a decision.

import ./answers { Answer }
import ./cases { Case }
import ./regions { fits }
import ./search { Options, search, simplify }

// A valid case that gets a different decision, and the fields in which it differs from the
// original.
pub data Counterexample<D: Owned> { case: Case, decision: D, changed: List<Text> }

// Each Int is the number of valid variations that were checked.
pub type Sufficiency<D: Owned> =
  // Every valid case that keeps the cited fields gets the same decision.
  | proven(Int)
  // This case keeps them all, and gets another.
  | insufficient(Counterexample<D>)
  // There were too many variations to check them all, and none that was tried got another.
  | unconfirmed(Int)

// What was found out about the cited fields.
pub data Findings<D: Owned> {
  sufficiency: Sufficiency<D>,
  // Each of these keeps the cited fields and changes some that were left out. No two change the
  // same field.
  counterexamples: List<Counterexample<D>>,
  // A smaller or repaired explanation that's proven sufficient, if one was found.
  improved: List<Text>?,
}

// The causes that the explanation left out.
pub fn Findings.omitted(self) -> List<Text> { @counterexamples.flat_map(found => found.changed) }

internal fn examine<D: Key + Copy + Owned>(
  case: Case,
  given: [Text],
  decide: pure fn(Case) -> Answer<D> uses nothing,
  options: Options,
) -> Findings<D> {
  claim every found in result.counterexamples { refutes(found, case, given, decide) }
  claim if result.sufficiency is :insufficient(found) { refutes(found, case, given, decide) }
  claim if result.sufficiency is :proven(_) { suffices(given, case, decide) }
  claim if result.improved is some(names) { suffices(names, case, decide) }

  cited = Set.of(given).keys()

  // Complete the explanation, by holding whatever each counterexample changed.
  var held = copy cited, counterexamples = List<Counterexample<D>>()
  var outcome = vary(case, held, decide, options)
  while outcome is :insufficient(found) {
    invariant if counterexamples.is_empty() { held == cited }
    invariant if outcome is :proven(_) { suffices(held, case, decide) }

    held.extend(found.changed)
    counterexamples.push(found)
    outcome = vary(case, held, decide, options)
  }

  var improved: List<Text>? = none
  if outcome is :proven(_) {
    smallest = shrink(case, held, decide, options)
    if smallest != cited { improved = smallest }
  }

  sufficiency: Sufficiency<D> = if counterexamples.first() is some(found) {
    :insufficient(found)
  } else {
    outcome
  }

  Findings { sufficiency, counterexamples, improved }
}

// Holds some fields fixed, and varies the others in search of a different decision.
fn vary<D: Key + Copy + Owned>(
  case: Case,
  held: [Text],
  decide: pure fn(Case) -> Answer<D> uses nothing,
  options: Options,
) -> Sufficiency<D> {
  claim if result is :insufficient(found) { refutes(found, case, held, decide) }
  claim if result is :proven(_) { suffices(held, case, decide) }

  decision = decide(case).decision
  match search(case, case.holding(held), options, other => decide(other).decision != decision) {
    :exhausted(checked) => :proven(checked)
    :gave_up(checked) => :unconfirmed(checked)
    :found(found) => {
      other = simplify(case, found, options, other => decide(other).decision != decision)
      :insufficient(Counterexample {
        case: other,
        decision: decide(other).decision,
        changed: case.differences(other),
      })
    }
  }
}

// Drops each field that the rest are proven to do without. It starts from the last, so that the
// reasons that were given first are the ones that are kept.
fn shrink<D: Key + Copy + Owned>(
  case: Case,
  held: [Text],
  decide: pure fn(Case) -> Answer<D> uses nothing,
  options: Options,
) -> List<Text> {
  proved require suffices(held, case, decide)
  claim suffices(result, case, decide)

  var kept = copy held
  for name in reverse held {
    invariant suffices(kept, case, decide)

    rest = kept.filter(other => other != name)

    // A sample couldn't prove anything, so there's no point in taking one.
    if not fits(case.holding(rest), options.max_variations) { continue }
    if vary(case, rest, decide, options) is :proven(_) { kept = rest }
  }

  kept
}

// Whether every valid case that keeps the named fields gets the same decision as this one.
pub spec fn suffices<D: Key + Copy + Owned>(
  names: [Text],
  case: Case,
  decide: pure fn(Case) -> Answer<D> uses nothing,
) -> Bool {
  every other: Case {
    if other.keeps(case, names) and other.is_valid() {
      decide(other).decision == decide(case).decision
    }
  }
}

// Whether a counterexample is a valid case that keeps the named fields and changes the decision.
pub spec fn refutes<D: Key + Copy + Owned>(
  found: Counterexample<D>,
  case: Case,
  names: [Text],
  decide: pure fn(Case) -> Answer<D> uses nothing,
) -> Bool {
  found.case.is_valid()
    and found.case.keeps(case, names)
    and identical(found.decision, decide(found.case).decision)
    and found.decision != decide(case).decision
}
