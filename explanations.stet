// Tests whether the cited fields account for a decision.

part specs/explanations, proofs/explanations

import ./answers { Answer }
import ./cases { Case, has_no_repeats }
import ./causes { real_causes }
import ./counterexamples { Counterexample, counterexample }
import ./fallback { Searcher }
import ./regions { Span, fits }
import ./search { Options, Outcome, hinges_on, is_match_in, is_valid_match, simplify }

// Each Int is the number of different valid variations that were checked.
pub type Sufficiency<D: Owned> =
  // Every valid case that keeps the cited fields gets the same decision.
  | proven(Int)
  // This case keeps them all, and gets another.
  | insufficient(Counterexample<D>)
  // There were too many variations to check them all, and none that was tried got another.
  | unconfirmed(Int)

// What came of dropping one reason, while holding the other reasons and the omitted causes.
pub type Role<D: Owned> =
  // Without it, the decision can change, as it does in this case.
  | needed(Counterexample<D>)
  // The decision is proven to stand without it, but it's part of some other minimal explanation, as
  // when two rules each reject a request.
  | redundant
  // The decision is proven to stand without it, and it's part of no minimal explanation.
  | irrelevant
  // The decision is proven to stand without it, and the space is too large to say more.
  | droppable
  // There were too many variations to check them all, and none that was tried needed it.
  | unconfirmed
  // The space has no field by this name.
  | unknown_field

pub data Reason<D: Owned> { field: Text, role: Role<D> }

// What was found out about the cited fields.
pub data Findings<D: Owned> {
  sufficiency: Sufficiency<D>,
  // Each of these keeps the cited fields and changes some that were left out. No two change the
  // same field.
  counterexamples: List<Counterexample<D>>,
  // The fields that those counterexamples change.
  omitted: List<Text>,
  // One for each cited field, in the order that they were cited.
  reasons: List<Reason<D>>,
  // A smaller or repaired explanation that's proven sufficient, if one was found.
  improved: List<Text>?,
}

// The leads are cases of the same space that may well get a different decision.
internal fn examine<D: Key + Copy + Owned>(
  case: Case,
  given: [Text],
  take leads: List<Case>,
  decide: pure fn(Case) -> Answer<D> uses nothing,
  searcher: Searcher,
) -> Findings<D> {
  proved require case.is_valid()
  proved require every lead in leads { lead.keeps(case, []) }
  claim every found in result.counterexamples { refutes(found, case, given, decide) }
  claim if result.sufficiency is :insufficient(found) { refutes(found, case, given, decide) }
  claim if result.sufficiency is :proven(_) { suffices(given, case, decide) }
  claim if result.sufficiency is :unconfirmed(_) {
    case.variation_count(given) > searcher.options.max_variations
  }

  claim every reason in result.reasons {
    is_settled_if_it_fits(reason, case, given + result.omitted, searcher.options)
  }

  claim if result.improved is some(names) { suffices(names, case, decide) }
  claim if result.improved is some(names) {
    every name in names { (given + result.omitted).has(name) }
  }

  claim if case.variation_count([]) <= searcher.options.max_variations {
    if result.improved is some(names) {
      is_minimal(names, case, decide)
    } else {
      is_minimal(given, case, decide)
    }
  }

  claim overlooks_nothing(result, given, case, decide, searcher)
  claim accounts_for_omitted(result, given)
  claim if case.variation_count(given) <= searcher.options.max_variations {
    every name in result.omitted { is_cause(name, case, decide) }
  }

  claim has_one_for_each(result.reasons, given)
  claim every reason in result.reasons { shows_own_change(reason) }
  claim every reason in result.reasons { is_fair(reason, case, given + result.omitted, decide) }

  cited = Set.of(given).keys()
  var held = copy given, omitted = List<Text>()
  var counterexamples = List<Counterexample<D>>()
  loop {
    invariant held == given + omitted
    invariant every lead in leads { lead.keeps(case, []) }
    invariant every found in counterexamples { refutes(found, case, given, decide) }
    invariant omitted == counterexamples.flat_map(found => found.changed)
    invariant if case.variation_count(given) <= searcher.options.max_variations {
      every name in omitted { is_cause(name, case, decide) }
    }

    invariant has_no_repeats(omitted) and every name in omitted { not given.has(name) }
    invariant if counterexamples.is_empty() { omitted.is_empty() }

    // The explanation is completed first, or every reason would seem to be needed.
    outcome = vary(case, held, leads, decide, searcher)
    proof cases.holding_more(case, given, held)
    proof cases.holding_more(case, [], held)
    if outcome is :insufficient(found) {
      proof refutes_fewer(found, case, given, held, decide)
      proof changes_are_not_held(found.case, case, found.changed, held)
      held.extend(found.changed)
      omitted.extend(found.changed)
      counterexamples.push(found)
      continue
    }

    var reasons = List<Reason<D>>()
    for at, field in cited {
      invariant reasons.size == at and every i in 0..at { reasons[i].field == cited[i] }
      invariant every reason in reasons { is_fair(reason, case, held, decide) }
      invariant every reason in reasons {
        if reason.role is :unconfirmed {
          case.variation_count(without(held, reason.field)) > searcher.options.max_variations
            and suffices_in_fallback(without(held, reason.field), case, decide, searcher)
        }
      }

      reasons.push(try_dropping(case, field, held, leads, decide, searcher))
    }

    // One of those searches may have met a counterexample that the first one's sample missed.
    if stray_case(reasons) is some(stray) {
      leads.push(stray)
      continue
    }

    classify_droppable(edit reasons, case, decide, searcher.options)

    // Without this step, the proof takes a much longer search.
    proof one_for_each_name(reasons, cited, given)

    var improved: List<Text>? = none
    if outcome is :proven(_) {
      smallest = shrink(case, held, decide, searcher)
      prove if smallest == cited and is_minimal(smallest, case, decide) {
        is_minimal(given, case, decide)
      } by {
        same_names(smallest, given, case, decide)
      }

      if smallest != cited { improved = smallest }
    }

    sufficiency: Sufficiency<D> = if counterexamples.first() is some(found) {
      :insufficient(found)
    } else {
      outcome
    }

    return Findings { sufficiency, counterexamples, omitted, reasons, improved }
  }
}

// Finds a case that changed the decision without changing the reason that was dropped.
fn stray_case<D: Copy + Owned>(reasons: [Reason<D>]) -> Case? {
  claim (result is none) == every reason in reasons { shows_own_change(reason) }

  for reason in reasons {
    if reason.role is :needed(found) and not found.changed.has(reason.field) { return found.case }
  }

  none
}

fn try_dropping<D: Key + Copy + Owned>(
  case: Case,
  field: Text,
  held: [Text],
  leads: [Case],
  decide: pure fn(Case) -> Answer<D> uses nothing,
  searcher: Searcher,
) -> Reason<D> {
  proved require case.is_valid()
  proved require every lead in leads { lead.keeps(case, []) }
  claim result.field == field and is_fair(result, case, held, decide)
  claim if result.role is :unconfirmed {
    case.variation_count(without(held, field)) > searcher.options.max_variations
      and suffices_in_fallback(without(held, field), case, decide, searcher)
  }

  if case.get(field) is none { return Reason { field, role: :unknown_field } }
  role: Role<D> = match vary(case, without(held, field), leads, decide, searcher) {
    :insufficient(found) => :needed(found)
    :proven(_) => :droppable
    :unconfirmed(_) => :unconfirmed
  }

  Reason { field, role }
}

// Tells the redundant reasons from the irrelevant ones, if the whole space can be checked.
fn classify_droppable<D: Key + Copy + Owned>(
  edit reasons: List<Reason<D>>,
  case: Case,
  decide: pure fn(Case) -> Answer<D> uses nothing,
  options: Options,
) {
  proved require case.is_valid()
  proved require every reason in reasons {
    if reason.role is :droppable { case.has_field(reason.field) }
  }

  claim reasons.size == (old reasons).size
  claim every at, reason in reasons {
    before = (old reasons)[at]
    reason.field == before.field
      and (identical(reason.role, before.role)
        or (before.role is :droppable
          and if is_cause(reason.field, case, decide) {
            reason.role is :redundant
          } else {
            reason.role is :irrelevant
          }))
  }

  claim every reason in reasons {
    if reason.role is :droppable { case.variation_count([]) > options.max_variations }
  }

  if not reasons.any(reason => reason.role is :droppable) { return }
  decision = decide(case).decision
  causes = real_causes(case, options, other => decide(other).decision != decision) else return
  prove every at, field in case.layout.fields {
    causes.has(field.name) == is_cause(field.name, case, decide)
  } by {
    causes_are_hinges(at, case, decide)
  }

  for edit reason in reasons {
    if reason.role is :droppable {
      reason.role = if causes.has(reason.field) { :redundant } else { :irrelevant }
    }
  }
}

fn without(names: [Text], dropped: Text) -> List<Text> { names.filter(name => name != dropped) }

// Holds some fields fixed, and varies the others in search of a different decision. The leads are
// cases of the same space that are worth trying first.
fn vary<D: Key + Copy + Owned>(
  case: Case,
  held: [Text],
  leads: [Case],
  decide: pure fn(Case) -> Answer<D> uses nothing,
  searcher: Searcher,
) -> Sufficiency<D> {
  proved require case.is_valid()
  proved require every lead in leads { lead.keeps(case, []) }
  claim if result is :insufficient(found) { refutes(found, case, held, decide) }
  claim if result is :proven(_) { suffices(held, case, decide) }
  claim if result is :proven(_) { not can_be_refuted(held, case, decide) }
  claim if result is :insufficient(_) { can_be_refuted(held, case, decide) }
  claim if result is :insufficient(found)
      and case.variation_count(held) <= searcher.options.max_variations {
    every name in found.changed { is_cause(name, case, decide) }
  }

  claim if result is :unconfirmed(_) {
    case.variation_count(held) > searcher.options.max_variations
  }

  claim if result is :unconfirmed(_) { suffices_in_fallback(held, case, decide, searcher) }

  decision = decide(case).decision
  region = case.holding(held)
  lead = first_match(leads, case, region, other => decide(other).decision != decision)
  outcome: Outcome = if lead is some(found) {
    :found(found)
  } else {
    searcher.search(
      case,
      region,
      stand_in => stand_in.holding(held),
      other => decide(other).decision != decision,
    )
  }

  match outcome {
    :exhausted(checked) => :proven(checked)
    :gave_up(checked) => :unconfirmed(checked)
    :found(found) => {
      other = simplify(case, found, searcher.options, other => decide(other).decision != decision)
      proof cases.within_held(case, found, held)
      prove found.keeps(case, held)
      prove every at, field in case.layout.fields {
        if held.has(field.name) { found.picks[at] == case.picks[at] }
      }

      prove other.keeps(case, held)
      prove every at, field in case.layout.fields {
        if case.variation_count(held) <= searcher.options.max_variations
            and other.picks[at] != case.picks[at] {
          is_cause(field.name, case, decide)
        }
      } by {
        hinge_is_cause(other, at, case, decide)
      }

      :insufficient(counterexample(other, case, decide))
    }
  }
}

fn first_match(
  leads: [Case],
  origin: Case,
  region: [Span],
  is_match: pure fn(Case) -> Bool uses nothing,
) -> Case? {
  proved require origin.allows(region) and every lead in leads { lead.keeps(origin, []) }
  claim if result is some(lead) {
    lead.is_in(origin, region) and is_valid_match(lead, origin, is_match)
  }

  for lead in leads {
    if is_match_in(lead, region, is_match) { return lead }
  }

  none
}

// Drops each field that the rest are proven to do without. It starts from the last, so that the
// reasons that were given first are the ones that are kept.
fn shrink<D: Key + Copy + Owned>(
  case: Case,
  held: [Text],
  decide: pure fn(Case) -> Answer<D> uses nothing,
  searcher: Searcher,
) -> List<Text> {
  proved require case.is_valid() and suffices(held, case, decide)
  proved require not can_be_refuted(held, case, decide)
  claim suffices(result, case, decide)
  claim every name in result { held.has(name) }
  claim if case.variation_count([]) <= searcher.options.max_variations {
    is_minimal(result, case, decide)
  }

  // A name that's repeated takes its turn where it first came.
  distinct = Set.of(held).keys()
  var kept = copy distinct
  prove every other: Case { other.keeps(case, kept) == other.keeps(case, held) }
  proof holding_fewer(held, kept, case, decide)
  for at, name in reverse distinct {
    // Each drop is judged against what's left, since two spare reasons may not both be spare.
    invariant suffices(kept, case, decide)
    invariant not can_be_refuted(kept, case, decide)
    invariant every each in kept { distinct.has(each) }
    invariant if case.variation_count([]) <= searcher.options.max_variations {
      every done in at..distinct.size {
        if kept.has(distinct[done]) {
          can_be_refuted(kept.filter(each => each != distinct[done]), case, decide)
        }
      }
    }

    rest = without(kept, name)
    proof cases.holding_more(case, [], rest)
    proof still_needed(kept, rest, case, decide)

    // A sample couldn't prove anything, so there's no point in taking one.
    if not fits(case.holding(rest), searcher.options.max_variations) { continue }
    if vary(case, rest, [], decide, searcher) is :proven(_) { kept = rest }
  }

  kept
}
