part of explanations

// Whether every valid case that keeps the named fields gets the same decision as this one.
pub spec fn suffices<D: Key + Copy + Owned>(
  names: [Text],
  case: Case,
  decide: pure fn(Case) -> Answer<D> uses nothing,
) -> Bool {
  every other: Case {
    if other.keeps(case, names) and other.is_valid() {
      decide(other).decision == decide(case).decision
    }
  }
}

// Whether some sufficient explanation can't do without a field. That's to say that it's part of a
// minimal one.
pub spec fn is_cause<D: Key + Copy + Owned>(
  field: Text,
  case: Case,
  decide: pure fn(Case) -> Answer<D> uses nothing,
) -> Bool {
  opaque
  any explanation: Explanation {
    not can_be_refuted(explanation.names, case, decide)
      and can_be_refuted(explanation.names.filter(name => name != field), case, decide)
  }
}

// Whether the named fields are sufficient, and wouldn't be without any one of them.
pub spec fn is_minimal<D: Key + Copy + Owned>(
  names: [Text],
  case: Case,
  decide: pure fn(Case) -> Answer<D> uses nothing,
) -> Bool {
  not can_be_refuted(names, case, decide) and every dropped in names {
    can_be_refuted(names.filter(name => name != dropped), case, decide)
  }
}

// Any list of names, however long.
pub spec data Explanation { names: List<Text> }

// The opposite of `suffices`, in a form that has an answer even if the tester's code panics on some
// case. proved.stet shows that they agree.
pub spec fn can_be_refuted<D: Key + Copy + Owned>(
  names: [Text],
  case: Case,
  decide: pure fn(Case) -> Answer<D> uses nothing,
) -> Bool {
  opaque
  any other: Case {
    other.keeps(case, names)
      and is_valid_match(other, case, each => decide(each).decision != decide(case).decision)
  }
}

// Whether a counterexample is a valid case that keeps the named fields and changes the decision,
// and is truly described.
pub spec fn refutes<D: Key + Copy + Owned>(
  found: Counterexample<D>,
  case: Case,
  names: [Text],
  decide: pure fn(Case) -> Answer<D> uses nothing,
) -> Bool {
  found.case.is_valid()
    and found.case.keeps(case, names)
    and found.case.differs_in(case, found.changed)
    and identical(found.decision, decide(found.case).decision)
    and found.decision != decide(case).decision
}

// Whether the omitted fields are just those that the counterexamples change, and there are
// counterexamples just when the explanation is called insufficient.
pub spec fn accounts_for_omitted<D: Key + Copy + Owned>(
  findings: Findings<D>,
  cited: [Text],
) -> Bool {
  findings.omitted == findings.counterexamples.flat_map(found => found.changed)
    and has_no_repeats(findings.omitted)
    and (every name in findings.omitted { not cited.has(name) })
    and if findings.sufficiency is :insufficient(found) {
      not findings.counterexamples.is_empty() and identical(findings.counterexamples[0], found)
    } else {
      findings.counterexamples.is_empty()
    }
}

// Whether there's one reason for each cited name, and no others.
pub spec fn has_one_for_each<D: Owned>(reasons: [Reason<D>], cited: [Text]) -> Bool {
  (every name in cited {
    any reason in reasons { reason.field == name }
  })
    and (every reason in reasons { cited.has(reason.field) })
    and every j in 0..reasons.size {
      every i in 0..j { reasons[i].field != reasons[j].field }
    }
}

// Whether the case that shows a reason to be needed, if there is one, changes that reason's field.
pub spec fn shows_own_change<D: Owned>(reason: Reason<D>) -> Bool {
  if reason.role is :needed(found) { found.changed.has(reason.field) } else { true }
}

// Whether what's said of a reason is true, when the other named fields are held.
pub spec fn is_fair<D: Key + Copy + Owned>(
  reason: Reason<D>,
  case: Case,
  names: [Text],
  decide: pure fn(Case) -> Answer<D> uses nothing,
) -> Bool {
  others = names.filter(name => name != reason.field)
  if not case.has_field(reason.field) { return reason.role is :unknown_field }
  match reason.role {
    :needed(found) => refutes(found, case, others, decide)
    :redundant => suffices(others, case, decide) and is_cause(reason.field, case, decide)
    :irrelevant => suffices(others, case, decide) and not is_cause(reason.field, case, decide)
    :droppable => suffices(others, case, decide)
    :unconfirmed => true
    :unknown_field => false
  }
}

// Whether a reason's role is only left open if the question is over the budget.
pub spec fn is_settled_if_it_fits<D: Owned>(
  reason: Reason<D>,
  case: Case,
  names: [Text],
  options: Options,
) -> Bool {
  match reason.role {
    :unconfirmed =>
      case.variation_count(names.filter(name => name != reason.field)) > options.max_variations
    :droppable => case.variation_count([]) > options.max_variations
    :needed(_) | :redundant | :irrelevant | :unknown_field => true
  }
}

// Whether the fallback's trial values show no counterexample to the named fields, or are over the
// budget.
internal spec fn suffices_in_fallback<D: Key + Copy + Owned>(
  names: [Text],
  case: Case,
  decide: pure fn(Case) -> Answer<D> uses nothing,
  searcher: Searcher,
) -> Bool {
  opaque
  fallback = searcher.fallback else return true
  fallback.on_trial_values.variation_count(names) > searcher.options.max_variations
    or every other: Case {
      if other.keeps(fallback.on_trial_values, names) and other.is_valid() {
        decide(other).decision == decide(case).decision
      }
    }
}

// Whether that's true of each question that the findings leave open.
internal spec fn overlooks_nothing<D: Key + Copy + Owned>(
  findings: Findings<D>,
  cited: [Text],
  case: Case,
  decide: pure fn(Case) -> Answer<D> uses nothing,
  searcher: Searcher,
) -> Bool {
  (findings.sufficiency is not :unconfirmed(_)
      or suffices_in_fallback(cited, case, decide, searcher))
    and every reason in findings.reasons {
      if reason.role is :unconfirmed {
        suffices_in_fallback(
          (cited + findings.omitted).filter(name => name != reason.field),
          case,
          decide,
          searcher,
        )
      }
    }
}
