part of explanations

proof fn causes_are_hinges<D: Key + Copy + Owned>(
  at: Int,
  case: Case,
  decide: pure fn(Case) -> Answer<D> uses nothing,
) {
  require 0 <= at < case.picks.size

  spec field = case.layout.fields[at].name
  claim is_cause(field, case, decide) == any found: Case {
    hinges_on(found, at, case, other => decide(other).decision != decide(case).decision)
  }

  prove every found: Case {
    if hinges_on(found, at, case, other => decide(other).decision != decide(case).decision) {
      is_cause(field, case, decide)
    }
  } by {
    hinge_is_cause(found, at, case, decide)
  }

  prove every explanation: Explanation {
    if not can_be_refuted(explanation.names, case, decide)
        and can_be_refuted(explanation.names.filter(name => name != field), case, decide) {
      any found: Case {
        hinges_on(found, at, case, other => decide(other).decision != decide(case).decision)
      }
    }
  } by {
    prove every found: Case {
      if found.keeps(case, explanation.names.filter(name => name != field))
          and is_valid_match(
            found,
            case,
            other => decide(other).decision != decide(case).decision,
          ) {
        hinges_on(found, at, case, other => decide(other).decision != decide(case).decision)
      }
    } by {
      prove every other: Case {
        if other.is_no_further(case, found) and other.picks[at] == case.picks[at] {
          other.keeps(case, explanation.names)
        }
      }
    }
  }
}

// The explanation that can't do without the field is that field and those that the case left alone.
proof fn hinge_is_cause<D: Key + Copy + Owned>(
  found: Case,
  at: Int,
  case: Case,
  decide: pure fn(Case) -> Answer<D> uses nothing,
) {
  require hinges_on(found, at, case, other => decide(other).decision != decide(case).decision)

  spec field = case.layout.fields[at].name
  claim is_cause(field, case, decide)

  spec names = case.layout.fields
    .map(each => each.name)
    .filter(name => name == field or found.get(name) == case.get(name))
  prove every i, each in case.layout.fields {
    names.has(each.name) == (i == at or found.picks[i] == case.picks[i])
  }

  prove every other: Case {
    if other.keeps(case, names) {
      other.is_no_further(case, found) and other.picks[at] == case.picks[at]
    }
  }

  prove not can_be_refuted(names, case, decide)
  prove found.keeps(case, names.filter(name => name != field))
  prove can_be_refuted(names.filter(name => name != field), case, decide)
  shown_to_be_cause(field, Explanation { names }, case, decide)
}

proof fn refutes_fewer<D: Key + Copy + Owned>(
  found: Counterexample<D>,
  case: Case,
  fewer: [Text],
  more: [Text],
  decide: pure fn(Case) -> Answer<D> uses nothing,
) {
  require refutes(found, case, more, decide), every name in fewer { more.has(name) }
  claim refutes(found, case, fewer, decide)
}

proof fn changes_are_not_held(other: Case, case: Case, changed: [Text], held: [Text]) {
  require other.keeps(case, held), other.differs_in(case, changed)
  claim every name in changed { not held.has(name) }
}

internal proof fn shown_to_be_cause<D: Key + Copy + Owned>(
  field: Text,
  explanation: Explanation,
  case: Case,
  decide: pure fn(Case) -> Answer<D> uses nothing,
) {
  require not can_be_refuted(explanation.names, case, decide),
    can_be_refuted(explanation.names.filter(name => name != field), case, decide)
  claim is_cause(field, case, decide)
}

// A case that refutes an explanation also refutes any part of it.
internal proof fn holding_fewer<D: Key + Copy + Owned>(
  fewer: [Text],
  more: [Text],
  case: Case,
  decide: pure fn(Case) -> Answer<D> uses nothing,
) {
  require every name in fewer { more.has(name) }
  claim if can_be_refuted(more, case, decide) { can_be_refuted(fewer, case, decide) }
}

// Order and repeats make no difference to an explanation.
proof fn same_names<D: Key + Copy + Owned>(
  a: [Text],
  b: [Text],
  case: Case,
  decide: pure fn(Case) -> Answer<D> uses nothing,
) {
  require every name in a { b.has(name) }, every name in b { a.has(name) }
  claim if is_minimal(a, case, decide) { is_minimal(b, case, decide) }

  still_needed(a, b, case, decide)
}

// A field that's needed is still needed after others have been dropped.
proof fn still_needed<D: Key + Copy + Owned>(
  more: [Text],
  fewer: [Text],
  case: Case,
  decide: pure fn(Case) -> Answer<D> uses nothing,
) {
  require every name in fewer { more.has(name) }
  claim every dropped in fewer {
    if can_be_refuted(more.filter(name => name != dropped), case, decide) {
      can_be_refuted(fewer.filter(name => name != dropped), case, decide)
    }
  } by {
    holding_fewer(
      fewer.filter(name => name != dropped),
      more.filter(name => name != dropped),
      case,
      decide,
    )
  }
}

proof fn one_for_each_name<D: Owned>(reasons: [Reason<D>], distinct: [Text], given: [Text]) {
  require reasons.size == distinct.size, every at, name in distinct { reasons[at].field == name }
  require has_no_repeats(distinct)
  require every name in distinct { given.has(name) }, every name in given { distinct.has(name) }
  claim has_one_for_each(reasons, given)
}
