part of nearness

proof fn same_changes<D: Owned>(after: [Counterexample<D>], before: [Counterexample<D>]) {
  require after.size == before.size,
    every at, found in before { after[at].changed == found.changed }
  claim after.flat_map(found => found.changed) == before.flat_map(found => found.changed)

  if not before.is_empty() {
    same_changes(after[..before.size - 1], before[..before.size - 1])
  }
}

// Numbers are in the order of their picks.
proof fn picks_are_toward(near: Case, far: Case, case: Case) {
  require is_on_the_way(near, far, case)
  require every at, field in case.layout.fields {
    field.has_numbers() or near.picks[at] == far.picks[at]
  }

  claim is_toward(near, far, case)
}

proof fn advice_leaves_no_choice(a: Case, b: Case, case: Case, changes: [Change]) {
  require follows(a, case, changes), follows(b, case, changes)
  claim every at, field in case.layout.fields { field.has_numbers() or a.picks[at] == b.picks[at] }
}

proof fn nearer_reason_is_fair<D: Key + Copy + Owned>(
  after: Reason<D>,
  before: Reason<D>,
  held: [Text],
  case: Case,
  decide: pure fn(Case) -> Answer<D> uses nothing,
) {
  require is_fair(before, case, held, decide), is_nearer_reason(after, before, case)
  require if after.role is :needed(found) { refutes(found, case, [], decide) }
  claim is_fair(after, case, held, decide)
}
