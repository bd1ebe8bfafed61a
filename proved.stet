// Rules that are about more than one call. This file is only here for its proofs, and the package's
// users can't import it.
import ./advice { follows }
import ./reasons { Answer, Audit, Case, Change, Options, check_all }

// The decision function is never given an invalid case. Here it can only be reached through `ask`,
// so every call that the checker makes of it has to prove that, including any that's added later.
pub fn check_with_valid_cases_only(
  cases: [Case],
  decide: pure fn(Case) -> Answer<Int> uses nothing,
  options: Options,
) -> Audit<Int> {
  check_all(cases, case => ask(decide, case), options)
}

fn ask(decide: pure fn(Case) -> Answer<Int> uses nothing, case: Case) -> Answer<Int> {
  proved require case.is_valid()

  decide(case)
}

// To keep some fields is to give the decision function the same values for them.
pub proof fn keeping_is_what_get_shows(case: Case, original: Case, names: [Text]) {
  require identical(case.layout, original.layout)
  claim case.keeps(original, names) == every name in names { case.get(name) == original.get(name) }
}

// A counterexample's changed fields are those whose values it sees change.
pub proof fn differing_is_what_get_shows(case: Case, original: Case, names: [Text], name: Text) {
  require case.differs_in(original, names)
  claim names.has(name) == (case.get(name) != original.get(name))
}

// To follow advice is to give it values that meet each change, and the same values otherwise.
pub proof fn following_is_what_get_shows(case: Case, original: Case, changes: [Change]) {
  require identical(case.layout, original.layout)
  claim follows(case, original, changes)
    == ((every change in changes {
      case.get(change.field) is some(value) and change.to.accepts(value)
    })
      and every field in case.layout.fields {
        (any change in changes { change.field == field.name })
          or case.get(field.name) == original.get(field.name)
      })
}
