// Rules that are about more than one call. This file is only here for its proofs, and the package's
// users can't import it.
import ./reasons { Answer, Audit, Case, Options, check_all }

// The decision function is never given an invalid case. Here it can only be reached through `ask`,
// so every call that the checker makes of it has to prove that, including any that's added later.
pub fn check_with_valid_cases_only(
  cases: [Case],
  decide: pure fn(Case) -> Answer<Int> uses nothing,
  options: Options,
) -> Audit<Int> {
  check_all(cases, case => ask(decide, case), options)
}

fn ask(decide: pure fn(Case) -> Answer<Int> uses nothing, case: Case) -> Answer<Int> {
  proved require case.is_valid()

  decide(case)
}
