// A field with a missed threshold is a plain range, which can put a question over the budget. A
// sample of it would seldom meet the trial values, so they're searched as well.

import ./cases { Case }
import ./regions { Span }
import ./search { Options, Outcome, search }

internal data Fallback {
  // The case that's being checked, in the space where every banded field lists its trial values.
  on_trial_values: Case,
}

// Searches a region as `search` does. If that gives up, the fallback may still find a match, though
// it never shows that there's none. region_in gives the same question's region in another space,
// and is_match has to take the cases of that space too.
internal fn search_with_fallback(
  origin: Case,
  region: [Span],
  fallback: Fallback?,
  options: Options,
  region_in: pure fn(Case) -> List<Span>? uses nothing,
  is_match: pure fn(Case) -> Bool uses nothing,
) -> Outcome {
  proved require origin.allows(region)

  outcome = search(origin, region, options, is_match)
  if outcome is not :gave_up(_) { return outcome }
  listed = (fallback else return outcome).on_trial_values
  :found(found) =
    search(listed, region_in(listed) else return outcome, options, is_match) else return outcome
  case = origin.counterpart_of(found) else panic("a trial value isn't permitted")
  if not (case.lies_in(region) and case.is_valid() and is_match(case)) {
    panic("a match among the trial values is none in the wider space")
  }

  :found(case)
}
