// A field with a missed threshold is a plain range, which can put a question over the budget. A
// sample of it would seldom meet the numbers that matter, so those are searched as well.

import ./cases { Case }
import ./regions { Span, combinations, fits }
import ./search { Options, Outcome, is_match_in, is_valid_match, search }
import ./stand_ins { stand_in_case }
import ./surveys { SurveyedField, fits_space }

internal data Fallback {
  // The two cases of each missed threshold.
  evidence: List<Case>,
  // The case that's being checked, in the space where every banded field lists its trial values.
  on_trial_values: Case,
  // The same, with each missed threshold's two numbers listed too.
  with_missed_numbers: Case,
}

// There's nothing to fall back on unless a threshold was missed.
internal fn fallback_for<D: Copy + Owned>(case: Case, surveyed: [SurveyedField<D>]) -> Fallback? {
  proved require case.layout.full is none and fits_space(surveyed, case)
  claim (result is not none) == any entry in surveyed { entry.missed is not none }
  claim if result is some(fallback) {
    identical(fallback.on_trial_values, stand_in_case(case, surveyed, :trial_values))
  }

  if surveyed.all(entry => entry.missed is none) { return none }
  Fallback {
    evidence: surveyed.flat_map(entry => missed_cases(entry)),
    on_trial_values: stand_in_case(case, surveyed, :trial_values),
    with_missed_numbers: stand_in_case(case, surveyed, :with_missed_numbers),
  }
}

fn missed_cases<D: Owned>(entry: SurveyedField<D>) -> List<Case> {
  if entry.missed is some(missed) { [missed.lower.case, missed.higher.case] } else { [] }
}

// Searches for the answers to one check's questions, by the tester's options and with the check's
// fallback, if it has one.
internal data Searcher { options: Options, fallback: Fallback? = none }

// Searches a region as `search` does. If that gives up, the fallback may still find a match, though
// it never shows that there's none. region_in gives the same question's region in another space,
// and is_match has to take the cases of that space too.
internal fn Searcher.search(
  self,
  origin: Case,
  region: [Span],
  region_in: pure fn(Case) -> List<Span>? uses nothing,
  is_match: pure fn(Case) -> Bool uses nothing,
) -> Outcome {
  proved require origin.allows(region)
  proved require every other: Case {
    if region_in(other) is some(spans) { other.allows(spans) }
  }

  claim if result is :found(case) {
    case.is_in(origin, region) and is_valid_match(case, origin, is_match)
  }

  // Only the plain search can show that there's no match.
  claim result is :found(_) or identical(result, search(origin, region, @options, is_match))
  claim if result is :gave_up(_)
      and @fallback is some(fallback)
      and region_in(fallback.on_trial_values) is some(trial_region)
      and combinations(trial_region) <= @options.max_variations {
    every case: Case {
      if case.is_in(fallback.on_trial_values, trial_region) and case.is_valid() {
        not is_match(case)
      }
    }
  }

  outcome = search(origin, region, @options, is_match)
  if outcome is not :gave_up(_) or @fallback is not some(fallback) { return outcome }
  for other in fallback.evidence {
    if matching_counterpart(origin, region, other, is_match) is some(case) { return :found(case) }
  }

  found = fallback.match_among_trial_values(@options, region_in, is_match) else return outcome
  :found(
    matching_counterpart(origin, region, found, is_match)
      else panic("a match among the trial values is none in the wider space")
  )
}

// The case of the origin's space that has the other's values, if there is one, and it's a valid
// match in the region.
fn matching_counterpart(
  origin: Case,
  region: [Span],
  other: Case,
  is_match: pure fn(Case) -> Bool uses nothing,
) -> Case? {
  proved require origin.allows(region)

  case = try origin.counterpart_of(other)
  if is_match_in(case, region, is_match) { case } else { none }
}

fn Fallback.match_among_trial_values(
  self,
  options: Options,
  region_in: pure fn(Case) -> List<Span>? uses nothing,
  is_match: pure fn(Case) -> Bool uses nothing,
) -> Case? {
  // A question may just fit on the trial values, and not with two more numbers.
  if region_in(@on_trial_values) is some(region)
      and fits(region, options.max_variations)
      and search(@on_trial_values, region, options, is_match) is :found(case) {
    return case
  }

  region = try region_in(@with_missed_numbers)
  if search(@with_missed_numbers, region, options, is_match) is :found(case) { case } else { none }
}
