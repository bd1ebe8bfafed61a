// Finds out each banded field's trial values, and whether one of its thresholds was missed.

part specs/surveys, proofs/surveys

import ./answers { Advice, Answer }
import ./cases { Case, has_no_repeats }
import ./fields { Field }
import ./search { Options }
import ./thresholds {
  MissedThreshold, has_no_spare_change, has_none_missed, is_closed_in, is_really_missed,
  missed_threshold,
}
import ./trials { are_trial_values, trial_values }

// How a banded field was checked.
pub type Coverage<D: Owned> =
  // By these trial values, which are in rising order.
  | tried_at(List<Int>)
  // As a plain range, since its thresholds leave this one out.
  | missed(MissedThreshold<D>)

// What a report says of a banded field.
pub data BandedField<D: Owned> { field: Text, coverage: Coverage<D> }

// All that's known of a banded field before a case is checked. The trial values are kept even if a
// threshold was missed, since the fallback needs them.
internal data SurveyedField<D: Owned> {
  field: Text,
  trial_values: List<Int>,
  missed: MissedThreshold<D>?,
}

// Surveys each banded field, in the space's order.
internal fn survey<D: Key + Copy + Owned>(
  case: Case,
  decide: pure fn(Case) -> Answer<D> uses nothing,
  options: Options,
) -> List<SurveyedField<D>> {
  proved require case.is_valid()
  claim is_true_survey(result, case, decide(case).advice, decide, options)

  if not case.layout.fields.any(field => field.is_banded()) { return [] }
  advice = decide(case).advice
  var surveyed = List<SurveyedField<D>>()
  for at, field in case.layout.fields {
    invariant surveyed.map(entry => entry.field)
      == case.layout.fields[..at].filter(each => each.is_banded()).map(each => each.name)

    invariant every entry in surveyed {
      any i in 0..at { is_true_of(entry, i, case, advice, decide, options) }
    }

    invariant every entry in surveyed {
      any i in 0..at {
        case.layout.fields[i].name == entry.field and fits_field(entry, case.layout.fields[i])
      }
    }

    invariant has_no_repeats(surveyed.map(entry => entry.field))
    invariant every entry in surveyed { is_of_space(entry, case) }

    if not field.is_banded() { continue }
    numbers = trial_values(case, at, advice, options.max_threshold_cases)
    missed = missed_threshold(case, at, numbers, decide, options)
    next = SurveyedField { field: field.name, trial_values: numbers, missed }
    prove is_true_of(next, at, case, advice, decide, options)
    surveyed.push(next)
  }

  surveyed
}

internal fn reported_field<D: Copy + Owned>(entry: SurveyedField<D>) -> BandedField<D> {
  claim tells_of(result, entry)

  coverage: Coverage<D> = if entry.missed is some(missed) {
    :missed(missed)
  } else {
    :tried_at(entry.trial_values)
  }

  BandedField { field: entry.field, coverage }
}
