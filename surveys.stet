// Finds out each banded field's trial values, and whether one of its thresholds was missed.

part specs/surveys, proofs/surveys

import ./answers { Advice, Answer }
import ./cases { Case, has_no_repeats }
import ./search { Options }
import ./stand_ins { fits_field, fits_space }
import ./thresholds {
  MissedThreshold, has_no_spare_change, has_none_missed, is_closed_in, is_really_missed,
  missed_threshold,
}
import ./trials { are_trial_values, trial_values }

// How a banded field was checked.
pub type Coverage<D: Owned> =
  // By these trial values, which are in rising order.
  | tried_at(List<Int>)
  // As a plain range, since its thresholds leave this one out.
  | missed(MissedThreshold<D>)

pub data BandedField<D: Owned> { field: Text, coverage: Coverage<D> }

// Settles how to check each banded field, in the space's order.
internal fn survey<D: Key + Copy + Owned>(
  case: Case,
  decide: pure fn(Case) -> Answer<D> uses nothing,
  options: Options,
) -> List<BandedField<D>> {
  proved require case.is_valid()
  claim is_true_survey(result, case, decide(case).advice, decide, options)

  if not case.layout.fields.any(field => field.is_banded()) { return [] }
  advice = decide(case).advice
  var banded = List<BandedField<D>>()
  for at, field in case.layout.fields {
    invariant banded.map(entry => entry.field)
      == case.layout.fields[..at].filter(each => each.is_banded()).map(each => each.name)

    invariant every entry in banded {
      any i in 0..at { is_true_of(entry, i, case, advice, decide, options) }
    }

    invariant every entry in banded {
      any i in 0..at {
        case.layout.fields[i].name == entry.field and fits_field(entry, case.layout.fields[i])
      }
    }

    invariant has_no_repeats(banded.map(entry => entry.field))

    if not field.is_banded() { continue }
    numbers = trial_values(case, at, advice, options.max_threshold_cases)
    coverage: Coverage<D> = if missed_threshold(case, at, numbers, decide, options)
        is some(missed) {
      :missed(missed)
    } else {
      :tried_at(numbers)
    }

    next = BandedField { field: field.name, coverage }
    prove is_true_of(next, at, case, advice, decide, options)
    banded.push(next)
  }

  banded
}
