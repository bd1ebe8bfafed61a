// A threshold that's missed for one case of an audit counts for all of its cases of that space.

import ./answers { Answer }
import ./cases { Case }
import ./search { Options }
import ./thresholds { MissedThreshold, carried_over, pin_down }
import ./trials { BandedField, survey }

// Settles how to check each banded field of each case.
internal fn survey_all<D: Key + Copy + Owned>(
  cases: [Case],
  decide: pure fn(Case) -> Answer<D> uses nothing,
  options: Options,
) -> List<List<BandedField<D>>> {
  proved require every case in cases { case.is_valid() }

  surveys = cases.map(case => survey(case, decide, options))

  // Just the first for each field of each space is kept, or a long audit would be slow.
  var firsts = List<BandedField<D>>()
  for at, banded in surveys {
    for entry in banded {
      if entry.coverage is :missed(_)
          and first_missed(firsts, cases[at], entry.field, decide) is none {
        firsts.push(entry)
      }
    }
  }

  List.filled_by(
    cases.size,
    at => surveys[at].map(entry => with_first_missed(entry, cases[at], firsts, decide, options)),
  )
}

// A field in which the case's own search found nothing takes the first threshold that was found.
fn with_first_missed<D: Key + Copy + Owned>(
  entry: BandedField<D>,
  case: Case,
  firsts: [BandedField<D>],
  decide: pure fn(Case) -> Answer<D> uses nothing,
  options: Options,
) -> BandedField<D> {
  if entry.coverage is :missed(_) { return entry }
  missed = first_missed(firsts, case, entry.field, decide) else return entry
  at = case.position_of(entry.field)
  BandedField {
    ..entry,
    coverage: :missed(pin_down(missed, case, at, decide, options.max_threshold_cases)),
  }
}

// The first of these thresholds that was missed in the named field of this case's space.
fn first_missed<D: Key + Copy + Owned>(
  found: [BandedField<D>],
  case: Case,
  field: Text,
  decide: pure fn(Case) -> Answer<D> uses nothing,
) -> MissedThreshold<D>? {
  for entry in found {
    if entry.field == field
        and entry.coverage is :missed(missed)
        and carried_over(missed, case, case.position_of(field), decide) is some(here) {
      return here
    }
  }

  none
}
