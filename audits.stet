// A threshold that's missed for one case of an audit counts for all of its cases of that space.

import ./answers { Answer }
import ./cases { Case }
import ./search { Options }
import ./thresholds { MissedThreshold, carried_over, is_really_missed, pin_down }
import ./trials { BandedField, is_true_of, is_true_survey, survey }

// A threshold that was missed in the field at this position.
data Find<D: Owned> { at: Size, missed: MissedThreshold<D> }

// Settles how to check each banded field of each case.
internal fn survey_all<D: Key + Copy + Owned>(
  cases: [Case],
  decide: pure fn(Case) -> Answer<D> uses nothing,
  options: Options,
) -> List<List<BandedField<D>>> {
  proved require every case in cases { case.is_valid() }
  claim result.size == cases.size
  claim every i, case in cases {
    is_true_survey(result[i], case, decide(case).advice, decide, options)
  }

  surveys = cases.map(case => survey(case, decide, options))
  var finds = List<Find<D>>()
  for i, case in cases {
    invariant are_real(finds, decide)

    add_finds(edit finds, surveys[i], case, decide, options)
  }

  List.filled_by(cases.size, i => with_finds(surveys[i], cases[i], finds, decide, options))
}

// Just the first for each field of each space is kept, or a long audit would be slow.
fn add_finds<D: Key + Copy + Owned>(
  edit finds: List<Find<D>>,
  banded: [BandedField<D>],
  case: Case,
  decide: pure fn(Case) -> Answer<D> uses nothing,
  options: Options,
) {
  proved require case.is_valid() and are_real(finds, decide)
  proved require is_true_survey(banded, case, decide(case).advice, decide, options)
  claim are_real(finds, decide)

  for entry in banded {
    invariant are_real(finds, decide)

    :missed(missed) = entry.coverage else continue
    at = case.position_of(entry.field)
    if first_missed(finds, case, at, decide) is none { finds.push(Find { at, missed }) }
  }
}

// A field in which the case's own search found nothing takes the first threshold that was found.
fn with_finds<D: Key + Copy + Owned>(
  banded: [BandedField<D>],
  case: Case,
  finds: [Find<D>],
  decide: pure fn(Case) -> Answer<D> uses nothing,
  options: Options,
) -> List<BandedField<D>> {
  proved require case.is_valid() and are_real(finds, decide)
  proved require is_true_survey(banded, case, decide(case).advice, decide, options)
  claim is_true_survey(result, case, decide(case).advice, decide, options)

  shared = banded.map(entry => with_find(entry, case, finds, decide, options))
  proof trials.survey_stays_true(shared, banded, case, decide(case).advice, decide, options)
  shared
}

fn with_find<D: Key + Copy + Owned>(
  entry: BandedField<D>,
  case: Case,
  finds: [Find<D>],
  decide: pure fn(Case) -> Answer<D> uses nothing,
  options: Options,
) -> BandedField<D> {
  proved require case.is_valid() and case.has_field(entry.field) and are_real(finds, decide)
  claim result.field == entry.field
  claim identical(result, entry)
    or (result.coverage is :missed(_) and any at in 0..case.picks.size {
      is_true_of(result, at, case, decide(case).advice, decide, options)
    })

  if entry.coverage is :missed(_) { return entry }
  at = case.position_of(entry.field)
  missed = first_missed(finds, case, at, decide) else return entry
  BandedField {
    ..entry,
    coverage: :missed(pin_down(missed, case, at, decide, options.max_threshold_cases)),
  }
}

// The first of these thresholds that was missed in this case's space, in the field at this
// position.
fn first_missed<D: Key + Copy + Owned>(
  finds: [Find<D>],
  case: Case,
  at: Size,
  decide: pure fn(Case) -> Answer<D> uses nothing,
) -> MissedThreshold<D>? {
  proved require are_real(finds, decide)
  claim if result is some(missed) { is_really_missed(missed, at, case, decide) }

  for find in finds {
    if find.at == at and carried_over(find.missed, case, at, decide) is some(missed) {
      return missed
    }
  }

  none
}

spec fn are_real<D: Key + Copy + Owned>(
  finds: [Find<D>],
  decide: pure fn(Case) -> Answer<D> uses nothing,
) -> Bool {
  every find in finds {
    is_really_missed(find.missed, find.at, find.missed.lower.case, decide)
  }
}
