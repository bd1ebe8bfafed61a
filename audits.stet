// A threshold that's missed for one case of an audit counts for all of its cases of that space.

part specs/audits, proofs/audits

import ./answers { Answer }
import ./cases { Case, Layout }
import ./search { Options }
import ./surveys { SurveyedField, is_true_entry, is_true_survey, survey }
import ./thresholds { MissedThreshold, is_really_missed, pin_down, try_number }

// A threshold that was missed in the field at this position.
data Find<D: Owned> { at: Size, missed: MissedThreshold<D> }

// Surveys each case, and shares the missed thresholds among them.
internal fn survey_all<D: Key + Copy + Owned>(
  cases: [Case],
  decide: pure fn(Case) -> Answer<D> uses nothing,
  options: Options,
) -> List<List<SurveyedField<D>>> {
  proved require every case in cases { case.is_valid() }
  claim result.size == cases.size
  claim every i, case in cases {
    is_true_survey(result[i], case, decide(case).advice, decide, options)
  }

  claim every i, case in cases { keeps_its_own(result[i], survey(case, decide, options)) }
  claim every i in 0..cases.size {
    every j in 0..cases.size {
      if identical(cases[i].layout, cases[j].layout) { miss_alike(result[i], result[j]) }
    }
  }

  own = cases.map(case => survey(case, decide, options))
  var finds = List<Find<D>>()
  for i, case in cases {
    invariant are_real(finds, decide)
    invariant every done in 0..i { has_finds_of(finds, own[done], cases[done], decide) }

    add_finds(edit finds, own[i], case, decide, options)
  }

  List.filled_by(cases.size, i => with_finds(own[i], cases[i], finds, decide, options))
}

// Just the first for each field of each space is kept, or a long audit would be slow.
fn add_finds<D: Key + Copy + Owned>(
  edit finds: List<Find<D>>,
  surveyed: [SurveyedField<D>],
  case: Case,
  decide: pure fn(Case) -> Answer<D> uses nothing,
  options: Options,
) {
  proved require case.is_valid() and are_real(finds, decide)
  proved require is_true_survey(surveyed, case, decide(case).advice, decide, options)
  claim are_real(finds, decide) and has_finds_of(finds, surveyed, case, decide)
  claim every find in old finds {
    any kept in finds { identical(kept, find) }
  }

  for done, entry in surveyed {
    invariant are_real(finds, decide) and has_finds_of(finds, surveyed[..done], case, decide)
    invariant every find in old finds {
      any kept in finds { identical(kept, find) }
    }

    missed = entry.missed else continue
    at = case.position_of(entry.field)
    proof own_space_shares_it(missed, at, case, decide)
    if first_missed(finds, case, at, decide) is none { finds.push(Find { at, missed }) }
    prove has_find(finds, at, case.layout, decide)
  }
}

// A field in which the case's own search found nothing takes the first threshold that was found.
fn with_finds<D: Key + Copy + Owned>(
  surveyed: [SurveyedField<D>],
  case: Case,
  finds: [Find<D>],
  decide: pure fn(Case) -> Answer<D> uses nothing,
  options: Options,
) -> List<SurveyedField<D>> {
  proved require case.is_valid() and are_real(finds, decide)
  proved require is_true_survey(surveyed, case, decide(case).advice, decide, options)
  proved require has_finds_of(finds, surveyed, case, decide)
  claim is_true_survey(result, case, decide(case).advice, decide, options)
  claim keeps_its_own(result, surveyed)
  claim every entry in result {
    (entry.missed is not none)
      == has_find(finds, case.position_of(entry.field), case.layout, decide)
  }

  shared = surveyed.map(entry => with_find(entry, case, finds, decide, options))
  proof surveys.survey_stays_true(shared, surveyed, case, decide(case).advice, decide, options)
  shared
}

fn with_find<D: Key + Copy + Owned>(
  entry: SurveyedField<D>,
  case: Case,
  finds: [Find<D>],
  decide: pure fn(Case) -> Answer<D> uses nothing,
  options: Options,
) -> SurveyedField<D> {
  proved require case.is_valid() and case.has_field(entry.field) and are_real(finds, decide)
  proved require is_true_entry(entry, case, decide(case).advice, decide, options)
  claim is_true_entry(result, case, decide(case).advice, decide, options)
  claim result.field == entry.field and result.trial_values == entry.trial_values
  claim if entry.missed is not none {
    identical(result, entry)
  } else {
    (result.missed is not none)
      == has_find(finds, case.position_of(entry.field), case.layout, decide)
  }

  claim identical(result, entry) or result.missed is not none

  if entry.missed is not none { return entry }
  at = case.position_of(entry.field)
  missed = first_missed(finds, case, at, decide) else return entry
  SurveyedField { ..entry, missed: pin_down(missed, case, at, decide, options.max_threshold_cases) }
}

// The first of these thresholds that was missed in this case's space, in the field at this
// position.
fn first_missed<D: Key + Copy + Owned>(
  finds: [Find<D>],
  case: Case,
  at: Size,
  decide: pure fn(Case) -> Answer<D> uses nothing,
) -> MissedThreshold<D>? {
  proved require are_real(finds, decide)
  claim if result is some(missed) { is_really_missed(missed, at, case, decide) }
  claim (result is not none) == has_find(finds, at, case.layout, decide)

  for find in finds {
    if find.at == at and shared_with(find.missed, case, at, decide) is some(missed) {
      return missed
    }
  }

  none
}

// The same threshold in the origin's space, or none if it was found in another. Equal spaces are
// the same one, unless their rules disagree, as they can if each holds a Map in its own order.
fn shared_with<D: Key + Copy + Owned>(
  missed: MissedThreshold<D>,
  origin: Case,
  at: Size,
  decide: pure fn(Case) -> Answer<D> uses nothing,
) -> MissedThreshold<D>? {
  proved require is_really_missed(missed, at, missed.lower.case, decide)
  claim if result is some(here) { is_really_missed(here, at, origin, decide) }
  claim (result is not none) == is_shared_with(missed, at, origin.layout, decide)

  if not missed.lower.case.has_same_space_as(origin) { return none }
  line = try origin.counterpart_of(missed.lower.case)
  lower = try try_number(line, at, missed.lower.case.picks[at], decide)
  higher = try try_number(line, at, missed.higher.case.picks[at], decide)
  if lower.decision != higher.decision { MissedThreshold { lower, higher } } else { none }
}
