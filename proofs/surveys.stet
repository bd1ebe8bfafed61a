part of surveys

internal proof fn survey_stays_true<D: Key + Copy + Owned>(
  after: [BandedField<D>],
  before: [BandedField<D>],
  case: Case,
  advice: [Advice<D>],
  decide: pure fn(Case) -> Answer<D> uses nothing,
  options: Options,
) {
  require is_true_survey(before, case, advice, decide, options), after.size == before.size
  require every i, entry in after {
    entry.field == before[i].field
      and (identical(entry, before[i]) or is_true_miss(entry, case, advice, decide, options))
  }

  claim is_true_survey(after, case, advice, decide, options)

  prove after.map(entry => entry.field) == before.map(entry => entry.field)

  stand_ins.still_fits(after, before, case)
}

internal proof fn misses_are_of_space<D: Key + Copy + Owned>(
  banded: [BandedField<D>],
  case: Case,
  advice: [Advice<D>],
  decide: pure fn(Case) -> Answer<D> uses nothing,
  options: Options,
) {
  require is_true_survey(banded, case, advice, decide, options)
  claim every entry in banded { is_of_space(entry, case) }
}
