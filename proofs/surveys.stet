part of surveys

internal proof fn survey_stays_true<D: Key + Copy + Owned>(
  after: [SurveyedField<D>],
  before: [SurveyedField<D>],
  case: Case,
  advice: [Advice<D>],
  decide: pure fn(Case) -> Answer<D> uses nothing,
  options: Options,
) {
  require is_true_survey(before, case, advice, decide, options), after.size == before.size
  require every i, entry in after {
    entry.field == before[i].field
      and entry.trial_values == before[i].trial_values
      and is_true_entry(entry, case, advice, decide, options)
  }

  claim is_true_survey(after, case, advice, decide, options)

  prove after.map(entry => entry.field) == before.map(entry => entry.field)
}
