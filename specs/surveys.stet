part of surveys

// Whether there's one entry for each banded field, in the space's order, and each is true.
internal spec fn is_true_survey<D: Key + Copy + Owned>(
  surveyed: [SurveyedField<D>],
  case: Case,
  advice: [Advice<D>],
  decide: pure fn(Case) -> Answer<D> uses nothing,
  options: Options,
) -> Bool {
  surveyed.map(entry => entry.field)
      == case.layout.fields.filter(each => each.is_banded()).map(each => each.name)
    and fits_space(surveyed, case)
    and every entry in surveyed { is_true_entry(entry, case, advice, decide, options) }
}

// Whether an entry is true of one of the fields.
internal spec fn is_true_entry<D: Key + Copy + Owned>(
  entry: SurveyedField<D>,
  case: Case,
  advice: [Advice<D>],
  decide: pure fn(Case) -> Answer<D> uses nothing,
  options: Options,
) -> Bool {
  any at in 0..case.picks.size { is_true_of(entry, at, case, advice, decide, options) }
}

// Whether an entry is about the banded field at this position, and what it says is true.
spec fn is_true_of<D: Key + Copy + Owned>(
  entry: SurveyedField<D>,
  at: Int,
  case: Case,
  advice: [Advice<D>],
  decide: pure fn(Case) -> Answer<D> uses nothing,
  options: Options,
) -> Bool {
  opaque
  field = case.layout.fields[at]
  field.name == entry.field
    and field.is_banded()
    and are_trial_values(entry.trial_values, case, at, advice, options.max_threshold_cases)
    and if entry.missed is some(missed) {
      is_really_missed(missed, at, case, decide)
        and is_closed_in(missed, at, options.max_threshold_cases, decide)
        and has_no_spare_change(missed, at, case, decide)
    } else {
      case.variation_count([]) > options.max_threshold_cases or has_none_missed(at, case, decide)
    }
}

// Whether a missed threshold's two cases, if the entry has one, are of this case's space.
internal spec fn is_of_space<D: Owned>(entry: SurveyedField<D>, case: Case) -> Bool {
  if entry.missed is some(missed) {
    identical(missed.lower.case.layout, case.layout)
      and identical(missed.higher.case.layout, case.layout)
  } else {
    true
  }
}

// Whether a report gives a field's missed threshold if it has one, and otherwise its trial values.
internal spec fn tells_of<D: Owned>(banded: BandedField<D>, entry: SurveyedField<D>) -> Bool {
  banded.field == entry.field and match banded.coverage {
    :tried_at(numbers) => entry.missed is none and numbers == entry.trial_values
    :missed(told) => entry.missed is some(missed) and identical(told, missed)
  }
}

// Whether that's true of each field, in order.
internal spec fn tells_of_all<D: Owned>(
  banded: [BandedField<D>],
  surveyed: [SurveyedField<D>],
) -> Bool {
  banded.size == surveyed.size and every i, entry in surveyed { tells_of(banded[i], entry) }
}

// Whether each banded field has one entry, whose numbers and cases are of this case's space, and no
// other field has any.
internal spec fn fits_space<D: Owned>(surveyed: [SurveyedField<D>], case: Case) -> Bool {
  has_no_repeats(surveyed.map(entry => entry.field))
    and (every field in case.layout.fields {
      if field.is_banded() {
        any entry in surveyed { entry.field == field.name }
      }
    })
    and (every entry in surveyed { is_of_space(entry, case) })
    and every entry in surveyed {
      any field in case.layout.fields { field.name == entry.field and fits_field(entry, field) }
    }
}

internal spec fn fits_field<D: Owned>(entry: SurveyedField<D>, field: Field) -> Bool {
  field.is_banded() and every number in entry.trial_values { field.span.has(number) }
}
