part of surveys

// Whether there's one entry for each banded field, in the space's order, and each is true.
pub spec fn is_true_survey<D: Key + Copy + Owned>(
  banded: [BandedField<D>],
  case: Case,
  advice: [Advice<D>],
  decide: pure fn(Case) -> Answer<D> uses nothing,
  options: Options,
) -> Bool {
  banded.map(entry => entry.field)
      == case.layout.fields.filter(each => each.is_banded()).map(each => each.name)
    and fits_space(banded, case)
    and every entry in banded {
      any at in 0..case.picks.size { is_true_of(entry, at, case, advice, decide, options) }
    }
}

// Whether an entry is about the banded field at this position, and what it says is true.
spec fn is_true_of<D: Key + Copy + Owned>(
  entry: BandedField<D>,
  at: Int,
  case: Case,
  advice: [Advice<D>],
  decide: pure fn(Case) -> Answer<D> uses nothing,
  options: Options,
) -> Bool {
  opaque
  field = case.layout.fields[at]
  field.name == entry.field and field.is_banded() and match entry.coverage {
    :tried_at(numbers) => are_trial_values(numbers, case, at, advice, options.max_threshold_cases)
      and (case.variation_count([]) > options.max_threshold_cases
        or has_none_missed(at, case, decide))
    :missed(missed) => is_really_missed(missed, at, case, decide)
      and is_closed_in(missed, at, options.max_threshold_cases, decide)
      and has_no_spare_change(missed, at, case, decide)
  }
}

internal spec fn is_true_miss<D: Key + Copy + Owned>(
  entry: BandedField<D>,
  case: Case,
  advice: [Advice<D>],
  decide: pure fn(Case) -> Answer<D> uses nothing,
  options: Options,
) -> Bool {
  opaque
  entry.coverage is :missed(_)
    and any at in 0..case.picks.size { is_true_of(entry, at, case, advice, decide, options) }
}

// Whether a missed threshold's two cases, if the entry has one, are of this case's space.
internal spec fn is_of_space<D: Owned>(entry: BandedField<D>, case: Case) -> Bool {
  if entry.coverage is :missed(missed) {
    identical(missed.lower.case.layout, case.layout)
      and identical(missed.higher.case.layout, case.layout)
  } else {
    true
  }
}
