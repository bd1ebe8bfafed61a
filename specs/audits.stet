part of audits

// Whether each find is really missed in the space where it was found.
spec fn are_real<D: Key + Copy + Owned>(
  finds: [Find<D>],
  decide: pure fn(Case) -> Answer<D> uses nothing,
) -> Bool {
  every find in finds {
    is_really_missed(find.missed, find.at, find.missed.lower.case, decide)
  }
}

// Whether one of the finds is missed in this space, in the field at this position.
spec fn has_find<D: Key + Copy + Owned>(
  finds: [Find<D>],
  at: Int,
  layout: Frozen<Layout>,
  decide: pure fn(Case) -> Answer<D> uses nothing,
) -> Bool {
  any find in finds {
    find.at == at and is_shared_with(find.missed, at, layout, decide)
  }
}

// Whether there's a find for each field in which this case has a missed threshold.
spec fn has_finds_of<D: Key + Copy + Owned>(
  finds: [Find<D>],
  surveyed: [SurveyedField<D>],
  case: Case,
  decide: pure fn(Case) -> Answer<D> uses nothing,
) -> Bool {
  every entry in surveyed {
    every at, field in case.layout.fields {
      if field.name == entry.field and entry.missed is not none {
        has_find(finds, at, case.layout, decide)
      }
    }
  }
}

// Whether each field is as the case's own search left it, or else has a missed threshold where that
// found none.
internal spec fn keeps_its_own<D: Key + Copy + Owned>(
  surveyed: [SurveyedField<D>],
  own: [SurveyedField<D>],
) -> Bool {
  surveyed.size == own.size and every i, entry in surveyed {
    identical(entry, own[i]) or (own[i].missed is none and entry.missed is not none)
  }
}

// Whether each field has a missed threshold in both, or in neither.
internal spec fn miss_alike<D: Owned>(
  some_fields: [SurveyedField<D>],
  others: [SurveyedField<D>],
) -> Bool {
  every entry in some_fields {
    every other in others {
      if entry.field == other.field { (entry.missed is not none) == (other.missed is not none) }
    }
  }
}

// Whether a threshold was found in a space like this one, and is really missed in this one too.
spec fn is_shared_with<D: Key + Copy + Owned>(
  missed: MissedThreshold<D>,
  at: Int,
  layout: Frozen<Layout>,
  decide: pure fn(Case) -> Answer<D> uses nothing,
) -> Bool {
  opaque
  any here: MissedThreshold<D> {
    identical(here.lower.case.layout, layout)
      and is_really_missed(here, at, here.lower.case, decide)
      and missed.lower.case.has_same_space_as(here.lower.case)
      and here.lower.case.picks == missed.lower.case.picks
      and here.higher.case.picks == missed.higher.case.picks
  }
}
