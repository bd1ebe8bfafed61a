part of stand_ins

internal proof fn still_fits<D: Owned>(
  after: [BandedField<D>],
  before: [BandedField<D>],
  case: Case,
) {
  require fits_space(before, case), after.size == before.size
  require every i, entry in after {
    entry.field == before[i].field and every field in case.layout.fields {
      if field.name == entry.field and fits_field(before[i], field) { fits_field(entry, field) }
    }
  }

  claim fits_space(after, case)
}
