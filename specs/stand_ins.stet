part of stand_ins

// Whether a case has a trial value in each field that's checked by them.
pub spec fn is_permitted<D: Owned>(case: Case, banded: [BandedField<D>]) -> Bool {
  every at, field in case.layout.fields { permits(banded, field.name, field.value(case.picks[at])) }
}

spec fn permits<D: Owned>(banded: [BandedField<D>], field: Text, value: Value) -> Bool {
  every entry in banded {
    if entry.field == field and entry.coverage is :tried_at(numbers) {
      value is :number(number) and numbers.has(number)
    }
  }
}

// Whether this stands in for the case, in a space that has just the permitted variations.
internal spec fn is_stand_in_with<D: Owned>(
  stand_in: Case,
  case: Case,
  banded: [BandedField<D>],
) -> Bool {
  stand_in.stands_in_for(case) and every at, field in case.layout.fields {
    every value: Value {
      stand_in.layout.fields[at].allows(value)
        == (field.allows(value) and permits(banded, field.name, value))
    }
  }
}

// Whether each banded field has one entry, whose numbers are in its range, and no other field has
// any.
internal spec fn fits_space<D: Owned>(banded: [BandedField<D>], case: Case) -> Bool {
  has_no_repeats(banded.map(entry => entry.field))
    and (every field in case.layout.fields {
      if field.is_banded() {
        any entry in banded { entry.field == field.name }
      }
    })
    and every entry in banded {
      any field in case.layout.fields { field.name == entry.field and fits_field(entry, field) }
    }
}

internal spec fn fits_field<D: Owned>(entry: BandedField<D>, field: Field) -> Bool {
  field.is_banded()
    and if entry.coverage is :tried_at(numbers) {
      every number in numbers { field.span.has(number) }
    } else {
      true
    }
}
