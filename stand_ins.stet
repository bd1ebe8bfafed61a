// Builds the stand-in space in which a case with banded fields is checked.

part specs/stand_ins, proofs/stand_ins

import ./cases { Case, has_no_repeats }
import ./fields { Field, Value }
import ./surveys { BandedField }

// The same case, in the space of its permitted variations.
internal fn stand_in_case<D: Owned>(case: Case, banded: [BandedField<D>]) -> Case {
  proved require case.layout.full is none and fits_space(banded, case)
  claim is_stand_in_with(result, case, banded)

  case.stand_in_having(case.layout.fields.map(field => stand_in_field(field, banded)))
}

fn stand_in_field<D: Owned>(field: Field, banded: [BandedField<D>]) -> Field {
  proved require every entry in banded {
    if entry.field == field.name { fits_field(entry, field) }
  }

  proved require if field.is_banded() {
    any entry in banded { entry.field == field.name }
  }

  proved require has_no_repeats(banded.map(entry => entry.field))
  claim result.stands_in_for(field)
  claim every value: Value {
    result.allows(value) == (field.allows(value) and permits(banded, field.name, value))
  }

  entry = banded.first_where(entry => entry.field == field.name) else return field
  {
    match entry.coverage {
      :tried_at(numbers) => Field.numbers(field.name, numbers)
      :missed(_) => Field.range(field.name, field.span.low, field.span.high)
    }
  } catch _ {
    panic("a banded field has no values to try")
  }
}
