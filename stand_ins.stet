// Builds the stand-in spaces in which a case with banded fields is checked.

part specs/stand_ins

import ./cases { Case }
import ./fields { Field, Value }
import ./surveys { SurveyedField, fits_space }

// Which numbers a stand-in space has for a field with a missed threshold. Any other banded field
// always has its trial values.
internal type Extent =
  // Its whole range. Every finding is about these, the permitted variations.
  | permitted
  // Its trial values, as if none had been missed.
  | trial_values
  // Those, and the threshold's two numbers.
  | with_missed_numbers

// The same case, in a space where each banded field is a list of numbers or a plain range.
internal fn stand_in_case<D: Owned>(
  case: Case,
  surveyed: [SurveyedField<D>],
  extent: Extent,
) -> Case {
  proved require case.layout.full is none and fits_space(surveyed, case)
  claim is_stand_in_with(result, case, surveyed, extent)

  fields = List.filled_by(case.picks.size, at => stand_in_field(case, at, surveyed, extent))
  case.stand_in_having(fields)
}

fn stand_in_field<D: Owned>(
  case: Case,
  at: Size,
  surveyed: [SurveyedField<D>],
  extent: Extent,
) -> Field {
  proved require at < case.picks.size and fits_space(surveyed, case)
  claim result.stands_in_for(case.layout.fields[at])
  claim every value: Value {
    result.allows(value)
      == (case.layout.fields[at].allows(value)
        and includes(surveyed, extent, at, case.layout.fields[at].name, value))
  }

  field = case.layout.fields[at]
  entry = surveyed.first_where(entry => entry.field == field.name) else return field
  {
    match (entry.missed, extent) {
      (none, _) | (_, :trial_values) => Field.numbers(field.name, entry.trial_values)
      (some(_), :permitted) => Field.range(field.name, field.span.low, field.span.high)
      (some(missed), :with_missed_numbers) => Field.numbers(
        field.name,
        entry.trial_values + [missed.lower.case.picks[at], missed.higher.case.picks[at]],
      )
    }
  } catch _ {
    panic("a banded field has no values to try")
  }
}
