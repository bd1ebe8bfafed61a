part of stand_ins

// Whether each of a case's banded fields has a number that's within the extent.
internal spec fn is_within<D: Owned>(
  case: Case,
  surveyed: [SurveyedField<D>],
  extent: Extent,
) -> Bool {
  every at, field in case.layout.fields {
    includes(surveyed, extent, at, field.name, field.value(case.picks[at]))
  }
}

// Whether the extent has a value of the field that has this position and name.
spec fn includes<D: Owned>(
  surveyed: [SurveyedField<D>],
  extent: Extent,
  at: Int,
  field: Text,
  value: Value,
) -> Bool {
  every entry in surveyed {
    if entry.field == field and (entry.missed is none or extent is not :permitted) {
      value is :number(number)
        and (entry.trial_values.has(number)
          or (extent is :with_missed_numbers and is_missed_number(number, entry, at)))
    }
  }
}

spec fn is_missed_number<D: Owned>(number: Int, entry: SurveyedField<D>, at: Int) -> Bool {
  entry.missed is some(missed)
    and (missed.lower.case.picks.get(at) == number or missed.higher.case.picks.get(at) == number)
}

// Whether this stands in for the case, in a space that has just the values within the extent.
internal spec fn is_stand_in_with<D: Owned>(
  stand_in: Case,
  case: Case,
  surveyed: [SurveyedField<D>],
  extent: Extent,
) -> Bool {
  stand_in.stands_in_for(case) and every at, field in case.layout.fields {
    every value: Value {
      stand_in.layout.fields[at].allows(value)
        == (field.allows(value) and includes(surveyed, extent, at, field.name, value))
    }
  }
}
