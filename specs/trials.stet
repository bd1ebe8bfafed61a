part of trials

// Whether these are just the landmarks and the nearest valid numbers beside them, rising.
internal spec fn are_trial_values<D: Owned>(
  numbers: [Int],
  case: Case,
  at: Int,
  advice: [Advice<D>],
  reach: Int,
) -> Bool {
  opaque
  field = case.layout.fields[at]
  (every j in 0..numbers.size {
    every i in 0..j { numbers[i] < numbers[j] }
  })
    and every number: Int {
      numbers.has(number)
        == (is_landmark(number, field, case.picks[at], advice) or any mark: Int {
          is_landmark(mark, field, case.picks[at], advice)
            and is_added_for(number, mark, case, at, reach)
        })
    }
}

spec fn is_landmark<D: Owned>(number: Int, field: Field, own: Int, advice: [Advice<D>]) -> Bool {
  number == own
    or field.ends_a_band(number)
    or (field.span.has(number) and is_named(number, field.name, advice))
}

// Whether the mark makes the case invalid, and the number is the nearest on its side that doesn't,
// within the mark's band and within reach.
spec fn is_added_for(number: Int, mark: Int, case: Case, at: Int, reach: Int) -> Bool {
  (low, high) = (min(number, mark), max(number, mark))
  low < high <= low + reach
    and case.layout.fields[at].is_in_one_band(low, high)
    and not leaves_valid(mark, case, at)
    and leaves_valid(number, case, at)
    and every other in low + 1..high { not leaves_valid(other, case, at) }
}

// Whether the case would be valid with this number in the field at this position.
spec fn leaves_valid(number: Int, case: Case, at: Int) -> Bool {
  opaque
  any other: Case {
    other.picks == case.picks.with_item_at(at, number) and is_valid_match(other, case, _ => true)
  }
}

spec fn is_named<D: Owned>(number: Int, field: Text, advice: [Advice<D>]) -> Bool {
  any suggestion in advice {
    any change in suggestion.changes { names(change, field, number) }
  }
}

spec fn names(change: Change, field: Text, number: Int) -> Bool {
  change.field == field
    and change.to is :exactly(:number(named)) | :at_least(named) | :at_most(named)
    and named == number
}
