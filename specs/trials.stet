part of trials

// Whether there's one entry for each banded field, in the space's order, and each is true.
pub spec fn is_true_survey<D: Key + Copy + Owned>(
  banded: [BandedField<D>],
  case: Case,
  advice: [Advice<D>],
  decide: pure fn(Case) -> Answer<D> uses nothing,
  options: Options,
) -> Bool {
  banded.map(entry => entry.field)
      == case.layout.fields.filter(each => each.is_banded()).map(each => each.name)
    and fits_space(banded, case)
    and every entry in banded {
      any at in 0..case.picks.size { is_true_of(entry, at, case, advice, decide, options) }
    }
}

// Whether an entry is about the banded field at this position, and what it says is true.
spec fn is_true_of<D: Key + Copy + Owned>(
  entry: BandedField<D>,
  at: Int,
  case: Case,
  advice: [Advice<D>],
  decide: pure fn(Case) -> Answer<D> uses nothing,
  options: Options,
) -> Bool {
  opaque
  field = case.layout.fields[at]
  field.name == entry.field and field.is_banded() and match entry.coverage {
    :tried_at(numbers) => are_trial_values(numbers, case, at, advice, options.max_threshold_cases)
      and (case.variation_count([]) > options.max_threshold_cases
        or has_none_missed(at, case, decide))
    :missed(missed) => is_really_missed(missed, at, case, decide)
      and is_closed_in(missed, at, options.max_threshold_cases, decide)
      and has_no_spare_change(missed, at, case, decide)
  }
}

// Whether these are just the landmarks and the nearest valid numbers beside them, rising.
spec fn are_trial_values<D: Owned>(
  numbers: [Int],
  case: Case,
  at: Int,
  advice: [Advice<D>],
  reach: Int,
) -> Bool {
  opaque
  field = case.layout.fields[at]
  (every j in 0..numbers.size {
    every i in 0..j { numbers[i] < numbers[j] }
  })
    and every number: Int {
      numbers.has(number)
        == (is_landmark(number, field, case.picks[at], advice) or any mark: Int {
          is_landmark(mark, field, case.picks[at], advice)
            and is_added_for(number, mark, case, at, reach)
        })
    }
}

spec fn is_landmark<D: Owned>(number: Int, field: Field, own: Int, advice: [Advice<D>]) -> Bool {
  number == own
    or field.ends_a_band(number)
    or (field.span.has(number) and is_named(number, field.name, advice))
}

// Whether the mark makes the case invalid, and the number is the nearest on its side that doesn't,
// within the mark's band and within reach.
spec fn is_added_for(number: Int, mark: Int, case: Case, at: Int, reach: Int) -> Bool {
  (low, high) = (min(number, mark), max(number, mark))
  low < high <= low + reach
    and case.layout.fields[at].is_in_one_band(low, high)
    and not leaves_valid(mark, case, at)
    and leaves_valid(number, case, at)
    and every other in low + 1..high { not leaves_valid(other, case, at) }
}

// Whether the case would be valid with this number in the field at this position.
spec fn leaves_valid(number: Int, case: Case, at: Int) -> Bool {
  opaque
  any other: Case {
    other.picks == case.picks.with_item_at(at, number) and is_valid_match(other, case, _ => true)
  }
}

spec fn is_named<D: Owned>(number: Int, field: Text, advice: [Advice<D>]) -> Bool {
  any suggestion in advice {
    any change in suggestion.changes { names(change, field, number) }
  }
}

spec fn names(change: Change, field: Text, number: Int) -> Bool {
  change.field == field
    and change.to is :exactly(:number(named)) | :at_least(named) | :at_most(named)
    and named == number
}

// Whether a case has a trial value in each field that's checked by them.
pub spec fn is_permitted<D: Owned>(case: Case, banded: [BandedField<D>]) -> Bool {
  every at, field in case.layout.fields { permits(banded, field.name, field.value(case.picks[at])) }
}

spec fn permits<D: Owned>(banded: [BandedField<D>], field: Text, value: Value) -> Bool {
  every entry in banded {
    if entry.field == field and entry.coverage is :tried_at(numbers) {
      value is :number(number) and numbers.has(number)
    }
  }
}

// Whether every valid, permitted case that keeps the named fields gets the same decision.
pub spec fn suffices_as_tried<D: Key + Copy + Owned>(
  held: [Text],
  case: Case,
  banded: [BandedField<D>],
  decide: pure fn(Case) -> Answer<D> uses nothing,
) -> Bool {
  every other: Case {
    if other.keeps(case, held) and is_permitted(other, banded) and other.is_valid() {
      decide(other).decision == decide(case).decision
    }
  }
}

// Whether what's said of dropping a reason is true of the permitted cases.
pub spec fn is_fair_as_tried<D: Key + Copy + Owned>(
  reason: Reason<D>,
  case: Case,
  held: [Text],
  banded: [BandedField<D>],
  decide: pure fn(Case) -> Answer<D> uses nothing,
) -> Bool {
  others = held.filter(name => name != reason.field)
  match reason.role {
    :needed(found) => refutes(found, case, others, decide)
    :redundant | :irrelevant | :droppable => suffices_as_tried(others, case, banded, decide)
    :unconfirmed | :unknown_field => true
  }
}

// Whether what's said of a piece of advice is true of the permitted ways to follow it.
pub spec fn is_borne_out_as_tried<D: Key + Copy + Owned>(
  followed: FollowedAdvice<D>,
  case: Case,
  banded: [BandedField<D>],
  decide: pure fn(Case) -> Answer<D> uses nothing,
) -> Bool {
  changes = followed.advice.changes
  match followed.result {
    :works(example) => example.is_valid()
      and follows(example, case, changes)
      and is_unbroken_as_tried(followed.advice, case, banded, decide)
    :broken(_) => is_borne_out(followed.result, followed.advice, case, decide)
    :impossible(_) => every other: Case {
      not (follows(other, case, changes) and is_permitted(other, banded) and other.is_valid())
    }
    :unconfirmed => true
  }
}

// Whether every valid, permitted way to follow the advice gets the promised decision.
pub spec fn is_unbroken_as_tried<D: Key + Copy + Owned>(
  advice: Advice<D>,
  case: Case,
  banded: [BandedField<D>],
  decide: pure fn(Case) -> Answer<D> uses nothing,
) -> Bool {
  every other: Case {
    if follows(other, case, advice.changes) and is_permitted(other, banded) and other.is_valid() {
      decide(other).decision == advice.promise
    }
  }
}

// Whether this stands in for the case, in a space that has just the permitted variations.
internal spec fn is_stand_in_with<D: Owned>(
  stand_in: Case,
  case: Case,
  banded: [BandedField<D>],
) -> Bool {
  stand_in.stands_in_for(case) and every at, field in case.layout.fields {
    every value: Value {
      stand_in.layout.fields[at].allows(value)
        == (field.allows(value) and permits(banded, field.name, value))
    }
  }
}

// Whether each banded field has one entry, whose numbers are in its range, and no other field has
// any.
spec fn fits_space<D: Owned>(banded: [BandedField<D>], case: Case) -> Bool {
  has_no_repeats(banded.map(entry => entry.field))
    and (every field in case.layout.fields {
      if field.is_banded() {
        any entry in banded { entry.field == field.name }
      }
    })
    and every entry in banded {
      any field in case.layout.fields { field.name == entry.field and fits_field(entry, field) }
    }
}

spec fn fits_field<D: Owned>(entry: BandedField<D>, field: Field) -> Bool {
  field.is_banded()
    and if entry.coverage is :tried_at(numbers) {
      every number in numbers { field.span.has(number) }
    } else {
      true
    }
}

// Whether a missed threshold's two cases, if the entry has one, are of this case's space.
internal spec fn is_of_space<D: Owned>(entry: BandedField<D>, case: Case) -> Bool {
  if entry.coverage is :missed(missed) {
    identical(missed.lower.case.layout, case.layout)
      and identical(missed.higher.case.layout, case.layout)
  } else {
    true
  }
}

internal spec fn is_true_miss<D: Key + Copy + Owned>(
  entry: BandedField<D>,
  case: Case,
  advice: [Advice<D>],
  decide: pure fn(Case) -> Answer<D> uses nothing,
  options: Options,
) -> Bool {
  opaque
  entry.coverage is :missed(_)
    and any at in 0..case.picks.size { is_true_of(entry, at, case, advice, decide, options) }
}
