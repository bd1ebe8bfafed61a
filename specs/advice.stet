part of advice

// Whether a case makes all of the changes to the original, and no others.
pub spec fn follows(case: Case, original: Case, changes: [Change]) -> Bool {
  identical(case.layout, original.layout)
    and (every change in changes {
      any field in original.layout.fields { field.name == change.field }
    })
    and every at, field in original.layout.fields {
      obeys(field, case.picks[at], original.picks[at], changes)
    }
}

spec fn obeys(field: Field, pick: Int, current: Int, changes: [Change]) -> Bool {
  if any change in changes { change.field == field.name } {
    every change in changes {
      if change.field == field.name { change.to.accepts(field.value(pick)) }
    }
  } else {
    field.value(pick) == field.value(current)
  }
}

// The number of cases that make all of the changes and no others, counting the invalid ones.
pub spec fn way_count(case: Case, changes: [Change]) -> Int {
  opaque
  product(
    range_list(0, case.picks.size)
      .map(at => choice_count(case.layout.fields[at], case.picks[at], changes))
  )
}

// The number of a field's values that obey the changes.
spec fn choice_count(field: Field, current: Int, changes: [Change]) -> Int {
  choices_up_to(field.span.high, field, current, changes)
}

spec fn choices_up_to(last: Int, field: Field, current: Int, changes: [Change]) -> Int {
  decreases max(last - field.span.low + 1, 0)
  claim 0 <= result <= max(last - field.span.low + 1, 0)

  if not (field.span.low <= last <= field.span.high
      and field.span.low <= current <= field.span.high) {
    return 0
  }

  choices_up_to(last - 1, field, current, changes) + Int(obeys(field, last, current, changes))
}

// Whether the field that an obstacle names, if it names one, is really at fault.
pub spec fn is_in_the_way(obstacle: Obstacle, case: Case, changes: [Change]) -> Bool {
  match obstacle {
    :unknown_field(name) => not case.has_field(name)
      and any change in changes { change.field == name }
    :no_allowed_value(name) => any at, field in case.layout.fields {
      field.name == name and every pick in field.span.low..=field.span.high {
        not obeys(field, pick, case.picks[at], changes)
      }
    }
    :no_valid_case => true
  }
}

// Whether what's said of a piece of advice is true.
pub spec fn is_borne_out<D: Key + Copy + Owned>(
  said: AdviceResult<D>,
  advice: Advice<D>,
  case: Case,
  decide: pure fn(Case) -> Answer<D> uses nothing,
) -> Bool {
  match said {
    :works(example) => example.is_valid()
      and follows(example, case, advice.changes)
      and every other: Case {
        if follows(other, case, advice.changes) and other.is_valid() {
          decide(other).decision == advice.promise
        }
      }
    :broken(found) => found.case.is_valid()
      and follows(found.case, case, advice.changes)
      and found.case.differs_in(case, found.changed)
      and found.decision == decide(found.case).decision
      and found.decision != advice.promise
    :impossible(obstacle) => is_in_the_way(obstacle, case, advice.changes) and every other: Case {
      not (follows(other, case, advice.changes) and other.is_valid())
    }
    :unconfirmed => true
  }
}

// Whether no way to follow the advice among the fallback's trial values breaks it, or they're over
// the budget.
internal spec fn is_unbroken_in_fallback<D: Key + Copy + Owned>(
  advice: Advice<D>,
  decide: pure fn(Case) -> Answer<D> uses nothing,
  searcher: Searcher,
) -> Bool {
  opaque
  fallback = searcher.fallback else return true
  way_count(fallback.on_trial_values, advice.changes) > searcher.options.max_variations
    or every other: Case {
      if follows(other, fallback.on_trial_values, advice.changes) and other.is_valid() {
        decide(other).decision == advice.promise
      }
    }
}
