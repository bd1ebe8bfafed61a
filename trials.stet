// A case with banded fields is checked in a smaller space, which lists their trial values.

import ./advice { AdviceResult, FollowedAdvice }
import ./answers { Advice, Answer }
import ./cases { Case }
import ./explanations { Counterexample, Findings, Reason, Role, Sufficiency }
import ./fields { Field, Target }
import ./search { Options }
import ./thresholds { MissedThreshold, missed_threshold }

// How a banded field was checked.
pub type Coverage<D: Owned> =
  // By these trial values, which are in rising order.
  | tried_at(List<Int>)
  // As a plain range, since its thresholds leave this one out.
  | missed(MissedThreshold<D>)

pub data BandedField<D: Owned> { field: Text, coverage: Coverage<D> }

// Settles how to check each banded field, in the space's order.
internal fn survey<D: Key + Copy + Owned>(
  case: Case,
  advice: [Advice<D>],
  decide: pure fn(Case) -> Answer<D> uses nothing,
  options: Options,
) -> List<BandedField<D>> {
  var banded = List<BandedField<D>>()
  for at, field in case.layout.fields {
    if not field.is_banded() { continue }
    numbers = trial_values(field, case.picks[at], advice)
    coverage: Coverage<D> = if missed_threshold(case, at, numbers, decide, options)
        is some(missed) {
      :missed(missed)
    } else {
      :tried_at(numbers)
    }

    banded.push(BandedField { field: field.name, coverage })
  }

  banded
}

// Both ends of every band, the case's own number and those that the advice names, rising.
fn trial_values<D: Owned>(field: Field, own: Int, advice: [Advice<D>]) -> List<Int> {
  var numbers: List<Int> = [own]
  for band in field.bands() { numbers.extend([band.low, band.high]) }
  for suggestion in advice {
    for change in suggestion.changes {
      if change.field == field.name
          and named_number(change.to) is some(number)
          and field.span.has(number) {
        numbers.push(number)
      }
    }
  }

  numbers.sort()
  numbers.dedup()
  numbers
}

fn named_number(target: Target) -> Int? {
  match target {
    :exactly(:number(number)) | :at_least(number) | :at_most(number) => number
    :exactly(_) => none
  }
}

// The same case, in the space of its permitted variations.
internal fn trial_case<D: Owned>(case: Case, banded: [BandedField<D>]) -> Case {
  case.narrowed(case.layout.fields.map(field => stand_in_for(field, banded)))
}

fn stand_in_for<D: Owned>(field: Field, banded: [BandedField<D>]) -> Field {
  entry = banded.first_where(entry => entry.field == field.name) else return field
  {
    match entry.coverage {
      :tried_at(numbers) => Field.numbers(field.name, numbers)
      :missed(_) => Field.range(field.name, field.span.low, field.span.high)
    }
  } catch _ {
    panic("a banded field has no values to try")
  }
}

// The rest of this file puts the cases that were found back in the tester's own space.

internal fn restored_findings<D: Copy + Owned>(findings: Findings<D>) -> Findings<D> {
  sufficiency: Sufficiency<D> = match findings.sufficiency {
    :insufficient(found) => :insufficient(restored_counterexample(found))
    :proven(_) | :unconfirmed(_) => findings.sufficiency
  }

  Findings {
    ..findings,
    sufficiency,
    counterexamples: findings.counterexamples.map(found => restored_counterexample(found)),
    reasons: findings.reasons.map(reason => restored_reason(reason)),
  }
}

fn restored_reason<D: Copy + Owned>(reason: Reason<D>) -> Reason<D> {
  role: Role<D> = match reason.role {
    :needed(found) => :needed(restored_counterexample(found))
    :redundant | :irrelevant | :droppable | :unconfirmed | :unknown_field => reason.role
  }

  Reason { ..reason, role }
}

internal fn restored_advice<D: Copy + Owned>(followed: FollowedAdvice<D>) -> FollowedAdvice<D> {
  outcome: AdviceResult<D> = match followed.result {
    :works(example) => :works(example.restored())
    :broken(found) => :broken(restored_counterexample(found))
    :impossible(_) | :unconfirmed => followed.result
  }

  FollowedAdvice { ..followed, result: outcome }
}

fn restored_counterexample<D: Copy + Owned>(found: Counterexample<D>) -> Counterexample<D> {
  Counterexample { ..found, case: found.case.restored() }
}
