// A case with banded fields is checked in a smaller space, which lists their trial values.

part specs/trials, proofs/trials

import ./advice {
  AdviceResult, FollowedAdvice, follows, is_borne_out, is_unbroken_in_fallback, way_count,
}
import ./answers { Advice, Answer, Change }
import ./cases { Case, has_no_repeats }
import ./counterexamples { Counterexample }
import ./explanations {
  Findings, Reason, Role, Sufficiency, is_fair, overlooks_nothing, refutes, suffices,
}
import ./fallback { Fallback }
import ./fields { Field, Value }
import ./search { Budget, Options, is_valid_match }
import ./thresholds {
  MissedThreshold, has_no_spare_change, has_none_missed, is_closed_in, is_really_missed,
  missed_threshold,
}

// How a banded field was checked.
pub type Coverage<D: Owned> =
  // By these trial values, which are in rising order.
  | tried_at(List<Int>)
  // As a plain range, since its thresholds leave this one out.
  | missed(MissedThreshold<D>)

pub data BandedField<D: Owned> { field: Text, coverage: Coverage<D> }

// Settles how to check each banded field, in the space's order.
internal fn survey<D: Key + Copy + Owned>(
  case: Case,
  decide: pure fn(Case) -> Answer<D> uses nothing,
  options: Options,
) -> List<BandedField<D>> {
  proved require case.is_valid()
  claim is_true_survey(result, case, decide(case).advice, decide, options)

  if not case.layout.fields.any(field => field.is_banded()) { return [] }
  advice = decide(case).advice
  var banded = List<BandedField<D>>()
  for at, field in case.layout.fields {
    invariant banded.map(entry => entry.field)
      == case.layout.fields[..at].filter(each => each.is_banded()).map(each => each.name)

    invariant every entry in banded {
      any i in 0..at { is_true_of(entry, i, case, advice, decide, options) }
    }

    invariant every entry in banded {
      any i in 0..at {
        case.layout.fields[i].name == entry.field and fits_field(entry, case.layout.fields[i])
      }
    }

    invariant has_no_repeats(banded.map(entry => entry.field))

    if not field.is_banded() { continue }
    numbers = trial_values(case, at, advice, options.max_threshold_cases)
    coverage: Coverage<D> = if missed_threshold(case, at, numbers, decide, options)
        is some(missed) {
      :missed(missed)
    } else {
      :tried_at(numbers)
    }

    next = BandedField { field: field.name, coverage }
    prove is_true_of(next, at, case, advice, decide, options)
    banded.push(next)
  }

  banded
}

// The landmarks of the banded field at this position, and the nearest valid numbers on either side
// of each one that would make the case invalid, rising. The invalid one stays, since other fields'
// values may make it valid.
fn trial_values<D: Owned>(case: Case, at: Size, advice: [Advice<D>], reach: Budget) -> List<Int> {
  proved require at < case.picks.size and case.layout.fields[at].is_banded()
  claim are_trial_values(result, case, at, advice, reach)
  claim every number in result { case.layout.fields[at].span.has(number) }

  field = case.layout.fields[at]
  marks = landmarks(field, case.picks[at], advice)
  var numbers = copy marks
  for done, mark in marks {
    invariant every number: Int {
      numbers.has(number)
        == (marks.has(number)
          or any i in 0..done { is_added_for(number, marks[i], case, at, reach) })
    }

    if is_valid_with(case, at, mark) { continue }
    band = field.band_of(mark)
    if nearest_valid(case, at, mark, band.low, reach) is some(below) { numbers.push(below) }
    if nearest_valid(case, at, mark, band.high, reach) is some(above) { numbers.push(above) }
  }

  numbers.sort()
  numbers.dedup()
  numbers
}

// The first number past the mark, on the way to the end, that leaves the case valid.
fn nearest_valid(case: Case, at: Size, mark: Int, end: Int, reach: Budget) -> Int? {
  proved require at < case.picks.size
  proved require case.layout.fields[at].is_in_one_band(min(mark, end), max(mark, end))
  proved require not leaves_valid(mark, case, at)
  claim if result is some(found) { is_added_for(found, mark, case, at, reach) }
  claim every other in min(mark, end)..=max(mark, end) {
    if is_added_for(other, mark, case, at, reach) { result == other }
  }

  var number = mark
  for steps in 0..reach {
    invariant number == (if mark < end { mark + steps } else { mark - steps })
    invariant min(mark, end) <= number <= max(mark, end)

    if number == end { break }
    number += if number < end { 1 } else { -1 }
    if is_valid_with(case, at, number) { return number }
  }

  none
}

fn is_valid_with(case: Case, at: Size, number: Int) -> Bool {
  proved require at < case.picks.size and case.layout.fields[at].span.has(number)
  claim result == leaves_valid(number, case, at)

  case.valid_with(at, number) is not none
}

// Both ends of every band, the case's own number and those that the advice names, once each.
fn landmarks<D: Owned>(field: Field, own: Int, advice: [Advice<D>]) -> List<Int> {
  proved require field.is_banded()
  claim every number: Int {
    result.has(number) == is_landmark(number, field, own, advice)
  }

  var numbers: List<Int> = [own]
  for done, band in field.bands() {
    invariant every number: Int {
      numbers.has(number)
        == (number == own or any i in 0..done {
          field.bands()[i].low == number or field.bands()[i].high == number
        })
    }

    numbers.extend([band.low, band.high])
  }

  numbers.extend(named_numbers(field.name, advice).filter(number => field.span.has(number)))
  numbers.sort()
  numbers.dedup()
  numbers
}

fn named_numbers<D: Owned>(field: Text, advice: [Advice<D>]) -> List<Int> {
  claim every number: Int { result.has(number) == is_named(number, field, advice) }

  var numbers = List<Int>()
  for done, suggestion in advice {
    for at, change in suggestion.changes {
      invariant every number: Int {
        numbers.has(number)
          == (is_named(number, field, advice[..done])
            or any i in 0..at { names(suggestion.changes[i], field, number) })
      }

      if change.field != field { continue }
      match change.to {
        :exactly(:number(number)) | :at_least(number) | :at_most(number) => numbers.push(number)
        :exactly(_) => {}
      }
    }
  }

  numbers
}

// The same case, in the space of its permitted variations.
internal fn stand_in_case<D: Owned>(case: Case, banded: [BandedField<D>]) -> Case {
  proved require case.layout.full is none and fits_space(banded, case)
  claim is_stand_in_with(result, case, banded)

  case.stand_in_having(case.layout.fields.map(field => stand_in_field(field, banded)))
}

fn stand_in_field<D: Owned>(field: Field, banded: [BandedField<D>]) -> Field {
  proved require every entry in banded {
    if entry.field == field.name { fits_field(entry, field) }
  }

  proved require if field.is_banded() {
    any entry in banded { entry.field == field.name }
  }

  proved require has_no_repeats(banded.map(entry => entry.field))
  claim result.stands_in_for(field)
  claim every value: Value {
    result.allows(value) == (field.allows(value) and permits(banded, field.name, value))
  }

  entry = banded.first_where(entry => entry.field == field.name) else return field
  {
    match entry.coverage {
      :tried_at(numbers) => Field.numbers(field.name, numbers)
      :missed(_) => Field.range(field.name, field.span.low, field.span.high)
    }
  } catch _ {
    panic("a banded field has no values to try")
  }
}

// There's nothing to fall back on unless a threshold was missed.
internal fn fallback_for<D: Copy + Owned>(
  case: Case,
  banded: [BandedField<D>],
  advice: [Advice<D>],
  options: Options,
) -> Fallback? {
  proved require case.layout.full is none and fits_space(banded, case)
  proved require every entry in banded { is_of_space(entry, case) }
  claim (result is not none) == any entry in banded { entry.coverage is :missed(_) }
  claim if result is some(extra) {
    identical(extra.on_trial_values, stand_in_case(case, as_tried(banded, case, advice, options)))
  }

  if not banded.any(entry => entry.coverage is :missed(_)) { return none }
  tried = as_tried(banded, case, advice, options)
  extended = List.filled_by(banded.size, at => with_numbers_of(missed_cases(banded[at]), tried[at]))
  proof still_fits(extended, tried, case)
  Fallback {
    evidence: banded.flat_map(entry => missed_cases(entry)),
    on_trial_values: stand_in_case(case, tried),
    with_missed_numbers: stand_in_case(case, extended),
  }
}

// The entries as they would be if no threshold had been missed.
internal fn as_tried<D: Copy + Owned>(
  banded: [BandedField<D>],
  case: Case,
  advice: [Advice<D>],
  options: Options,
) -> List<BandedField<D>> {
  proved require fits_space(banded, case)
  claim fits_space(result, case) and result.size == banded.size
  claim every at, entry in banded { result[at].field == entry.field }
  claim every i, entry in banded {
    if entry.coverage is :tried_at(_) {
      identical(result[i], entry)
    } else {
      result[i].coverage is :tried_at(numbers)
        and are_trial_values(
          numbers,
          case,
          case.position_of(entry.field),
          advice,
          options.max_threshold_cases,
        )
    }
  }

  tried = banded.map(entry => {
    if entry.coverage is :tried_at(_) { return entry }
    numbers = trial_values(case, case.position_of(entry.field), advice, options.max_threshold_cases)
    BandedField { ..entry, coverage: :tried_at(numbers) }
  })

  proof still_fits(tried, banded, case)
  tried
}

fn missed_cases<D: Owned>(entry: BandedField<D>) -> List<Case> {
  if entry.coverage is :missed(missed) { [missed.lower.case, missed.higher.case] } else { [] }
}

// The entry, with the numbers that these cases have in its field listed too.
fn with_numbers_of<D: Copy + Owned>(cases: [Case], entry: BandedField<D>) -> BandedField<D> {
  :tried_at(numbers) = entry.coverage else return entry
  added = cases.map(case => case.number(entry.field))
  BandedField { ..entry, coverage: :tried_at((numbers + added).sorted()) }
}

// The rest of this file puts the cases that were found back in the tester's own space.

internal fn restored_findings<D: Copy + Owned>(findings: Findings<D>) -> Findings<D> {
  sufficiency: Sufficiency<D> = match findings.sufficiency {
    :insufficient(found) => :insufficient(restored_counterexample(found))
    :proven(_) | :unconfirmed(_) => findings.sufficiency
  }

  Findings {
    ..findings,
    sufficiency,
    counterexamples: findings.counterexamples.map(found => restored_counterexample(found)),
    reasons: findings.reasons.map(reason => restored_reason(reason)),
  }
}

fn restored_reason<D: Copy + Owned>(reason: Reason<D>) -> Reason<D> {
  role: Role<D> = match reason.role {
    :needed(found) => :needed(restored_counterexample(found))
    :redundant | :irrelevant | :droppable | :unconfirmed | :unknown_field => reason.role
  }

  Reason { ..reason, role }
}

internal fn restored_advice<D: Copy + Owned>(followed: FollowedAdvice<D>) -> FollowedAdvice<D> {
  outcome: AdviceResult<D> = match followed.result {
    :works(example) => :works(example.restored())
    :broken(found) => :broken(restored_counterexample(found))
    :impossible(_) | :unconfirmed => followed.result
  }

  FollowedAdvice { ..followed, result: outcome }
}

fn restored_counterexample<D: Copy + Owned>(found: Counterexample<D>) -> Counterexample<D> {
  Counterexample { ..found, case: found.case.restored() }
}
