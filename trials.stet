// Chooses the numbers at which a banded field is tried.

part specs/trials

import ./answers { Advice, Change }
import ./cases { Case }
import ./fields { Field }
import ./search { Budget, is_valid_match }

// The landmarks of the banded field at this position, and the nearest valid numbers on either side
// of each one that would make the case invalid, rising. The invalid one stays, since other fields'
// values may make it valid.
internal fn trial_values<D: Owned>(
  case: Case,
  at: Size,
  advice: [Advice<D>],
  reach: Budget,
) -> List<Int> {
  proved require at < case.picks.size and case.layout.fields[at].is_banded()
  claim are_trial_values(result, case, at, advice, reach)
  claim every number in result { case.layout.fields[at].span.has(number) }

  field = case.layout.fields[at]
  marks = landmarks(field, case.picks[at], advice)
  var numbers = copy marks
  for done, mark in marks {
    invariant every number: Int {
      numbers.has(number)
        == (marks.has(number)
          or any i in 0..done { is_added_for(number, marks[i], case, at, reach) })
    }

    if is_valid_with(case, at, mark) { continue }
    band = field.band_of(mark)
    if nearest_valid(case, at, mark, band.low, reach) is some(below) { numbers.push(below) }
    if nearest_valid(case, at, mark, band.high, reach) is some(above) { numbers.push(above) }
  }

  numbers.sort()
  numbers.dedup()
  numbers
}

// The first number past the mark, on the way to the end, that leaves the case valid.
fn nearest_valid(case: Case, at: Size, mark: Int, end: Int, reach: Budget) -> Int? {
  proved require at < case.picks.size
  proved require case.layout.fields[at].is_in_one_band(min(mark, end), max(mark, end))
  proved require not leaves_valid(mark, case, at)
  claim if result is some(found) { is_added_for(found, mark, case, at, reach) }
  claim every other in min(mark, end)..=max(mark, end) {
    if is_added_for(other, mark, case, at, reach) { result == other }
  }

  var number = mark
  for steps in 0..reach {
    invariant number == (if mark < end { mark + steps } else { mark - steps })
    invariant min(mark, end) <= number <= max(mark, end)

    if number == end { break }
    number += if number < end { 1 } else { -1 }
    if is_valid_with(case, at, number) { return number }
  }

  none
}

fn is_valid_with(case: Case, at: Size, number: Int) -> Bool {
  proved require at < case.picks.size and case.layout.fields[at].span.has(number)
  claim result == leaves_valid(number, case, at)

  case.valid_with(at, number) is not none
}

// Both ends of every band, the case's own number and those that the advice names, once each.
fn landmarks<D: Owned>(field: Field, own: Int, advice: [Advice<D>]) -> List<Int> {
  proved require field.is_banded()
  claim every number: Int {
    result.has(number) == is_landmark(number, field, own, advice)
  }

  var numbers: List<Int> = [own]
  for done, band in field.bands() {
    invariant every number: Int {
      numbers.has(number)
        == (number == own or any i in 0..done {
          field.bands()[i].low == number or field.bands()[i].high == number
        })
    }

    numbers.extend([band.low, band.high])
  }

  numbers.extend(named_numbers(field.name, advice).filter(number => field.span.has(number)))
  numbers.sort()
  numbers.dedup()
  numbers
}

fn named_numbers<D: Owned>(field: Text, advice: [Advice<D>]) -> List<Int> {
  claim every number: Int { result.has(number) == is_named(number, field, advice) }

  var numbers = List<Int>()
  for done, suggestion in advice {
    for at, change in suggestion.changes {
      invariant every number: Int {
        numbers.has(number)
          == (is_named(number, field, advice[..done])
            or any i in 0..at { names(suggestion.changes[i], field, number) })
      }

      if change.field != field { continue }
      match change.to {
        :exactly(:number(number)) | :at_least(number) | :at_most(number) => numbers.push(number)
        :exactly(_) => {}
      }
    }
  }

  numbers
}
