// The fields of a request, and the values that each may take.
//
// The checker handles a value by its *pick*, which is an Int. A field's picks are consecutive, and
// a larger number has a larger pick, so that "at least 40" is just a narrower span of picks.

part specs/fields

import json
import ./regions { Span, between, only }

pub type Value = number(Int) | text(Text) | flag(Bool)

pub Value is Shown {
  fn text(self) -> Text {
    match self {
      :number(number) => "{number}"
      :text(text) => json.quote(text)
      :flag(flag) => "{flag}"
    }
  }
}

// What a piece of advice asks of a field. Only a number can be at least or at most something.
pub type Target = exactly(Value) | at_least(Int) | at_most(Int)

// A mistake in what the tester supplied. Each Text is a field's name.
pub type SetupError =
  | no_values(Text)
  | threshold_out_of_range(Text, Int)
  | repeated_field(Text)
  | unknown_field(Text)
  | missing_field(Text)
  | not_allowed(Text, Value)
  | invalid_case

pub SetupError is Shown {
  fn text(self) -> Text {
    match self {
      :no_values(name) => "{name} has no allowed values"
      :threshold_out_of_range(name, threshold) => "the threshold {threshold} of {name} has to be above its lowest number and at most its highest"
      :repeated_field(name) => "{name} is given twice"
      :unknown_field(name) => "there's no field called {name}"
      :missing_field(name) => "the case has no value for {name}"
      :not_allowed(name, value) => "{value} isn't an allowed value of {name}"
      :invalid_case => "the space's rule says that the case isn't valid"
    }
  }
}

// In a range, a number is its own pick. In a list, a value's pick is its position. A banded field
// is a range with thresholds, and not a fifth case, which would slow down reading any field.
type Allowed = range(List<Int>?) | numbers(List<Int>) | texts(List<Text>) | flag

pub type Field { pub readonly name: Text, allowed: Allowed, internal readonly span: Span }
  // The span has one pick for each allowed value, and numbers are in rising order.
  claim match @allowed {
    :range(none) => true
    :range(some(thresholds)) => every j in 0..thresholds.size {
      @span.low < thresholds[j] <= @span.high and every i in 0..j { thresholds[i] < thresholds[j] }
    }
    :numbers(numbers) => @span.low == 0
      and @span.high == numbers.size - 1
      and every j in 0..numbers.size {
        every i in 0..j { numbers[i] < numbers[j] }
      }
    :texts(texts) => @span.low == 0 and @span.high == texts.size - 1 and every j in 0..texts.size {
      every i in 0..j { texts[i] != texts[j] }
    }
    :flag => @span.low == 0 and @span.high == 1
  }

pub Field is Equal

// A field that may be any number from low to high, including both.
pub fn Field.range(name: Str, low: Int, high: Int) -> Field fails SetupError {
  claim fails == (low > high)
  claim if succeeds { not result.is_banded() }
  claim if succeeds {
    result.name == name and every value: Value {
      result.allows(value) == (value is :number(number) and low <= number <= high)
    }
  }

  if low > high { fail :no_values(name) }
  Field { name, allowed: :range(none), span: Span { low, high } }
}

// A field that may be any number from low to high, and is checked by its thresholds. A threshold of
// 40 says that the decision may change between 39 and 40. Their order and repeats make no
// difference.
pub fn Field.banded(name: Str, low: Int, high: Int, thresholds: [Int]) -> Field fails SetupError {
  claim succeeds == (low <= high and every threshold in thresholds { low < threshold <= high })
  claim if succeeds {
    result.name == name and every value: Value {
      result.allows(value) == (value is :number(number) and low <= number <= high)
    }
  }

  claim if succeeds {
    result.is_banded()
      and every number: Int { result.has_threshold(number) == thresholds.has(number) }
  }

  if low > high { fail :no_values(name) }
  for threshold in thresholds {
    if not (low < threshold <= high) { fail :threshold_out_of_range(name, threshold) }
  }

  var distinct = thresholds.sorted()
  distinct.dedup()
  Field { name, allowed: :range(distinct), span: Span { low, high } }
}

// A field that may be any of these numbers. Their order and any repeats make no difference.
pub fn Field.numbers(name: Str, numbers: [Int]) -> Field fails SetupError {
  claim fails == numbers.is_empty()
  claim if succeeds { not result.is_banded() }
  claim if succeeds {
    result.name == name and every value: Value {
      result.allows(value) == (value is :number(number) and numbers.has(number))
    }
  }

  var distinct = numbers.sorted()
  distinct.dedup()
  if distinct.is_empty() { fail :no_values(name) }
  Field { name, span: Span { low: 0, high: distinct.size - 1 }, allowed: :numbers(distinct) }
}

// A field that may be any of these texts. Repeats make no difference.
pub fn Field.texts(name: Str, texts: [Text]) -> Field fails SetupError {
  claim fails == texts.is_empty()
  claim if succeeds { not result.is_banded() }
  claim if succeeds {
    result.name == name and every value: Value {
      result.allows(value) == (value is :text(text) and texts.has(text))
    }
  }

  distinct = Set.of(texts).keys()
  if distinct.is_empty() { fail :no_values(name) }
  Field { name, span: Span { low: 0, high: distinct.size - 1 }, allowed: :texts(distinct) }
}

// A field that may be false or true.
pub fn Field.flag(name: Str) -> Field {
  claim result.name == name and every value: Value { result.allows(value) == (value is :flag(_)) }
  claim not result.is_banded()

  Field { name, allowed: :flag, span: Span { low: 0, high: 1 } }
}

internal fn Field.value(self, pick: Int) -> Value {
  match @allowed {
    :range(_) => :number(pick)
    :numbers(numbers) => :number(numbers[pick])
    :texts(texts) => :text(texts[pick])
    :flag => :flag(pick == 1)
  }
}

// Returns none if the value isn't allowed.
internal fn Field.pick(self, value: Value) -> Int? {
  claim if result is some(pick) { @span.has(pick) }
  claim every pick in @span.low..=@span.high { (@value(pick) == value) == (result == pick) }

  match (@allowed, value) {
    (:range(_), :number(number)) => if @span.has(number) { number } else { none }
    (:numbers(numbers), :number(number)) => numbers.find(number)
    (:texts(texts), :text(text)) => texts.find(text)
    (:flag, :flag(flag)) => Int(flag)
    else => none
  }
}

// Returns the picks whose values meet a target, or none if no allowed value does.
internal fn Field.picks_meeting(self, target: Target) -> Span? {
  claim every pick in @span.low..=@span.high {
    (result is some(span) and span.has(pick)) == target.accepts(@value(pick))
  }

  match (@allowed, target) {
    (_, :exactly(value)) => only(try @pick(value))
    (:range(_), :at_least(bound)) => between(max(bound, @span.low), @span.high)
    (:range(_), :at_most(bound)) => between(@span.low, min(bound, @span.high))
    (:numbers(numbers), :at_least(bound)) =>
      between(try numbers.find_where(number => number >= bound), @span.high)
    (:numbers(numbers), :at_most(bound)) =>
      between(0, try numbers.find_last_where(number => number <= bound))
    else => none
  }
}

internal fn Field.has_numbers(self) -> Bool { @allowed is :range(_) | :numbers(_) }

internal fn Field.is_banded(self) -> Bool { @allowed is :range(some(_)) }

// The spans that a banded field's thresholds cut its range into, from the lowest.
internal fn Field.bands(self) -> List<Span> {
  claim every band in result { @is_in_one_band(band.low, band.high) }
  claim every lower: Int {
    every higher: Int {
      if @is_in_one_band(lower, higher) {
        any band in result { band.has(lower) and band.has(higher) }
      }
    }
  }

  claim if @is_banded() {
    every number: Int {
      @ends_a_band(number) == any band in result { band.low == number or band.high == number }
    }
  }

  :range(some(thresholds)) = @allowed else return []
  List.filled_by(thresholds.size + 1, at => @band_at(at, thresholds))
}

// The band that has this number.
internal fn Field.band_of(self, number: Int) -> Span {
  proved require @is_banded() and @span.has(number)
  claim every other: Int {
    result.has(other) == @is_in_one_band(min(number, other), max(number, other))
  }

  :range(some(thresholds)) = @allowed else return @span
  @band_at(thresholds.partition_point(threshold => threshold <= number), thresholds)
}

// The band that has this many of the field's thresholds at or below it.
inline fn Field.band_at(self, at: Int, thresholds: [Int]) -> Span {
  Span {
    low: if at == 0 { @span.low } else { thresholds[at - 1] },
    high: if at == thresholds.size { @span.high } else { thresholds[at] - 1 },
  }
}

// Given a pick of a field that stands in for this one, returns the pick that has its value here.
internal fn Field.pick_from(self, stand_in: Field, pick: Int) -> Int {
  if @is_banded() and stand_in.allowed is :numbers(numbers) { numbers[pick] } else { pick }
}
