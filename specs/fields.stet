part of fields

pub spec fn Target.accepts(self, value: Value) -> Bool {
  match self {
    :exactly(wanted) => value == wanted
    :at_least(bound) => value is :number(number) and number >= bound
    :at_most(bound) => value is :number(number) and number <= bound
  }
}

// Whether a case can have this value in the field.
pub spec fn Field.allows(self, value: Value) -> Bool { @pick(value) is not none }

pub spec fn Field.has_threshold(self, number: Int) -> Bool {
  @allowed is :range(some(thresholds)) and any threshold in thresholds { threshold == number }
}

// Whether two numbers are in a banded field's range, with no threshold between them.
pub spec fn Field.is_in_one_band(self, lower: Int, higher: Int) -> Bool {
  @allowed is :range(some(thresholds))
    and @span.low <= lower <= higher <= @span.high
    and every threshold in thresholds { not (lower < threshold <= higher) }
}

// Whether a number is the lowest or the highest of its band.
pub spec fn Field.ends_a_band(self, number: Int) -> Bool {
  number == @span.low
    or number == @span.high
    or @has_threshold(number)
    or @has_threshold(number + 1)
}

// Whether this field can take another's place in a stand-in space. A banded field becomes a
// plain range or a list of some of its numbers, and any other stays as it is.
internal spec fn Field.stands_in_for(self, full: Field) -> Bool {
  if full.allowed is not :range(some(_)) { return identical(self, full) }
  @name == full.name and match @allowed {
    :range(none) => @span == full.span
    :numbers(numbers) => every number in numbers { full.span.low <= number <= full.span.high }
    else => false
  }
}
