part of cases

// Whether a case has this space's fields and rule. It needn't be valid.
pub spec fn Space.has(self, case: Case) -> Bool { identical(case.layout, @layout) }

// Whether the values give each field one that it allows, and name nothing else.
pub spec fn Space.is_filled_by(self, values: [(Text, Value)]) -> Bool {
  (every j in 0..values.size {
    every i in 0..j { values[i].0 != values[j].0 }
  })
    and (every field in @layout.fields {
      any given in values { given.0 == field.name }
    })
    and every given in values {
      any field in @layout.fields { field.name == given.0 and field.allows(given.1) }
    }
}

pub spec fn Case.has_values(self, values: [(Text, Value)]) -> Bool {
  every given in values { @get(given.0) == given.1 }
}

pub spec fn Case.has_field(self, name: Str) -> Bool {
  any field in @layout.fields { field.name == name }
}

// Whether this case is of the same space as the original, and agrees with it on the named fields.
pub spec fn Case.keeps(self, original: Case, names: [Text]) -> Bool {
  identical(@layout, original.layout) and every at, field in @layout.fields {
    if names.has(field.name) { field.value(@picks[at]) == field.value(original.picks[at]) }
  }
}

// The number of cases that keep the held fields, counting the invalid ones.
pub spec fn Case.variation_count(self, held: [Text]) -> Int {
  opaque
  product(@layout.fields.map(field => {
    if held.has(field.name) { 1 } else { field.span.high - field.span.low + 1 }
  }))
}

// Whether these are just the fields in which this case differs from the original, once each.
pub spec fn Case.differs_in(self, original: Case, names: [Text]) -> Bool {
  identical(@layout, original.layout)
    and has_no_repeats(names)
    and (every name in names { original.has_field(name) })
    and every at, field in @layout.fields {
      names.has(field.name) == (field.value(@picks[at]) != field.value(original.picks[at]))
    }
}

pub spec fn has_no_repeats(names: [Text]) -> Bool {
  every j in 0..names.size {
    every i in 0..j { names[i] != names[j] }
  }
}

// Whether this case is of a stand-in space, and the other has its values in the full space.
internal spec fn Case.stands_in_for(self, other: Case) -> Bool {
  @layout.full is some(full)
    and identical(full, other.layout)
    and every at, field in @layout.fields {
      field.value(@picks[at]) == other.layout.fields[at].value(other.picks[at])
    }
}

// Whether this case differs from the origin only in fields where the other does too.
internal spec fn Case.is_no_further(self, origin: Case, other: Case) -> Bool {
  identical(@layout, origin.layout)
    and identical(other.layout, origin.layout)
    and every at, pick in origin.picks {
      if other.picks[at] == pick { @picks[at] == pick }
    }
}

// Whether this case lies in a region of the origin's space.
internal spec fn Case.is_in(self, origin: Case, region: [Span]) -> Bool {
  identical(@layout, origin.layout) and contains(region, @picks)
}

// Whether a region has only values that this case's space allows.
internal spec fn Case.allows(self, region: [Span]) -> Bool {
  region.size == @layout.fields.size and every at, field in @layout.fields {
    field.span.low <= region[at].low and region[at].high <= field.span.high
  }
}

// The number of cases that change no other fields than the other case does.
internal spec fn Case.count_within(self, other: Case) -> Int {
  opaque
  product(range_list(0, @picks.size).map(at => {
    if other.picks.get(at) == @picks[at] {
      1
    } else {
      @layout.fields[at].span.high - @layout.fields[at].span.low + 1
    }
  }))
}
