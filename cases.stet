// The space of possible requests, and the cases in it.
//
// A space with banded fields is checked through a *stand-in* space, in which each of those is a
// list of numbers or a plain range. A case's stand-in is the case there that has the same values.

part specs/cases, proofs/cases

import ./fields { Field, SetupError, Value }
import ./regions { Span, combinations, comes_before, contains, only, product }

// A request's fields, and the rule that says which combinations of their values can occur.
pub type Space { layout: Frozen<Layout> }

internal type Layout {
  internal readonly fields: List<Field>,
  positions: Map<Text, Size>,
  rule: fn(Case) -> Bool,
  // In a stand-in space, this is the tester's own space, which has the banded fields.
  internal readonly full: Frozen<Layout>? = none,
}
  // A name leads to its own field, so no two fields share one.
  claim every at, field in @fields { @positions.get(field.name) == at }
  claim every name, at in @positions { at < @fields.size and @fields[at].name == name }
  claim if @full is some(full) {
    full.full is none
      and identical(full.rule, @rule)
      and full.fields.size == @fields.size
      and every at, field in @fields { field.stands_in_for(full.fields[at]) }
  }

pub Layout is Equal

// One request, which has an allowed value for each field of its space.
pub type Case { internal readonly layout: Frozen<Layout>, internal readonly picks: List<Int> }
  claim @picks.size == @layout.fields.size
  claim every at, field in @layout.fields { field.span.has(@picks[at]) }

pub Case is Equal

fn is_always_valid(_case: Case) -> Bool { true }

// A case is valid if is_valid returns true for it. The decision function is given no other cases.
pub fn Space.new(fields: [Field], take is_valid: fn(Case) -> Bool = is_always_valid) -> Space
    fails SetupError {
  claim succeeds == every j in 0..fields.size {
    every i in 0..j { fields[i].name != fields[j].name }
  }

  claim if succeeds {
    identical(result.layout.fields, fields) and identical(result.layout.rule, is_valid)
  }

  var positions = Map<Text, Size>()
  for at, field in fields {
    invariant every name, i in positions { i < at and fields[i].name == name }

    if positions.has(field.name) { fail :repeated_field(field.name) }
    positions[field.name] = at
  }

  Space { layout: Frozen.of(Layout { fields: copy fields, positions, rule: is_valid }) }
}

// Makes a valid case from one value for each field, in any order.
pub fn Space.case(self, values: [(Text, Value)]) -> Case fails SetupError {
  claim if succeeds {
    @has(result) and result.is_valid() and result.has_values(values)
  }

  // Values that fit the fields are only refused if the space's rule refuses them.
  claim (succeeds or fails :invalid_case) == @is_filled_by(values)
  claim if fails :invalid_case {
    every case: Case {
      if @has(case) and case.has_values(values) { not case.is_valid() }
    }
  }

  var given = Map<Text, Value>()
  for at, (name, value) in values {
    invariant every i in 0..at {
      given.get(values[i].0) == values[i].1 and @layout.positions.has(values[i].0)
    }

    invariant every j in 0..at {
      every i in 0..j { values[i].0 != values[j].0 }
    }

    invariant every key, _ in given {
      any i in 0..at { values[i].0 == key }
    }

    if not @layout.positions.has(name) { fail :unknown_field(name) }
    if given.has(name) { fail :repeated_field(name) }
    given[name] = value
  }

  var picks = List<Int>()
  for at, field in @layout.fields {
    invariant picks.size == at and every i in 0..at {
      @layout.fields[i].span.has(picks[i])
        and given.get(@layout.fields[i].name) is some(chosen)
        and @layout.fields[i].pick(chosen) == picks[i]
    }

    value = given.get(field.name) else fail :missing_field(field.name)
    picks.push(field.pick(value) else fail :not_allowed(field.name, value))
  }

  case = Case { layout: @layout, picks }
  prove every at, field in @layout.fields { given.get(field.name) == field.value(case.picks[at]) }
  prove case.has_values(values)
  prove @is_filled_by(values)
  prove every other: Case {
    if @has(other) and other.has_values(values) { identical(other, case) }
  } by {
    prove every at, field in @layout.fields { other.get(field.name) == given.get(field.name) }
    prove every at, field in @layout.fields { other.picks[at] == case.picks[at] }
    prove other.picks == case.picks
  }

  if not case.is_valid() { fail :invalid_case }
  case
}

internal fn Case.is_valid(self) -> Bool {
  if @layout.full is none { @layout.rule(self) } else { @layout.rule(@restored()) }
}

// The same, for the loops that try many cases. is_valid is too large to be inlined in them, and the
// call would slow down a space that has no banded fields.
internal inline fn Case.is_valid_inlined(self) -> Bool {
  if @layout.full is none { @layout.rule(self) } else { @is_valid() }
}

// This case in a stand-in space, which has these fields in place of its own.
internal fn Case.stand_in_having(self, take fields: List<Field>) -> Case {
  proved require @layout.full is none and fields.size == @picks.size
  proved require every at, field in fields { field.stands_in_for(@layout.fields[at]) }
  claim identical(result.layout.fields, old fields)
    and result.layout.full is some(full)
    and identical(full, @layout)
  claim result.stands_in_for(self)

  picks = List.filled_by(fields.size, at => {
    fields[at].pick(@layout.fields[at].value(@picks[at]))
      else panic("a case's own value was left out")
  })

  layout = Layout { fields, positions: @layout.positions, rule: @layout.rule, full: @layout }
  Case { layout: Frozen.of(layout), picks }
}

// The case with the same values in the tester's own space. The tester is never shown any other, as
// it wouldn't equal their cases, and checking it again would leave out most of a banded field.
internal fn Case.restored(self) -> Case {
  claim if @layout.full is none { identical(result, self) } else { @stands_in_for(result) }

  full = @layout.full else return self
  picks =
    List.filled_by(@picks.size, at => full.fields[at].pick_from(@layout.fields[at], @picks[at]))
  Case { layout: full, picks }
}

// The case of this one's space that has the other's values, or none if it doesn't allow them all.
internal fn Case.counterpart_of(self, other: Case) -> Case? {
  claim if result is some(case) { identical(case.layout, @layout) }
  claim if other.layout.fields == @layout.fields {
    result is some(case) and case.picks == other.picks
  }

  var picks = List<Int>()
  for field in @layout.fields { picks.push(try field.pick(try other.get(field.name))) }

  Case { layout: @layout, picks }
}

// Whether two cases' spaces are the same, as far as `==` can tell. A rule that holds a NaN doesn't
// even equal itself, so two of those can't be told apart.
internal fn Case.has_same_space_as(self, other: Case) -> Bool {
  rule = @layout.rule
  other_rule = other.layout.rule
  (rule == other_rule or (rule != rule and other_rule != other_rule))
    and @layout.fields == other.layout.fields
}

internal fn Case.position_of(self, name: Str) -> Size {
  proved require @has_field(name)
  claim result < @picks.size and @layout.fields[result].name == name

  @layout.positions.get(name) else panic("a field has no position")
}

// Returns a field's value, or none if there's no such field.
pub fn Case.get(self, name: Str) -> Value? {
  claim (result is not none) == @has_field(name)
  claim every at, field in @layout.fields {
    if field.name == name { result == field.value(@picks[at]) }
  }

  at = try @layout.positions.get(name)
  @layout.fields[at].value(@picks[at])
}

// Returns a field's number. It panics if the space has no field of numbers by that name.
pub fn Case.number(self, name: Str) -> Int {
  claim @get(name) == :number(result)

  if @get(name) is some(:number(number)) { number } else { panic("{name} isn't a number field") }
}

// Returns a field's text. It panics if the space has no field of texts by that name.
pub fn Case.text(self, name: Str) -> Text {
  claim @get(name) == :text(result)

  if @get(name) is some(:text(text)) { text } else { panic("{name} isn't a text field") }
}

// Returns a field's flag. It panics if the space has no flag by that name.
pub fn Case.flag(self, name: Str) -> Bool {
  claim @get(name) == :flag(result)

  if @get(name) is some(:flag(flag)) { flag } else { panic("{name} isn't a flag field") }
}

// The region of cases that agree with this one on the held fields.
internal fn Case.holding(self, held: [Text]) -> List<Span> {
  claim @allows(result)
  claim every other: Case { other.is_in(self, result) == other.keeps(self, held) }
  claim combinations(result) == @variation_count(held)

  var region = List<Span>()
  for at, field in @layout.fields {
    region.push(if held.has(field.name) { only(@picks[at]) } else { field.span })
  }

  prove region.map(span => span.high - span.low + 1) == @layout.fields.map(field => {
    if held.has(field.name) { 1 } else { field.span.high - field.span.low + 1 }
  })

  region
}

// The region of cases that agree with this one wherever the other does.
internal fn Case.freeing_changes(self, other: Case) -> List<Span> {
  proved require identical(other.layout, @layout)
  claim @allows(result)
  claim every at, span in result {
    span == if other.picks[at] == @picks[at] { only(@picks[at]) } else { @layout.fields[at].span }
  }

  List.filled_by(@picks.size, at => {
    if other.picks[at] == @picks[at] { only(@picks[at]) } else { @layout.fields[at].span }
  })
}

// The names of the fields in which another case of the same space differs from this one.
internal fn Case.differences(self, other: Case) -> List<Text> {
  proved require identical(other.layout, @layout)
  claim other.differs_in(self, result)

  var names = List<Text>()
  for at, field in @layout.fields {
    invariant every name in names {
      any i in 0..at { @layout.fields[i].name == name }
    }

    if other.picks[at] != @picks[at] { names.push(field.name) }
  }

  names
}

internal fn Case.lies_in(self, region: [Span]) -> Bool {
  proved require @allows(region)
  claim result == contains(region, @picks)

  for at, span in region {
    if not span.has(@picks[at]) { return false }
  }

  true
}

internal fn Case.first_in(self, region: [Span]) -> Case {
  proved require @allows(region)
  claim result.is_in(self, region)
  claim every other: Case {
    if other.is_in(self, region) { not comes_before(other.picks, result.picks) }
  }

  Case { layout: @layout, picks: region.map(span => span.low) }
}

// This case, with each field moved as little as it takes to be in the region.
internal fn Case.nearest_in(self, region: [Span]) -> Case {
  proved require @allows(region)
  claim result.is_in(self, region)
  claim every at, span in region {
    result.picks[at] == min(max(@picks[at], span.low), span.high)
  }

  picks = List.filled_by(region.size, at => @picks[at].clamp(region[at].low, region[at].high))
  Case { layout: @layout, picks }
}

internal fn Case.set_pick(edit self, at: Size, pick: Int) {
  proved require at < @picks.size and @layout.fields[at].span.has(pick)

  @picks[at] = pick
}

// This case with another pick in one field, or none if that makes it invalid.
internal inline fn Case.valid_with(self, at: Size, pick: Int) -> Case? {
  proved require at < @picks.size and @layout.fields[at].span.has(pick)

  var moved = copy self
  moved.set_pick(at, pick)
  if moved.is_valid_inlined() { moved } else { none }
}

// Becomes the region's next case, or returns false if this was its last.
internal fn Case.advance(edit self, region: [Span]) -> Bool {
  proved require @allows(region) and contains(region, @picks)

  regions.advance(edit @picks, region)
}

pub Case is Shown {
  fn text(self) -> Text {
    var parts = List<Text>()
    for at, field in @layout.fields { parts.push("{field.name} = {field.value(@picks[at])}") }
    parts.join(", ")
  }
}
