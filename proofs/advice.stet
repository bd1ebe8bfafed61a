part of advice

proof fn span_has_each_choice(
  last: Int,
  field: Field,
  current: Int,
  changes: [Change],
  span: Span,
) {
  require last <= field.span.high
  require field.span.has(current), field.span.has(span.low), field.span.has(span.high)
  require every pick in field.span.low..=field.span.high {
    span.has(pick) == obeys(field, pick, current, changes)
  }

  decreases max(last - field.span.low + 1, 0)
  claim choices_up_to(last, field, current, changes) == max(min(last, span.high) - span.low + 1, 0)

  if last >= field.span.low {
    span_has_each_choice(last - 1, field, current, changes, span)
  }
}

internal proof fn ways_are_variations(case: Case, changes: [Change]) {
  claim way_count(case, changes) <= case.variation_count([])

  spec held = List<Text>()
  regions.larger_factors(
    range_list(0, case.picks.size)
      .map(at => choice_count(case.layout.fields[at], case.picks[at], changes)),
    case.layout.fields.map(field => {
      if held.has(field.name) { 1 } else { field.span.high - field.span.low + 1 }
    }),
  )
}
