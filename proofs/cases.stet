part of cases

internal proof fn restoring(stand_in: Case, case: Case) {
  require stand_in.stands_in_for(case)
  claim identical(stand_in.restored(), case)
}

// A case of the full space has a stand-in, if each of its values is allowed in the stand-in space.
internal proof fn has_stand_in(case: Case, stand_in: Case) {
  require stand_in.layout.full is some(full) and identical(full, case.layout)
  require every at, field in stand_in.layout.fields {
    field.allows(case.layout.fields[at].value(case.picks[at]))
  }

  claim any other: Case {
    identical(other.layout, stand_in.layout) and other.stands_in_for(case)
  }

  spec picks = range_list(0, case.picks.size).map(at => {
    stand_in.layout.fields[at].pick(case.layout.fields[at].value(case.picks[at])) else 0
  })

  spec other = Case { layout: stand_in.layout, picks }
  prove other.stands_in_for(case)
}

internal proof fn holding_more(case: Case, fewer: [Text], more: [Text]) {
  require every name in fewer { more.has(name) }
  claim case.variation_count(more) <= case.variation_count(fewer)

  regions.larger_factors(
    case.layout.fields.map(field => {
      if more.has(field.name) { 1 } else { field.span.high - field.span.low + 1 }
    }),
    case.layout.fields.map(field => {
      if fewer.has(field.name) { 1 } else { field.span.high - field.span.low + 1 }
    }),
  )
}

internal proof fn within_held(case: Case, other: Case, held: [Text]) {
  require other.keeps(case, held)
  claim case.count_within(other) <= case.variation_count(held)

  regions.larger_factors(
    range_list(0, case.picks.size).map(at => {
      if other.picks.get(at) == case.picks[at] {
        1
      } else {
        case.layout.fields[at].span.high - case.layout.fields[at].span.low + 1
      }
    }),
    case.layout.fields.map(field => {
      if held.has(field.name) { 1 } else { field.span.high - field.span.low + 1 }
    }),
  )
}

internal proof fn region_within(case: Case, other: Case, region: [Span]) {
  require identical(other.layout, case.layout), case.allows(region)
  require every at, span in region {
    if other.picks[at] == case.picks[at] { span.low == span.high }
  }

  claim combinations(region) <= case.count_within(other)

  regions.larger_factors(
    region.map(span => span.high - span.low + 1),
    range_list(0, case.picks.size).map(at => {
      if other.picks.get(at) == case.picks[at] {
        1
      } else {
        case.layout.fields[at].span.high - case.layout.fields[at].span.low + 1
      }
    }),
  )
}
