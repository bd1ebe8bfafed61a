// Follows a decision function's advice, to see whether it gets what was promised.

import ./answers { Advice, Answer, Change }
import ./cases { Case }
import ./explanations { Counterexample }
import ./fallback { Fallback, search_with_fallback }
import ./fields { Field }
import ./regions { Span, combinations, only, product }
import ./search { Options, search }

// Why nobody could follow a piece of advice. Each Text is a field's name.
pub type Obstacle = unknown_field(Text) | no_allowed_value(Text) | no_valid_case

pub type AdviceResult<D: Owned> =
  // Every valid way to follow it gets the promised decision. This is one of them.
  | works(Case)
  // This case follows it, and gets another decision.
  | broken(Counterexample<D>)
  | impossible(Obstacle)
  // There were too many ways to check them all, and none that was tried broke the promise.
  | unconfirmed

pub data FollowedAdvice<D: Owned> { advice: Advice<D>, result: AdviceResult<D> }

internal fn follow<D: Key + Copy + Owned>(
  case: Case,
  advice: Advice<D>,
  fallback: Fallback?,
  decide: pure fn(Case) -> Answer<D> uses nothing,
  options: Options,
) -> AdviceResult<D> {
  claim is_borne_out(result, advice, case, decide)
  claim if result is :unconfirmed { way_count(case, advice.changes) > options.max_variations }
  claim if result is :unconfirmed { holds_in_fallback(advice, fallback, decide, options) }

  region = region_for(case, advice.changes) catch obstacle { return :impossible(obstacle) }
  outcome = search_with_fallback(
    case,
    region,
    fallback,
    options,
    listed => ways_in(listed, advice.changes),
    other => decide(other).decision != advice.promise,
  )
  match outcome {
    :found(other) => :broken(Counterexample {
      case: other,
      decision: decide(other).decision,
      changed: case.differences(other),
    })
    :gave_up(_) => :unconfirmed
    // A promise is never broken if there's no valid way to follow the advice, so look for one.
    :exhausted(_) => match search(case, region, options, _ => true) {
      :found(other) => :works(other)
      :exhausted(_) => :impossible(:no_valid_case)
      :gave_up(_) => panic("a region that was just swept is over the budget")
    }
  }
}

// Looks for a way to make these changes that keeps the cited fields and gets another decision.
internal fn refuting_way<D: Key + Copy + Owned>(
  case: Case,
  changes: [Change],
  fallback: Fallback?,
  decide: pure fn(Case) -> Answer<D> uses nothing,
  options: Options,
) -> Case? {
  proved require case.is_valid()
  claim if result is some(way) { way.keeps(case, []) }

  answer = decide(case)
  holds = answer.cited.filter_map(field => Change { field, to: :exactly(try case.get(field)) })
  demands = changes + holds
  outcome = search_with_fallback(
    case,
    try ways_in(case, demands),
    fallback,
    options,
    listed => ways_in(listed, demands),
    other => decide(other).decision != answer.decision,
  )
  if outcome is :found(way) { way } else { none }
}

fn ways_in(case: Case, changes: [Change]) -> List<Span>? {
  region_for(case, changes) catch _ { return none }
}

// The cases that make all of these changes and no others.
internal fn region_for(case: Case, changes: [Change]) -> List<Span> fails Obstacle {
  claim if succeeds {
    case.allows(result)
      and every other: Case { other.is_in(case, result) == follows(other, case, changes) }
  } else {
    every other: Case { not follows(other, case, changes) }
  }

  claim if succeeds { combinations(result) == way_count(case, changes) }
  claim if fails obstacle { is_in_the_way(obstacle, case, changes) }

  for change in changes {
    if not case.layout.fields.any(field => field.name == change.field) {
      fail :unknown_field(change.field)
    }
  }

  var region = List<Span>()
  for at, field in case.layout.fields {
    invariant region.size == at and every i in 0..at {
      region[i].high - region[i].low + 1
        == choice_count(case.layout.fields[i], case.picks[i], changes)
    }

    span = span_for(field, case.picks[at], changes) else fail :no_allowed_value(field.name)
    proof span_has_each_choice(field.span.high, field, case.picks[at], changes, span)
    region.push(span)
  }

  region
}

// The picks that meet every change to this field, or just the current one if there's no such
// change.
fn span_for(field: Field, current: Int, changes: [Change]) -> Span? {
  proved require field.span.has(current)
  claim if result is some(span) { field.span.has(span.low) and field.span.has(span.high) }
  claim every pick in field.span.low..=field.span.high {
    (result is some(span) and span.has(pick)) == obeys(field, pick, current, changes)
  }

  if not changes.any(change => change.field == field.name) { return only(current) }
  var span = field.span
  for change in changes {
    if change.field == field.name { span = try span.overlap(try field.picks_meeting(change.to)) }
  }

  span
}

// Whether a case makes all of the changes to the original, and no others.
pub spec fn follows(case: Case, original: Case, changes: [Change]) -> Bool {
  identical(case.layout, original.layout)
    and (every change in changes {
      any field in original.layout.fields { field.name == change.field }
    })
    and every at, field in original.layout.fields {
      obeys(field, case.picks[at], original.picks[at], changes)
    }
}

spec fn obeys(field: Field, pick: Int, current: Int, changes: [Change]) -> Bool {
  if any change in changes { change.field == field.name } {
    every change in changes {
      if change.field == field.name { change.to.accepts(field.value(pick)) }
    }
  } else {
    field.value(pick) == field.value(current)
  }
}

// The number of cases that make all of the changes and no others, counting the invalid ones.
pub spec fn way_count(case: Case, changes: [Change]) -> Int {
  opaque
  product(
    range_list(0, case.picks.size)
      .map(at => choice_count(case.layout.fields[at], case.picks[at], changes))
  )
}

// The number of a field's values that obey the changes.
spec fn choice_count(field: Field, current: Int, changes: [Change]) -> Int {
  choices_up_to(field.span.high, field, current, changes)
}

spec fn choices_up_to(last: Int, field: Field, current: Int, changes: [Change]) -> Int {
  decreases max(last - field.span.low + 1, 0)
  claim 0 <= result <= max(last - field.span.low + 1, 0)

  if not (field.span.low <= last <= field.span.high
      and field.span.low <= current <= field.span.high) {
    return 0
  }

  choices_up_to(last - 1, field, current, changes) + Int(obeys(field, last, current, changes))
}

proof fn span_has_each_choice(
  last: Int,
  field: Field,
  current: Int,
  changes: [Change],
  span: Span,
) {
  require last <= field.span.high
  require field.span.has(current), field.span.has(span.low), field.span.has(span.high)
  require every pick in field.span.low..=field.span.high {
    span.has(pick) == obeys(field, pick, current, changes)
  }

  decreases max(last - field.span.low + 1, 0)
  claim choices_up_to(last, field, current, changes) == max(min(last, span.high) - span.low + 1, 0)

  if last >= field.span.low {
    span_has_each_choice(last - 1, field, current, changes, span)
  }
}

// Whether the field that an obstacle names, if it names one, is really at fault.
pub spec fn is_in_the_way(obstacle: Obstacle, case: Case, changes: [Change]) -> Bool {
  match obstacle {
    :unknown_field(name) => not case.has_field(name)
      and any change in changes { change.field == name }
    :no_allowed_value(name) => any at, field in case.layout.fields {
      field.name == name and every pick in field.span.low..=field.span.high {
        not obeys(field, pick, case.picks[at], changes)
      }
    }
    :no_valid_case => true
  }
}

// Whether what's said of a piece of advice is true.
pub spec fn is_borne_out<D: Key + Copy + Owned>(
  said: AdviceResult<D>,
  advice: Advice<D>,
  case: Case,
  decide: pure fn(Case) -> Answer<D> uses nothing,
) -> Bool {
  match said {
    :works(example) => example.is_valid()
      and follows(example, case, advice.changes)
      and every other: Case {
        if follows(other, case, advice.changes) and other.is_valid() {
          decide(other).decision == advice.promise
        }
      }
    :broken(found) => found.case.is_valid()
      and follows(found.case, case, advice.changes)
      and found.case.differs_in(case, found.changed)
      and found.decision == decide(found.case).decision
      and found.decision != advice.promise
    :impossible(obstacle) => is_in_the_way(obstacle, case, advice.changes) and every other: Case {
      not (follows(other, case, advice.changes) and other.is_valid())
    }
    :unconfirmed => true
  }
}

// Whether no way to follow the advice among the fallback's trial values breaks it, or they're over
// the budget.
internal spec fn holds_in_fallback<D: Key + Copy + Owned>(
  advice: Advice<D>,
  fallback: Fallback?,
  decide: pure fn(Case) -> Answer<D> uses nothing,
  options: Options,
) -> Bool {
  opaque
  extra = fallback else return true
  way_count(extra.on_trial_values, advice.changes) > options.max_variations or every other: Case {
    if follows(other, extra.on_trial_values, advice.changes) and other.is_valid() {
      decide(other).decision == advice.promise
    }
  }
}

internal proof fn ways_are_variations(case: Case, changes: [Change]) {
  claim way_count(case, changes) <= case.variation_count([])

  spec held = List<Text>()
  regions.larger_factors(
    range_list(0, case.picks.size)
      .map(at => choice_count(case.layout.fields[at], case.picks[at], changes)),
    case.layout.fields.map(field => {
      if held.has(field.name) { 1 } else { field.span.high - field.span.low + 1 }
    }),
  )
}
