// Follows a decision function's advice, to see whether it gets what was promised.

part specs/advice, proofs/advice

import ./answers { Advice, Answer, Change }
import ./cases { Case }
import ./counterexamples { Counterexample, counterexample }
import ./fallback { Searcher }
import ./fields { Field }
import ./regions { Span, combinations, only, product }
import ./search { search }

// Why nobody could follow a piece of advice. Each Text is a field's name.
pub type Obstacle = unknown_field(Text) | no_allowed_value(Text) | no_valid_case

pub type AdviceResult<D: Owned> =
  // Every valid way to follow it gets the promised decision. This is one of them.
  | works(Case)
  // This case follows it, and gets another decision.
  | broken(Counterexample<D>)
  | impossible(Obstacle)
  // There were too many ways to check them all, and none that was tried broke the promise.
  | unconfirmed

pub data FollowedAdvice<D: Owned> { advice: Advice<D>, result: AdviceResult<D> }

internal fn follow<D: Key + Copy + Owned>(
  case: Case,
  advice: Advice<D>,
  decide: pure fn(Case) -> Answer<D> uses nothing,
  searcher: Searcher,
) -> AdviceResult<D> {
  claim is_borne_out(result, advice, case, decide)
  claim if result is :unconfirmed {
    way_count(case, advice.changes) > searcher.options.max_variations
  }

  claim if result is :unconfirmed { is_unbroken_in_fallback(advice, decide, searcher) }

  region = region_for(case, advice.changes) catch obstacle { return :impossible(obstacle) }
  outcome = searcher.search(
    case,
    region,
    stand_in => ways_in(stand_in, advice.changes),
    other => decide(other).decision != advice.promise,
  )
  match outcome {
    :found(other) => :broken(counterexample(other, case, decide))
    :gave_up(_) => :unconfirmed
    // A promise is never broken if there's no valid way to follow the advice, so look for one.
    :exhausted(_) => match search(case, region, searcher.options, _ => true) {
      :found(other) => :works(other)
      :exhausted(_) => :impossible(:no_valid_case)
      :gave_up(_) => panic("a region that was just swept is over the budget")
    }
  }
}

// Looks for a way to make these changes that keeps the cited fields and gets another decision.
internal fn refuting_way<D: Key + Copy + Owned>(
  case: Case,
  changes: [Change],
  decide: pure fn(Case) -> Answer<D> uses nothing,
  searcher: Searcher,
) -> Case? {
  proved require case.is_valid()
  claim if result is some(way) { way.keeps(case, []) }

  answer = decide(case)
  holds = answer.cited.filter_map(field => Change { field, to: :exactly(try case.get(field)) })
  demands = changes + holds
  outcome = searcher.search(
    case,
    try ways_in(case, demands),
    stand_in => ways_in(stand_in, demands),
    other => decide(other).decision != answer.decision,
  )
  if outcome is :found(way) { way } else { none }
}

fn ways_in(case: Case, changes: [Change]) -> List<Span>? {
  region_for(case, changes) catch _ { return none }
}

// The cases that make all of these changes and no others.
internal fn region_for(case: Case, changes: [Change]) -> List<Span> fails Obstacle {
  claim if succeeds {
    case.allows(result)
      and every other: Case { other.is_in(case, result) == follows(other, case, changes) }
  } else {
    every other: Case { not follows(other, case, changes) }
  }

  claim if succeeds { combinations(result) == way_count(case, changes) }
  claim if fails obstacle { is_in_the_way(obstacle, case, changes) }

  for change in changes {
    if not case.layout.fields.any(field => field.name == change.field) {
      fail :unknown_field(change.field)
    }
  }

  var region = List<Span>()
  for at, field in case.layout.fields {
    invariant region.size == at and every i in 0..at {
      region[i].high - region[i].low + 1
        == choice_count(case.layout.fields[i], case.picks[i], changes)
    }

    span = span_for(field, case.picks[at], changes) else fail :no_allowed_value(field.name)
    proof span_has_each_choice(field.span.high, field, case.picks[at], changes, span)
    region.push(span)
  }

  region
}

// The picks that meet every change to this field, or just the current one if there's no such
// change.
fn span_for(field: Field, current: Int, changes: [Change]) -> Span? {
  proved require field.span.has(current)
  claim if result is some(span) { field.span.has(span.low) and field.span.has(span.high) }
  claim every pick in field.span.low..=field.span.high {
    (result is some(span) and span.has(pick)) == obeys(field, pick, current, changes)
  }

  if not changes.any(change => change.field == field.name) { return only(current) }
  var span = field.span
  for change in changes {
    if change.field == field.name { span = try span.overlap(try field.picks_meeting(change.to)) }
  }

  span
}
