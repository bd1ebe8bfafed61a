// Searches a banded field's full range for a threshold that the tester missed.
//
// A *line* is the cases that differ from some case in that field alone. A threshold was missed if
// the decision changes along a line, within one band.

part specs/thresholds

import random
import ./answers { Answer }
import ./cases { Case }
import ./regions { Span, comes_before, contains, fits, only }
import ./search { Budget, Options, draw, draw_evenly }

// A valid case, and the decision that it gets.
pub data Decided<D: Owned> { case: Case, decision: D }

// Two cases that differ in one field alone, within one band, and get different decisions.
pub data MissedThreshold<D: Owned> { lower: Decided<D>, higher: Decided<D> }

// Searches the banded field at this position.
internal fn missed_threshold<D: Key + Copy + Owned>(
  case: Case,
  at: Size,
  trial_values: [Int],
  decide: pure fn(Case) -> Answer<D> uses nothing,
  options: Options,
) -> MissedThreshold<D>? {
  proved require at < case.picks.size and case.layout.fields[at].is_banded()
  claim if result is some(missed) { is_really_missed(missed, at, case, decide) }
  claim if result is some(missed) {
    is_closed_in(missed, at, options.max_threshold_cases, decide)
  }

  claim if result is some(missed) { has_no_spare_change(missed, at, case, decide) }
  claim if result is none and case.variation_count([]) <= options.max_threshold_cases {
    has_none_missed(at, case, decide)
  }

  found = if fits(case.holding([]), options.max_threshold_cases) {
    sweep(case, at, decide)
  } else {
    sample(case, at, trial_values, decide, options)
  }

  pin_down(try found, case, at, decide, options.max_threshold_cases)
}

// Tries every case in the space, a line at a time.
fn sweep<D: Key + Copy + Owned>(
  origin: Case,
  at: Size,
  decide: pure fn(Case) -> Answer<D> uses nothing,
) -> MissedThreshold<D>? {
  proved require at < origin.picks.size
  claim if result is some(missed) { is_really_missed(missed, at, origin, decide) }
  claim if result is none { has_none_missed(at, origin, decide) }

  bands = origin.layout.fields[at].bands()
  var region = origin.holding([])
  region[at] = only(origin.picks[at])
  var line = origin.first_in(region)
  loop {
    invariant line.is_in(origin, region)
    invariant every missed: MissedThreshold<D> {
      if is_really_missed(missed, at, origin, decide) {
        not comes_before(missed.lower.case.picks.with_item_at(at, origin.picks[at]), line.picks)
      }
    }

    if sweep_line(line, at, bands, decide) is some(missed) { return missed }
    prove every missed: MissedThreshold<D> {
      if is_really_missed(missed, at, origin, decide) {
        contains(region, missed.lower.case.picks.with_item_at(at, origin.picks[at]))
          and missed.lower.case.picks.with_item_at(at, origin.picks[at]) != line.picks
      }
    } by {
      prove not (is_on_line(missed.lower, at, line, decide)
        and is_on_line(missed.higher, at, line, decide))
    }

    if not line.advance(region) { return none }
  }
}

fn sweep_line<D: Key + Copy + Owned>(
  line: Case,
  at: Size,
  bands: [Span],
  decide: pure fn(Case) -> Answer<D> uses nothing,
) -> MissedThreshold<D>? {
  proved require at < line.picks.size
  proved require every band in bands { line.layout.fields[at].is_in_one_band(band.low, band.high) }
  claim if result is some(missed) { is_really_missed(missed, at, line, decide) }
  claim if result is none {
    every band in bands { is_steady(line, at, band, decide) }
  }

  for band in bands {
    if walk(line, at, [band], decide) is some(missed) { return missed }
  }

  none
}

// Tries part of a space that's too large to sweep. The case's own line goes first, and then random
// ones, since another field's value may hide a threshold from this case.
fn sample<D: Key + Copy + Owned>(
  origin: Case,
  at: Size,
  trial_values: [Int],
  decide: pure fn(Case) -> Answer<D> uses nothing,
  options: Options,
) -> MissedThreshold<D>? {
  proved require at < origin.picks.size
  claim if result is some(missed) { is_really_missed(missed, at, origin, decide) }

  field = origin.layout.fields[at]
  var left: Int = options.max_threshold_cases
  var bands = field.bands().filter(band => band.size() > 1)
  if bands.is_empty() { return none }

  // Chance would miss a single odd number, so up to half of the budget goes on trying them all.
  if field.span.size() <= left / 2 {
    if sweep_line(origin, at, bands, decide) is some(missed) { return missed }
    left -= Int(field.span.size())
  }

  // The budget may not reach every band, and then it shouldn't always leave out the same ones.
  var rng = random.new(options.seed), turn = 0
  rng.shuffle(edit bands)
  parts =
    origin.layout.fields.map(each => if each.is_banded() { each.bands() } else { [each.span] })
  while left > 0 {
    line = if turn < bands.size { origin } else { draw_line(edit rng, origin, parts) }
    numbers = draw_numbers(edit rng, bands[turn % bands.size], trial_values)
    stops = numbers.first_items(left).map(number => only(number))
    if walk(line, at, stops, decide) is some(missed) { return missed }
    left -= stops.size
    turn += 1
  }

  none
}

// Moves some of the fields, each to one of its parts. That way a narrow band is as likely as a wide
// one. Moving few fields tends to keep a case valid, and moving many reaches distant rules.
fn draw_line(edit rng: random.Rng, origin: Case, parts: [List<Span>]) -> Case {
  proved require parts.size == origin.picks.size and every at, field in origin.layout.fields {
    every span in parts[at] { field.span.has(span.low) and field.span.has(span.high) }
  }

  claim identical(result.layout, origin.layout)

  var line = copy origin
  density = rng.float()
  for at, spans in parts {
    if not rng.chance(density) { continue }
    span = spans[rng.below(spans.size)]
    line.set_pick(at, draw(edit rng, span, origin.picks[at]))
  }

  line
}

// A band's trial values and a few of its other numbers, rising. A band's ends aren't enough, as
// they may be invalid, or the decision may change and change back.
fn draw_numbers(edit rng: random.Rng, band: Span, trial_values: [Int]) -> List<Int> {
  claim every number in result { band.has(number) }
  claim every j in 0..result.size {
    every i in 0..j { result[i] < result[j] }
  }

  var numbers = trial_values.filter(number => band.has(number))

  // One is near a trial value, at any scale, since real amounts may fill just a corner of the
  // range.
  center = i128(numbers[rng.below(numbers.size)])
  reach = i128(1) << rng.below(64)
  near = Span { low: Int(max(center - reach, band.low)), high: Int(min(center + reach, band.high)) }
  for span in [near, band, band, band] { numbers.push(draw_evenly(edit rng, span)) }

  numbers.sort()
  numbers.dedup()
  numbers
}

// Tries the numbers in these spans, which rise through one band, until the decision changes.
fn walk<D: Key + Copy + Owned>(
  line: Case,
  at: Size,
  spans: [Span],
  decide: pure fn(Case) -> Answer<D> uses nothing,
) -> MissedThreshold<D>? {
  proved require at < line.picks.size
  proved require every j in 0..spans.size {
    every i in 0..=j {
      line.layout.fields[at].is_in_one_band(spans[i].low, spans[j].high)
    } and every i in 0..j { spans[i].high < spans[j].low }
  }

  claim if result is some(missed) { is_really_missed(missed, at, line, decide) }
  claim if result is none {
    every span in spans { is_steady(line, at, span, decide) }
  }

  var last: Decided<D>? = none
  for done, span in spans {
    invariant if last is some(lower) {
      is_on_line(lower, at, line, decide)
        and any i in 0..done { spans[i].has(lower.case.picks[at]) }
    }

    for number in span.low..=span.high {
      invariant if last is some(lower) {
        is_on_line(lower, at, line, decide)
          and lower.case.picks[at] < number
          and any i in 0..=done { spans[i].has(lower.case.picks[at]) }
      }

      invariant every other: Decided<D> {
        if is_on_line(other, at, line, decide)
            and (span.low <= other.case.picks[at] < number
              or any i in 0..done { spans[i].has(other.case.picks[at]) }) {
          last is some(lower) and lower.decision == other.decision
        }
      }

      next = try_number(line, at, number, decide) else continue
      if last is some(lower) and lower.decision != next.decision {
        return MissedThreshold { lower, higher: next }
      }

      last = next
    }
  }

  none
}

// Brings the two numbers together, and gives the other fields the origin's values where it can.
internal fn pin_down<D: Key + Copy + Owned>(
  take missed: MissedThreshold<D>,
  origin: Case,
  at: Size,
  decide: pure fn(Case) -> Answer<D> uses nothing,
  budget: Budget,
) -> MissedThreshold<D> {
  proved require is_really_missed(missed, at, origin, decide)
  claim is_really_missed(result, at, origin, decide) and is_closed_in(result, at, budget, decide)
  claim has_no_spare_change(result, at, origin, decide)

  // Putting a field back may free another, or make a case between the two valid.
  loop {
    invariant is_really_missed(missed, at, origin, decide)

    missed = close_in(missed, at, decide, budget)
    spec closed = missed
    var has_moved = false
    for other, own in origin.picks {
      invariant is_really_missed(missed, at, origin, decide)
      invariant has_moved or identical(missed, closed)
      invariant has_moved
        or every done in 0..other { not is_spare(done, closed, at, origin, decide) }

      if other == at or missed.lower.case.picks[other] == own { continue }
      lower = try_number(missed.lower.case, other, own, decide) else continue
      higher = try_number(missed.higher.case, other, own, decide) else continue
      if lower.decision == higher.decision { continue }
      missed = MissedThreshold { lower, higher }
      has_moved = true
    }

    if not has_moved { return missed }
  }
}

// Brings the two numbers together, by halves.
fn close_in<D: Key + Copy + Owned>(
  take missed: MissedThreshold<D>,
  at: Size,
  decide: pure fn(Case) -> Answer<D> uses nothing,
  budget: Budget,
) -> MissedThreshold<D> {
  spec origin = (old missed).lower.case

  proved require is_really_missed(missed, at, missed.lower.case, decide)
  claim is_really_missed(result, at, origin, decide) and is_closed_in(result, at, budget, decide)

  while valid_between(missed, at, decide, budget) is some(middle) {
    invariant is_really_missed(missed, at, origin, decide)

    if middle.decision == missed.lower.decision {
      missed.lower = middle
    } else {
      missed.higher = middle
    }
  }

  missed
}

// Finds the valid case that's nearest to halfway between the two. It gives up once the invalid ones
// outnumber the budget.
fn valid_between<D: Key + Copy + Owned>(
  missed: MissedThreshold<D>,
  at: Size,
  decide: pure fn(Case) -> Answer<D> uses nothing,
  budget: Budget,
) -> Decided<D>? {
  proved require is_really_missed(missed, at, missed.lower.case, decide)
  claim if result is some(found) {
    is_on_line(found, at, missed.lower.case, decide)
      and missed.lower.case.picks[at] < found.case.picks[at] < missed.higher.case.picks[at]
  }

  claim if result is none { is_closed_in(missed, at, budget, decide) }

  low = missed.lower.case.picks[at]
  distance = i128(missed.higher.case.picks[at]) - low
  middle = low + distance / 2
  count = min(distance - 1, i128(budget) + 1)
  for done in 0..count {
    invariant are_invalid(
      missed.lower.case,
      at,
      middle + 1 - (done + 1) / 2,
      middle + done / 2,
      decide,
    )

    number = if done % 2 == 0 { middle - done / 2 } else { middle + done / 2 + 1 }
    if try_number(missed.lower.case, at, Int(number), decide) is some(found) { return found }
  }

  none
}

// Decides the case on a line that has this number, unless it's invalid.
internal fn try_number<D: Key + Copy + Owned>(
  line: Case,
  at: Size,
  number: Int,
  decide: pure fn(Case) -> Answer<D> uses nothing,
) -> Decided<D>? {
  proved require at < line.picks.size and line.layout.fields[at].span.has(number)
  claim if result is some(found) {
    is_on_line(found, at, line, decide) and found.case.picks[at] == number
  }

  claim every other: Decided<D> {
    if is_on_line(other, at, line, decide) and other.case.picks[at] == number {
      result is some(found) and found.decision == other.decision
    }
  }

  case = try line.valid_with(at, number)
  Decided { decision: decide(case).decision, case }
}
