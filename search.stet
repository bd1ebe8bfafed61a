// Searches a region for a valid case that passes a test.

part specs/search

import random
import splitmix
import ./cases { Case }
import ./regions { Span, combinations, comes_before, fits, only }

pub type Budget = Int where it >= 1

pub data Options {
  // The most variations that one search may try, counting the invalid ones. A question with more
  // than this is never settled in the explanation's favor.
  max_variations: Budget = 100_000,
  // Chooses the variations that are sampled in that event. The same seed gives the same report.
  seed: Int = 1,
  // The most cases that the search for a missed threshold may try for each banded field, counting
  // the invalid ones, besides those that pin down one that's found. It's also how many numbers are
  // looked at on each side of an invalid trial value, for a valid one.
  max_threshold_cases: Budget = 10_000,
}

// Each Int is the number of different valid cases that were tested.
internal type Outcome = found(Case) | exhausted(Int) | gave_up(Int)

// The region is part of origin's space. is_match is only given valid cases.
internal fn search(
  origin: Case,
  region: [Span],
  options: Options,
  is_match: pure fn(Case) -> Bool uses nothing,
) -> Outcome {
  proved require origin.allows(region)
  claim if result is :found(case) {
    case.is_in(origin, region) and is_valid_match(case, origin, is_match)
  }

  claim if result is :exhausted(_) {
    every case: Case {
      if case.is_in(origin, region) and case.is_valid() { not is_match(case) }
    }
  }

  // The same, in a form that a proof can use even if the tester's code panics on some other case.
  claim if result is :exhausted(_) {
    every case: Case {
      not (case.is_in(origin, region) and is_valid_match(case, origin, is_match))
    }
  }

  claim if result is :gave_up(_) { combinations(region) > options.max_variations }

  if fits(region, options.max_variations) {
    sweep(origin, region, is_match)
  } else {
    sample(origin, region, options, is_match)
  }
}

// Whether a case that came from somewhere else is one that a search of the region could return.
internal fn is_match_in(
  case: Case,
  region: [Span],
  is_match: pure fn(Case) -> Bool uses nothing,
) -> Bool {
  proved require case.allows(region)

  case.lies_in(region) and case.is_valid() and is_match(case)
}

// Tries every case in the region.
fn sweep(origin: Case, region: [Span], is_match: pure fn(Case) -> Bool uses nothing) -> Outcome {
  proved require origin.allows(region)
  claim result is not :gave_up(_)
  claim if result is :found(case) {
    case.is_in(origin, region) and is_valid_match(case, origin, is_match)
  }

  claim if result is :exhausted(_) {
    every case: Case {
      if case.is_in(origin, region) and case.is_valid() { not is_match(case) }
    }
  }

  // The same, in a form that a proof can use even if the tester's code panics on some other case.
  claim if result is :exhausted(_) {
    every case: Case {
      not (case.is_in(origin, region) and is_valid_match(case, origin, is_match))
    }
  }

  var case = origin.first_in(region), tested = 0
  loop {
    invariant every other: Case {
      if other.is_in(origin, region)
          and comes_before(other.picks, case.picks)
          and other.is_valid() {
        not is_match(other)
      }
    }

    if case.is_valid_inlined() {
      if is_match(case) { return :found(case) }
      tested += 1
    }

    if not case.advance(region) { return :exhausted(tested) }
  }
}

// Tries part of a region that's too large to sweep. Up to half of the budget goes on varying one
// field at a time, since chance would miss a single odd value, and the rest on random cases.
fn sample(
  origin: Case,
  region: [Span],
  options: Options,
  is_match: pure fn(Case) -> Bool uses nothing,
) -> Outcome {
  proved require origin.allows(region)
  claim result is not :exhausted(_)
  claim if result is :found(case) {
    case.is_in(origin, region) and is_valid_match(case, origin, is_match)
  }

  start = origin.nearest_in(region)
  var left: Int = options.max_variations, case = copy start, tested = Tally {}

  // The narrowest fields go first, so that a wide one can't use up their turn.
  var free = List<Size>()
  for at, span in region {
    if span.size() > 1 { free.push(at) }
  }

  free.sort_by(at => region[at].size())
  for at in free {
    if left - region[at].size() < options.max_variations / 2 { break }
    left -= Int(region[at].size())

    for pick in region[at].low..=region[at].high {
      case.set_pick(at, pick)
      if case.is_valid_inlined() {
        if is_match(case) { return :found(case) }
        tested.add(case)
      }
    }

    case.set_pick(at, start.picks[at])
  }

  var rng = random.new(options.seed)
  for _ in 0..left {
    invariant case.is_in(origin, region)

    // Changing few fields tends to keep a case valid, and changing many reaches distant rules.
    density = rng.float()
    for at, span in region {
      case.set_pick(
        at,
        if span.size() > 1 and rng.chance(density) {
          draw(edit rng, span, start.picks[at])
        } else {
          start.picks[at]
        },
      )
    }

    if case.is_valid_inlined() {
      if is_match(case) { return :found(case) }
      tested.add(case)
    }
  }

  :gave_up(tested.count())
}

// Counts the different cases in a sample, which meets some of them many times. It may count too
// few, but never too many. It stops at its limit, or a large budget would fill the memory.
type Tally { limit: Size = 1_000_000, fingerprints: Set<u64> = Set() }

fn Tally.add(edit self, case: Case) {
  if @count() == @limit { return }
  var fingerprint = splitmix.increment
  for pick in case.picks { fingerprint = splitmix.mix(fingerprint ^ u64.wrap(pick)) }
  @fingerprints.add(fingerprint)
}

fn Tally.count(self) -> Int { @fingerprints.size }

// Favors the span's two ends, since one of them is on the other side of any threshold. It avoids
// the current pick, or a sample would seldom change more than half of a request's flags.
internal fn draw(edit rng: random.Rng, span: Span, current: Int) -> Int {
  claim span.has(result)

  pick = match rng.below(4) {
    0 => span.low
    1 => span.high
    else => draw_evenly(edit rng, span)
  }

  if pick != current { pick } else if current == span.low { span.high } else { span.low }
}

internal fn draw_evenly(edit rng: random.Rng, span: Span) -> Int {
  claim span.has(result)

  Int(span.low + i128(rng.next()) % span.size())
}

// Given a match, returns one that differs from origin in as few of the same fields as will do.
internal fn simplify(
  origin: Case,
  found: Case,
  options: Options,
  is_match: pure fn(Case) -> Bool uses nothing,
) -> Case {
  proved require is_valid_match(found, origin, is_match)
  claim result.is_no_further(origin, found) and is_valid_match(result, origin, is_match)
  claim if origin.count_within(found) <= options.max_variations {
    every at, pick in origin.picks {
      result.picks[at] == pick or hinges_on(result, at, origin, is_match)
    }
  }

  // Putting one field back at a time is cheap, and does most of the work.
  var best = copy found
  for at, pick in origin.picks {
    if best.picks[at] == pick { continue }
    if best.valid_with(at, pick) is some(closer) and is_match(closer) { best = closer }
  }

  // Some fields can only go back together, or if another takes a different value. The regions
  // that are too large to sweep share one budget, or a wide request would take one for each field.
  shared = Options {
    ..options,
    max_variations: options.max_variations.ceil_div(max(origin.picks.size, 1)),
  }

  for at, pick in origin.picks {
    invariant best.is_no_further(origin, found) and is_valid_match(best, origin, is_match)
    invariant if origin.count_within(found) <= options.max_variations {
      every done in 0..at {
        best.picks[done] == origin.picks[done] or hinges_on(best, done, origin, is_match)
      }
    }

    if best.picks[at] == pick { continue }
    var region = origin.freeing_changes(best)
    region[at] = only(pick)
    proof cases.region_within(origin, found, region)
    prove every other: Case {
      other.is_in(best, region) == (other.is_no_further(origin, best) and other.picks[at] == pick)
    }

    budget = if fits(region, options.max_variations) { options } else { shared }
    outcome = search(best, region, budget, is_match)
    if outcome is :found(closer) {
      prove every done in 0..at {
        if hinges_on(best, done, origin, is_match) { hinges_on(closer, done, origin, is_match) }
      } by {
        prove every other: Case {
          if other.is_no_further(origin, closer) { other.is_no_further(origin, best) }
        }
      }

      best = closer
    }
  }

  // A sample seldom draws a wide field's old value, so it can't undo two that are tied together.
  undo_spare_changes(origin, best, options.max_variations, is_match)
}

// Undoes each group of changes that a match can do without, trying the smaller groups first.
fn undo_spare_changes(
  origin: Case,
  found: Case,
  budget: Budget,
  is_match: pure fn(Case) -> Bool uses nothing,
) -> Case {
  proved require is_valid_match(found, origin, is_match)
  claim result.is_no_further(origin, found) and is_valid_match(result, origin, is_match)

  var changed = List<Size>()
  for at, pick in origin.picks {
    if found.picks[at] != pick { changed.push(at) }
  }

  var best = copy found, group = List<Size>()
  for _ in 0..budget {
    invariant best.is_no_further(origin, found) and is_valid_match(best, origin, is_match)
    invariant every at in changed { at < origin.picks.size }

    if not next_group(edit group, changed.size) { break }
    var closer = copy best
    for member in group {
      invariant closer.is_no_further(origin, found)

      at = changed[member]
      closer.set_pick(at, origin.picks[at])
    }

    if closer.is_valid() and is_match(closer) {
      best = closer
      changed.retain(at => best.picks[at] != origin.picks[at])
      group.clear()
    }
  }

  best
}

// Steps through the groups of numbers below count, smallest first. For 3 those are [], [0], [1],
// [2], [0, 1], [0, 2], [1, 2] and [0, 1, 2]. Returns false if this was the last.
fn next_group(edit group: List<Size>, count: Size) -> Bool {
  for at in 0..group.size {
    if group[at] + 1 < (group.get(at + 1) else count) {
      group[at] += 1
      return true
    }

    group[at] = at
  }

  if group.size == count { return false }
  group.push(group.size)
  true
}
