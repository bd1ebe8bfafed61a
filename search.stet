// Searches a region for a valid case that passes a test.

import ./cases { Case }
import ./regions { Span, comes_before, fits }

pub type Budget = Int where it >= 1

pub data Options {
  // The most variations that one search may try, counting the invalid ones. A question with more
  // than this is never settled in the explanation's favor.
  max_variations: Budget = 100_000,
}

// Each Int is the number of valid cases that were tested.
internal type Outcome = found(Case) | exhausted(Int) | gave_up(Int)

// The region is part of origin's space. is_match is only given valid cases.
internal fn search(
  origin: Case,
  region: [Span],
  options: Options,
  is_match: pure fn(Case) -> Bool uses nothing,
) -> Outcome {
  proved require origin.allows(region)
  claim if result is :found(case) {
    case.is_in(origin, region) and case.is_valid() and is_match(case)
  }

  claim if result is :exhausted(_) {
    every case: Case {
      if case.is_in(origin, region) and case.is_valid() { not is_match(case) }
    }
  }

  if fits(region, options.max_variations) { sweep(origin, region, is_match) } else { :gave_up(0) }
}

// Tries every case in the region.
fn sweep(origin: Case, region: [Span], is_match: pure fn(Case) -> Bool uses nothing) -> Outcome {
  proved require origin.allows(region)
  claim if result is :found(case) {
    case.is_in(origin, region) and case.is_valid() and is_match(case)
  }

  claim if result is :exhausted(_) {
    every case: Case {
      if case.is_in(origin, region) and case.is_valid() { not is_match(case) }
    }
  }

  var case = origin.first_in(region), tested = 0
  loop {
    invariant case.is_in(origin, region)
    invariant every other: Case {
      if other.is_in(origin, region)
          and comes_before(other.picks, case.picks)
          and other.is_valid() {
        not is_match(other)
      }
    }

    if case.is_valid() {
      if is_match(case) { return :found(case) }
      tested += 1
    }

    if not case.advance(region) { return :exhausted(tested) }
  }
}
