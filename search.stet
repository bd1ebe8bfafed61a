// Searches a region for a valid case that passes a test.

import ./cases { Case }
import ./regions { Span, fits }

pub type Budget = Int where it >= 1

pub data Options {
  // The most variations that one search may try, counting the invalid ones. A question with more
  // than this is never settled in the explanation's favor.
  max_variations: Budget = 100_000,
}

// Each Int is the number of valid cases that were tested.
internal type Outcome = found(Case) | exhausted(Int) | gave_up(Int)

// The region is part of origin's space. is_match is only given valid cases.
internal fn search(
  origin: Case,
  region: [Span],
  options: Options,
  is_match: pure fn(Case) -> Bool uses nothing,
) -> Outcome {
  if fits(region, options.max_variations) { sweep(origin, region, is_match) } else { :gave_up(0) }
}

// Tries every case in the region.
fn sweep(origin: Case, region: [Span], is_match: pure fn(Case) -> Bool uses nothing) -> Outcome {
  var case = origin.first_in(region), tested = 0
  loop {
    if case.is_valid() {
      if is_match(case) { return :found(case) }
      tested += 1
    }

    if not case.advance(region) { return :exhausted(tested) }
  }
}
