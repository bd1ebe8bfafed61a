// A region is a span of picks for each field, and holds every combination of them. Holding a field
// fixed, or following advice about it, narrows its span.

part specs/regions, proofs/regions

// The picks from low to high, including both.
internal data Span { low: Int, high: Int } where low <= high

internal fn only(pick: Int) -> Span { Span { low: pick, high: pick } }

internal fn Span.has(self, pick: Int) -> Bool { @low <= pick <= @high }

internal fn Span.size(self) -> i128 { i128(@high) - @low + 1 }

internal fn Span.overlap(self, other: Span) -> Span? {
  between(max(@low, other.low), min(@high, other.high))
}

// Returns none if there's nothing from low to high.
internal fn between(low: Int, high: Int) -> Span? {
  if low <= high { Span { low, high } } else { none }
}

// Whether the region has at most this many combinations.
internal fn fits(region: [Span], limit: Int) -> Bool {
  proved require limit >= 0
  claim result == (combinations(region) <= limit)

  var room = i128(limit)
  for at, span in region {
    invariant room == limit / combinations(region[..at])

    proof one_more_span(region, at)
    proof divide_twice(limit, combinations(region[..at]), span.high - span.low + 1)
    room /= span.size()
  }

  room >= 1
}

// Moves picks on to the region's next combination, like an odometer whose first wheel is the
// fastest. Returns false if they were at its last one.
internal fn advance(edit picks: List<Int>, region: [Span]) -> Bool {
  proved require contains(region, picks)
  claim contains(region, picks)

  // No combination is skipped.
  claim every other: List<Int> {
    if contains(region, other) and (not result or comes_before(other, picks)) {
      other == old picks or comes_before(other, old picks)
    }
  }

  for at, span in region {
    // The wheels so far were at their ends and have rolled over.
    invariant every i in 0..at {
      picks[i] == region[i].low and (old picks)[i] == region[i].high
    }

    // The rest haven't moved.
    invariant every i in at..region.size { picks[i] == (old picks)[i] }

    if picks[at] < span.high {
      picks[at] += 1
      return true
    }

    picks[at] = span.low
  }

  false
}
