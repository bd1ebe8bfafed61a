// A region is a span of picks for each field, and holds every combination of them. Holding a field
// fixed, or following advice about it, narrows its span.

// The picks from low to high, including both.
internal data Span { low: Int, high: Int } where low <= high

internal fn only(pick: Int) -> Span { Span { low: pick, high: pick } }

internal fn Span.has(self, pick: Int) -> Bool { @low <= pick <= @high }

internal fn Span.size(self) -> i128 { i128(@high) - @low + 1 }

// Whether the region has at most this many combinations.
internal fn fits(region: [Span], limit: Int) -> Bool {
  var room = i128(limit)
  for span in region { room /= span.size() }
  room >= 1
}

// Moves picks on to the region's next combination, like an odometer whose first wheel is the
// fastest. Returns false if they were at its last one.
internal fn advance(edit picks: List<Int>, region: [Span]) -> Bool {
  for at, span in region {
    if picks[at] < span.high {
      picks[at] += 1
      return true
    }

    picks[at] = span.low
  }

  false
}
