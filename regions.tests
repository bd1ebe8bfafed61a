type Small = Int where -2 <= it <= 2

test "the odometer visits each combination once" (a: (Small, Small), b: (Small, Small), c: Small) {
  region = [span_of(a), only(c), span_of(b)]
  var expected = List<List<Int>>()
  for last in region[2].low..=region[2].high {
    for first in region[0].low..=region[0].high { expected.push([first, c, last]) }
  }

  var picks = region.map(span => span.low), visited = List<List<Int>>()
  loop {
    visited.push(picks)
    if not advance(edit picks, region) { break }
  }

  expect visited == expected
  expect fits(region, expected.size) and not fits(region, expected.size - 1)
}

fn span_of(ends: (Small, Small)) -> Span {
  Span { low: min(ends.0, ends.1), high: max(ends.0, ends.1) }
}

test "a huge region is measured without overflow" {
  every_int = Span { low: Int.min_value(), high: Int.max_value() }
  expect not fits([every_int, every_int, every_int], Int.max_value())
}
