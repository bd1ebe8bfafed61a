part of regions

internal spec fn contains(region: [Span], picks: [Int]) -> Bool {
  picks.size == region.size and every at, span in region { span.low <= picks[at] <= span.high }
}

// The odometer's order, in which the last wheel that differs decides.
internal spec fn comes_before(a: [Int], b: [Int]) -> Bool {
  a.size == b.size and any at in 0..a.size {
    a[at] < b[at] and every later in at + 1..a.size { a[later] == b[later] }
  }
}

internal spec fn combinations(region: [Span]) -> Int {
  claim result >= 1

  product(region.map(span => span.high - span.low + 1))
}

internal spec fn product(numbers: [Int]) -> Int {
  claim if every number in numbers { number >= 1 } { result >= 1 }

  last = numbers.last() else return 1
  product(numbers[..numbers.size - 1]) * last
}
