part of regions

proof fn one_more_span(region: [Span], at: Int) {
  require 0 <= at < region.size
  claim combinations(region[..at + 1])
    == combinations(region[..at]) * (region[at].high - region[at].low + 1)
}

proof fn divide_twice(number: Int, first: Int, second: Int) {
  require number >= 0, first >= 1, second >= 1
  claim number / first / second == number / (first * second)
}

internal proof fn larger_factors(smaller: [Int], larger: [Int]) {
  require smaller.size == larger.size,
    every at in 0..smaller.size { 0 <= smaller[at] <= larger[at] }
  claim 0 <= product(smaller) <= product(larger)

  if not smaller.is_empty() {
    spec last = smaller.size - 1
    larger_factors(smaller[..last], larger[..last])
  }
}
