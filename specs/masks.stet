part of masks

internal spec fn is_set(mask: Int, bit: Int) -> Bool {
  opaque
  0 <= bit < 63 and (mask & (1 << bit)) != 0
}

internal spec fn is_subset(smaller: Int, larger: Int, bit_count: Int) -> Bool {
  every bit in 0..bit_count {
    if is_set(smaller, bit) { is_set(larger, bit) }
  }
}

// Whether a mask is marked, and every marked subset of it has this bit.
internal spec fn needs_bit(marked: [Bool], mask: Int, bit: Int, bit_count: Int) -> Bool {
  0 <= mask < marked.size and marked[mask] and every smaller in 0..marked.size {
    if marked[smaller] and is_subset(smaller, mask, bit_count) { is_set(smaller, bit) }
  }
}

// Whether a mask has a marked subset whose bits are all members.
internal spec fn has_subset_within(
  marked: [Bool],
  mask: Int,
  members: Int,
  bit_count: Int,
) -> Bool {
  any smaller in 0..marked.size {
    marked[smaller]
      and is_subset(smaller, mask, bit_count)
      and is_subset(smaller, members, bit_count)
  }
}

// Whether neither a mask nor any subset of it is marked.
spec fn is_clear(marked: [Bool], mask: Int, bit_count: Int) -> Bool {
  every smaller in 0..marked.size {
    not (marked[smaller] and is_subset(smaller, mask, bit_count))
  }
}

spec fn cleared(mask: Int, bit: Int) -> Int {
  opaque

  claim if 0 <= mask <= Int.max_value() and is_set(mask, bit) { 0 <= result < mask }

  if 0 <= bit < 63 { mask ^ (1 << bit) } else { mask }
}
