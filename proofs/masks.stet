part of masks

proof fn clearing(mask: Int, bit: Int) {
  require 0 <= mask <= Int.max_value(), 0 <= bit < 63
  claim is_set(mask, bit) == ((mask & (1 << bit)) != 0)
    and cleared(mask, bit) == (mask ^ (1 << bit))
  claim every other in 0..63 {
    is_set(cleared(mask, bit), other) == (is_set(mask, other) != (other == bit))
  }
}

internal proof fn reading(mask: Int, bit: Int) {
  require 0 <= bit < 63
  claim is_set(mask, bit) == ((mask & (1 << bit)) != 0)
}

internal proof fn setting_top(mask: Int, bit: Int) {
  require 0 <= bit < 62, 0 <= mask < 1 << bit
  claim 0 <= (mask | (1 << bit)) < 1 << (bit + 1)
  claim is_set(mask | (1 << bit), bit) and not is_set(mask, bit)
  claim every low in 0..bit { is_set(mask | (1 << bit), low) == is_set(mask, low) }
}

proof fn joining(a: Int, b: Int) {
  require 0 <= a <= Int.max_value(), 0 <= b <= Int.max_value()
  claim (a | b) >= 0
  claim every bit in 0..63 { is_set(a | b, bit) == (is_set(a, bit) or is_set(b, bit)) }
}

proof fn same_bits(a: Int, b: Int, bit_count: Int) {
  require 0 <= bit_count < 63, 0 <= a < 1 << bit_count, 0 <= b < 1 << bit_count
  require every bit in 0..bit_count { is_set(a, bit) == is_set(b, bit) }
  decreases bit_count
  claim a == b

  if bit_count > 0 {
    spec top = bit_count - 1
    prove is_set(a, top) == (a >= 1 << top) and is_set(b, top) == (b >= 1 << top)
    if is_set(a, top) {
      clearing(a, top)
      clearing(b, top)
      same_bits(cleared(a, top), cleared(b, top), top)
    } else {
      same_bits(a, b, top)
    }
  }
}

proof fn subset_of_smaller(marked: [Bool], mask: Int, bit: Int, members: Int, bit_count: Int) {
  require 0 <= bit < bit_count < 63, 0 <= mask < 1 << bit_count, is_set(mask, bit)
  require has_subset_within(marked, cleared(mask, bit), members, bit_count)
  claim has_subset_within(marked, mask, members, bit_count)

  clearing(mask, bit)
}

// A subset of a mask, other than itself, is a subset of one that's a bit smaller.
proof fn no_smaller_subset(marked: [Bool], mask: Int, bit_count: Int) {
  require 0 <= bit_count < 63, marked.size == 1 << bit_count, 0 <= mask < marked.size
  require every bit in 0..bit_count {
    if is_set(mask, bit) { is_clear(marked, cleared(mask, bit), bit_count) }
  }

  claim marked[mask] or is_clear(marked, mask, bit_count)
  claim every bit in 0..bit_count {
    if marked[mask] and is_set(mask, bit) { needs_bit(marked, mask, bit, bit_count) }
  }

  prove every smaller in 0..marked.size {
    if marked[smaller] and is_subset(smaller, mask, bit_count) { smaller == mask }
  } by {
    prove every bit in 0..bit_count { is_set(smaller, bit) == is_set(mask, bit) } by {
      clearing(mask, bit)
      prove if is_set(mask, bit) and not is_set(smaller, bit) {
        is_subset(smaller, cleared(mask, bit), bit_count)
      }
    }

    same_bits(smaller, mask, bit_count)
  }
}

proof fn adding_members(marked: [Bool], mask: Int, members: Int, bit_count: Int) {
  require 0 <= bit_count < 63, marked.size == 1 << bit_count, 0 <= mask < marked.size, marked[mask]
  require 0 <= members <= Int.max_value()
  claim (members | mask) >= 0
  claim every bit in 0..bit_count {
    is_set(members | mask, bit) == (is_set(members, bit) or is_set(mask, bit))
  }

  claim has_subset_within(marked, mask, members | mask, bit_count)
  claim every other in 0..marked.size {
    if has_subset_within(marked, other, members, bit_count) {
      has_subset_within(marked, other, members | mask, bit_count)
    }
  }

  joining(members, mask)
}
