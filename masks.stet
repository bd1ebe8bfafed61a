// Sets of a few things, each of which is a bit of an Int.

part proofs/masks

// Returns the union of the marked masks that have no marked subset.
internal fn members_of_minimal_sets(take marked: List<Bool>, bit_count: Size) -> Int {
  spec given = old marked

  proved require bit_count < 63 and marked.size == 1 << bit_count
  claim every bit in 0..bit_count {
    if is_set(result, bit) {
      any mask in 0..given.size { needs_bit(given, mask, bit, bit_count) }
    }
  }

  claim every mask in 0..given.size {
    if given[mask] { has_subset_within(given, mask, result, bit_count) }
  }

  var members = 0
  for mask in 0..marked.size {
    invariant every done in 0..mask {
      if marked[done] { has_subset_within(given, done, members, bit_count) }
    }

    invariant every done in 0..mask { marked[done] or is_clear(given, done, bit_count) }

    // Each member so far came from a marked mask that has no marked subset without it.
    invariant every bit in 0..bit_count {
      if is_set(members, bit) {
        any least in 0..given.size { needs_bit(given, least, bit, bit_count) }
      }
    }

    // The marks spread upward, so it's enough to look at the subsets that are one bit smaller.
    var has_marked_subset = false
    for bit in 0..bit_count {
      invariant has_marked_subset
        == any low in 0..bit { is_set(mask, low) and marked[cleared(mask, low)] }

      proof clearing(mask, bit)
      if (mask & (1 << bit)) != 0 and marked[mask ^ (1 << bit)] { has_marked_subset = true }
    }

    if has_marked_subset {
      prove every bit in 0..bit_count {
        if is_set(mask, bit) and marked[cleared(mask, bit)] {
          has_subset_within(given, mask, members, bit_count)
        }
      } by {
        subset_of_smaller(given, mask, bit, members, bit_count)
      }

      marked[mask] = true
    } else {
      proof no_smaller_subset(given, mask, bit_count)
      if marked[mask] {
        proof adding_members(given, mask, members, bit_count)
        members |= mask
      }
    }
  }

  members
}

internal spec fn is_set(mask: Int, bit: Int) -> Bool {
  opaque
  0 <= bit < 63 and (mask & (1 << bit)) != 0
}

internal spec fn is_subset(smaller: Int, larger: Int, bit_count: Int) -> Bool {
  every bit in 0..bit_count {
    if is_set(smaller, bit) { is_set(larger, bit) }
  }
}

// Whether a mask is marked, and every marked subset of it has this bit.
internal spec fn needs_bit(marked: [Bool], mask: Int, bit: Int, bit_count: Int) -> Bool {
  0 <= mask < marked.size and marked[mask] and every smaller in 0..marked.size {
    if marked[smaller] and is_subset(smaller, mask, bit_count) { is_set(smaller, bit) }
  }
}

// Whether a mask has a marked subset whose bits are all members.
internal spec fn has_subset_within(
  marked: [Bool],
  mask: Int,
  members: Int,
  bit_count: Int,
) -> Bool {
  any smaller in 0..marked.size {
    marked[smaller]
      and is_subset(smaller, mask, bit_count)
      and is_subset(smaller, members, bit_count)
  }
}
