// Sets of a few things, each of which is a bit of an Int.

part specs/masks, proofs/masks

// Returns the union of the marked masks that have no marked subset.
internal fn members_of_minimal_sets(take marked: List<Bool>, bit_count: Size) -> Int {
  spec given = old marked

  proved require bit_count < 63 and marked.size == 1 << bit_count
  claim every bit in 0..bit_count {
    if is_set(result, bit) {
      any mask in 0..given.size { needs_bit(given, mask, bit, bit_count) }
    }
  }

  claim every mask in 0..given.size {
    if given[mask] { has_subset_within(given, mask, result, bit_count) }
  }

  var members = 0
  for mask in 0..marked.size {
    invariant every done in 0..mask {
      if marked[done] { has_subset_within(given, done, members, bit_count) }
    }

    invariant every done in 0..mask { marked[done] or is_clear(given, done, bit_count) }

    // Each member so far came from a marked mask that has no marked subset without it.
    invariant every bit in 0..bit_count {
      if is_set(members, bit) {
        any least in 0..given.size { needs_bit(given, least, bit, bit_count) }
      }
    }

    // The marks spread upward, so it's enough to look at the subsets that are one bit smaller.
    var has_marked_subset = false
    for bit in 0..bit_count {
      invariant has_marked_subset
        == any low in 0..bit { is_set(mask, low) and marked[cleared(mask, low)] }

      proof clearing(mask, bit)
      if (mask & (1 << bit)) != 0 and marked[mask ^ (1 << bit)] { has_marked_subset = true }
    }

    if has_marked_subset {
      prove every bit in 0..bit_count {
        if is_set(mask, bit) and marked[cleared(mask, bit)] {
          has_subset_within(given, mask, members, bit_count)
        }
      } by {
        subset_of_smaller(given, mask, bit, members, bit_count)
      }

      marked[mask] = true
    } else {
      proof no_smaller_subset(given, mask, bit_count)
      if marked[mask] {
        proof adding_members(given, mask, members, bit_count)
        members |= mask
      }
    }
  }

  members
}
