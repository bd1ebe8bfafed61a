part of causes

proof fn subsets_are_no_further(
  near: Case,
  near_mask: Int,
  far: Case,
  far_mask: Int,
  origin: Case,
  free: [Size],
) {
  require identical(near.layout, origin.layout),
    identical(far.layout, origin.layout),
    are_free(free, origin)
  require has_mask(near, origin, free, near_mask), has_mask(far, origin, free, far_mask)
  claim is_subset(near_mask, far_mask, free.size) == near.is_no_further(origin, far)
}

proof fn members_are_hinges(
  at: Int,
  origin: Case,
  free: [Size],
  marked: [Bool],
  members: Int,
  is_different: pure fn(Case) -> Bool uses nothing,
) {
  require 0 <= at < origin.picks.size, are_free(free, origin)
  require every mask in 0..marked.size {
    if marked[mask] {
      any found: Case {
        is_valid_match(found, origin, is_different) and has_mask(found, origin, free, mask)
      }
    }
  }

  require every other: Case {
    if is_valid_match(other, origin, is_different) { is_marked(other, origin, free, marked) }
  }

  require every bit in 0..free.size {
    if is_set(members, bit) {
      any mask in 0..marked.size { needs_bit(marked, mask, bit, free.size) }
    }
  }

  require every mask in 0..marked.size {
    if marked[mask] { has_subset_within(marked, mask, members, free.size) }
  }

  claim (any bit in 0..free.size { free[bit] == at and is_set(members, bit) })
    == any found: Case { hinges_on(found, at, origin, is_different) }

  prove every bit in 0..free.size {
    if free[bit] == at and is_set(members, bit) {
      any found: Case { hinges_on(found, at, origin, is_different) }
    }
  } by {
    prove every mask in 0..marked.size {
      if needs_bit(marked, mask, bit, free.size) {
        any found: Case { hinges_on(found, at, origin, is_different) }
      }
    } by {
      prove every found: Case {
        if is_valid_match(found, origin, is_different) and has_mask(found, origin, free, mask) {
          hinges_on(found, at, origin, is_different)
        }
      } by {
        prove every other: Case {
          if other.is_no_further(origin, found) and is_valid_match(other, origin, is_different) {
            other.picks[at] != origin.picks[at]
          }
        }
      }
    }
  }

  prove every found: Case {
    if hinges_on(found, at, origin, is_different) {
      any bit in 0..free.size { free[bit] == at and is_set(members, bit) }
    }
  } by {
    prove every mask in 0..marked.size {
      if marked[mask] and has_mask(found, origin, free, mask) {
        any bit in 0..free.size { free[bit] == at and is_set(members, bit) }
      }
    } by {
      prove every smaller in 0..marked.size {
        if marked[smaller] and is_subset(smaller, mask, free.size) {
          any bit in 0..free.size { free[bit] == at and is_set(smaller, bit) }
        }
      } by {
        prove every other: Case {
          if is_valid_match(other, origin, is_different)
              and has_mask(other, origin, free, smaller) {
            any bit in 0..free.size { free[bit] == at and is_set(smaller, bit) }
          }
        } by {
          subsets_are_no_further(other, smaller, found, mask, origin, free)
          prove free.has(at)
        }
      }
    }
  }
}
