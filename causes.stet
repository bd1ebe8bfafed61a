// Works out which fields really bear on a decision.

import ./cases { Case }
import ./regions { fits }
import ./search { Options }

// Returns the fields that belong to some minimal sufficient explanation, or none if the space has
// too many cases to tell. is_different is only given valid cases.
//
// An explanation is sufficient when it meets every set of fields whose change can alter the
// decision. So a field is in a minimal explanation exactly when it's in a minimal such set.
internal fn real_causes(
  origin: Case,
  options: Options,
  is_different: pure fn(Case) -> Bool uses nothing,
) -> List<Text>? {
  claim (result is none) == (origin.variation_count([]) > options.max_variations)

  region = origin.holding([])
  if not fits(region, options.max_variations) { return none }

  // A set of fields is a mask with a bit for each field that can change. Each of those at least
  // doubles the number of cases, so there are no more masks than the budget allows cases.
  var free = List<Size>()
  for at, span in region {
    if span.size() > 1 { free.push(at) }
  }

  var alters = List.filled(1 << free.size, false), case = origin.first_in(region)
  loop {
    if case.is_valid() and is_different(case) {
      var changed = 0
      for bit, at in free {
        if case.picks[at] != origin.picks[at] { changed |= 1 << bit }
      }

      alters[changed] = true
    }

    if not case.advance(region) { break }
  }

  members = members_of_minimal_sets(alters, free.size)
  var names = List<Text>()
  for bit, at in free {
    if (members & (1 << bit)) != 0 { names.push(origin.layout.fields[at].name) }
  }

  names
}

// Returns the union of the marked masks that have no marked subset.
fn members_of_minimal_sets(take marked: List<Bool>, bit_count: Size) -> Int {
  var members = 0
  for mask in 0..marked.size {
    // The marks spread upward, so it's enough to look at the subsets that are one bit smaller.
    var has_marked_subset = false
    for bit in 0..bit_count {
      if (mask & (1 << bit)) != 0 and marked[mask ^ (1 << bit)] { has_marked_subset = true }
    }

    if has_marked_subset { marked[mask] = true } else if marked[mask] { members |= mask }
  }

  members
}
