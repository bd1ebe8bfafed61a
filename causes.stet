// Works out which fields really bear on a decision.

part specs/causes, proofs/causes

import ./cases { Case }
import ./masks { has_subset_within, is_set, is_subset, members_of_minimal_sets, needs_bit }
import ./regions { comes_before, fits }
import ./search { Options, hinges_on, is_valid_match }

// Returns the fields that belong to some minimal sufficient explanation, or none if the space has
// too many cases to tell. is_different is only given valid cases.
//
// An explanation is sufficient when it meets every set of fields whose change can alter the
// decision. So a field is in a minimal explanation exactly when it's in a minimal such set.
internal fn real_causes(
  origin: Case,
  options: Options,
  is_different: pure fn(Case) -> Bool uses nothing,
) -> List<Text>? {
  claim (result is none) == (origin.variation_count([]) > options.max_variations)
  claim if result is some(names) {
    every at, field in origin.layout.fields {
      names.has(field.name) == any found: Case { hinges_on(found, at, origin, is_different) }
    }
  }

  region = origin.holding([])
  if not fits(region, options.max_variations) { return none }

  // A set of fields is a mask with a bit for each field that can change. Each of those at least
  // doubles the number of cases, so there are no more masks than the budget allows cases.
  var free = List<Size>()
  for at, span in region {
    invariant every i in 0..at { free.has(i) or region[i].low == region[i].high }

    if span.size() > 1 { free.push(at) }
  }

  prove are_free(free, origin)
  var alters = List.filled(1 << free.size, false), case = origin.first_in(region)
  loop {
    invariant case.is_in(origin, region) and alters.size == 1 << free.size

    // A mask is marked just when a case so far changes those fields, and the decision.
    invariant every mask in 0..alters.size {
      if alters[mask] {
        any found: Case {
          is_valid_match(found, origin, is_different) and has_mask(found, origin, free, mask)
        }
      }
    }

    invariant every other: Case {
      if comes_before(other.picks, case.picks) and is_valid_match(other, origin, is_different) {
        is_marked(other, origin, free, alters)
      }
    }

    if case.is_valid_inlined() and is_different(case) {
      alters[changed_fields(case, origin, free)] = true
    }

    if not case.advance(region) { break }
  }

  spec marked = alters
  prove every other: Case {
    if is_valid_match(other, origin, is_different) { is_marked(other, origin, free, marked) }
  }

  members = members_of_minimal_sets(alters, free.size)
  var names = List<Text>()
  for bit, at in free {
    invariant every i, field in origin.layout.fields {
      names.has(field.name) == any low in 0..bit { free[low] == i and is_set(members, low) }
    }

    if (members & (1 << bit)) != 0 { names.push(origin.layout.fields[at].name) }
  }

  prove every at, field in origin.layout.fields {
    names.has(field.name) == any found: Case { hinges_on(found, at, origin, is_different) }
  } by {
    members_are_hinges(at, origin, free, marked, members, is_different)
  }

  names
}

// The mask of the free fields in which a case differs from the origin.
fn changed_fields(case: Case, origin: Case, free: [Size]) -> Int {
  proved require free.size < 63 and are_free(free, origin) and identical(case.layout, origin.layout)
  claim 0 <= result < 1 << free.size and has_mask(case, origin, free, result)

  var changed = 0
  for bit, at in free {
    proof masks.setting_top(changed, bit)
    if case.picks[at] != origin.picks[at] { changed |= 1 << bit }
  }

  changed
}
