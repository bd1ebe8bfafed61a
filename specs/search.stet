part of search

// Whether a case is a valid match that owes that to one of its changes. Every valid match that
// changes no other fields than it does, to whatever values, changes the one at this position.
internal spec fn hinges_on(
  found: Case,
  at: Int,
  origin: Case,
  is_match: pure fn(Case) -> Bool uses nothing,
) -> Bool {
  0 <= at < origin.picks.size and is_valid_match(found, origin, is_match) and every other: Case {
    if other.is_no_further(origin, found) and is_valid_match(other, origin, is_match) {
      other.picks[at] != origin.picks[at]
    }
  }
}

// A case that makes the tester's code panic is no match, so this can be asked of any case.
internal spec fn is_valid_match(
  case: Case,
  origin: Case,
  is_match: pure fn(Case) -> Bool uses nothing,
) -> Bool {
  identical(case.layout, origin.layout)
    and passes(case, is_match) returns _
    and passes(case, is_match)
}

// This is ordinary code, so that `is_valid_match` can ask whether it returns. It never runs.
fn passes(case: Case, is_match: pure fn(Case) -> Bool uses nothing) -> Bool {
  case.is_valid() and is_match(case)
}
