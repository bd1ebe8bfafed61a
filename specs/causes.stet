part of causes

// Whether these are positions of fields, and no other field can change.
spec fn are_free(free: [Size], origin: Case) -> Bool {
  (every at in free { at < origin.picks.size }) and every at, field in origin.layout.fields {
    free.has(at) or field.span.low == field.span.high
  }
}

spec fn has_mask(case: Case, origin: Case, free: [Size], mask: Int) -> Bool {
  every bit, at in free {
    is_set(mask, bit) == (case.picks.get(at) != origin.picks.get(at))
  }
}

spec fn is_marked(case: Case, origin: Case, free: [Size], marked: [Bool]) -> Bool {
  any mask in 0..marked.size { marked[mask] and has_mask(case, origin, free, mask) }
}
