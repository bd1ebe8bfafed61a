// What a decision function returns.

// D is the program's own type of decision, such as `approve | reject` or the name of a queue.
pub data Answer<D: Owned> {
  decision: D,
  // The names of the fields that are given as the reasons.
  cited: List<Text> = [],
}
