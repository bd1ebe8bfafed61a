// What a decision function returns.

// D is the program's own type of decision, such as `approve | reject` or the name of a queue. It
// has to be a Key, which rules out floats, since a NaN would count as a change from itself.
pub data Answer<D: Owned> {
  decision: D,
  // The names of the fields that are given as the reasons.
  cited: List<Text> = [],
}
