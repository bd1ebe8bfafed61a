// What a decision function returns.

import ./fields { Target }

// D is the program's own type of decision, such as `approve | reject` or the name of a queue. It
// has to be a Key, which rules out floats, since a NaN would count as a change from itself.
pub data Answer<D: Owned> {
  decision: D,
  // The names of the fields that are given as the reasons.
  cited: List<Text> = [],
  // Alternatives, each of which is followed by itself.
  advice: List<Advice<D>> = [],
}

// A promise of a decision to whoever makes all of these changes, and leaves the rest alone.
pub data Advice<D: Owned> { changes: List<Change>, promise: D }

pub data Change { field: Text, to: Target }
