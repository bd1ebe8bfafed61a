// Spans of picks.

// The picks from low to high, including both.
internal data Span { low: Int, high: Int } where low <= high

internal fn Span.has(self, pick: Int) -> Bool { @low <= pick <= @high }
