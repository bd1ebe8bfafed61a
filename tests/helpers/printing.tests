// Picks lines out of a printed report.
import reasons { Report }

pub fn prints<D: Owned + Shown>(report: Report<D>, line: Str) -> Bool {
  "{report}".lines().any(printed => printed.trim() == line)
}

// The line about the first banded field, which is expected to have a missed threshold.
pub fn missed_line<D: Owned + Shown>(report: Report<D>) -> Text { "{report}".lines()[2].trim() }
