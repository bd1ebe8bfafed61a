// Searches a banded field's full range for a threshold that the tester missed.
//
// A *line* is the cases that differ from some case in that field alone. A threshold was missed if
// the decision changes along a line, within one band.

import ./answers { Answer }
import ./cases { Case }
import ./regions { Span, fits, only }
import ./search { Options }

// A valid case, and the decision that it gets.
pub data Decided<D: Owned> { case: Case, decision: D }

// Two cases that differ in one field alone, within one band, and get different decisions.
pub data MissedThreshold<D: Owned> { lower: Decided<D>, higher: Decided<D> }

// Searches the banded field at this position.
internal fn missed_threshold<D: Key + Copy + Owned>(
  case: Case,
  at: Size,
  decide: pure fn(Case) -> Answer<D> uses nothing,
  options: Options,
) -> MissedThreshold<D>? {
  if not fits(case.holding([]), options.max_threshold_cases) { return none }
  sweep(case, at, decide)
}

// Tries every case in the space, a line at a time.
fn sweep<D: Key + Copy + Owned>(
  origin: Case,
  at: Size,
  decide: pure fn(Case) -> Answer<D> uses nothing,
) -> MissedThreshold<D>? {
  bands = origin.layout.fields[at].bands()
  var region = origin.holding([])
  region[at] = only(origin.picks[at])
  var line = origin.first_in(region)
  loop {
    if sweep_line(line, at, bands, decide) is some(missed) { return missed }
    if not line.advance(region) { return none }
  }
}

fn sweep_line<D: Key + Copy + Owned>(
  line: Case,
  at: Size,
  bands: [Span],
  decide: pure fn(Case) -> Answer<D> uses nothing,
) -> MissedThreshold<D>? {
  for band in bands {
    var last: Decided<D>? = none
    for number in band.low..=band.high {
      next = try_number(line, at, number, decide) else continue
      if last is some(lower) and lower.decision != next.decision {
        return MissedThreshold { lower, higher: next }
      }

      last = next
    }
  }

  none
}

// Decides the case on a line that has this number, unless it's invalid.
fn try_number<D: Key + Copy + Owned>(
  line: Case,
  at: Size,
  number: Int,
  decide: pure fn(Case) -> Answer<D> uses nothing,
) -> Decided<D>? {
  var case = copy line
  case.set_pick(at, number)
  if not case.is_valid() { return none }
  Decided { decision: decide(case).decision, case }
}
