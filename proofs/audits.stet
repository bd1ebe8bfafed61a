part of audits

proof fn carries_over_to_its_own<D: Key + Copy + Owned>(
  missed: MissedThreshold<D>,
  at: Int,
  origin: Case,
  decide: pure fn(Case) -> Answer<D> uses nothing,
) {
  require is_really_missed(missed, at, origin, decide)
  claim carries_over(missed, at, origin.layout, decide)
}
