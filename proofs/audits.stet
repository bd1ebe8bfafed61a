part of audits

proof fn own_space_shares_it<D: Key + Copy + Owned>(
  missed: MissedThreshold<D>,
  at: Int,
  origin: Case,
  decide: pure fn(Case) -> Answer<D> uses nothing,
) {
  require is_really_missed(missed, at, origin, decide)
  claim is_shared_with(missed, at, origin.layout, decide)
}
