// The lemmas that show that pruning loses nothing.

part of draft

proof fn beats_itself<K: Key + Copy + Owned, P: Owned>(
  draft: Draft<P>,
  scarce: [Resource<K>],
  later: [Total],
) {
  require draft.used.size == later.size == scarce.size
  claim beats(draft, draft, scarce, later)
}

proof fn handicaps_chain<K: Key + Copy + Owned>(
  a: [Total],
  b: [Total],
  c: [Total],
  scarce: [Resource<K>],
  later: [Total],
  count: Int,
) {
  require a.size == b.size == c.size == later.size == scarce.size, 0 <= count <= scarce.size
  claim handicaps(a, c, scarce, later, count)
    <= handicaps(a, b, scarce, later, count) + handicaps(b, c, scarce, later, count)
  decreases count

  if count > 0 {
    spec at = count - 1
    handicaps_chain(a, b, c, scarce, later, at)
  }
}

proof fn beating_is_transitive<K: Key + Copy + Owned, P: Owned>(
  a: Draft<P>,
  b: Draft<P>,
  c: Draft<P>,
  scarce: [Resource<K>],
  later: [Total],
) {
  about beats(a, b, scarce, later), beats(b, c, scarce, later)

  require beats(a, b, scarce, later), beats(b, c, scarce, later)

  claim beats(a, c, scarce, later)

  handicaps_chain(a.used, b.used, c.used, scarce, later, scarce.size)
}

proof fn pruning_twice<K: Key + Copy + Owned, P: Owned>(
  kept: [Draft<P>],
  between: [Draft<P>],
  given: [Draft<P>],
  scarce: [Resource<K>],
  later: [Total],
) {
  require is_pruned(kept, between, scarce, later), is_pruned(between, given, scarce, later)
  claim is_pruned(kept, given, scarce, later)
}
