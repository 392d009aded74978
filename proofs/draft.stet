// The lemmas that show that pruning loses nothing.

part of draft

proof fn beats_itself<K: Key + Copy + Owned, P: Owned>(
  draft: Draft<P>,
  scarce: [Resource<K>],
  later: [Total],
) {
  require draft.used.size == later.size == scarce.size
  claim beats(draft, draft, scarce, later)

  prove every count in 0..=scarce.size {
    handicaps(draft.used, draft.used, scarce, later, count) == 0
  }
}

proof fn handicaps_chain<K: Key + Copy + Owned>(
  a: [Total],
  b: [Total],
  c: [Total],
  scarce: [Resource<K>],
  later: [Total],
  count: Int,
) {
  require a.size == b.size == c.size == later.size == scarce.size, 0 <= count <= scarce.size
  claim handicaps(a, c, scarce, later, count)
    <= handicaps(a, b, scarce, later, count) + handicaps(b, c, scarce, later, count)
  decreases count

  if count > 0 {
    spec at = count - 1
    spec first = behind(scarce[at], a[at], b[at], later[at])
    spec second = behind(scarce[at], b[at], c[at], later[at])
    handicaps_chain(a, b, c, scarce, later, at)
    points_add_up(scarce[at].price, first, second)
    more_units_score_more(
      scarce[at].price,
      behind(scarce[at], a[at], c[at], later[at]),
      first + second,
    )
  }
}

proof fn beating_is_transitive<K: Key + Copy + Owned, P: Owned>(
  a: Draft<P>,
  b: Draft<P>,
  c: Draft<P>,
  scarce: [Resource<K>],
  later: [Total],
) {
  about beats(a, b, scarce, later), beats(b, c, scarce, later)

  require beats(a, b, scarce, later), beats(b, c, scarce, later)

  claim beats(a, c, scarce, later)

  handicaps_chain(a.used, b.used, c.used, scarce, later, scarce.size)
}

proof fn pruning_twice<K: Key + Copy + Owned, P: Owned>(
  kept: [Draft<P>],
  between: [Draft<P>],
  given: [Draft<P>],
  scarce: [Resource<K>],
  later: [Total],
) {
  require is_pruned(kept, between, scarce, later), is_pruned(between, given, scarce, later)
  claim is_pruned(kept, given, scarce, later)
}
