// The terms and lemmas that show that pruning loses nothing.

part of draft

// Whether each draft that's kept was given, and each that was given is beaten by one that's kept.
pub spec fn is_pruned<K: Key + Copy + Owned, P: Owned>(
  kept: [Draft<P>],
  given: [Draft<P>],
  scarce: [Resource<K>],
  later: [Total],
) -> Bool {
  (every draft in kept {
    any other in given { identical(draft, other) }
  })
    and every other in given {
      any draft in kept { beats(draft, other, scarce, later) }
    }
}

// Whether a is at least as good as b, even if the later jobs take what's worst for it.
pub spec fn beats<K: Key + Copy + Owned, P: Owned>(
  a: Draft<P>,
  b: Draft<P>,
  scarce: [Resource<K>],
  later: [Total],
) -> Bool {
  a.used.size == b.used.size == later.size == scarce.size
    and (every at, resource in scarce { has_room(resource, a.used[at], b.used[at], later[at]) })
    and min(a.score.value() + handicaps(a.used, b.used, scarce, later, scarce.size), most_points())
      <= b.score.value()
}

pub spec fn has_room<K: Key + Copy + Owned>(
  resource: Resource<K>,
  mine: Int,
  theirs: Int,
  later: Int,
) -> Bool {
  mine <= theirs or mine + later <= resource.capacity
}

// How much more of the holdings the later jobs could get after `theirs` than after `mine`.
pub spec fn behind<K: Key + Copy + Owned>(
  resource: Resource<K>,
  mine: Int,
  theirs: Int,
  later: Int,
) -> Int {
  max(min(max(resource.held - theirs, 0), later) - min(max(resource.held - mine, 0), later), 0)
}

// What that adds to a score, over the first few resources.
pub spec fn handicaps<K: Key + Copy + Owned>(
  mine: [Total],
  theirs: [Total],
  scarce: [Resource<K>],
  later: [Total],
  count: Int,
) -> Int {
  claim result >= 0

  if count <= 0 or count > min(min(mine.size, theirs.size), min(scarce.size, later.size)) {
    return 0
  }

  at = count - 1
  handicaps(mine, theirs, scarce, later, at)
    + points(scarce[at].price, behind(scarce[at], mine[at], theirs[at], later[at]))
}

proof fn beats_itself<K: Key + Copy + Owned, P: Owned>(
  draft: Draft<P>,
  scarce: [Resource<K>],
  later: [Total],
) {
  require draft.used.size == later.size == scarce.size
  claim beats(draft, draft, scarce, later)
}

proof fn handicaps_chain<K: Key + Copy + Owned>(
  a: [Total],
  b: [Total],
  c: [Total],
  scarce: [Resource<K>],
  later: [Total],
  count: Int,
) {
  require a.size == b.size == c.size == later.size == scarce.size, 0 <= count <= scarce.size
  claim handicaps(a, c, scarce, later, count)
    <= handicaps(a, b, scarce, later, count) + handicaps(b, c, scarce, later, count)
  decreases count

  if count > 0 {
    spec at = count - 1
    handicaps_chain(a, b, c, scarce, later, at)
  }
}

proof fn beating_is_transitive<K: Key + Copy + Owned, P: Owned>(
  a: Draft<P>,
  b: Draft<P>,
  c: Draft<P>,
  scarce: [Resource<K>],
  later: [Total],
) {
  about beats(a, b, scarce, later), beats(b, c, scarce, later)

  require beats(a, b, scarce, later), beats(b, c, scarce, later)

  claim beats(a, c, scarce, later)

  handicaps_chain(a.used, b.used, c.used, scarce, later, scarce.size)
}

proof fn pruning_twice<K: Key + Copy + Owned, P: Owned>(
  kept: [Draft<P>],
  between: [Draft<P>],
  given: [Draft<P>],
  scarce: [Resource<K>],
  later: [Total],
) {
  require is_pruned(kept, between, scarce, later), is_pruned(between, given, scarce, later)
  claim is_pruned(kept, given, scarce, later)
}
