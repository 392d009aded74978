// The terms and lemmas that show that pruning loses nothing.

part of draft

// Whether each draft that's kept was given, and each that was given is beaten by one that's kept.
pub spec fn is_pruned<K: Key + Copy + Owned, P: Owned>(
  kept: [Draft<P>],
  given: [Draft<P>],
  contests: [Contest<K>],
) -> Bool {
  (every draft in kept {
    any other in given { identical(draft, other) }
  })
    and every other in given {
      any draft in kept { beats(draft, other, contests) }
    }
}

// Whether a is at least as good as b, even if the other jobs take what's worst for it.
pub spec fn beats<K: Key + Copy + Owned, P: Owned>(
  a: Draft<P>,
  b: Draft<P>,
  contests: [Contest<K>],
) -> Bool {
  (every slot, contest in contests { contest.has_room(a.used.at(slot), b.used.at(slot)) })
    and min(a.score.value() + handicaps(a.used, b.used, contests, contests.size), most_points())
      <= b.score.value()
}

// The most that the other jobs could add to a score, over the first few contests.
pub spec fn handicaps<K: Key + Copy + Owned>(
  mine: Usage,
  theirs: Usage,
  contests: [Contest<K>],
  count: Int,
) -> Int {
  claim result >= 0

  if count <= 0 or count > contests.size { return 0 }
  slot = count - 1
  handicaps(mine, theirs, contests, slot)
    + points(contests[slot].resource.price, contests[slot].behind(mine.at(slot), theirs.at(slot)))
}

pub proof fn beats_itself<K: Key + Copy + Owned, P: Owned>(
  draft: Draft<P>,
  contests: [Contest<K>],
) {
  claim beats(draft, draft, contests)
}

proof fn handicaps_chain<K: Key + Copy + Owned>(
  a: Usage,
  b: Usage,
  c: Usage,
  contests: [Contest<K>],
  count: Int,
) {
  require 0 <= count <= contests.size
  claim handicaps(a, c, contests, count)
    <= handicaps(a, b, contests, count) + handicaps(b, c, contests, count)
  decreases count

  if count > 0 {
    spec at = count - 1
    handicaps_chain(a, b, c, contests, at)
  }
}

pub proof fn beating_is_transitive<K: Key + Copy + Owned, P: Owned>(
  a: Draft<P>,
  b: Draft<P>,
  c: Draft<P>,
  contests: [Contest<K>],
) {
  about beats(a, b, contests), beats(b, c, contests)

  require beats(a, b, contests), beats(b, c, contests)

  claim beats(a, c, contests)

  handicaps_chain(a.used, b.used, c.used, contests, contests.size)
}

proof fn pruning_twice<K: Key + Copy + Owned, P: Owned>(
  kept: [Draft<P>],
  between: [Draft<P>],
  given: [Draft<P>],
  contests: [Contest<K>],
) {
  require is_pruned(kept, between, contests), is_pruned(between, given, contests)
  claim is_pruned(kept, given, contests)
}
