// Drafts of a choice, and how to drop those that can't turn out best.

import ./resource { Resource, Total }
import ./score { Score }

// What some jobs take, how much that uses of each scarce resource, and its score. Wherever there's
// a list called `later`, it has the most that the other jobs could use of each.
pub data Draft<Picks: Owned> { picks: Picks, used: List<Total>, score: Score }

// With this many drafts, it's quicker to compare them all than to sort them.
const few = 32

// Drops each draft that another one is as good as, whatever the other jobs take.
pub fn worth_keeping<K: Key + Copy + Owned, P: Owned>(
  take drafts: List<Draft<P>>,
  scarce: [Resource<K>],
  later: [Total],
) -> List<Draft<P>> {
  require later.size == scarce.size, drafts.all(draft => draft.used.size == scarce.size)
  claim result.all(draft => draft.used.size == scarce.size)

  axis = if drafts.size > few { most_varied(drafts, scarce, later) } else { none }
  if axis is some(at) {
    drafts.sort_by(draft => draft.used.get(at) else 0)

    // This drops nothing. A program that imports this package can't use the proof that sorting
    // leaves the sizes alone, and needs them to show that it won't panic.
    drafts.retain(draft => draft.used.size == scarce.size)
  }

  // A sweep only drops a draft for one that came before it, so there's one in each direction.
  for _ in 0..2 {
    invariant drafts.all(draft => draft.used.size == scarce.size)

    drafts = sweep(drafts, scarce, later, axis)
    drafts.reverse()
  }

  drafts
}

// Returns the position of the resource that tells the most drafts apart. Amounts that the later
// jobs couldn't notice count as one.
fn most_varied<K: Key + Copy + Owned, P: Owned>(
  drafts: [Draft<P>],
  scarce: [Resource<K>],
  later: [Total],
) -> Size? {
  require later.size == scarce.size, drafts.all(draft => draft.used.size == scarce.size)
  claim if result is some(at) { at < scarce.size }

  if scarce.size == 1 { return 0 }
  var best: Size? = none, most = 0
  for at, resource in scarce {
    var seen = Set<i128>()
    for draft in drafts {
      over = max(draft.used[at] + later[at] - resource.capacity, 0)
      seen.add(over - resource.useful(draft.used[at], later[at]))
    }

    if seen.size > most {
      best = at
      most = seen.size
    }
  }

  best
}

// Drops each draft that an earlier one is as good as. If they're in order of how much they use of
// the resource at `axis`, each is compared with only a few. With no other scarce resource, that's
// just one.
fn sweep<K: Key + Copy + Owned, P: Owned>(
  take drafts: List<Draft<P>>,
  scarce: [Resource<K>],
  later: [Total],
  axis: Size?,
) -> List<Draft<P>> {
  require later.size == scarce.size, drafts.all(draft => draft.used.size == scarce.size)
  require if axis is some(at) { at < scarce.size }
  claim result.all(draft => draft.used.size == scarce.size)

  // The positions of the kept drafts that are still worth comparing with.
  var kept = List<Draft<P>>(), rivals = List<Size>()
  for draft in take drafts {
    invariant rivals.all(at => at < kept.size)
    invariant kept.all(listed => listed.used.size == scarce.size)

    if rivals.any(at => kept[at].stays_within(draft.score, draft, scarce, later)) { continue }
    rivals.retain(at => not draft.replaces(kept[at], scarce, later, axis))
    rivals.push(kept.size)
    kept.push(draft)
  }

  kept
}

// Whether this draft is as good as all that the other is, of those that are further along the axis.
// A wrong answer would only slow the search.
fn Draft.replaces<Picks: Owned, K: Key + Copy + Owned>(
  self,
  other: Draft<Picks>,
  scarce: [Resource<K>],
  later: [Total],
  axis: Size?,
) -> Bool {
  require @used.size == other.used.size == later.size == scarce.size
  require if axis is some(at) { at < scarce.size }

  var bound = other.score
  if axis is some(at) {
    bound = bound.plus(handicap(scarce[at], other.used[at], @used[at], later[at]) else return true)
  }

  @stays_within(bound, other, scarce, later, ignored: axis)
}

// Whether this draft's score is within the bound, even with its handicaps against the other.
fn Draft.stays_within<Picks: Owned, K: Key + Copy + Owned>(
  self,
  bound: Score,
  other: Draft<Picks>,
  scarce: [Resource<K>],
  later: [Total],
  ignored: Size? = none,
) -> Bool {
  require @used.size == other.used.size == later.size == scarce.size

  var worst = @score
  if worst.exceeds(bound) { return false }
  for at, resource in scarce {
    if at == ignored or @used[at] <= other.used[at] { continue }
    worst = worst.plus(handicap(resource, @used[at], other.used[at], later[at]) else return false)
    if worst.exceeds(bound) { return false }
  }

  true
}

// The most that the later jobs could add to a score, because `mine` was used and not `theirs`.
// Returns none if that could leave them short.
inline fn handicap<K: Key + Copy + Owned>(
  resource: Resource<K>,
  mine: Total,
  theirs: Total,
  later: Total,
) -> Score? {
  if mine > theirs and mine + later > resource.capacity { return none }
  Score.of(resource.price, max(resource.useful(theirs, later) - resource.useful(mine, later), 0))
}
