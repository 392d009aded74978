// Drafts of a choice, and how to drop those that can't turn out best.

import ./resource { Resource, Total }
import ./score { Score }

// What some jobs take, how much that uses of each scarce resource, and its score. Wherever there's
// a list called `later`, it has the most that the other jobs could use of each.
pub data Draft<Picks: Owned> { picks: Picks, used: List<Total>, score: Score }

// Drops each draft that another one is as good as, whatever the other jobs take.
pub fn worth_keeping<K: Key + Copy + Owned, P: Owned>(
  take drafts: List<Draft<P>>,
  scarce: [Resource<K>],
  later: [Total],
) -> List<Draft<P>> {
  require later.size == scarce.size, drafts.all(draft => draft.used.size == scarce.size)
  claim result.all(draft => draft.used.size == scarce.size)

  var kept = List<Draft<P>>()
  for draft in take drafts {
    invariant kept.all(listed => listed.used.size == scarce.size)

    if kept.any(other => other.stays_within(draft.score, draft, scarce, later)) { continue }
    kept.retain(other => not draft.stays_within(other.score, other, scarce, later))
    kept.push(draft)
  }

  kept
}

// Whether this draft's score is within the bound, even with its handicaps against the other.
fn Draft.stays_within<Picks: Owned, K: Key + Copy + Owned>(
  self,
  bound: Score,
  other: Draft<Picks>,
  scarce: [Resource<K>],
  later: [Total],
) -> Bool {
  require @used.size == other.used.size == later.size == scarce.size

  var worst = @score
  if worst.exceeds(bound) { return false }
  for at, resource in scarce {
    if @used[at] <= other.used[at] { continue }
    worst = worst.plus(handicap(resource, @used[at], other.used[at], later[at]) else return false)
    if worst.exceeds(bound) { return false }
  }

  true
}

// The most that the later jobs could add to a score, because `mine` was used and not `theirs`.
// Returns none if that could leave them short.
inline fn handicap<K: Key + Copy + Owned>(
  resource: Resource<K>,
  mine: Total,
  theirs: Total,
  later: Total,
) -> Score? {
  if mine > theirs and mine + later > resource.capacity { return none }
  Score.of(resource.price, max(resource.useful(theirs, later) - resource.useful(mine, later), 0))
}
