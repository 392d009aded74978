// Drafts of a choice, and how to drop those that can't turn out best.

part proofs/draft

import ./resource { Resource, Total }
import ./score { Score, more_units_score_more, most_points, points, points_add_up }

// What some jobs take, how much that uses of each scarce resource, and its score. Wherever there's
// a list called `later`, it has the most that the other jobs could use of each.
pub data Draft<Picks: Owned> { picks: Picks, used: List<Total>, score: Score }

// Sorting doesn't pay with this many drafts, or if no resource splits them into more groups.
const few_drafts = 32
const few_groups = 4

// Drops each draft that another one is as good as, whatever the other jobs take.
pub fn worth_keeping<K: Key + Copy + Owned, P: Owned>(
  take drafts: List<Draft<P>>,
  scarce: [Resource<K>],
  later: [Total],
) -> List<Draft<P>> {
  require later.size == scarce.size, drafts.all(draft => draft.used.size == scarce.size)
  claim result.all(draft => draft.used.size == scarce.size)
  claim is_pruned(result, old drafts, scarce, later)

  spec given = drafts
  axis = axis_for(drafts, scarce, later) else return compare_all(drafts, scarce, later)
  drafts.sort_by(draft => draft.used.get(axis) else 0)

  // This drops nothing. A program that imports this package can't use the proof that sorting leaves
  // the sizes alone, and needs them to show that it won't panic.
  drafts.retain(draft => draft.used.size == scarce.size)
  prove is_pruned(drafts, given, scarce, later) by {
    prove every draft in given { beats(draft, draft, scarce, later) } by {
      beats_itself(draft, scarce, later)
    }
  }

  // A sweep only drops a draft for one that came before it, so there's one in each direction.
  for _ in 0..2 {
    spec before = drafts
    drafts = sweep(drafts, scarce, later, axis)
    proof pruning_twice(drafts, before, given, scarce, later)
    drafts.reverse()
  }

  drafts
}

fn compare_all<K: Key + Copy + Owned, P: Owned>(
  take drafts: List<Draft<P>>,
  scarce: [Resource<K>],
  later: [Total],
) -> List<Draft<P>> {
  require later.size == scarce.size, drafts.all(draft => draft.used.size == scarce.size)
  claim result.all(draft => draft.used.size == scarce.size)
  claim is_pruned(result, old drafts, scarce, later)

  var kept = List<Draft<P>>()
  for done, draft in take drafts {
    invariant is_pruned(kept, (old drafts)[..done], scarce, later)

    if kept.any(other => other.stays_within(draft.score, draft, scarce, later)) { continue }
    kept.retain(other => not draft.stays_within(other.score, other, scarce, later))
    proof beats_itself(draft, scarce, later)
    kept.push(draft)
  }

  kept
}

// Returns the position of the resource to sort by, if any. That's the one that splits the drafts
// into the most groups, where amounts that the later jobs couldn't tell apart count as one.
fn axis_for<K: Key + Copy + Owned, P: Owned>(
  drafts: [Draft<P>],
  scarce: [Resource<K>],
  later: [Total],
) -> Size? {
  require later.size == scarce.size, drafts.all(draft => draft.used.size == scarce.size)
  claim if result is some(at) { at < scarce.size }

  if drafts.size <= few_drafts { return none }
  if scarce.size == 1 { return 0 }
  var best: Size? = none, most = few_groups
  for at, resource in scarce {
    var seen = Set<i128>()
    for draft in drafts {
      over = max(draft.used[at] + later[at] - resource.capacity, 0)
      seen.add(over - resource.useful(draft.used[at], later[at]))
    }

    if seen.size > most {
      best = at
      most = seen.size
    }
  }

  best
}

// Drops each draft that an earlier one is as good as. If they're in order of how much they use of
// the resource at `axis`, each is compared with only a few. With no other scarce resource, that's
// just one.
fn sweep<K: Key + Copy + Owned, P: Owned>(
  take drafts: List<Draft<P>>,
  scarce: [Resource<K>],
  later: [Total],
  axis: Size,
) -> List<Draft<P>> {
  require later.size == scarce.size, drafts.all(draft => draft.used.size == scarce.size)
  require axis < scarce.size
  claim result.all(draft => draft.used.size == scarce.size)
  claim is_pruned(result, old drafts, scarce, later)

  // The positions of the kept drafts that are still worth comparing with.
  var kept = List<Draft<P>>(), rivals = List<Size>()
  kept.reserve(drafts.size)
  for done, draft in take drafts {
    // Which drafts are rivals doesn't matter here, since one is only dropped for one that's kept.
    invariant is_pruned(kept, (old drafts)[..done], scarce, later)

    if rivals.any(at => kept[at].stays_within(draft.score, draft, scarce, later)) { continue }
    rivals.retain(at => not draft.replaces(kept[at], scarce, later, axis))
    proof beats_itself(draft, scarce, later)
    rivals.push(kept.size)
    kept.push(draft)
  }

  kept
}

// Whether this draft is as good as all that the other is, of those that are further along the axis.
// A wrong answer would only slow the search.
fn Draft.replaces<Picks: Owned, K: Key + Copy + Owned>(
  self,
  other: Draft<Picks>,
  scarce: [Resource<K>],
  later: [Total],
  axis: Size,
) -> Bool {
  require @used.size == other.used.size == later.size == scarce.size
  require axis < scarce.size

  extra = handicap(scarce[axis], other.used[axis], @used[axis], later[axis]) else return true
  @stays_within(other.score.plus(extra), other, scarce, later, ignored: axis)
}

// Whether this draft's score is within the bound, even with its handicaps against the other.
inline fn Draft.stays_within<Picks: Owned, K: Key + Copy + Owned>(
  self,
  bound: Score,
  other: Draft<Picks>,
  scarce: [Resource<K>],
  later: [Total],
  ignored: Size? = none,
) -> Bool {
  require @used.size == other.used.size == later.size == scarce.size
  claim if result and ignored is none and bound.value() == other.score.value() {
    beats(self, other, scarce, later)
  }

  var worst = @score
  if worst.exceeds(bound) { return false }
  for at, resource in scarce {
    invariant if ignored is none {
      worst.value()
          == min(@score.value() + handicaps(@used, other.used, scarce, later, at), most_points())
        and every i in 0..at { has_room(scarce[i], @used[i], other.used[i], later[i]) }
    }

    if at == ignored or @used[at] <= other.used[at] { continue }
    worst = worst.plus(handicap(resource, @used[at], other.used[at], later[at]) else return false)
    if worst.exceeds(bound) { return false }
  }

  true
}

// The most that the later jobs could add to a score, because `mine` was used and not `theirs`.
// Returns none if that could leave them short.
inline fn handicap<K: Key + Copy + Owned>(
  resource: Resource<K>,
  mine: Total,
  theirs: Total,
  later: Total,
) -> Score? {
  claim (result is not none) == has_room(resource, mine, theirs, later)
  claim if result is some(extra) {
    extra.value()
      == min(points(resource.price, behind(resource, mine, theirs, later)), most_points())
  }

  if mine > theirs and mine + later > resource.capacity { return none }
  Score.of(resource.price, max(resource.useful(theirs, later) - resource.useful(mine, later), 0))
}
