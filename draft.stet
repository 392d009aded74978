// Drafts of a choice, and how to drop those that can't turn out best.

part proofs/draft

import ./contest { Contest, Usage }
import ./score { Score, most_points, points }

// What some jobs take, how much that uses of each scarce resource, and its score.
pub data Draft<Picks: Owned> { picks: Picks, used: Usage, score: Score }

// Sorting doesn't pay with this many drafts, or if no resource splits them into more groups.
const few_drafts = 32
const few_groups = 4

// Drops each draft that another one is as good as, whatever the other jobs take.
pub fn worth_keeping<K: Key + Copy + Owned, P: Owned>(
  take drafts: List<Draft<P>>,
  contests: [Contest<K>],
) -> List<Draft<P>> {
  claim is_pruned(result, old drafts, contests)

  spec given = drafts
  axis = axis_for(drafts, contests) else return compare_all(drafts, contests)
  drafts.sort_by(draft => draft.used.at(axis))
  prove is_pruned(drafts, given, contests) by {
    prove every draft in given { beats(draft, draft, contests) }
  }

  // A sweep only drops a draft for one that came before it, so there's one in each direction.
  for _ in 0..2 {
    spec before = drafts
    drafts = sweep(drafts, contests, axis)
    proof pruning_twice(drafts, before, given, contests)
    drafts.reverse()
  }

  drafts
}

fn compare_all<K: Key + Copy + Owned, P: Owned>(
  take drafts: List<Draft<P>>,
  contests: [Contest<K>],
) -> List<Draft<P>> {
  claim is_pruned(result, old drafts, contests)

  var kept = List<Draft<P>>()
  for done, draft in take drafts {
    // Each draft so far was kept, or is beaten by one that was.
    invariant is_pruned(kept, (old drafts)[..done], contests)

    if kept.any(other => other.is_as_good_as(draft, contests)) { continue }
    kept.retain(other => not draft.is_as_good_as(other, contests))
    proof beats_itself(draft, contests)
    kept.push(draft)
  }

  kept
}

// Returns the position of the contest to sort by, if any. That's the one that splits the drafts
// into the most groups, where amounts that the other jobs couldn't tell apart count as one.
fn axis_for<K: Key + Copy + Owned, P: Owned>(drafts: [Draft<P>], contests: [Contest<K>]) -> Size? {
  claim if result is some(slot) { slot < contests.size }

  if drafts.size <= few_drafts { return none }
  if contests.size == 1 { return 0 }
  var best: Size? = none, most = few_groups
  for slot, contest in contests {
    var seen = Set<i128>()
    for draft in drafts {
      used = draft.used.at(slot)
      over = max(used + contest.others - contest.resource.capacity, 0)
      seen.add(over - contest.useful(used))
    }

    if seen.size > most {
      best = slot
      most = seen.size
    }
  }

  best
}

// Drops each draft that an earlier one is as good as. If they're in order of how much they use of
// the resource at `axis`, each is compared with only a few. With no other scarce resource, that's
// just one.
fn sweep<K: Key + Copy + Owned, P: Owned>(
  take drafts: List<Draft<P>>,
  contests: [Contest<K>],
  axis: Size,
) -> List<Draft<P>> {
  require axis < contests.size
  claim is_pruned(result, old drafts, contests)

  // The positions of the kept drafts that are still worth comparing with.
  var kept = List<Draft<P>>(), rivals = List<Size>()
  kept.reserve(drafts.size)
  for done, draft in take drafts {
    // Which drafts are rivals doesn't matter here, since one is only dropped for one that's kept.
    invariant is_pruned(kept, (old drafts)[..done], contests)

    if rivals.any(at => kept[at].is_as_good_as(draft, contests)) { continue }
    rivals.retain(at => not draft.replaces(kept[at], contests, axis))
    proof beats_itself(draft, contests)
    rivals.push(kept.size)
    kept.push(draft)
  }

  kept
}

// Whether this draft's score is no higher than the other's, even with all its handicaps.
inline fn Draft.is_as_good_as<Picks: Owned, K: Key + Copy + Owned>(
  self,
  other: Draft<Picks>,
  contests: [Contest<K>],
) -> Bool {
  claim if result { beats(self, other, contests) }

  var worst = @score
  if worst.exceeds(other.score) { return false }
  for slot, contest in contests {
    invariant worst.value()
      == min(@score.value() + handicaps(@used, other.used, contests, slot), most_points())
    invariant every i in 0..slot { contests[i].has_room(@used.at(i), other.used.at(i)) }

    (mine, theirs) = (@used.at(slot), other.used.at(slot))
    if mine <= theirs { continue }
    worst = worst.plus(contest.handicap(mine, theirs) else return false)
    if worst.exceeds(other.score) { return false }
  }

  true
}

// Whether this draft is as good as all that the other is, of those that are further along the axis.
// So on the axis, it's the other that has the handicap. A wrong answer would only slow the search.
inline fn Draft.replaces<Picks: Owned, K: Key + Copy + Owned>(
  self,
  other: Draft<Picks>,
  contests: [Contest<K>],
  axis: Size,
) -> Bool {
  require axis < contests.size

  extra = contests[axis].handicap(other.used.at(axis), @used.at(axis)) else return true
  bound = other.score.plus(extra)
  var worst = @score
  if worst.exceeds(bound) { return false }
  for slot, contest in contests {
    (mine, theirs) = (@used.at(slot), other.used.at(slot))
    if slot == axis or mine <= theirs { continue }
    worst = worst.plus(contest.handicap(mine, theirs) else return false)
    if worst.exceeds(bound) { return false }
  }

  true
}
