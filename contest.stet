// What the search keeps track of for each resource that the jobs compete for.

part proofs/contest

import ./bundle { Amount, Bundle }
import ./choice { total_of }
import ./resource { Resource, Total }
import ./score { Score, most_points, points }

// A scarce resource, and the most that the other jobs could use of it. Those are all the jobs that
// the drafts being compared have no bundle for. If it's too high, that only keeps more drafts.
pub data Contest<K: Owned> { resource: Resource<K>, others: Total }

// How much some jobs use of each scarce resource, by the position of its contest. As in a bundle,
// what's left out is 0, so the list ends at the last resource that they use.
pub type Usage { amounts: List<Total> }

pub fn Usage.nothing() -> Usage {
  claim every slot: Int { result.at(slot) == 0 }

  Usage { amounts: [] }
}

pub fn Usage.of<K: Key + Copy + Owned>(bundle: Bundle<K>, contests: [Contest<K>]) -> Usage {
  claim every slot, contest in contests { result.at(slot) == bundle.amount(contest.resource.key) }

  var used = Usage.nothing()
  for slot, contest in contests { used.set(slot, bundle.amount(contest.resource.key)) }
  used
}

pub fn Usage.at(self, slot: Int) -> Total { @amounts.get(slot) else 0 }

pub fn Usage.set(edit self, slot: Size, amount: Total) {
  claim every other: Int {
    @at(other) == if other == slot { amount } else { (old self).at(other) }
  }

  if amount == @at(slot) { return }
  @amounts.grow_to(slot + 1, 0)
  @amounts[slot] = amount
}

// What's left of the holdings, not counting any that the other jobs couldn't use.
pub fn Contest.useful(self, used: Total) -> Amount {
  if used < @resource.held { Int(min(@resource.held - used, @others)) } else { 0 }
}

// The most that the other jobs could add to a score, because `mine` was used and not `theirs`.
// Returns none if that could leave them short.
pub inline fn Contest.handicap(self, mine: Total, theirs: Total) -> Score? {
  claim (result is not none) == @has_room(mine, theirs)
  claim if result is some(extra) {
    extra.value() == min(points(@resource.price, @behind(mine, theirs)), most_points())
  }

  if mine > theirs and mine + @others > @resource.capacity { return none }
  Score.of(@resource.price, max(@useful(theirs) - @useful(mine), 0))
}
