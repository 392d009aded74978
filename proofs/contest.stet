// The terms that the claims about contests use.

part of contest

// Whether there's a contest for each of these resources, in the same order.
pub spec fn are_for<K: Key + Copy + Owned>(contests: [Contest<K>], scarce: [Resource<K>]) -> Bool {
  contests.size == scarce.size
    and every slot, contest in contests { identical(contest.resource, scarce[slot]) }
}

// Whether this is how much a choice uses of each scarce resource.
pub spec fn is_usage<K: Key + Copy + Owned>(
  scarce: [Resource<K>],
  used: Usage,
  choice: [Bundle<K>],
) -> Bool {
  every slot, resource in scarce { used.at(slot) == total_of(choice, resource.key) }
}

// Whether all that the other jobs could take after `theirs` would also fit after `mine`.
pub spec fn Contest.has_room(self, mine: Int, theirs: Int) -> Bool {
  mine <= theirs or mine + @others <= @resource.capacity
}

// How much more of the holdings the other jobs could get after `theirs` than after `mine`.
pub spec fn Contest.behind(self, mine: Int, theirs: Int) -> Int {
  held = @resource.held
  max(min(max(held - theirs, 0), @others) - min(max(held - mine, 0), @others), 0)
}
