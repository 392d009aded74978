// The terms and lemmas that show that `then` fails only for a minimum bundle.

part of sums

// Whether the holdings have room for a bundle, side by side with one of some others.
pub spec fn has_room_for_one<K: Key + Copy + Owned>(
  holdings: Bundle<K>,
  mine: Bundle<K>,
  others: [Bundle<K>],
) -> Bool {
  any theirs in others { holdings.contains_sum(mine, theirs) }
}

// Whether it has a bundle from each list, and names a key that's too large in their sum.
pub spec fn is_overflow_of<K: Key + Copy + Owned>(
  overflow: Overflow<K>,
  first: [Bundle<K>],
  second: [Bundle<K>],
) -> Bool {
  (any mine in first { identical(mine, overflow.mine) })
    and (any theirs in second { identical(theirs, overflow.theirs) })
    and overflow.mine.amount(overflow.key) + overflow.theirs.amount(overflow.key) > Int.max_value()
}

// Whether each sum of a bundle and one of some others is itself a bundle, or else is listed.
pub spec fn has_each_overflow<K: Key + Copy + Owned>(
  overflows: [Overflow<K>],
  mine: Bundle<K>,
  others: [Bundle<K>],
) -> Bool {
  every theirs in others {
    (any sum: Bundle<K> {
      every key: K { sum.amount(key) == mine.amount(key) + theirs.amount(key) }
    })
      or any overflow in overflows {
        identical(overflow.mine, mine) and identical(overflow.theirs, theirs)
      }
  }
}

pub proof fn a_lost_sum_has_a_lost_minimum<K: Key + Copy + Owned>(
  first: Requirement<K>,
  second: Requirement<K>,
  combined: Requirement<K>,
  overflows: [Overflow<K>],
  lost: Overflow<K>,
  least: Overflow<K>,
) {
  require every holdings: Bundle<K> {
    combined.is_met_by(holdings)
      == any mine in first.bundles() { second.is_met_after(mine, holdings) }
  }

  require every mine in first.bundles() { has_each_overflow(overflows, mine, second.bundles()) }
  require not combined.is_met_by_total(lost.mine, lost.theirs)
  require is_sum_within(least.mine, least.theirs, lost.mine, lost.theirs)
  require every other in overflows {
    not is_sum_less(other.mine, other.theirs, least.mine, least.theirs)
  }

  claim first.overflows_at(second, least.mine, least.theirs)
  claim first.is_minimum_sum(second, least.mine, least.theirs)

  prove not combined.is_met_by_total(least.mine, least.theirs)

  sums_that_fit_are_kept(first, second, combined, overflows)
}

pub proof fn sums_that_fit_are_kept<K: Key + Copy + Owned>(
  first: Requirement<K>,
  second: Requirement<K>,
  combined: Requirement<K>,
  overflows: [Overflow<K>],
) {
  require every holdings: Bundle<K> {
    combined.is_met_by(holdings)
      == any mine in first.bundles() { second.is_met_after(mine, holdings) }
  }

  require every mine in first.bundles() { has_each_overflow(overflows, mine, second.bundles()) }
  claim every mine in first.bundles() {
    every theirs in second.bundles() {
      combined.is_met_by_total(mine, theirs) or any overflow in overflows {
        identical(overflow.mine, mine) and identical(overflow.theirs, theirs)
      }
    }
  } by {
    prove every sum: Bundle<K> {
      if every key: K { sum.amount(key) == mine.amount(key) + theirs.amount(key) } {
        combined.is_met_by_total(mine, theirs)
      }
    }
  }
}
