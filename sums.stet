// Adds each of some bundles to each of some others, where a sum may be too large to store.

part proofs/sums

import ./bundle { AmountError, Bundle }
import ./enough { Requirement }
import ./minimums { Minimums }

// Two bundles that can't be added, and a key that would be too large. There may be one of these for
// every pair, so it only borrows them.
pub data Overflow<K: Key + Copy + Owned> {
  mine: read Bundle<K>,
  theirs: read Bundle<K>,
  key: read K,
}

// Returns the minimum ones of the sums that fit, and all those that don't. It never fails.
pub fn add_each_pair<K: Key + Copy + Owned>(
  first: [Bundle<K>],
  second: [Bundle<K>],
) -> (Minimums<K>, List<Overflow<K>>) fails AmountError<K> {
  claim succeeds
    and (every holdings: Bundle<K> {
      result.0.is_met_by(holdings) == any mine in first { has_room_for_one(holdings, mine, second) }
    })

  claim if succeeds {
    (every overflow in result.1 { is_overflow_of(overflow, first, second) })
      and every mine in first { has_each_overflow(result.1, mine, second) }
  }

  var sums = Minimums<K>.empty(), overflows = List<Overflow<K>>()
  for i, mine in first {
    invariant every holdings: Bundle<K> {
      sums.is_met_by(holdings)
        == any done in first[..i] { has_room_for_one(holdings, done, second) }
    }

    spec before = sums
    for j, theirs in second {
      invariant every holdings: Bundle<K> {
        sums.is_met_by(holdings)
          == (before.is_met_by(holdings) or has_room_for_one(holdings, mine, second[..j]))
      }

      invariant every overflow in overflows { is_overflow_of(overflow, first, second) }
      invariant every done in first[..i] { has_each_overflow(overflows, done, second) }
      invariant has_each_overflow(overflows, mine, second[..j])

      if too_large_in_sum(mine, theirs) is some(key) {
        overflows.push(Overflow { mine, theirs, key })
      } else {
        sums.accept(mine.plus(theirs))
      }
    }
  }

  (sums, overflows)
}

// The key that `plus` would fail with, if any. This finds it without copying a bundle.
fn too_large_in_sum<K: Key + Copy + Owned>(mine: Bundle<K>, theirs: Bundle<K>) -> read K? {
  claim if result is some(key) {
    mine.amount(key) + theirs.amount(key) > Int.max_value()
  } else {
    every key: K { mine.amount(key) + theirs.amount(key) <= Int.max_value() }
  }

  for key, amount in theirs.amounts {
    if amount > Int.max_value() - mine.amount(key) { return key }
  }

  none
}

// Returns an overflow that's within the one at `start`, and that has no smaller one within it.
pub fn least_within<K: Key + Copy + Owned>(
  overflows: [Overflow<K>],
  start: Size,
) -> read Overflow<K> {
  require start < overflows.size
  claim any overflow in overflows { identical(overflow, result) }
  claim is_sum_within(result.mine, result.theirs, overflows[start].mine, overflows[start].theirs)
  claim every other in overflows {
    not is_sum_less(other.mine, other.theirs, result.mine, result.theirs)
  }

  // One pass is enough, since a sum that wasn't within the least so far isn't within a later one.
  var least = start
  for at, other in overflows {
    invariant every done in overflows[..at] {
      not is_sum_less(done.mine, done.theirs, overflows[least].mine, overflows[least].theirs)
    }

    if is_sum_within(other.mine, other.theirs, overflows[least].mine, overflows[least].theirs) {
      least = at
    }
  }

  overflows[least]
}

// Whether a and b together are within c and d together, even if those are too large to store.
pub fn is_sum_within<K: Key + Copy + Owned>(
  a: Bundle<K>,
  b: Bundle<K>,
  c: Bundle<K>,
  d: Bundle<K>,
) -> Bool {
  claim result == every key: K {
    a.amount(key) + b.amount(key) <= c.amount(key) + d.amount(key)
  }

  a.amounts.all((key, amount) => amount - c.amount(key) <= d.amount(key) - b.amount(key))
    and b.amounts.all((key, amount) => amount - c.amount(key) <= d.amount(key) - a.amount(key))
}

// Whether a and b together are within c and d together, and have less of something.
pub spec fn is_sum_less<K: Key + Copy + Owned>(
  a: Bundle<K>,
  b: Bundle<K>,
  c: Bundle<K>,
  d: Bundle<K>,
) -> Bool {
  is_sum_within(a, b, c, d) and not is_sum_within(c, d, a, b)
}
