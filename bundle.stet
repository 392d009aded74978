// Whole-number amounts of resources. A bundle may stand for what's needed or for what's on hand.

part proofs/bundle

import ./totals { Totals }

pub type Amount = Int where it >= 0

// Zeros aren't stored, so that bundles with the same amounts are equal.
pub type Bundle<K: Key + Copy + Owned> { pub readonly amounts: Map<K, Amount> }
  claim every _, amount in @amounts { amount > 0 }

Bundle is Equal

Bundle<K: Key + Copy + Owned + Shown> is Shown {
  fn text(self) -> Text {
    "\{{@amounts.map((key, amount) => "{key}: {amount}").join(", ")}}"
  }
}

// Each case holds the key whose amount was refused.
pub type AmountError<K: Owned> = negative(K) | too_large(K)

AmountError<K: Owned + Shown> is Shown {
  fn text(self) -> Text {
    match self {
      :negative(key) => "the amount of {key} is negative"
      :too_large(key) => "the amount of {key} is more than {Int.max_value()}"
    }
  }
}

pub fn Bundle.empty() -> Bundle<K> {
  claim result.is_empty()

  Bundle { amounts: Map() }
}

// Makes a bundle from keys and their amounts. If a key is repeated, its amounts are added up. If
// several pairs have to be refused, it fails for the first.
pub fn Bundle.of(pairs: [(K, Int)]) -> Bundle<K> fails AmountError<K> {
  claim if succeeds {
    every key: K { result.amount(key) == stated_total(pairs, key) }
  }

  claim if every pair in pairs { pair.1 >= 0 } {
    fails == any key: K { stated_total(pairs, key) > Int.max_value() }
  } else {
    fails
  }

  claim if fails :negative(key) {
    any at, pair in pairs { can_add_up(pairs[..at]) and pair.0 == key and pair.1 < 0 }
  }

  claim if fails :too_large(key) {
    any at, pair in pairs {
      can_add_up(pairs[..at])
        and pair.0 == key
        and stated_total(pairs[..at], key) + pair.1 > Int.max_value()
    }
  }

  var bundle = Bundle<K>.empty()
  for at, (key, amount) in pairs {
    invariant every done in pairs[..at] { done.1 >= 0 }
    invariant every other: K { bundle.amount(other) == stated_total(pairs[..at], other) }

    if amount < 0 { fail :negative(key) }
    bundle.add(key, amount)
  }

  bundle
}

// Returns 0 for a key that the bundle doesn't have.
pub fn Bundle.amount(self, key: K) -> Amount { @amounts.get(key) else 0 }

pub fn Bundle.is_empty(self) -> Bool {
  claim result == every key: K { @amount(key) == 0 }

  @amounts.is_empty()
}

// Whether this bundle has at least as much of everything as the other.
pub fn Bundle.contains(self, other: Bundle<K>) -> Bool {
  claim result == every key: K { @amount(key) >= other.amount(key) }

  other.amounts.all((key, amount) => @amount(key) >= amount)
}

// Returns the two bundles put together.
pub fn Bundle.plus(self, other: Bundle<K>) -> Bundle<K> fails AmountError<K> {
  claim fails == any key: K { @amount(key) + other.amount(key) > Int.max_value() }
  claim never fails :negative(_)
  claim if fails :too_large(key) { @amount(key) + other.amount(key) > Int.max_value() }
  claim if succeeds {
    every key: K { result.amount(key) == @amount(key) + other.amount(key) }
  }

  var total = copy self
  for key, amount in other.amounts { total.add(key, amount) }
  total
}

// Returns the smallest bundle that contains both, which has the larger amount of each key.
pub fn Bundle.union(self, other: Bundle<K>) -> Bundle<K> {
  claim every key: K { result.amount(key) == max(@amount(key), other.amount(key)) }

  var amounts = copy @amounts
  for key, amount in other.amounts {
    if amount > @amount(key) { amounts[key] = amount }
  }

  Bundle { amounts }
}

// Returns what this bundle has beyond the other. Where the other has more, that's nothing.
pub fn Bundle.without(self, other: Bundle<K>) -> Bundle<K> {
  claim every key: K {
    result.amount(key) == max(@amount(key) - other.amount(key), 0)
  }

  var amounts = Map<K, Amount>()
  for key, amount in @amounts {
    left = amount - other.amount(key)
    if left > 0 { amounts[key] = left }
  }

  Bundle { amounts }
}

// Moves each amount to its key's new name. `names` maps old keys to new ones, and a key that it
// lacks keeps its name. If several keys end up with the same name, their amounts are added up.
pub fn Bundle.renamed(self, names: Map<K, K>) -> Bundle<K> fails AmountError<K> {
  claim fails == any key: K { @renamed_amount(names, key) > Int.max_value() }
  claim never fails :negative(_)
  claim if fails :too_large(key) { @renamed_amount(names, key) > Int.max_value() }
  claim if succeeds {
    every key: K { result.amount(key) == @renamed_amount(names, key) }
  }

  Totals.renamed(self, names).into_bundle()
}

// If it fails, the bundle is as it was.
internal fn Bundle.add(edit self, key: K, amount: Amount) fails AmountError<K> {
  total = @amount(key).checked_add(amount) else fail :too_large(key)
  if total > 0 { @amounts[key] = total }
}

// Returns the amount that the key had.
internal fn Bundle.remove(edit self, key: K) -> Amount { @amounts.swap_remove(key) else 0 }

// Whether this bundle has room for two others side by side. The sums here are exact.
pub spec fn Bundle.contains_sum(self, first: Bundle<K>, second: Bundle<K>) -> Bool {
  every key: K { @amount(key) >= first.amount(key) + second.amount(key) }
}

// The exact sum of the amounts whose keys come to have this name.
pub spec fn Bundle.renamed_amount(self, names: Map<K, K>, name: K) -> Int {
  moved_to(name, @amounts.entry_list(), names)
}

// Whether this bundle, as it is, contains what the other comes out as.
pub spec fn Bundle.contains_renamed(self, other: Bundle<K>, names: Map<K, K>) -> Bool {
  every key: K { @amount(key) >= other.renamed_amount(names, key) }
}

// Whether this bundle comes out with all that the other does, and more of something.
pub spec fn Bundle.exceeds_renamed(self, other: Bundle<K>, names: Map<K, K>) -> Bool {
  has_all = every key: K {
    @renamed_amount(names, key) >= other.renamed_amount(names, key)
  }

  has_all and any key: K {
    @renamed_amount(names, key) > other.renamed_amount(names, key)
  }
}

// How much these entries of a bundle bring to a name.
pub spec fn moved_to<K: Key + Copy + Owned>(
  name: K,
  entries: [MapEntry<K, Amount>],
  names: Map<K, K>,
) -> Int {
  claim result >= 0

  entries.sum(entry => if new_name(names, entry.key) == name { entry.value } else { 0 })
}

pub spec fn new_name<K: Key + Copy + Owned>(names: Map<K, K>, key: K) -> K {
  if names.has(key) { names[key] } else { key }
}

spec fn stated_total<K: Key + Copy + Owned>(pairs: [(K, Int)], key: K) -> Int {
  pairs.sum(pair => if pair.0 == key { pair.1 } else { 0 })
}

// Whether none of these pairs has to be refused.
spec fn can_add_up<K: Key + Copy + Owned>(pairs: [(K, Int)]) -> Bool {
  every pair in pairs {
    pair.1 >= 0 and stated_total(pairs, pair.0) <= Int.max_value()
  }
}
