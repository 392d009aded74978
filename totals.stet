// The exact amounts of a renamed bundle, which may be too large to store in one.

part proofs/totals

import ./bundle { AmountError, Bundle, moved_to }

// A total that's too large for the bundle is kept beside it instead.
pub type Totals<K: Key + Copy + Owned> { fitting: Bundle<K>, too_large: Map<K, i128> }
  claim every _, total in @too_large { total > Int.max_value() }

// Moves each amount to its key's new name, and adds up those that come to share one.
pub fn Totals.renamed(bundle: Bundle<K>, names: Map<K, K>) -> Totals<K> {
  claim every key: K { result.amount(key) == bundle.renamed_amount(names, key) }

  var fitting = Bundle<K>.empty(), too_large = Map<K, i128>()
  for at in 0..bundle.amounts.size {
    // No Map has enough entries for a total to pass the largest i128.
    invariant every _, total in too_large { Int.max_value() < total <= (at + 1) * Int.max_value() }
    invariant every key: K {
      (too_large.get(key) else fitting.amount(key))
        == moved_to(key, bundle.amounts.entry_list()[..at], names)
    }

    key = bundle.amounts.key_at(at)
    name = names.get(key) else key
    amount = bundle.amounts.value_at(at)
    if edit too_large.get(name) is some(total) {
      total += amount
    } else {
      fitting.add(name, amount) catch _ { too_large[name] = i128(fitting.remove(name)) + amount }
    }
  }

  Totals { fitting, too_large }
}

// Fails with the first key that came to have too much, if there is one.
pub fn Totals.into_bundle(take self) -> Bundle<K> fails AmountError<K> {
  claim fails == any key: K { (old self).amount(key) > Int.max_value() }
  claim never fails :negative(_)
  claim if fails :too_large(key) { (old self).amount(key) > Int.max_value() }
  claim if succeeds {
    every key: K { result.amount(key) == (old self).amount(key) }
  }

  if not @too_large.is_empty() { fail :too_large(@too_large.key_at(0)) }
  @fitting
}

// Whether these totals have at least as much of everything as the others, and more of something.
pub fn Totals.exceeds(self, other: Totals<K>) -> Bool {
  claim result
    == (every key: K { @amount(key) >= other.amount(key) }
      and any key: K { @amount(key) > other.amount(key) })

  @contains(other) and not other.contains(self)
}

fn Totals.contains(self, other: Totals<K>) -> Bool {
  claim result == every key: K { @amount(key) >= other.amount(key) }

  other.too_large.all((key, total) => @total(key) >= total)
    and other.fitting.amounts.all((key, amount) => @total(key) >= amount)
}

// This is what the claims call `amount`. It's inline, since every pair of totals may be compared.
inline fn Totals.total(self, key: K) -> i128 { @too_large.get(key) else @fitting.amount(key) }
