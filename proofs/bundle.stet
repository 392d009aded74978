// What only the proofs need of a bundle.

part of bundle

// A bundle with one key. It's only for proofs, which can't assume that `Bundle.of` returns. It
// isn't a spec function, since those can't build a Map.
pub fn holding_only<K: Key + Copy + Owned>(key: K, amount: Amount) -> Bundle<K> {
  require amount > 0
  claim never panics

  var amounts = Map<K, Amount>()
  amounts[key] = amount
  Bundle { amounts }
}
