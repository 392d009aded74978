// The order in which the search for ceilings takes the bundles.

part proofs/stages

import ./bundle { Amount, Bundle }

// The bundles that have the same last key, and the same amount of it.
pub type Stage<K: Key + Copy + Owned> = List<Bundle<K>>

pub fn keys_as_met<K: Key + Copy + Owned>(bundles: [Bundle<K>]) -> List<K> {
  var keys = Set<K>()
  for bundle in bundles {
    for key, _ in bundle.amounts { keys.add(key) }
  }

  keys.keys()
}

// Groups the bundles for one order of their keys. After each stage there are never more ceilings
// than at the end, but partway through one there may be.
pub fn in_stages<K: Key + Copy + Owned>(bundles: [Bundle<K>], keys: [K]) -> List<Stage<K>> {
  claim have_the_same(all_in(result), bundles)

  var numbers = Map<K, Size>()
  for number, key in keys { numbers[key] = number }

  // A bundle with one key never adds to the ceilings, so it's cheapest while there's just one.
  ordered = bundles.sorted_by(bundle => (bundle.amounts.size > 1, last_key_first(bundle, numbers)))
  spec in_order = ordered
  var stages = List<Stage<K>>(), current: (Size, Amount)? = none
  for at, bundle in take ordered {
    invariant identical(all_in(stages), in_order[..at])

    last: (Size, Amount)? = last_key_first(bundle, numbers).first()
    if stages.is_empty() or last != current { stages.push([]) }
    stages[stages.size - 1].push(bundle)
    current = last
  }

  stages
}

// A bundle's amounts, each with the number of its key.
fn last_key_first<K: Key + Copy + Owned>(
  bundle: Bundle<K>,
  numbers: Map<K, Size>,
) -> List<(Size, Amount)> {
  bundle.amounts.filter_map((key, amount) => (try numbers.get(key), amount)).sorted().reversed()
}
