// The terms that the claims about Minimums use.

part of minimums

pub spec fn Minimums.is_met_by(self, holdings: Bundle<K>) -> Bool {
  any bundle in @kept { holdings.contains(bundle) }
}

// Whether no listed bundle contains another.
pub spec fn are_distinct_minimums<K: Key + Copy + Owned>(bundles: [Bundle<K>]) -> Bool {
  every i, bundle in bundles {
    every j, other in bundles { i == j or not bundle.contains(other) }
  }
}
