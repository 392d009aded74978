// The terms that the claims about Minimums use.

part of minimums

pub spec fn Minimums.is_met_by(self, holdings: Bundle<K>) -> Bool {
  any one in @kept { holdings.contains(one.bundle) }
}

pub spec fn are_distinct_minimums<K: Key + Copy + Owned>(bundles: [Bundle<K>]) -> Bool {
  every i, bundle in bundles {
    every j, other in bundles { i == j or not bundle.contains(other) }
  }
}
