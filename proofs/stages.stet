// The terms that say that no bundle is lost by grouping them in stages.

part of stages

pub spec fn all_in<K: Key + Copy + Owned>(stages: [Stage<K>]) -> [Bundle<K>] {
  stages.flat_map(stage => stage)
}

// Whether two lists have the same bundles, in any order.
pub spec fn have_the_same<K: Key + Copy + Owned>(first: [Bundle<K>], second: [Bundle<K>]) -> Bool {
  (every bundle in first {
    any other in second { identical(bundle, other) }
  })
    and every other in second {
      any bundle in first { identical(bundle, other) }
    }
}
