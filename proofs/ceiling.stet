// The terms and lemmas that show that `rule_out` finds just the highest ceilings.

part of ceiling

// Whether these are just the highest ceilings that allow none of the bundles.
spec fn are_highest_below<K: Key + Copy + Owned>(
  ceilings: [Ceiling<K>],
  bundles: [Bundle<K>],
) -> Bool {
  are_distinct_maximums(ceilings)
    and (every holdings: Bundle<K> {
      any_allows(ceilings, holdings) == every bundle in bundles { not holdings.contains(bundle) }
    })
    and every other: Ceiling<K> {
      any_contains(ceilings, other) == every bundle in bundles { not other.allows(bundle) }
    }
}

// Whether the ceilings after allow just what those before did, apart from what contains the bundle.
spec fn is_ruled_out<K: Key + Copy + Owned>(
  after: [Ceiling<K>],
  before: [Ceiling<K>],
  bundle: Bundle<K>,
) -> Bool {
  are_distinct_maximums(after)
    and (every holdings: Bundle<K> {
      any_allows(after, holdings)
        == (any_allows(before, holdings) and not holdings.contains(bundle))
    })
    and every other: Ceiling<K> {
      any_contains(after, other) == (any_contains(before, other) and not other.allows(bundle))
    }
}

// Whether `low` is `high` with this limit on one key.
spec fn is_lowered<K: Key + Copy + Owned>(
  low: Ceiling<K>,
  high: Ceiling<K>,
  key: K,
  limit: Int,
) -> Bool {
  every other: K {
    low.height(other) == if other == key { limit } else { high.height(other) }
  }
}

// Whether a ceiling contains what `high` would be with this limit on one key.
spec fn contains_lowered<K: Key + Copy + Owned>(
  ceiling: Ceiling<K>,
  high: Ceiling<K>,
  key: K,
  limit: Int,
) -> Bool {
  every other: K {
    ceiling.height(other) >= if other == key { limit } else { high.height(other) }
  }
}

// Whether a ceiling is one short of the bundle at this key, and short of it at no other.
spec fn is_just_short<K: Key + Copy + Owned>(low: Ceiling<K>, bundle: Bundle<K>, key: K) -> Bool {
  low.height(key) == bundle.amount(key) - 1
    and every other: K { other == key or low.height(other) >= bundle.amount(other) }
}

spec fn is_only_under<K: Key + Copy + Owned>(
  low: Ceiling<K>,
  ceilings: [Ceiling<K>],
  at: Int,
) -> Bool {
  0 <= at < ceilings.size and every i, other in ceilings { other.contains(low) == (i == at) }
}

// Whether a ceiling is within one that has to go, and not within any that stays.
spec fn is_new<K: Key + Copy + Owned>(
  low: Ceiling<K>,
  ceilings: [Ceiling<K>],
  bundle: Bundle<K>,
) -> Bool {
  any_contains(ceilings, low)
    and every other in ceilings { other.allows(bundle) or not other.contains(low) }
}

// Whether the ceiling at this position has been lowered, or else another one covers the result.
spec fn is_settled<K: Key + Copy + Owned>(
  lowered: [Ceiling<K>],
  ceilings: [Ceiling<K>],
  at: Int,
  key: K,
  limit: Int,
) -> Bool {
  0 <= at < ceilings.size
    and ((any low in lowered { contains_lowered(low, ceilings[at], key, limit) })
      or any i, other in ceilings {
        i != at and contains_lowered(other, ceilings[at], key, limit)
      })
}

// Whether these are what's worth keeping of the ceilings at some positions, with a lower limit.
spec fn are_lowered<K: Key + Copy + Owned>(
  lowered: [Ceiling<K>],
  ceilings: [Ceiling<K>],
  positions: [Size],
  key: K,
  limit: Int,
) -> Bool {
  are_distinct_maximums(lowered)
    and (every at in positions { is_settled(lowered, ceilings, at, key, limit) })
    and every low in lowered {
      any at in positions {
        is_only_under(low, ceilings, at) and is_lowered(low, ceilings[at], key, limit)
      }
    }
}

// Whether all that's under `high` and short of the bundle at this key is still under a ceiling.
spec fn has_way<K: Key + Copy + Owned>(
  lowered: [Ceiling<K>],
  ceilings: [Ceiling<K>],
  bundle: Bundle<K>,
  high: Ceiling<K>,
  key: K,
) -> Bool {
  (any low in lowered { contains_lowered(low, high, key, bundle.amount(key) - 1) })
    or any other in ceilings {
      not other.allows(bundle) and contains_lowered(other, high, key, bundle.amount(key) - 1)
    }
}

spec fn has_each_way<K: Key + Copy + Owned>(
  lowered: [Ceiling<K>],
  ceilings: [Ceiling<K>],
  bundle: Bundle<K>,
  key: K,
) -> Bool {
  every high in ceilings {
    if high.allows(bundle) { has_way(lowered, ceilings, bundle, high, key) }
  }
}

// Whether these are the new ceilings for each of the bundle's keys, apart from some that are left.
spec fn has_ways_apart_from<K: Key + Copy + Owned>(
  left: SpecMap<K, Amount>,
  lowered: [Ceiling<K>],
  ceilings: [Ceiling<K>],
  bundle: Bundle<K>,
) -> Bool {
  are_distinct_maximums(lowered)
    and (every low in lowered {
      is_new(low, ceilings, bundle) and any done, _ in bundle.amounts {
        not left.has(done) and is_just_short(low, bundle, done)
      }
    })
    and every done, _ in bundle.amounts {
      left.has(done) or has_each_way(lowered, ceilings, bundle, done)
    }
}

proof fn only_a_rival_could_cover<K: Key + Copy + Owned>(
  ceilings: [Ceiling<K>],
  rivals: [Size],
  at: Int,
  low: Ceiling<K>,
  key: K,
  limit: Int,
  top: Int,
) {
  require 0 <= at < ceilings.size
  require is_lowered(low, ceilings[at], key, limit), ceilings[at].height(key) <= top
  require every i, other in ceilings { rivals.has(i) == (limit <= other.height(key) < top) }
  require every i in rivals {
    i == at or i >= ceilings.size or not ceilings[i].contains(low)
  }

  claim if are_distinct_maximums(ceilings) and limit < ceilings[at].height(key) {
    is_only_under(low, ceilings, at)
  }
}

proof fn what_is_short_is_covered<K: Key + Copy + Owned>(
  after: [Ceiling<K>],
  high: Ceiling<K>,
  other: Ceiling<K>,
  bundle: Bundle<K>,
) {
  require high.contains(other), not other.allows(bundle)
  require every key, amount in bundle.amounts {
    any ceiling in after { contains_lowered(ceiling, high, key, amount - 1) }
  }

  claim any_contains(after, other)
}

// If a ceiling was passed over for another that's too high, that one is lower at this key. So
// following those ends at one that was lowered, or at one that stays.
proof fn some_way_is_kept<K: Key + Copy + Owned>(
  lowered: [Ceiling<K>],
  ceilings: [Ceiling<K>],
  bundle: Bundle<K>,
  at: Int,
  key: K,
) {
  spec limit = bundle.amount(key) - 1

  require are_distinct_maximums(ceilings), 0 <= at < ceilings.size, ceilings[at].allows(bundle)
  require every i, high in ceilings {
    if high.allows(bundle) { is_settled(lowered, ceilings, i, key, limit) }
  }

  claim has_way(lowered, ceilings, bundle, ceilings[at], key)

  decreases ceilings[at].height(key)

  spec high = ceilings[at]
  if not any low in lowered { contains_lowered(low, high, key, limit) } {
    next = range_list(0, ceilings.size)
        .first_where(i => i != at and contains_lowered(ceilings[i], high, key, limit))
      else never
    if ceilings[next].allows(bundle) {
      prove not ceilings[next].contains(high)
      some_way_is_kept(lowered, ceilings, bundle, next, key)
    }
  }
}

proof fn each_way_is_kept<K: Key + Copy + Owned>(
  lowered: [Ceiling<K>],
  ceilings: [Ceiling<K>],
  too_high: [Size],
  bundle: Bundle<K>,
  key: K,
) {
  require are_distinct_maximums(ceilings),
    are_lowered(lowered, ceilings, too_high, key, bundle.amount(key) - 1)
  require every at, ceiling in ceilings { too_high.has(at) == ceiling.allows(bundle) }
  claim has_each_way(lowered, ceilings, bundle, key)
  claim every low in lowered {
    is_new(low, ceilings, bundle) and is_just_short(low, bundle, key)
  }

  prove every at, high in ceilings {
    if high.allows(bundle) { has_way(lowered, ceilings, bundle, high, key) }
  } by {
    some_way_is_kept(lowered, ceilings, bundle, at, key)
  }
}

proof fn different_keys_do_not_clash<K: Key + Copy + Owned>(
  earlier: [Ceiling<K>],
  more: [Ceiling<K>],
  bundle: Bundle<K>,
  key: K,
) {
  require are_distinct_maximums(earlier), are_distinct_maximums(more)
  require every low in earlier {
    any done: K { done != key and is_just_short(low, bundle, done) }
  }

  require every low in more { is_just_short(low, bundle, key) }
  claim are_distinct_maximums(earlier + more)
}

proof fn one_more_key<K: Key + Copy + Owned>(
  earlier: [Ceiling<K>],
  more: [Ceiling<K>],
  ceilings: [Ceiling<K>],
  too_high: [Size],
  bundle: Bundle<K>,
  key: K,
) {
  require every at, ceiling in ceilings { too_high.has(at) == ceiling.allows(bundle) }
  require if are_distinct_maximums(ceilings) {
    are_lowered(more, ceilings, too_high, key, bundle.amount(key) - 1)
      and are_distinct_maximums(earlier)
      and every low in earlier {
        any done: K { done != key and is_just_short(low, bundle, done) }
      }
  }

  claim if are_distinct_maximums(ceilings) {
    are_distinct_maximums(earlier + more)
      and has_each_way(more, ceilings, bundle, key)
      and every low in more {
        is_new(low, ceilings, bundle) and is_just_short(low, bundle, key)
      }
  } by {
    each_way_is_kept(more, ceilings, too_high, bundle, key)
    different_keys_do_not_clash(earlier, more, bundle, key)
  }
}

proof fn every_key_is_done<K: Key + Copy + Owned>(
  before: [Ceiling<K>],
  kept: [Ceiling<K>],
  lowered: [Ceiling<K>],
  bundle: Bundle<K>,
) {
  require identical(kept, before.filter(ceiling => not ceiling.allows(bundle)))
  require if are_distinct_maximums(before) {
    has_ways_apart_from(SpecMap(), lowered, before, bundle)
  }

  claim if are_distinct_maximums(before) { is_ruled_out(kept + lowered, before, bundle) } by {
    nothing_is_lost(before, kept, lowered, bundle)
  }
}

proof fn nothing_is_lost<K: Key + Copy + Owned>(
  before: [Ceiling<K>],
  kept: [Ceiling<K>],
  lowered: [Ceiling<K>],
  bundle: Bundle<K>,
) {
  require are_distinct_maximums(before), are_distinct_maximums(lowered)
  require identical(kept, before.filter(ceiling => not ceiling.allows(bundle)))
  require every low in lowered { is_new(low, before, bundle) and not low.allows(bundle) }
  require every key, _ in bundle.amounts { has_each_way(lowered, before, bundle, key) }
  claim is_ruled_out(kept + lowered, before, bundle)

  spec after = kept + lowered
  prove are_distinct_maximums(kept)
  prove every a in kept {
    every b in lowered { not a.contains(b) and not b.contains(a) }
  }

  prove every ceiling in after { any_contains(before, ceiling) and not ceiling.allows(bundle) }
  prove every high in before {
    every key, amount in bundle.amounts {
      if high.allows(bundle) {
        any ceiling in after { contains_lowered(ceiling, high, key, amount - 1) }
      }
    }
  }

  prove every high in before {
    every holdings: Bundle<K> {
      if high.allows(holdings) and not holdings.contains(bundle) { any_allows(after, holdings) }
    }
  }

  prove every high in before {
    every other: Ceiling<K> {
      if high.contains(other) and not other.allows(bundle) { any_contains(after, other) }
    }
  } by {
    if high.allows(bundle) { what_is_short_is_covered(after, high, other, bundle) }
  }
}
