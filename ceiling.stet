// Upper limits on resources, which describe holdings that fall short.

import random
import ./bundle { Amount, Bundle }

// A key that isn't listed is unlimited, since no amount of it would help. That's the opposite of a
// bundle, so here a limit of zero is stored.
pub type Ceiling<K: Key + Copy + Owned> { pub readonly limits: Map<K, Amount> }
  // A limit of the largest Int would be a second way to say unlimited, and `==` would be wrong.
  claim every _, limit in @limits { limit < Int.max_value() }

Ceiling is Equal

Ceiling<K: Key + Copy + Owned + Shown> is Shown {
  fn text(self) -> Text {
    if @limits.is_empty() { return "anything" }
    "at most \{{@limits.map((key, limit) => "{key}: {limit}").join(", ")}}"
  }
}

// This many ceilings are never a reason to start again.
const too_few_to_matter = 32

// Returns none if the key is unlimited.
pub fn Ceiling.limit(self, key: K) -> Amount? { @limits.get(key) }

// Whether the holdings are within every limit.
pub fn Ceiling.allows(self, holdings: Bundle<K>) -> Bool {
  claim result == every key: K {
    if @limit(key) is some(limit) { holdings.amount(key) <= limit }
  }

  holdings.amounts.all((key, amount) => not (@limit(key) is some(limit) and amount > limit))
}

// Whether this ceiling is at least as high as the other for every key.
pub fn Ceiling.contains(self, other: Ceiling<K>) -> Bool {
  claim result == every key: K {
    if @limit(key) is some(limit) { other.limit(key) is some(lower) and lower <= limit }
  }

  @limits.all((key, limit) => other.limit(key) is some(lower) and lower <= limit)
}

// Returns the highest ceilings that allow none of these bundles.
pub fn highest_below<K: Key + Copy + Owned>(bundles: [Bundle<K>]) -> List<Ceiling<K>> {
  claim are_highest_below(result, bundles)

  // Keys have no order of their own, and a few orders make far more ceilings along the way than the
  // rest do. So the order that they were met in takes turns with shuffled ones, and each turn gets
  // further before it gives up. The seed is fixed, so that a call always gives the same list.
  met = keys_as_met(bundles)
  var patience: Size = 2, rng = random.new(0)
  loop {
    invariant patience >= 2
    decreases (1 << 56) - patience

    if rule_out_all(bundles, met, patience) is some(ceilings) { return ceilings }
    var shuffled = copy met
    rng.shuffle(edit shuffled)
    if rule_out_all(bundles, shuffled, patience) is some(ceilings) { return ceilings }
    patience = min(2 * patience, 1 << 56)
  }
}

fn keys_as_met<K: Key + Copy + Owned>(bundles: [Bundle<K>]) -> List<K> {
  var keys = Set<K>()
  for bundle in bundles {
    for key, _ in bundle.amounts { keys.add(key) }
  }

  keys.keys()
}

// Takes the bundles in stages, by their last key and its amount. After each stage there are never
// more ceilings than at the end, but partway through one there may be. It gives up if there are
// over `patience` times as many as it knows that there have to be.
fn rule_out_all<K: Key + Copy + Owned>(
  bundles: [Bundle<K>],
  keys: [K],
  patience: Size,
) -> List<Ceiling<K>>? {
  claim if result is some(ceilings) { are_highest_below(ceilings, bundles) }
  claim result is not none or patience < 1 << 56

  var numbers = Map<K, Size>()
  for number, key in keys { numbers[key] = number }

  var ceilings: List<Ceiling<K>> = [Ceiling { limits: Map() }]
  var stage: (Size, Amount)? = none, known = too_few_to_matter

  // A bundle with one key never adds to the ceilings, so it's cheapest while there's just one.
  ordered = bundles.sorted_by(bundle => (bundle.amounts.size > 1, last_key_first(bundle, numbers)))
  for at, bundle in ordered {
    invariant known >= too_few_to_matter
    invariant are_highest_below(ceilings, ordered[..at])

    last: (Size, Amount)? = last_key_first(bundle, numbers).first()
    if last != stage {
      stage = last
      known = max(known, ceilings.size)
    }

    if ceilings.size / known > patience { return none }
    rule_out(edit ceilings, bundle)
  }

  ceilings
}

// A bundle's amounts, each with the number of its key.
fn last_key_first<K: Key + Copy + Owned>(
  bundle: Bundle<K>,
  numbers: Map<K, Size>,
) -> List<(Size, Amount)> {
  bundle.amounts.filter_map((key, amount) => (try numbers.get(key), amount)).sorted().reversed()
}

// Lowers the ceilings just enough that none allows the bundle.
fn rule_out<K: Key + Copy + Owned>(edit ceilings: List<Ceiling<K>>, bundle: Bundle<K>) {
  proved require are_distinct_maximums(ceilings)
  claim are_distinct_maximums(ceilings)
  claim every holdings: Bundle<K> {
    any_allows(ceilings, holdings)
      == (any_allows(old ceilings, holdings) and not holdings.contains(bundle))
  }

  claim every other: Ceiling<K> {
    any_contains(ceilings, other)
      == (any_contains(old ceilings, other) and not other.allows(bundle))
  }

  too_high = ceilings.filter(ceiling => ceiling.allows(bundle))
  ceilings.retain(ceiling => not ceiling.allows(bundle))
  spec kept = ceilings
  for at, ceiling in too_high {
    invariant are_distinct_maximums(ceilings)
    invariant every holdings: Bundle<K> {
      any_allows(ceilings, holdings)
        == (any_allows(kept, holdings)
          or (any_allows(too_high[..at], holdings) and not holdings.contains(bundle)))
    }

    invariant every other: Ceiling<K> {
      any_contains(ceilings, other)
        == (any_contains(kept, other)
          or (any_contains(too_high[..at], other) and not other.allows(bundle)))
    }

    add_lowered(edit ceilings, ceiling, bundle)
  }
}

// Adds each way to lower a ceiling below a bundle, which is to be one short of one of its keys.
fn add_lowered<K: Key + Copy + Owned>(
  edit ceilings: List<Ceiling<K>>,
  high: Ceiling<K>,
  bundle: Bundle<K>,
) {
  proved require are_distinct_maximums(ceilings), high.allows(bundle)
  claim are_distinct_maximums(ceilings)
  claim every holdings: Bundle<K> {
    any_allows(ceilings, holdings)
      == (any_allows(old ceilings, holdings)
        or (high.allows(holdings) and not holdings.contains(bundle)))
  }

  claim every other: Ceiling<K> {
    any_contains(ceilings, other)
      == (any_contains(old ceilings, other) or (high.contains(other) and not other.allows(bundle)))
  }

  for key, amount in bundle.amounts {
    invariant every holdings: Bundle<K> {
      any_allows(ceilings, holdings)
        == (any_allows(old ceilings, holdings)
          or (high.allows(holdings) and any done, needed in bundle.amounts {
            not _rest.has(done) and holdings.amount(done) < needed
          }))
    }

    invariant every other: Ceiling<K> {
      any_contains(ceilings, other)
        == (any_contains(old ceilings, other)
          or (high.contains(other) and any done, needed in bundle.amounts {
            not _rest.has(done) and other.limit(done) is some(limit) and limit < needed
          }))
    }

    // Nothing falls short of 0. Bundle claims not to store one, but a program that imports this
    // package can't use that claim to prove that the limit is an Amount.
    if amount > 0 { add_if_highest(edit ceilings, high.lowered(key, amount - 1)) }
  }
}

fn Ceiling.lowered(self, key: K, limit: Amount) -> Ceiling<K> {
  proved require if @limit(key) is some(higher) { limit <= higher } else { limit < Int.max_value() }
  claim every holdings: Bundle<K> {
    result.allows(holdings) == (@allows(holdings) and holdings.amount(key) <= limit)
  }

  claim every other: Ceiling<K> {
    result.contains(other)
      == (@contains(other) and other.limit(key) is some(lower) and lower <= limit)
  }

  var limits = copy @limits
  limits[key] = limit
  Ceiling { limits }
}

fn add_if_highest<K: Key + Copy + Owned>(edit ceilings: List<Ceiling<K>>, take added: Ceiling<K>) {
  proved require are_distinct_maximums(ceilings)
  claim are_distinct_maximums(ceilings)
  claim every holdings: Bundle<K> {
    any_allows(ceilings, holdings)
      == (any_allows(old ceilings, holdings) or (old added).allows(holdings))
  }

  claim every other: Ceiling<K> {
    any_contains(ceilings, other)
      == (any_contains(old ceilings, other) or (old added).contains(other))
  }

  if ceilings.any(listed => listed.contains(added)) { return }
  ceilings.retain(listed => not added.contains(listed))
  ceilings.push(added)
}

pub spec fn any_allows<K: Key + Copy + Owned>(ceilings: [Ceiling<K>], holdings: Bundle<K>) -> Bool {
  any ceiling in ceilings { ceiling.allows(holdings) }
}

pub spec fn any_contains<K: Key + Copy + Owned>(ceilings: [Ceiling<K>], other: Ceiling<K>) -> Bool {
  any ceiling in ceilings { ceiling.contains(other) }
}

// Whether these are just the highest ceilings that allow none of the bundles.
pub spec fn are_highest_below<K: Key + Copy + Owned>(
  ceilings: [Ceiling<K>],
  bundles: [Bundle<K>],
) -> Bool {
  are_distinct_maximums(ceilings)
    and (every holdings: Bundle<K> {
      any_allows(ceilings, holdings) == every bundle in bundles { not holdings.contains(bundle) }
    })
    and every other: Ceiling<K> {
      any_contains(ceilings, other) == every bundle in bundles { not other.allows(bundle) }
    }
}

// Whether no listed ceiling contains another.
pub spec fn are_distinct_maximums<K: Key + Copy + Owned>(ceilings: [Ceiling<K>]) -> Bool {
  every i, ceiling in ceilings {
    every j, other in ceilings { i == j or not ceiling.contains(other) }
  }
}
