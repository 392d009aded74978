// The terms that the claims about plans are written in. A choice is a list with a bundle for each
// job. Nothing here runs, and its arithmetic is exact.

import ./bundle { Bundle }
import ./enough { Requirement }
import ./offer { Offer }

pub spec fn total_of<K: Key + Copy + Owned>(bundles: [Bundle<K>], key: K) -> Int {
  claim result >= 0

  bundles.sum(bundle => bundle.amount(key))
}

// How much of a key these bundles together need beyond the holdings.
pub spec fn to_buy<K: Key + Copy + Owned>(
  bundles: [Bundle<K>],
  holdings: Bundle<K>,
  key: K,
) -> Int {
  max(total_of(bundles, key) - holdings.amount(key), 0)
}

// Whether each job has one of its minimum bundles.
pub spec fn is_choice<K: Key + Copy + Owned>(jobs: [Requirement<K>], choice: [Bundle<K>]) -> Bool {
  choice.size == jobs.size and every at, job in jobs { job.bundles().has(choice[at]) }
}

// Whether all that a choice needs beyond the holdings is for sale.
pub spec fn can_buy<K: Key + Copy + Owned>(
  choice: [Bundle<K>],
  holdings: Bundle<K>,
  offers: [Offer<K>],
) -> Bool {
  every key: K {
    to_buy(choice, holdings, key) == 0 or any offer in offers {
      offer.key == key
        and not (offer.limit is some(limit) and to_buy(choice, holdings, key) > limit)
    }
  }
}

pub spec fn cost_of<K: Key + Copy + Owned>(
  choice: [Bundle<K>],
  holdings: Bundle<K>,
  offers: [Offer<K>],
) -> Int {
  offers.sum(offer => offer.price * to_buy(choice, holdings, offer.key))
}

// Whether a choice gives each job one of its bundles, and buys only what's for sale.
pub spec fn is_allowed<K: Key + Copy + Owned>(
  jobs: [Requirement<K>],
  choice: [Bundle<K>],
  holdings: Bundle<K>,
  offers: [Offer<K>],
) -> Bool {
  is_choice(jobs, choice) and can_buy(choice, holdings, offers)
}

// Whether the first choice's purchase is a strict part of the second's.
pub spec fn buys_less<K: Key + Copy + Owned>(
  first: [Bundle<K>],
  second: [Bundle<K>],
  holdings: Bundle<K>,
) -> Bool {
  (every key: K {
    to_buy(first, holdings, key) <= to_buy(second, holdings, key)
  }) and any key: K { to_buy(first, holdings, key) < to_buy(second, holdings, key) }
}

// Whether a choice is allowed, and no other that's allowed costs less.
pub spec fn is_cheapest<K: Key + Copy + Owned>(
  jobs: [Requirement<K>],
  choice: [Bundle<K>],
  holdings: Bundle<K>,
  offers: [Offer<K>],
) -> Bool {
  is_allowed(jobs, choice, holdings, offers) and every rival: List<Bundle<K>> {
    if is_allowed(jobs, rival, holdings, offers) {
      cost_of(choice, holdings, offers) <= cost_of(rival, holdings, offers)
    }
  }
}

// Whether a choice is one of the cheapest, and no other that's allowed buys a strict part of it.
pub spec fn is_best<K: Key + Copy + Owned>(
  jobs: [Requirement<K>],
  choice: [Bundle<K>],
  holdings: Bundle<K>,
  offers: [Offer<K>],
) -> Bool {
  is_cheapest(jobs, choice, holdings, offers) and every rival: List<Bundle<K>> {
    if is_allowed(jobs, rival, holdings, offers) { not buys_less(rival, choice, holdings) }
  }
}

pub spec fn buys_too_much<K: Key + Copy + Owned>(choice: [Bundle<K>], holdings: Bundle<K>) -> Bool {
  any key: K { to_buy(choice, holdings, key) > Int.max_value() }
}
