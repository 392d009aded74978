// The terms that the claims about plans are written in. A choice is a list with a bundle for each
// job. Nothing here runs, and its arithmetic is exact.

import ./bundle { Bundle, to_buy }
import ./enough { Requirement }
import ./offer { Offer }

// Whether each job has one of its minimum bundles.
pub spec fn is_choice<K: Key + Copy + Owned>(jobs: [Requirement<K>], choice: [Bundle<K>]) -> Bool {
  choice.size == jobs.size and every at, job in jobs { job.bundles().has(choice[at]) }
}

// Whether all that a choice needs beyond the holdings is for sale.
pub spec fn can_buy<K: Key + Copy + Owned>(
  choice: [Bundle<K>],
  holdings: Bundle<K>,
  offers: [Offer<K>],
) -> Bool {
  every key: K {
    to_buy(choice, holdings, key) == 0 or any offer in offers {
      offer.key == key
        and not (offer.limit is some(limit) and to_buy(choice, holdings, key) > limit)
    }
  }
}

pub spec fn cost_of<K: Key + Copy + Owned>(
  choice: [Bundle<K>],
  holdings: Bundle<K>,
  offers: [Offer<K>],
) -> Int {
  offers.sum(offer => offer.price * to_buy(choice, holdings, offer.key))
}
