// What a search has to know about each key that the jobs use.

part proofs/resource

import ./bundle { Amount, Bundle }
import ./choice { can_buy, cost_of, is_choice, total_of }
import ./enough { Requirement }
import ./offer { Offer, PriceList, are_valid }

// No list is long enough for its amounts to add up to this.
pub const unlimited: i128 = 1 << 120

// An amount that's added up over several jobs.
pub type Total = i128 where 0 <= it <= unlimited

// The capacity is the most that the jobs can use, which is what's held and what's for sale.
pub data Resource<K: Owned> { key: K, held: Amount, price: Amount, capacity: Total }

// Lists each key that some job could use. Offers and holdings of other keys can't affect a plan, so
// leaving them out keeps a long price list from slowing the search.
pub fn resources_of<K: Key + Copy + Owned>(
  jobs: [Requirement<K>],
  holdings: Bundle<K>,
  prices: PriceList<K>,
) -> List<Resource<K>> {
  spec offers = prices.offers
  claim are_distinct(result) and are_the_resources(result, jobs, holdings, offers)

  var unlisted = keys_of(jobs), resources = List<Resource<K>>()
  for at, offer in prices.offers {
    invariant every key: K {
      unlisted.has(key) == (is_used(jobs, key) and not is_offered(offers[..at], key))
    }

    invariant every key: K {
      if is_used(jobs, key) { unlisted.has(key) or is_listed(resources, key) }
    }

    invariant are_distinct(resources) and every listed in resources { not unlisted.has(listed.key) }
    invariant every resource in resources { is_described(resource, holdings, offers) }
    invariant every choice: List<Bundle<K>> {
      if is_choice(jobs, choice) {
        charge(resources, choice) == cost_of(choice, holdings, offers[..at])
      }
    }

    prove every choice: List<Bundle<K>> {
      if is_choice(jobs, choice) and not is_used(jobs, offer.key) {
        total_of(choice, offer.key) == 0
      }
    } by {
      unused_key_is_not_chosen(jobs, choice, offer.key)
    }

    if not unlisted.swap_remove(offer.key) { continue }
    held = holdings.amount(offer.key)
    capacity = if offer.limit is some(limit) { i128(held) + limit } else { unlimited }
    resources.push(Resource { key: offer.key, held, price: offer.price, capacity })
  }

  for key in unlisted {
    invariant every other: K {
      if is_used(jobs, other) { _rest.has(other) or is_listed(resources, other) }
    }

    invariant are_distinct(resources) and every listed in resources { not _rest.has(listed.key) }
    invariant every resource in resources { is_described(resource, holdings, offers) }
    invariant every choice: List<Bundle<K>> {
      if is_choice(jobs, choice) {
        charge(resources, choice) == cost_of(choice, holdings, offers)
      }
    }

    held = holdings.amount(key)
    resources.push(Resource { key, held, price: 0, capacity: held })
  }

  prove every choice: List<Bundle<K>> {
    if is_choice(jobs, choice) { fits(resources, choice) == can_buy(choice, holdings, offers) }
  } by {
    fits_if_for_sale(resources, jobs, holdings, offers, choice)
  }

  resources
}

fn keys_of<K: Key + Copy + Owned>(jobs: [Requirement<K>]) -> Set<read K> {
  claim every key: K { result.has(key) == is_used(jobs, key) }

  var keys = Set<read K>()
  for i, job in jobs {
    invariant every key: K { keys.has(key) == is_used(jobs[..i], key) }

    for j, bundle in job.bundles() {
      invariant every key: K {
        keys.has(key)
          == (is_used(jobs[..i], key) or any done in job.bundles()[..j] { done.amounts.has(key) })
      }

      for key, _ in bundle.amounts { keys.add(key) }
    }
  }

  keys
}

// How much of the holdings two sets of jobs would both count on, and so have to buy if they met.
pub fn Resource.overlap(self, first: Total, second: Total) -> Amount {
  claim result == @counted_twice(first, second)

  Int(max(min(first, @held) + min(second, @held) - @held, 0))
}
