// What a search has to know about each key that the jobs use.

import ./bundle { Amount, Bundle }
import ./enough { Requirement }
import ./offer { Offer, are_valid }

// No list is long enough for its amounts to add up to this.
pub const unlimited: i128 = 1 << 120

// An amount that's added up over several jobs.
pub type Total = i128 where 0 <= it <= unlimited

// The capacity is the most that the jobs can use, which is what's held and what's for sale.
pub data Resource<K: Owned> { key: K, held: Amount, price: Amount, capacity: Total }

// Lists each key that some job could use. Offers and holdings of other keys can't affect a plan, so
// leaving them out keeps a long price list from slowing the search.
pub fn resources_of<K: Key + Copy + Owned>(
  jobs: [Requirement<K>],
  holdings: Bundle<K>,
  offers: [Offer<K>],
) -> List<Resource<K>> {
  proved require are_valid(offers)

  var unlisted = keys_of(jobs), resources = List<Resource<K>>()
  for offer in offers {
    if not unlisted.swap_remove(offer.key) { continue }
    held = holdings.amount(offer.key)
    capacity = if offer.limit is some(limit) { i128(held) + limit } else { unlimited }
    resources.push(Resource { key: offer.key, held, price: offer.price, capacity })
  }

  for key in unlisted {
    held = holdings.amount(key)
    resources.push(Resource { key, held, price: 0, capacity: held })
  }

  resources
}

fn keys_of<K: Key + Copy + Owned>(jobs: [Requirement<K>]) -> Set<K> {
  var keys = Set<K>()
  for job in jobs {
    for bundle in job.bundles() {
      for key, _ in bundle.amounts { keys.add(key) }
    }
  }

  keys
}

pub fn Resource.bought(self, used: i128) -> i128 {
  if used > @held { used - @held } else { 0 }
}

// What's left of the holdings, not counting any that the later jobs couldn't use.
pub fn Resource.useful(self, used: Total, later: Total) -> Amount {
  if used < @held { Int(min(@held - used, later)) } else { 0 }
}

// What it costs to use this much of each resource, or none if that's too large.
pub fn cost_of_using<K: Owned>(resources: [Resource<K>], used: [Total]) -> Amount? {
  require used.size == resources.size

  var cost: Amount = 0
  for at, resource in resources {
    charge = try resource.bought(used[at]).checked_mul(resource.price)
    cost = try Amount.of(try charge.checked_add(cost))
  }

  cost
}
