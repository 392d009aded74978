// What a search has to know about each key that the jobs use.

import ./bundle { Amount, Bundle, to_buy, total_of }
import ./choice { can_buy, cost_of, is_choice }
import ./enough { Requirement }
import ./offer { Offer, are_valid, is_in_range }

// No list is long enough for its amounts to add up to this.
pub const unlimited: i128 = 1 << 120

// An amount that's added up over several jobs.
pub type Total = i128 where 0 <= it <= unlimited

// The capacity is the most that the jobs can use, which is what's held and what's for sale.
pub data Resource<K: Owned> { key: K, held: Amount, price: Amount, capacity: Total }

// Lists each key that some job could use. Offers and holdings of other keys can't affect a plan, so
// leaving them out keeps a long price list from slowing the search.
pub fn resources_of<K: Key + Copy + Owned>(
  jobs: [Requirement<K>],
  holdings: Bundle<K>,
  offers: [Offer<K>],
) -> List<Resource<K>> {
  require offers.all(offer => is_in_range(offer))
  proved require are_valid(offers)
  claim are_distinct(result) and are_the_resources(result, jobs, holdings, offers)

  var unlisted = keys_of(jobs), resources = List<Resource<K>>()
  for at, offer in offers {
    invariant every key: K {
      unlisted.has(key) == (is_used(jobs, key) and not is_offered(offers[..at], key))
    }

    invariant every key: K {
      if is_used(jobs, key) { unlisted.has(key) or is_listed(resources, key) }
    }

    invariant are_distinct(resources) and every listed in resources { not unlisted.has(listed.key) }
    invariant every resource in resources { is_described(resource, holdings, offers) }
    invariant every choice: List<Bundle<K>> {
      if is_choice(jobs, choice) {
        charge(resources, choice) == cost_of(choice, holdings, offers[..at])
      }
    }

    prove every choice: List<Bundle<K>> {
      if is_choice(jobs, choice) and not is_used(jobs, offer.key) {
        total_of(choice, offer.key) == 0
      }
    } by {
      unused_key_is_not_chosen(jobs, choice, offer.key)
    }

    if not unlisted.swap_remove(offer.key) { continue }
    held = holdings.amount(offer.key)
    capacity = if offer.limit is some(limit) { i128(held) + limit } else { unlimited }
    resources.push(Resource { key: offer.key, held, price: offer.price, capacity })
  }

  for key in unlisted {
    invariant every other: K {
      if is_used(jobs, other) { _rest.has(other) or is_listed(resources, other) }
    }

    invariant are_distinct(resources) and every listed in resources { not _rest.has(listed.key) }
    invariant every resource in resources { is_described(resource, holdings, offers) }
    invariant every choice: List<Bundle<K>> {
      if is_choice(jobs, choice) {
        charge(resources, choice) == cost_of(choice, holdings, offers)
      }
    }

    held = holdings.amount(key)
    resources.push(Resource { key, held, price: 0, capacity: held })
  }

  prove every choice: List<Bundle<K>> {
    if is_choice(jobs, choice) { fits(resources, choice) == can_buy(choice, holdings, offers) }
  } by {
    fits_if_for_sale(resources, jobs, holdings, offers, choice)
  }

  resources
}

fn keys_of<K: Key + Copy + Owned>(jobs: [Requirement<K>]) -> Set<K> {
  claim every key: K { result.has(key) == is_used(jobs, key) }

  var keys = Set<K>()
  for i, job in jobs {
    invariant every key: K { keys.has(key) == is_used(jobs[..i], key) }

    for j, bundle in job.bundles() {
      invariant every key: K {
        keys.has(key)
          == (is_used(jobs[..i], key) or any done in job.bundles()[..j] { done.amounts.has(key) })
      }

      for key, _ in bundle.amounts { keys.add(key) }
    }
  }

  keys
}

// How much of the holdings two sets of jobs would both count on, and so have to buy if they met.
pub fn Resource.overlap(self, first: Total, second: Total) -> Amount {
  claim result == @counted_twice(first, second)

  Int(max(min(first, @held) + min(second, @held) - @held, 0))
}

// What's left of the holdings, not counting any that the later jobs couldn't use.
pub fn Resource.useful(self, used: Total, later: Total) -> Amount {
  if used < @held { Int(min(@held - used, later)) } else { 0 }
}

// A list of any size, for claims about lists that only a proof builds.
pub spec data Unbounded<K: Key + Copy + Owned> { bundles: List<Bundle<K>> }

// Whether a choice stays within every capacity.
pub spec fn fits<K: Key + Copy + Owned>(resources: [Resource<K>], choice: [Bundle<K>]) -> Bool {
  every resource in resources { total_of(choice, resource.key) <= resource.capacity }
}

pub spec fn Resource.bought_for<K: Key + Copy + Owned>(self, choice: [Bundle<K>]) -> Int {
  max(total_of(choice, @key) - @held, 0)
}

pub spec fn Resource.counted_twice(self, first: Int, second: Int) -> Int {
  max(min(first, @held) + min(second, @held) - @held, 0)
}

// What a choice would buy if each of its bundles had all the holdings to itself.
pub spec fn Resource.bought_apart<K: Key + Copy + Owned>(self, choice: [Bundle<K>]) -> Int {
  claim 0 <= result <= @bought_for(choice)

  choice.sum(bundle => max(bundle.amount(@key) - @held, 0))
}

// What a choice costs, however large that is.
pub spec fn charge<K: Key + Copy + Owned>(resources: [Resource<K>], choice: [Bundle<K>]) -> Int {
  claim result >= 0

  resources.sum(resource => resource.price * resource.bought_for(choice))
}

// Whether this is how much a choice uses of each resource.
pub spec fn is_usage<K: Key + Copy + Owned>(
  resources: [Resource<K>],
  used: [Total],
  choice: [Bundle<K>],
) -> Bool {
  used.size == resources.size
    and every at, resource in resources { used[at] == total_of(choice, resource.key) }
}

pub spec fn is_used<K: Key + Copy + Owned>(jobs: [Requirement<K>], key: K) -> Bool {
  any job in jobs {
    any bundle in job.bundles() { bundle.amounts.has(key) }
  }
}

pub spec fn is_listed<K: Key + Copy + Owned>(resources: [Resource<K>], key: K) -> Bool {
  any resource in resources { resource.key == key }
}

// Whether these resources say all that matters about a choice for the jobs.
pub spec fn are_the_resources<K: Key + Copy + Owned>(
  resources: [Resource<K>],
  jobs: [Requirement<K>],
  holdings: Bundle<K>,
  offers: [Offer<K>],
) -> Bool {
  (every resource in resources { resource.held == holdings.amount(resource.key) })
    and (every key: K {
      if is_used(jobs, key) { is_listed(resources, key) }
    })
    and every choice: List<Bundle<K>> {
      if is_choice(jobs, choice) {
        fits(resources, choice) == can_buy(choice, holdings, offers)
          and charge(resources, choice) == cost_of(choice, holdings, offers)
      }
    }
}

// Whether no key is listed twice.
pub spec fn are_distinct<K: Key + Copy + Owned>(resources: [Resource<K>]) -> Bool {
  every i, resource in resources {
    every j, other in resources { i == j or resource.key != other.key }
  }
}

spec fn is_offered<K: Key + Copy + Owned>(offers: [Offer<K>], key: K) -> Bool {
  any offer in offers { offer.key == key }
}

// Whether a resource has what the holdings and the offers say about its key.
spec fn is_described<K: Key + Copy + Owned>(
  resource: Resource<K>,
  holdings: Bundle<K>,
  offers: [Offer<K>],
) -> Bool {
  resource.held == holdings.amount(resource.key)
    and (is_offered(offers, resource.key) or resource.capacity == resource.held)
    and every offer in offers {
      if offer.key == resource.key {
        resource.capacity
          == if offer.limit is some(limit) { resource.held + limit } else { unlimited }
      }
    }
}

pub proof fn unused_key_is_not_chosen<K: Key + Copy + Owned>(
  jobs: [Requirement<K>],
  choice: [Bundle<K>],
  key: K,
) {
  require is_choice(jobs, choice)
  claim is_used(jobs, key) or total_of(choice, key) == 0
}

proof fn fits_if_for_sale<K: Key + Copy + Owned>(
  resources: [Resource<K>],
  jobs: [Requirement<K>],
  holdings: Bundle<K>,
  offers: [Offer<K>],
  choice: [Bundle<K>],
) {
  require are_valid(offers), is_choice(jobs, choice), choice.size <= 1 << 56
  require every resource in resources { is_described(resource, holdings, offers) }
  require every key: K {
    if is_used(jobs, key) { is_listed(resources, key) }
  }

  claim fits(resources, choice) == can_buy(choice, holdings, offers)

  prove every key: K { is_used(jobs, key) or total_of(choice, key) == 0 } by {
    unused_key_is_not_chosen(jobs, choice, key)
  }

  prove every key: K { total_of(choice, key) <= unlimited } by {
    sum_bounds(choice, bundle => bundle.amount(key), 0, Int.max_value())
  }
}
