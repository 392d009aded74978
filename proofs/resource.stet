// The terms and lemmas that tie the resources to the holdings and the offers.

part of resource

// A list of any size, for claims about lists that only a proof builds.
pub spec data Unbounded<K: Key + Copy + Owned> { bundles: List<Bundle<K>> }

// Whether a choice stays within every capacity.
pub spec fn fits<K: Key + Copy + Owned>(resources: [Resource<K>], choice: [Bundle<K>]) -> Bool {
  every resource in resources { total_of(choice, resource.key) <= resource.capacity }
}

pub spec fn Resource.bought_for<K: Key + Copy + Owned>(self, choice: [Bundle<K>]) -> Int {
  max(total_of(choice, @key) - @held, 0)
}

pub spec fn Resource.counted_twice(self, first: Int, second: Int) -> Int {
  max(min(first, @held) + min(second, @held) - @held, 0)
}

// What a choice would buy if each of its bundles had all the holdings to itself.
pub spec fn Resource.bought_apart<K: Key + Copy + Owned>(self, choice: [Bundle<K>]) -> Int {
  claim 0 <= result <= @bought_for(choice)

  choice.sum(bundle => max(bundle.amount(@key) - @held, 0))
}

// What a choice costs, however large that is.
pub spec fn charge<K: Key + Copy + Owned>(resources: [Resource<K>], choice: [Bundle<K>]) -> Int {
  claim result >= 0

  resources.sum(resource => resource.price * resource.bought_for(choice))
}

pub spec fn is_used<K: Key + Copy + Owned>(jobs: [Requirement<K>], key: K) -> Bool {
  any job in jobs {
    any bundle in job.bundles() { bundle.amounts.has(key) }
  }
}

pub spec fn is_listed<K: Key + Copy + Owned>(resources: [Resource<K>], key: K) -> Bool {
  any resource in resources { resource.key == key }
}

// Whether these resources say all that matters about a choice for the jobs.
pub spec fn are_the_resources<K: Key + Copy + Owned>(
  resources: [Resource<K>],
  jobs: [Requirement<K>],
  holdings: Bundle<K>,
  offers: [Offer<K>],
) -> Bool {
  (every resource in resources { resource.held == holdings.amount(resource.key) })
    and (every key: K {
      if is_used(jobs, key) { is_listed(resources, key) }
    })
    and every choice: List<Bundle<K>> {
      if is_choice(jobs, choice) {
        fits(resources, choice) == can_buy(choice, holdings, offers)
          and charge(resources, choice) == cost_of(choice, holdings, offers)
      }
    }
}

// Whether no key is listed twice.
pub spec fn are_distinct<K: Key + Copy + Owned>(resources: [Resource<K>]) -> Bool {
  every i, resource in resources {
    every j, other in resources { i == j or resource.key != other.key }
  }
}

spec fn is_offered<K: Key + Copy + Owned>(offers: [Offer<K>], key: K) -> Bool {
  any offer in offers { offer.key == key }
}

// Whether a resource has what the holdings and the offers say about its key.
spec fn is_described<K: Key + Copy + Owned>(
  resource: Resource<K>,
  holdings: Bundle<K>,
  offers: [Offer<K>],
) -> Bool {
  resource.held == holdings.amount(resource.key)
    and (is_offered(offers, resource.key) or resource.capacity == resource.held)
    and every offer in offers {
      if offer.key == resource.key {
        resource.capacity
          == if offer.limit is some(limit) { resource.held + limit } else { unlimited }
      }
    }
}

pub proof fn unused_key_is_not_chosen<K: Key + Copy + Owned>(
  jobs: [Requirement<K>],
  choice: [Bundle<K>],
  key: K,
) {
  require is_choice(jobs, choice)
  claim is_used(jobs, key) or total_of(choice, key) == 0
}

proof fn fits_if_for_sale<K: Key + Copy + Owned>(
  resources: [Resource<K>],
  jobs: [Requirement<K>],
  holdings: Bundle<K>,
  offers: [Offer<K>],
  choice: [Bundle<K>],
) {
  require are_valid(offers), is_choice(jobs, choice), choice.size <= 1 << 56
  require every resource in resources { is_described(resource, holdings, offers) }
  require every key: K {
    if is_used(jobs, key) { is_listed(resources, key) }
  }

  claim fits(resources, choice) == can_buy(choice, holdings, offers)

  prove every key: K { is_used(jobs, key) or total_of(choice, key) == 0 } by {
    unused_key_is_not_chosen(jobs, choice, key)
  }

  prove every key: K { total_of(choice, key) <= unlimited } by {
    sum_bounds(choice, bundle => bundle.amount(key), 0, Int.max_value())
  }
}
