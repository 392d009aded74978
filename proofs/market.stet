// The terms and lemmas that the market's proofs use.

part of market

spec fn is_demand<K: Key + Copy + Owned>(
  demand: Demand,
  resources: [Resource<K>],
  jobs: [Requirement<K>],
  key: K,
) -> Bool {
  demand.most == most_over(resources, jobs, key)
    and demand.is_shared == (users(resources, jobs, key) > 1)
}

// The part of a bundle's score that's for these keys.
spec fn points_of_keys<K: Key + Copy + Owned>(
  resources: [Resource<K>],
  bundle: Bundle<K>,
  keys: SpecSet<K>,
) -> Int {
  resources.sum(resource => points_if(keys.has(resource.key), resource, bundle))
}

spec fn points_if<K: Key + Copy + Owned>(
  counts: Bool,
  resource: Resource<K>,
  bundle: Bundle<K>,
) -> Int {
  claim result >= 0

  if counts {
    points(resource.price, max(bundle.amount(resource.key) - resource.held, 0))
  } else {
    0
  }
}

proof fn one_more_key<K: Key + Copy + Owned>(
  market: Market<K>,
  bundle: Bundle<K>,
  done: SpecSet<K>,
  key: K,
) {
  require not done.has(key)
  claim points_of_keys(market.resources, bundle, done.with_key(key))
    == points_of_keys(market.resources, bundle, done)
      + if market.by_key.get(key) is some(resource) { points_if(true, resource, bundle) } else { 0 }
}

proof fn a_lone_user_adds_up<K: Key + Copy + Owned>(
  resources: [Resource<K>],
  jobs: [Requirement<K>],
  choice: [Bundle<K>],
  resource: Resource<K>,
) {
  require is_usable_choice(resources, jobs, choice),
    any listed in resources { identical(listed, resource) }
  claim if users(resources, jobs, resource.key) <= 1 {
    total_of(choice, resource.key) <= resource.capacity
      and resource.bought_apart(choice) == resource.bought_for(choice)
  }

  decreases jobs.size

  if jobs.size > 0 {
    spec last = jobs.size - 1
    prove is_usable_choice(resources, jobs[..last], choice[..last])
    a_lone_user_adds_up(resources, jobs[..last], choice[..last], resource)
    within_the_most(resources, jobs[..last], choice[..last], resource.key)
    prove choice[last].amount(resource.key)
      <= most_in(resources, jobs[last].bundles(), resource.key)
  }
}
