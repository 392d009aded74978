// The terms and lemmas that the market's proofs use.

part of market

pub spec fn is_usable<K: Key + Copy + Owned>(resources: [Resource<K>], bundle: Bundle<K>) -> Bool {
  every resource in resources { bundle.amount(resource.key) <= resource.capacity }
}

// Whether each job has one of its bundles, and each of those could be supplied by itself.
pub spec fn is_usable_choice<K: Key + Copy + Owned>(
  resources: [Resource<K>],
  jobs: [Requirement<K>],
  choice: [Bundle<K>],
) -> Bool {
  is_choice(jobs, choice) and every bundle in choice { is_usable(resources, bundle) }
}

// The score, with no limit, if each bundle had all the holdings to itself.
pub spec fn points_apart<K: Key + Copy + Owned>(
  resources: [Resource<K>],
  choice: [Bundle<K>],
) -> Int {
  claim result >= 0

  resources.sum(resource => points(resource.price, resource.bought_apart(choice)))
}

pub spec fn is_scarce<K: Key + Copy + Owned>(
  resources: [Resource<K>],
  jobs: [Requirement<K>],
  resource: Resource<K>,
) -> Bool {
  most = most_over(resources, jobs, resource.key)
  users(resources, jobs, resource.key) > 1
    and (most > resource.capacity or 0 < resource.held < most)
}

pub spec fn scarce_in<K: Key + Copy + Owned>(
  resources: [Resource<K>],
  jobs: [Requirement<K>],
) -> [Resource<K>] {
  resources.filter(resource => is_scarce(resources, jobs, resource))
}

// The most that a usable one of these bundles has of a key.
pub spec fn most_in<K: Key + Copy + Owned>(
  resources: [Resource<K>],
  bundles: [Bundle<K>],
  key: K,
) -> Int {
  claim 0 <= result <= Int.max_value()
  claim every bundle in bundles {
    if is_usable(resources, bundle) { bundle.amount(key) <= result }
  }

  last = bundles.last() else return 0
  earlier = most_in(resources, bundles[..bundles.size - 1], key)
  if is_usable(resources, last) { max(earlier, last.amount(key)) } else { earlier }
}

pub spec fn most_over<K: Key + Copy + Owned>(
  resources: [Resource<K>],
  jobs: [Requirement<K>],
  key: K,
) -> Int {
  claim result >= 0

  jobs.sum(job => most_in(resources, job.bundles(), key))
}

// How many jobs could use a key.
pub spec fn users<K: Key + Copy + Owned>(
  resources: [Resource<K>],
  jobs: [Requirement<K>],
  key: K,
) -> Int {
  claim (result == 0) == (most_over(resources, jobs, key) == 0)

  jobs.count(job => most_in(resources, job.bundles(), key) > 0)
}

spec fn is_demand<K: Key + Copy + Owned>(
  demand: Demand,
  resources: [Resource<K>],
  jobs: [Requirement<K>],
  key: K,
) -> Bool {
  demand.most == most_over(resources, jobs, key)
    and demand.is_shared == (users(resources, jobs, key) > 1)
}

// The part of a bundle's score that's for these keys.
spec fn points_of_keys<K: Key + Copy + Owned>(
  resources: [Resource<K>],
  bundle: Bundle<K>,
  keys: SpecSet<K>,
) -> Int {
  resources.sum(resource => points_if(keys.has(resource.key), resource, bundle))
}

spec fn points_if<K: Key + Copy + Owned>(
  counts: Bool,
  resource: Resource<K>,
  bundle: Bundle<K>,
) -> Int {
  claim result >= 0

  if counts {
    points(resource.price, max(bundle.amount(resource.key) - resource.held, 0))
  } else {
    0
  }
}

proof fn one_more_key<K: Key + Copy + Owned>(
  market: Market<K>,
  bundle: Bundle<K>,
  done: SpecSet<K>,
  key: K,
) {
  require not done.has(key)
  claim points_of_keys(market.resources, bundle, done.with_key(key))
    == points_of_keys(market.resources, bundle, done)
      + if market.by_key.get(key) is some(resource) { points_if(true, resource, bundle) } else { 0 }
}

// This is why the search only has to keep track of the scarce resources.
pub proof fn the_rest_add_up<K: Key + Copy + Owned>(
  resources: [Resource<K>],
  jobs: [Requirement<K>],
  choice: [Bundle<K>],
  resource: Resource<K>,
) {
  require is_usable_choice(resources, jobs, choice),
    any listed in resources { identical(listed, resource) }
  claim if not is_scarce(resources, jobs, resource) {
    total_of(choice, resource.key) <= resource.capacity
      and resource.bought_apart(choice) == resource.bought_for(choice)
  }

  within_the_most(resources, jobs, choice, resource.key)
  a_lone_user_adds_up(resources, jobs, choice, resource)
}

pub proof fn within_the_most<K: Key + Copy + Owned>(
  resources: [Resource<K>],
  jobs: [Requirement<K>],
  choice: [Bundle<K>],
  key: K,
) {
  require is_usable_choice(resources, jobs, choice)
  claim total_of(choice, key) <= most_over(resources, jobs, key)
  decreases jobs.size

  if jobs.size > 0 {
    within_the_most(resources, jobs[..jobs.size - 1], choice[..jobs.size - 1], key)
  }
}

proof fn a_lone_user_adds_up<K: Key + Copy + Owned>(
  resources: [Resource<K>],
  jobs: [Requirement<K>],
  choice: [Bundle<K>],
  resource: Resource<K>,
) {
  require is_usable_choice(resources, jobs, choice),
    any listed in resources { identical(listed, resource) }
  claim if users(resources, jobs, resource.key) <= 1 {
    total_of(choice, resource.key) <= resource.capacity
      and resource.bought_apart(choice) == resource.bought_for(choice)
  }

  decreases jobs.size

  if jobs.size > 0 {
    spec last = jobs.size - 1
    prove is_usable_choice(resources, jobs[..last], choice[..last])
    a_lone_user_adds_up(resources, jobs[..last], choice[..last], resource)
    within_the_most(resources, jobs[..last], choice[..last], resource.key)
    prove choice[last].amount(resource.key)
      <= most_in(resources, jobs[last].bundles(), resource.key)
  }
}
