// The order in which the search prefers choices, and the facts about it that its proof needs.
// Nothing here runs.

import ./bundle { Bundle, total_of }
import ./choice { buys_less, is_choice }
import ./enough { Requirement }
import ./resource { Resource, Total, charge, fits, is_listed, is_used, unused_key_is_not_chosen }

// Whether a is within the capacities and ranks at least as high as b. All costs that are too large
// rank the same.
pub spec fn is_no_worse<K: Key + Copy + Owned>(
  resources: [Resource<K>],
  a: [Bundle<K>],
  b: [Bundle<K>],
) -> Bool {
  fits(resources, a)
    and (charge(resources, b) > Int.max_value()
      or charge(resources, a) < charge(resources, b)
      or (charge(resources, a) == charge(resources, b) and comes_first(resources, a, b)))
}

// Whether a buys the same as b, or less of the first resource where they differ.
pub spec fn comes_first<K: Key + Copy + Owned>(
  resources: [Resource<K>],
  a: [Bundle<K>],
  b: [Bundle<K>],
) -> Bool {
  buys_no_more(resources, resources.size, a, b) or any at, resource in resources {
    resource.bought_for(a) < resource.bought_for(b) and buys_no_more(resources, at, a, b)
  }
}

// Whether a buys no more than b of each of the first few resources.
pub spec fn buys_no_more<K: Key + Copy + Owned>(
  resources: [Resource<K>],
  count: Int,
  a: [Bundle<K>],
  b: [Bundle<K>],
) -> Bool {
  every at, resource in resources {
    at >= count or resource.bought_for(a) <= resource.bought_for(b)
  }
}

// Whether the later jobs could use as much as these bundles do.
pub spec fn is_within<K: Key + Copy + Owned>(
  resources: [Resource<K>],
  later: [Total],
  rest: [Bundle<K>],
) -> Bool {
  later.size == resources.size
    and every at, resource in resources { total_of(rest, resource.key) <= later[at] }
}

// Whether starting with a is no worse than starting with b, whatever the later jobs take.
pub spec fn dominates<K: Key + Copy + Owned>(
  resources: [Resource<K>],
  later: [Total],
  a: [Bundle<K>],
  b: [Bundle<K>],
) -> Bool {
  every rest: List<Bundle<K>> {
    if is_within(resources, later, rest) and fits(resources, b + rest) {
      is_no_worse(resources, a + rest, b + rest)
    }
  }
}

// The most that b's spare holdings could save it, of what a would have to pay for a resource.
pub spec fn saving<K: Key + Copy + Owned>(
  resource: Resource<K>,
  later: Int,
  a: [Bundle<K>],
  b: [Bundle<K>],
) -> Int {
  claim result >= 0

  resource.price * max(spare(resource, later, b) - spare(resource, later, a), 0)
}

pub spec fn spare<K: Key + Copy + Owned>(
  resource: Resource<K>,
  later: Int,
  choice: [Bundle<K>],
) -> Int {
  min(max(resource.held - total_of(choice, resource.key), 0), later)
}

// The same, added up over the first few resources.
pub spec fn savings<K: Key + Copy + Owned>(
  resources: [Resource<K>],
  later: [Total],
  count: Int,
  a: [Bundle<K>],
  b: [Bundle<K>],
) -> Int {
  claim result >= 0

  if count <= 0 or count > resources.size or count > later.size { return 0 }
  savings(resources, later, count - 1, a, b) + saving(resources[count - 1], later[count - 1], a, b)
}

pub proof fn no_worse_is_transitive<K: Key + Copy + Owned>(
  resources: [Resource<K>],
  a: [Bundle<K>],
  b: [Bundle<K>],
  c: [Bundle<K>],
) {
  claim if is_no_worse(resources, a, b) and is_no_worse(resources, b, c) {
    is_no_worse(resources, a, c)
  }
}

pub proof fn dominating_is_transitive<K: Key + Copy + Owned>(
  resources: [Resource<K>],
  later: [Total],
  a: [Bundle<K>],
  b: [Bundle<K>],
  c: [Bundle<K>],
) {
  about dominates(resources, later, a, b), dominates(resources, later, b, c)

  require dominates(resources, later, a, b), dominates(resources, later, b, c)

  claim dominates(resources, later, a, c)
}

pub proof fn only_totals_matter<K: Key + Copy + Owned>(
  resources: [Resource<K>],
  a: [Bundle<K>],
  b: [Bundle<K>],
) {
  require every resource in resources { total_of(a, resource.key) == total_of(b, resource.key) }
  claim charge(resources, a) == charge(resources, b)
  claim if fits(resources, b) { is_no_worse(resources, a, b) }
}

pub proof fn using_more_costs_more<K: Key + Copy + Owned>(
  resources: [Resource<K>],
  less: [Bundle<K>],
  more: [Bundle<K>],
) {
  require buys_no_more(resources, resources.size, less, more)
  claim charge(resources, less) <= charge(resources, more)
}

pub proof fn totals_add_up<K: Key + Copy + Owned>(start: [Bundle<K>], rest: [Bundle<K>]) {
  claim every key: K {
    total_of(start + rest, key) == total_of(start, key) + total_of(rest, key)
  }
}

// The later jobs can't cost a more than they cost b, beyond what b's spare holdings save it.
pub proof fn savings_bound_the_gap<K: Key + Copy + Owned>(
  resources: [Resource<K>],
  later: [Total],
  count: Int,
  a: [Bundle<K>],
  b: [Bundle<K>],
  rest: [Bundle<K>],
) {
  require is_within(resources, later, rest), 0 <= count <= resources.size
  claim charge(resources[..count], a + rest) - charge(resources[..count], b + rest)
    <= charge(resources[..count], a)
      - charge(resources[..count], b)
      + savings(resources, later, count, a, b)
  decreases count

  if count > 0 {
    savings_bound_the_gap(resources, later, count - 1, a, b, rest)
    saving_bounds_the_gap(resources[count - 1], later[count - 1], a, b, rest)
  }
}

proof fn saving_bounds_the_gap<K: Key + Copy + Owned>(
  resource: Resource<K>,
  later: Int,
  a: [Bundle<K>],
  b: [Bundle<K>],
  rest: [Bundle<K>],
) {
  require total_of(rest, resource.key) <= later
  claim resource.price * resource.bought_for(a + rest)
      - resource.price * resource.bought_for(b + rest)
    <= resource.price * resource.bought_for(a)
      - resource.price * resource.bought_for(b)
      + saving(resource, later, a, b)
}

// Whether a stays within the capacities wherever b does.
pub spec fn has_room<K: Key + Copy + Owned>(
  resources: [Resource<K>],
  later: [Total],
  a: [Bundle<K>],
  b: [Bundle<K>],
) -> Bool {
  later.size == resources.size and every at, resource in resources {
    total_of(a, resource.key) <= total_of(b, resource.key)
      or total_of(a, resource.key) + later[at] <= resource.capacity
  }
}

// Whether a comes first, whatever the later jobs take.
pub spec fn always_comes_first<K: Key + Copy + Owned>(
  resources: [Resource<K>],
  later: [Total],
  a: [Bundle<K>],
  b: [Bundle<K>],
) -> Bool {
  every rest: List<Bundle<K>> {
    if is_within(resources, later, rest) { comes_first(resources, a + rest, b + rest) }
  }
}

// This is why the search may drop a draft.
pub proof fn a_safe_lead_dominates<K: Key + Copy + Owned>(
  resources: [Resource<K>],
  later: [Total],
  a: [Bundle<K>],
  b: [Bundle<K>],
) {
  spec lead =
    charge(resources, b) - charge(resources, a) - savings(resources, later, resources.size, a, b)

  claim if has_room(resources, later, a, b)
      and (charge(resources, b) > Int.max_value()
        or lead > 0
        or (lead == 0 and always_comes_first(resources, later, a, b))) {
    dominates(resources, later, a, b)
  } by {
    prove every rest: List<Bundle<K>> {
      if is_within(resources, later, rest) and fits(resources, b + rest) {
        is_no_worse(resources, a + rest, b + rest)
      }
    } by {
      using_more_costs_more(resources, b, b + rest)
      savings_bound_the_gap(resources, later, resources.size, a, b, rest)
    }
  }
}

// This is why the best choice buys nothing needless.
pub proof fn a_part_ranks_higher<K: Key + Copy + Owned>(
  resources: [Resource<K>],
  jobs: [Requirement<K>],
  holdings: Bundle<K>,
  part: [Bundle<K>],
  whole: [Bundle<K>],
) {
  require is_choice(jobs, whole), charge(resources, whole) <= Int.max_value()
  require every resource in resources { resource.held == holdings.amount(resource.key) }
  require every key: K {
    if is_used(jobs, key) { is_listed(resources, key) }
  }

  claim if buys_less(part, whole, holdings) { not is_no_worse(resources, whole, part) }

  if buys_less(part, whole, holdings) {
    prove every key: K { is_used(jobs, key) or total_of(whole, key) == 0 } by {
      unused_key_is_not_chosen(jobs, whole, key)
    }

    using_more_costs_more(resources, part, whole)
  }
}
