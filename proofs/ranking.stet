// The order in which the search prefers choices, and the facts about it that its proof needs.
// Nothing here runs.

import ../bundle { Bundle }
import ../choice { buys_less, is_choice, total_of }
import ../contest { Contest, Usage, are_for, is_usage }
import ../draft { Draft, beats, handicaps }
import ../enough { Requirement }
import ../market { is_scarce, is_usable_choice, points_apart, scarce_in, the_rest_add_up }
import ../resource {
  Resource, Unbounded, charge, fits, is_listed, is_used, unlimited, unused_key_is_not_chosen,
}
import ../score { more_units_score_more, most_points, per_cost, points, points_add_up }

// The score of some bundles, with no limit. They only have to share the scarce holdings.
pub spec fn rank<K: Key + Copy + Owned>(
  resources: [Resource<K>],
  scarce: [Resource<K>],
  choice: [Bundle<K>],
) -> Int {
  claim result >= 0

  points_apart(resources, choice) + scarce.sum(resource => for_sharing(resource, choice))
}

// What it adds to the score that the bundles have to share the holdings of a resource.
pub spec fn for_sharing<K: Key + Copy + Owned>(resource: Resource<K>, choice: [Bundle<K>]) -> Int {
  claim result >= 0

  points(resource.price, resource.bought_for(choice) - resource.bought_apart(choice))
}

// The score for the holdings that both a and b count on.
pub spec fn overlaps<K: Key + Copy + Owned>(
  scarce: [Resource<K>],
  a: [Bundle<K>],
  b: [Bundle<K>],
) -> Int {
  claim result >= 0

  scarce.sum(resource => for_overlap(resource, a, b))
}

pub spec fn for_overlap<K: Key + Copy + Owned>(
  resource: Resource<K>,
  a: [Bundle<K>],
  b: [Bundle<K>],
) -> Int {
  claim result >= 0

  points(
    resource.price,
    resource.counted_twice(total_of(a, resource.key), total_of(b, resource.key)),
  )
}

// Whether a draft's amounts and score are those of these bundles.
pub spec fn describes<K: Key + Copy + Owned, P: Owned>(
  draft: Draft<P>,
  choice: [Bundle<K>],
  resources: [Resource<K>],
  scarce: [Resource<K>],
) -> Bool {
  is_usage(scarce, draft.used, choice)
    and draft.score.value() == min(rank(resources, scarce, choice), most_points())
}

// Whether a is within the capacities and ranks at least as high as b. All costs that are too large
// rank the same.
pub spec fn is_no_worse<K: Key + Copy + Owned>(
  resources: [Resource<K>],
  scarce: [Resource<K>],
  a: [Bundle<K>],
  b: [Bundle<K>],
) -> Bool {
  fits(scarce, a) and min(rank(resources, scarce, a), most_points()) <= rank(resources, scarce, b)
}

// Whether the other jobs could use as much as these bundles do.
pub spec fn others_could_use<K: Key + Copy + Owned>(
  contests: [Contest<K>],
  rest: [Bundle<K>],
) -> Bool {
  every contest in contests { total_of(rest, contest.resource.key) <= contest.others }
}

// Whether starting with a is no worse than starting with b, whatever the other jobs take.
pub spec fn dominates<K: Key + Copy + Owned>(
  resources: [Resource<K>],
  scarce: [Resource<K>],
  contests: [Contest<K>],
  a: [Bundle<K>],
  b: [Bundle<K>],
) -> Bool {
  every rest: Unbounded<K> {
    if others_could_use(contests, rest.bundles) and fits(scarce, b + rest.bundles) {
      is_no_worse(resources, scarce, a + rest.bundles, b + rest.bundles)
    }
  }
}

pub proof fn dominating_is_transitive<K: Key + Copy + Owned>(
  resources: [Resource<K>],
  scarce: [Resource<K>],
  contests: [Contest<K>],
  a: [Bundle<K>],
  b: [Bundle<K>],
  c: [Bundle<K>],
) {
  about dominates(resources, scarce, contests, a, b), dominates(resources, scarce, contests, b, c)

  require dominates(resources, scarce, contests, a, b), dominates(resources, scarce, contests, b, c)

  claim dominates(resources, scarce, contests, a, c)
}

pub proof fn dominating_holds_for<K: Key + Copy + Owned>(
  resources: [Resource<K>],
  scarce: [Resource<K>],
  contests: [Contest<K>],
  a: [Bundle<K>],
  b: [Bundle<K>],
  rest: [Bundle<K>],
) {
  require dominates(resources, scarce, contests, a, b),
    others_could_use(contests, rest),
    fits(scarce, b + rest)
  claim is_no_worse(resources, scarce, a + rest, b + rest)
}

pub proof fn totals_add_up<K: Key + Copy + Owned>(start: [Bundle<K>], rest: [Bundle<K>]) {
  claim every key: K {
    total_of(start + rest, key) == total_of(start, key) + total_of(rest, key)
  }
}

pub proof fn ranks_add_up<K: Key + Copy + Owned>(
  resources: [Resource<K>],
  scarce: [Resource<K>],
  a: [Bundle<K>],
  b: [Bundle<K>],
) {
  claim rank(resources, scarce, a + b)
    == rank(resources, scarce, a) + rank(resources, scarce, b) + overlaps(scarce, a, b)

  prove every resource in resources {
    points(resource.price, resource.bought_apart(a + b))
      == points(resource.price, resource.bought_apart(a))
        + points(resource.price, resource.bought_apart(b))
  }

  prove points_apart(resources, a + b) == points_apart(resources, a) + points_apart(resources, b)
  prove every resource in scarce {
    for_sharing(resource, a + b)
      == for_sharing(resource, a) + for_sharing(resource, b) + for_overlap(resource, a, b)
  } by {
    sharing_adds_up(resource, a, b)
  }
}

proof fn sharing_adds_up<K: Key + Copy + Owned>(
  resource: Resource<K>,
  a: [Bundle<K>],
  b: [Bundle<K>],
) {
  claim for_sharing(resource, a + b)
    == for_sharing(resource, a) + for_sharing(resource, b) + for_overlap(resource, a, b)

  spec first = resource.bought_for(a) - resource.bought_apart(a)
  spec second = resource.bought_for(b) - resource.bought_apart(b)
  spec twice = resource.counted_twice(total_of(a, resource.key), total_of(b, resource.key))
  prove resource.bought_for(a + b) - resource.bought_apart(a + b) == first + second + twice
}

pub proof fn a_lone_bundle_shares_nothing<K: Key + Copy + Owned>(
  resources: [Resource<K>],
  scarce: [Resource<K>],
  bundle: Bundle<K>,
) {
  claim rank(resources, scarce, [bundle]) == points_apart(resources, [bundle])
}

pub proof fn nothing_ranks_0<K: Key + Copy + Owned>(
  resources: [Resource<K>],
  scarce: [Resource<K>],
  choice: [Bundle<K>],
) {
  require choice.size == 0
  claim rank(resources, scarce, choice) == 0
}

// A bundle can be moved to the front, or swapped for one that's equal.
pub proof fn order_is_ignored<K: Key + Copy + Owned>(
  resources: [Resource<K>],
  scarce: [Resource<K>],
  start: [Bundle<K>],
  bundle: Bundle<K>,
  equal: Bundle<K>,
  rest: [Bundle<K>],
) {
  require bundle == equal

  spec inside = start + [bundle] + rest
  spec first = [equal] + (start + rest)
  claim rank(resources, scarce, inside) == rank(resources, scarce, first)
  claim fits(scarce, inside) == fits(scarce, first)

  prove every key: K { bundle.amount(key) == equal.amount(key) }
  prove every key: K { total_of(inside, key) == total_of(first, key) }
  prove every resource in resources {
    resource.bought_apart(inside) == resource.bought_apart(first)
  }

  prove every resource in scarce {
    resource.bought_apart(inside) == resource.bought_apart(first)
  }

  prove every resource in scarce {
    for_sharing(resource, inside) == for_sharing(resource, first)
  }
}

// This is why the search may drop a draft.
pub proof fn beating_dominates<K: Key + Copy + Owned, P: Owned>(
  resources: [Resource<K>],
  scarce: [Resource<K>],
  contests: [Contest<K>],
  winner: Draft<P>,
  loser: Draft<P>,
  a: [Bundle<K>],
  b: [Bundle<K>],
) {
  require describes(winner, a, resources, scarce), describes(loser, b, resources, scarce)
  require beats(winner, loser, contests), are_for(contests, scarce)
  claim dominates(resources, scarce, contests, a, b)

  prove every rest: Unbounded<K> {
    if others_could_use(contests, rest.bundles) and fits(scarce, b + rest.bundles) {
      is_no_worse(resources, scarce, a + rest.bundles, b + rest.bundles)
    }
  } by {
    ranks_add_up(resources, scarce, a, rest.bundles)
    handicaps_bound_the_gap(
      scarce, contests, scarce.size, winner.used, loser.used, a, b, rest.bundles,
    )
  }
}

// The other jobs can't add more to a's score than to b's, beyond a's handicaps.
proof fn handicaps_bound_the_gap<K: Key + Copy + Owned>(
  scarce: [Resource<K>],
  contests: [Contest<K>],
  count: Int,
  mine: Usage,
  theirs: Usage,
  a: [Bundle<K>],
  b: [Bundle<K>],
  rest: [Bundle<K>],
) {
  require others_could_use(contests, rest), is_usage(scarce, mine, a), is_usage(scarce, theirs, b)
  require are_for(contests, scarce), 0 <= count <= scarce.size
  claim overlaps(scarce[..count], a, rest)
    <= overlaps(scarce[..count], b, rest) + handicaps(mine, theirs, contests, count)
  decreases count

  if count > 0 {
    handicaps_bound_the_gap(scarce, contests, count - 1, mine, theirs, a, b, rest)
    one_handicap_bounds_the_gap(contests[count - 1], a, b, rest)
  }
}

proof fn one_handicap_bounds_the_gap<K: Key + Copy + Owned>(
  contest: Contest<K>,
  a: [Bundle<K>],
  b: [Bundle<K>],
  rest: [Bundle<K>],
) {
  spec resource = contest.resource

  require total_of(rest, resource.key) <= contest.others

  spec gap = contest.behind(total_of(a, resource.key), total_of(b, resource.key))
  claim for_overlap(resource, a, rest)
    <= for_overlap(resource, b, rest) + points(resource.price, gap)

  spec mine = resource.counted_twice(total_of(a, resource.key), total_of(rest, resource.key))
  spec theirs = resource.counted_twice(total_of(b, resource.key), total_of(rest, resource.key))
  points_add_up(resource.price, theirs, gap)
  more_units_score_more(resource.price, mine, theirs + gap)
}

// How many units a choice buys in all.
pub spec fn units<K: Key + Copy + Owned>(resources: [Resource<K>], choice: [Bundle<K>]) -> Int {
  claim result >= 0

  resources.sum(resource => resource.bought_for(choice))
}

// Once every job has a bundle, the rank is the true cost, and then the true number of units.
pub proof fn a_whole_choice_ranks_truly<K: Key + Copy + Owned>(
  resources: [Resource<K>],
  scarce: [Resource<K>],
  jobs: [Requirement<K>],
  choice: [Bundle<K>],
) {
  require identical(scarce, scarce_in(resources, jobs))
  require is_usable_choice(resources, jobs, choice), resources.size <= 1 << 56
  claim fits(resources, choice) == fits(scarce, choice)
  claim rank(resources, scarce, choice)
    == charge(resources, choice) * per_cost() + units(resources, choice)
  claim if fits(resources, choice) { units(resources, choice) < per_cost() }

  prove every resource in resources {
    is_scarce(resources, jobs, resource)
      or (total_of(choice, resource.key) <= resource.capacity
        and for_sharing(resource, choice) == 0)
  } by {
    the_rest_add_up(resources, jobs, choice, resource)
  }

  sharing_everything_ranks_truly(resources, choice)
  if fits(resources, choice) {
    sum_bounds(resources, resource => resource.bought_for(choice), 0, unlimited)
  }
}

proof fn sharing_everything_ranks_truly<K: Key + Copy + Owned>(
  resources: [Resource<K>],
  choice: [Bundle<K>],
) {
  claim rank(resources, resources, choice)
    == charge(resources, choice) * per_cost() + units(resources, choice)
  decreases resources.size

  if resources.last() is some(last) {
    sharing_everything_ranks_truly(resources[..resources.size - 1], choice)
  }
}

// This is why the best choice buys nothing needless.
pub proof fn a_part_has_fewer_units<K: Key + Copy + Owned>(
  resources: [Resource<K>],
  jobs: [Requirement<K>],
  holdings: Bundle<K>,
  part: [Bundle<K>],
  whole: [Bundle<K>],
) {
  require is_choice(jobs, whole)
  require every resource in resources { resource.held == holdings.amount(resource.key) }
  require every key: K {
    if is_used(jobs, key) { is_listed(resources, key) }
  }

  claim if buys_less(part, whole, holdings) {
    charge(resources, part) <= charge(resources, whole)
      and units(resources, part) < units(resources, whole)
  }

  if buys_less(part, whole, holdings) {
    prove every key: K { is_used(jobs, key) or total_of(whole, key) == 0 } by {
      unused_key_is_not_chosen(jobs, whole, key)
    }

    buying_less_ranks_higher(resources, part, whole)
  }
}

proof fn buying_less_ranks_higher<K: Key + Copy + Owned>(
  resources: [Resource<K>],
  less: [Bundle<K>],
  more: [Bundle<K>],
) {
  require every resource in resources { resource.bought_for(less) <= resource.bought_for(more) }
  claim charge(resources, less) <= charge(resources, more)
  claim if any resource in resources { resource.bought_for(less) < resource.bought_for(more) } {
    units(resources, less) < units(resources, more)
  }
}
