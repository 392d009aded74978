// Looks up the resources by key, so that the work on a bundle depends only on its own keys, and
// finds the few that the jobs compete for.

part proofs/market

import ./bundle { Amount, Bundle }
import ./choice { is_choice, total_of }
import ./contest { Contest, are_for }
import ./enough { Requirement }
import ./offer { PriceList }
import ./resource { Resource, Total, are_distinct, are_the_resources, resources_of, unlimited }
import ./score { Score, most_points, points }

pub type Market<K: Key + Copy + Owned> {
  pub readonly resources: List<Resource<K>>,
  by_key: Map<K, Resource<K>>,
}
  claim are_distinct(@resources)
  claim every resource in @resources { identical(@by_key.get(resource.key), some(resource)) }
  claim every key, _ in @by_key {
    any resource in @resources { resource.key == key }
  }

// The most that the jobs could use of a key, and whether more than one of them could use any.
data Demand { most: Total = 0, is_shared: Bool = false }

pub fn Market.of(jobs: [Requirement<K>], holdings: Bundle<K>, prices: PriceList<K>) -> Market<K> {
  claim are_the_resources(result.resources, jobs, holdings, prices.offers)

  resources = resources_of(jobs, holdings, prices)
  var by_key = Map<K, Resource<K>>()
  for resource in resources { by_key[resource.key] = resource }

  Market { resources, by_key }
}

// Whether enough is held and for sale for this bundle by itself. If not, no plan can have it.
pub fn Market.can_supply(self, bundle: Bundle<K>) -> Bool {
  claim result == is_usable(@resources, bundle)

  bundle.amounts.all((key, amount) => {
    not (@by_key.get(key) is some(resource) and amount > resource.capacity)
  })
}

// The score for what a bundle has to buy if it has all the holdings to itself.
pub fn Market.score_alone(self, bundle: Bundle<K>) -> Score {
  claim result.value() == min(points_apart(@resources, [bundle]), most_points())

  var total = Score.zero()
  spec var done = SpecSet<K>()
  for key, amount in bundle.amounts {
    invariant every other: K {
      done.has(other) == (bundle.amounts.has(other) and not _rest.has(other))
    }

    invariant total.value() == min(points_of_keys(@resources, bundle, done), most_points())

    proof one_more_key(self, bundle, done, key)
    spec done = done.with_key(key)
    resource = @by_key.get(key) else continue
    total = total.plus(Score.of(resource.price, max(amount - resource.held, 0)))
  }

  total
}

// Lists the resources that the jobs compete for, and the most that they could use of each. For the
// rest, what one job takes has no effect on what another can take, or on what that costs.
pub fn Market.contests_among(self, jobs: [Requirement<K>]) -> List<Contest<K>> {
  claim are_for(result, scarce_in(@resources, jobs))
  claim every contest in result {
    contest.others == most_over(@resources, jobs, contest.resource.key)
  }

  demands = @demands_of(jobs)
  var contests = List<Contest<K>>()
  for at, resource in @resources {
    invariant are_for(contests, @resources[..at].filter(done => is_scarce(@resources, jobs, done)))
    invariant every done in contests {
      done.others == most_over(@resources, jobs, done.resource.key)
    }

    demand = demands.get(resource.key) else Demand {}
    if demand.is_shared and (demand.most > resource.capacity or 0 < resource.held < demand.most) {
      contests.push(Contest { resource, others: demand.most })
    }
  }

  contests
}

// Takes the most that a job could use away from what the other jobs could.
pub fn Market.leave_out(self, job: Requirement<K>, edit contests: [Contest<K>]) {
  claim every slot, contest in contests {
    was = (old contests)[slot]
    identical(contest.resource, was.resource)
      and contest.others >= was.others - most_in(@resources, job.bundles(), was.resource.key)
  }

  if contests.is_empty() { return }
  peaks = @peaks_of(job)
  for edit contest in contests {
    // The `max` is for importers (see enough.stet).
    contest.others = max(contest.others - (peaks.get(contest.resource.key) else 0), 0)
  }
}

fn Market.demands_of(self, jobs: [Requirement<K>]) -> Map<read K, Demand> {
  claim every key: K {
    is_demand(result.get(key) else Demand {}, @resources, jobs, key)
  }

  var demands = Map<read K, Demand>()
  for at, job in jobs {
    invariant every _, demand in demands { demand.most <= at * Int.max_value() }
    invariant every key: K {
      is_demand(demands.get(key) else Demand {}, @resources, jobs[..at], key)
    }

    spec before = demands
    peaks = @peaks_of(job)
    for key, peak in peaks {
      invariant every other: K {
        was = before.get(other) else Demand {}
        now = demands.get(other) else Demand {}
        added = if _rest.has(other) { 0 } else { peaks.get(other) else 0 }
        now.most == was.most + added
          and now.is_shared == (was.is_shared or (was.most > 0 and added > 0))
      }

      edit demand = demands.get_or_insert(key, Demand {})
      if demand.most > 0 and peak > 0 { demand.is_shared = true }

      // The `min` is for importers (see enough.stet).
      demand.most = min(demand.most + peak, unlimited)
    }
  }

  demands
}

// The most that a job could use of each of its keys. They're borrowed, which is much quicker.
fn Market.peaks_of(self, job: Requirement<K>) -> Map<read K, Amount> {
  claim every key: K {
    (result.get(key) else 0) == most_in(@resources, job.bundles(), key)
  }

  var peaks = Map<read K, Amount>()
  peaks.reserve(job.bundles().size)
  for at, bundle in job.bundles() {
    invariant every key: K {
      (peaks.get(key) else 0) == most_in(@resources, job.bundles()[..at], key)
    }

    if not @can_supply(bundle) { continue }
    spec before = peaks
    for key, amount in bundle.amounts {
      invariant every other: K {
        (peaks.get(other) else 0)
          == max(before.get(other) else 0, if _rest.has(other) { 0 } else { bundle.amount(other) })
      }

      edit peak = peaks.get_or_insert(key, 0)
      peak = max(peak, amount)
    }
  }

  peaks
}
