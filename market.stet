// Looks up the resources by key, so that the work on a bundle depends only on its own keys, and
// finds the few that the jobs compete for.

import ./bundle { Amount, Bundle }
import ./enough { Requirement }
import ./offer { Offer, are_valid, is_in_range }
import ./resource { Resource, Total, resources_of, unlimited }
import ./score { Score }

pub type Market<K: Key + Copy + Owned> {
  pub readonly resources: List<Resource<K>>,
  by_key: Map<K, Resource<K>>,
}

// The most that the jobs could use of a key, and whether more than one of them could use any.
data Demand { most: Total = 0, is_shared: Bool = false }

// The offers have to be valid.
pub fn Market.of(jobs: [Requirement<K>], holdings: Bundle<K>, offers: [Offer<K>]) -> Market<K> {
  require offers.all(offer => is_in_range(offer))
  proved require are_valid(offers)

  resources = resources_of(jobs, holdings, offers)
  var by_key = Map<K, Resource<K>>()
  for resource in resources { by_key[resource.key] = resource }

  Market { resources, by_key }
}

// Whether enough is held and for sale for this bundle by itself. If not, no plan can have it.
pub fn Market.can_supply(self, bundle: Bundle<K>) -> Bool {
  bundle.amounts.all((key, amount) => {
    not (@by_key.get(key) is some(resource) and amount > resource.capacity)
  })
}

// The score for what a bundle has to buy if it has all the holdings to itself.
pub fn Market.score_alone(self, bundle: Bundle<K>) -> Score {
  var total = Score.zero()
  for key, amount in bundle.amounts {
    resource = @by_key.get(key) else continue
    total = total.plus(Score.of(resource.price, max(amount - resource.held, 0)))
  }

  total
}

// Lists the resources that the jobs compete for, and the most that they could use of each. For the
// others, what one job takes has no effect on what another can take, or on what that costs.
pub fn Market.scarce_for(self, jobs: [Requirement<K>]) -> (List<Resource<K>>, List<Total>) {
  claim result.0.size == result.1.size

  demands = @demands_of(jobs)
  var scarce = List<Resource<K>>(), most = List<Total>()
  for resource in @resources {
    invariant scarce.size == most.size

    demand = demands.get(resource.key) else Demand {}
    if demand.is_shared and (demand.most > resource.capacity or 0 < resource.held < demand.most) {
      scarce.push(resource)
      most.push(demand.most)
    }
  }

  (scarce, most)
}

fn Market.demands_of(self, jobs: [Requirement<K>]) -> Map<K, Demand> {
  var demands = Map<K, Demand>()
  for job in jobs {
    peaks = @peaks_of(job)
    for key, peak in peaks {
      edit demand = demands.get_or_insert(key, Demand {})
      if demand.most > 0 and peak > 0 { demand.is_shared = true }

      // The sum is proved never to reach the limit, so `min` changes nothing. It's there because a
      // program that imports this package can't use that proof to show that it won't panic.
      demand.most = min(demand.most + peak, unlimited)
    }
  }

  demands
}

// The most that a job could use of each of its keys.
fn Market.peaks_of(self, job: Requirement<K>) -> Map<K, Amount> {
  var peaks = Map<K, Amount>()
  for bundle in job.bundles() {
    if not @can_supply(bundle) { continue }
    for key, amount in bundle.amounts {
      edit peak = peaks.get_or_insert(key, 0)
      peak = max(peak, amount)
    }
  }

  peaks
}
