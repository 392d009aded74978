// What to buy for a list of jobs, and which bundle each of them takes.

import ./bundle { Amount, Bundle, supply }
import ./enough { Requirement }
import ./offer { Offer, PlanError, check_offers }
import ./search { best_choice }

// It has one bundle for each job, in the jobs' order. The purchase is what those need beyond the
// holdings, and `left` is what they leave of the holdings.
pub type Plan<K: Key + Copy + Owned> {
  pub readonly bundles: List<Bundle<K>>,
  pub readonly purchase: Bundle<K>,
  pub readonly cost: Amount,
  pub readonly left: Bundle<K>,
}

Plan is Equal

Plan<K: Key + Copy + Owned + Shown> is Shown {
  fn text(self) -> Text {
    var lines = List<Text>()
    for at, bundle in @bundles { lines.push("job {at + 1} takes {bundle}") }
    lines.push("buy {@purchase} for {@cost}")
    lines.push("{@left} is left")
    lines.join("\n")
  }
}

// Returns a plan with the least cost that buys nothing needless, or none if no purchase within the
// offers is enough. Each job uses up its own resources.
pub fn Plan.cheapest(jobs: [Requirement<K>], holdings: Bundle<K>, offers: [Offer<K>]) -> Plan<K>?
    fails PlanError<K> {
  check_offers(offers)
  best = try best_choice(jobs, holdings, offers)
  cost = best.cost else fail :cost_too_large
  (purchase, left) = supply(best.bundles, holdings) catch e {
    match e {
      :too_large(key) | :negative(key) => fail :amount_too_large(key)
    }
  }

  Plan { bundles: best.bundles, purchase, cost, left }
}
