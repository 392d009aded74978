// What to buy for a list of jobs, and which bundle each of them takes.

import ./bundle { Amount, Bundle, supply }
import ./enough { Requirement }
import ./offer { Offer, PlanError, are_valid, capped, check_offers }
import ./search { best_choice }

// It has one bundle for each job, in the jobs' order. The purchase is what those need beyond the
// holdings, and `left` is what they leave of the holdings.
pub type Plan<K: Key + Copy + Owned> {
  pub readonly bundles: List<Bundle<K>>,
  pub readonly purchase: Bundle<K>,
  pub readonly cost: Amount,
  pub readonly left: Bundle<K>,
}

Plan is Equal

Plan<K: Key + Copy + Owned + Shown> is Shown {
  fn text(self) -> Text {
    var lines = List<Text>()
    for at, bundle in @bundles { lines.push("job {at + 1} takes {bundle}") }
    lines.push("buy {@purchase} for {@cost}")
    lines.push("{@left} is left")
    lines.join("\n")
  }
}

// Returns a plan with the least cost that buys nothing needless, or none if no purchase within the
// offers is enough. Each job uses up its own resources. With valid offers, it fails only if the
// least cost is too large for an Int, or else if every cheapest plan would buy too much of
// something.
pub fn Plan.cheapest(jobs: [Requirement<K>], holdings: Bundle<K>, offers: [Offer<K>]) -> Plan<K>?
    fails PlanError<K> {
  check_offers(offers)
  best = try best_choice(jobs, holdings, offers)
  cost = best.cost else fail :cost_too_large
  Plan.of(best.bundles, holdings, cost) catch :amount_too_large(key) {
    // Another choice may cost the same and fit. Ask again as if no more than that were for sale.
    if choice_at_cost(jobs, holdings, offers.map(offer => capped(offer)), cost) is some(bundles) {
      return Plan.of(bundles, holdings, cost)
    }

    fail :amount_too_large(unavoidable_key(jobs, holdings, offers, best.bundles, cost) else key)
  }
}

fn Plan.of(bundles: [Bundle<K>], holdings: Bundle<K>, cost: Amount) -> Plan<K> fails PlanError<K> {
  (purchase, left) = supply(bundles, holdings) catch e {
    :too_large(key) = e else never
    fail :amount_too_large(key)
  }

  Plan { bundles, purchase, cost, left }
}

// Returns the best choice's bundles, but only if it has this cost.
fn choice_at_cost<K: Key + Copy + Owned>(
  jobs: [Requirement<K>],
  holdings: Bundle<K>,
  offers: [Offer<K>],
  cost: Amount,
) -> List<Bundle<K>>? {
  proved require are_valid(offers)

  best = try best_choice(jobs, holdings, offers)
  if best.cost == cost { best.bundles } else { none }
}

// Given one cheapest choice, looks for a key that all of them buy too much of. There may be none,
// since each could buy too much of something different.
fn unavoidable_key<K: Key + Copy + Owned>(
  jobs: [Requirement<K>],
  holdings: Bundle<K>,
  offers: [Offer<K>],
  cheapest: [Bundle<K>],
  cost: Amount,
) -> K? {
  proved require are_valid(offers)

  for suspect in offers {
    used = cheapest.sum(bundle => i128(bundle.amount(suspect.key)))
    if used - holdings.amount(suspect.key) <= Int.max_value() { continue }

    stricter = offers.map(offer => if offer.key == suspect.key { capped(offer) } else { offer })
    if choice_at_cost(jobs, holdings, stricter, cost) is none { return suspect.key }
  }

  none
}
