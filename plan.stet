// What to buy for a list of jobs, and which bundle each of them takes.

part proofs/plan

import ./bundle { Amount, Bundle }
import ./choice {
  buys_too_much, can_buy, cost_of, is_allowed, is_best, is_cheapest, to_buy, total_of,
}
import ./enough { Requirement }
import ./offer { Offer, PlanError, PriceList, are_valid, capped, is_first_fault }
import ./search { best_choice }

// It has one bundle for each job, in the jobs' order. The purchase is what those need beyond the
// holdings, and `left` is what they leave of the holdings.
pub type Plan<K: Key + Copy + Owned> {
  pub readonly bundles: List<Bundle<K>>,
  pub readonly purchase: Bundle<K>,
  pub readonly cost: Amount,
  pub readonly left: Bundle<K>,
}

Plan is Equal

Plan<K: Key + Copy + Owned + Shown> is Shown {
  fn text(self) -> Text {
    var lines = List<Text>()
    for at, bundle in @bundles { lines.push("job {at + 1} takes {bundle}") }
    lines.push("buy {@purchase} for {@cost}")
    lines.push("{@left} is left")
    lines.join("\n")
  }
}

// Returns a plan with the least cost that buys nothing needless, or none if no purchase within the
// offers is enough. Each job uses up its own resources. With valid offers, it fails only if the
// least cost is too large for an Int, or else if every cheapest plan would buy too much of
// something.
pub fn Plan.cheapest(jobs: [Requirement<K>], holdings: Bundle<K>, offers: [Offer<K>]) -> Plan<K>?
    fails PlanError<K> {
  claim if succeeds and result is some(plan) {
    is_best(jobs, plan.bundles, holdings, offers)
      and plan.cost == offers.sum(offer => offer.price * plan.purchase.amount(offer.key))
      and every key: K {
        plan.purchase.amount(key) == to_buy(plan.bundles, holdings, key)
      }
  }

  // Nothing is counted twice or lost.
  claim if succeeds and result is some(plan) {
    every key: K {
      holdings.amount(key) + plan.purchase.amount(key)
        == total_of(plan.bundles, key) + plan.left.amount(key)
    }
  }

  claim if succeeds and result is none {
    every rival: List<Bundle<K>> { not is_allowed(jobs, rival, holdings, offers) }
  }

  claim if not are_valid(offers) { fails }
  claim if fails error {
    if are_valid(offers) {
      error is :cost_too_large | :amount_too_large(_)
    } else {
      is_first_fault(offers, error)
    }
  }

  claim if fails :cost_too_large {
    (any rival: List<Bundle<K>> { is_allowed(jobs, rival, holdings, offers) })
      and every rival: List<Bundle<K>> {
        if is_allowed(jobs, rival, holdings, offers) {
          cost_of(rival, holdings, offers) > Int.max_value()
        }
      }
  }

  claim if fails :amount_too_large(_) {
    every rival: List<Bundle<K>> {
      if is_cheapest(jobs, rival, holdings, offers) { buys_too_much(rival, holdings) }
    }
  }

  claim if fails :amount_too_large(key) {
    any rival: List<Bundle<K>> {
      is_best(jobs, rival, holdings, offers)
        and cost_of(rival, holdings, offers) <= Int.max_value()
        and to_buy(rival, holdings, key) > Int.max_value()
    }
  }

  prices = PriceList.of(offers)
  best = try best_choice(jobs, holdings, prices)
  cost = best.cost else fail :cost_too_large
  (purchase, left) = supply(best.bundles, holdings) catch :amount_too_large(key) {
    // Another choice may cost the same and fit. Ask again as if no more than that were for sale.
    all_capped = prices.capped_where(_ => true)
    proof capping_rules_out_large_amounts(holdings, offers, all_capped.offers)
    if choice_at_cost(jobs, holdings, all_capped, cost) is some(bundles) {
      (bought, unused) = supply(bundles, holdings)
      return Plan { bundles, purchase: bought, cost, left: unused }
    }

    fail :amount_too_large(unavoidable_key(jobs, holdings, prices, best.bundles, cost) else key)
  }

  Plan { bundles: best.bundles, purchase, cost, left }
}

// Supplies each bundle from the holdings for as long as they last. Returns what has to be bought
// beyond them, and what's left of them. It never holds the bundles' total, which may be too large.
fn supply<K: Key + Copy + Owned>(
  bundles: [Bundle<K>],
  holdings: Bundle<K>,
) -> (Bundle<K>, Bundle<K>) fails PlanError<K> {
  claim if succeeds {
    every key: K {
      result.0.amount(key) == to_buy(bundles, holdings, key)
        and result.1.amount(key) == max(holdings.amount(key) - total_of(bundles, key), 0)
    }
  }

  claim if fails error {
    error is :amount_too_large(key) and to_buy(bundles, holdings, key) > Int.max_value()
  }

  var purchase = Bundle<K>.empty(), spent = Bundle<K>.empty()
  for at, bundle in bundles {
    invariant every key: K {
      purchase.amount(key) == to_buy(bundles[..at], holdings, key)
        and spent.amount(key) == min(total_of(bundles[..at], key), holdings.amount(key))
    }

    for key, amount in bundle.amounts {
      invariant every other: K {
        used = total_of(bundles[..at], other)
          + if _rest.has(other) { 0 } else { bundle.amount(other) }
        purchase.amount(other) == max(used - holdings.amount(other), 0)
          and spent.amount(other) == min(used, holdings.amount(other))
      }

      on_hand = min(amount, max(holdings.amount(key) - spent.amount(key), 0))
      {
        spent.add(key, on_hand)
        purchase.add(key, amount - on_hand)
      } catch _ {
        fail :amount_too_large(key)
      }
    }
  }

  (purchase, holdings.without(spent))
}

// Returns the best choice's bundles, but only if it has this cost.
fn choice_at_cost<K: Key + Copy + Owned>(
  jobs: [Requirement<K>],
  holdings: Bundle<K>,
  prices: PriceList<K>,
  cost: Amount,
) -> List<Bundle<K>>? {
  spec offers = prices.offers
  claim if result is some(bundles) {
    is_best(jobs, bundles, holdings, offers) and cost_of(bundles, holdings, offers) == cost
  }

  claim if result is none {
    every rival: List<Bundle<K>> {
      if is_cheapest(jobs, rival, holdings, offers) { cost_of(rival, holdings, offers) != cost }
    }
  }

  best = try best_choice(jobs, holdings, prices)
  if best.cost == cost { best.bundles } else { none }
}

// Given one cheapest choice, looks for a key that all of them buy too much of. There may be none,
// since each could buy too much of something different.
fn unavoidable_key<K: Key + Copy + Owned>(
  jobs: [Requirement<K>],
  holdings: Bundle<K>,
  prices: PriceList<K>,
  cheapest: [Bundle<K>],
  cost: Amount,
) -> K? {
  claim if result is some(key) { to_buy(cheapest, holdings, key) > Int.max_value() }

  for suspect in prices.offers {
    used = cheapest.sum(bundle => i128(bundle.amount(suspect.key)))
    if used - holdings.amount(suspect.key) <= Int.max_value() { continue }

    stricter = prices.capped_where(key => key == suspect.key)
    if choice_at_cost(jobs, holdings, stricter, cost) is none { return suspect.key }
  }

  none
}
