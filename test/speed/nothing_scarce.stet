// With nothing scarce, each job just takes its cheapest bundle, however many it has.

import enough { Offer }
import random
import ../helpers/checks { check, plan_in_under }
import ../helpers/samples { Need, Stock, offer, one, stock }

pub fn check_a_catalog() {
  jobs = List.filled(1000, Need.any_of(List.filled_by(1000, i => one("sku {i}", 1))))
  offers = List.filled_by(1000, i => offer("sku {i}", 1 + 37 * i % 101))
  what = "1,000 jobs of 1,000 bundles"
  check(plan_in_under(3s, what, jobs, Stock.empty(), offers)?.cost == 1000, what)
}

// Draws jobs with hundreds of bundles, whose keys aren't scarce for each of the possible reasons.
pub fn check_drawn(seed: Int) {
  var rng = random.new(seed), held = List<(Text, Int)>(), offers = List<Offer<Text>>()
  plenty = 1_000_000
  highest_price = if seed % 2 == 0 { 100 } else { 1 }
  for i in 0..2000 {
    price = rng.between(0, highest_price)
    match rng.below(20) {
      0 => held.push(("sku {i}", plenty))
      1..=9 => offers.push(offer("sku {i}", price, plenty))
      else => offers.push(offer("sku {i}", price))
    }
  }

  // Each job also has a key of its own, with less held than it could use.
  var jobs = List<Need>()
  for i in 0..500 {
    held.push(("own {i}", rng.between(1, 3)))
    offers.push(offer("own {i}", rng.between(0, highest_price), 9))
    jobs.push(Need.any_of(List.filled_by(400, _ => {
      shared = List.filled_by(3, _ => ("sku {rng.below(2000)}", rng.between(1, 9)))
      stock(shared + [("own {i}", rng.below(9))])
    })))
  }

  holdings = stock(held)
  prices = Map.of(offers, offer => (offer.key, offer.price))
  least = jobs.sum(job => {
    costs = job.bundles().map(bundle => {
      bundle.without(holdings).amounts.map((key, amount) => prices[key] * amount).sum()
    })

    costs.min() else panic("a job has no bundles")
  })

  rng.shuffle(edit offers)
  what = "jobs with nothing scarce, from seed {seed}"
  check(plan_in_under(3s, what, jobs, holdings, offers)?.cost == least, what)
}
