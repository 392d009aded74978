// With nothing scarce, each job just takes its cheapest bundle, however many it has.

import ./common { Need, Stock, check, offer, one, plan_in_under }

pub fn check_a_catalog() {
  jobs = List.filled(1000, Need.any_of(List.filled_by(1000, i => one("sku {i}", 1))))
  offers = List.filled_by(1000, i => offer("sku {i}", 1 + 37 * i % 101))
  what = "1,000 jobs of 1,000 bundles"
  check(plan_in_under(3s, what, jobs, Stock.empty(), offers)?.cost == 1000, what)
}
