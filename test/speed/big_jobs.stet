// A bundle that needs more than is held and for sale doesn't make anything scarce.

import random
import ../helpers/checks { check, plan_in_under }
import ../helpers/samples {
  Need, Stock, numbered_jobs, offer, one, stock, usual_offers, with_limit_on_each,
}

pub fn check_one_big_job() {
  big = Need.any_of([
    one("small", 5000),
    stock([("large", 2000), ("license", 2000)]),
    stock([("gpu", 2000), ("ram", 5000)]),
    one("cloud", 1),
  ])

  no_cloud = with_limit_on_each(usual_offers(), 1000)
  offers = no_cloud + [offer("cloud", 500)]
  for at in [0, 15, 30] {
    var jobs = numbered_jobs(30)
    jobs.insert(at, big)
    what = "a big job after {at} others"
    plan =
      plan_in_under(1s, what, jobs, Stock.empty(), offers) else panic("there's no plan for {what}")
    check(plan.cost == 1745 and plan.bundles[at] == one("cloud", 1), what)
    for i, job in jobs { check(job.bundles().has(plan.bundles[i]), what) }
    check(plan_in_under(1s, what, jobs, Stock.empty(), no_cloud) is none, "{what}, with no cloud")
  }
}

// Each bundle has more than 1,000 of one key, or some of a key that isn't sold, and has nearly
// 1,000 of the others.
fn too_big(keys: [Text], edit rng: random.Rng) -> List<Stock> {
  (keys + ["unsold"]).map(short => {
    stock(keys.map(key => (key, rng.between(990, 1000))) + [(short, rng.between(11, 5000))])
  })
}

// Adds a few big jobs near the end of a list.
pub fn check_drawn(seed: Int) {
  var rng = random.new(seed), jobs = numbered_jobs(60)
  keys = usual_offers().map(listed => listed.key)
  (held, for_sale) = if seed % 2 == 0 { (0, 1000) } else { (600, 400) }
  holdings = stock(keys.map(key => (key, held)))
  offers = with_limit_on_each(usual_offers(), for_sale) + [offer("cloud", 500)]
  without = plan_in_under(1s, "60 jobs", jobs, holdings, offers) else panic("60 jobs have no plan")

  count = rng.between(1, 4)
  for _ in 0..count {
    big = Need.any_of(too_big(keys, edit rng) + [one("cloud", 1)])
    jobs.insert(jobs.size - rng.below(10), big)
  }

  what = "big jobs, from seed {seed}"
  check(plan_in_under(1s, what, jobs, holdings, offers)?.cost == without.cost + 500 * count, what)

  // A job that can't be supplied is noticed at once, even if the others would take minutes.
  scarce = with_limit_on_each(usual_offers(), 150)
  last = if seed % 3 == 0 { Need.impossible() } else { Need.any_of(too_big(keys, edit rng)) }
  hopeless = numbered_jobs(1000) + [last]
  check(plan_in_under(1s, what, hopeless, Stock.empty(), scarce) is none, "{what}, with no plan")
}
