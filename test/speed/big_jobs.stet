// A bundle that needs more than is held and for sale doesn't make anything scarce.

import ./common {
  Need, Stock, check, numbered_jobs, offer, one, plan_in_under, stock, usual_offers,
}

pub fn check_one_big_job() {
  big = Need.any_of([
    one("small", 5000),
    stock([("large", 2000), ("license", 2000)]),
    stock([("gpu", 2000), ("ram", 5000)]),
    one("cloud", 1),
  ])

  no_cloud = usual_offers(1000)
  offers = no_cloud + [offer("cloud", 500)]
  for at in [0, 15, 30] {
    var jobs = numbered_jobs(30)
    jobs.insert(at, big)
    what = "a big job after {at} others"
    plan =
      plan_in_under(1s, what, jobs, Stock.empty(), offers) else panic("there's no plan for {what}")
    check(plan.cost == 1745 and plan.bundles[at] == one("cloud", 1), what)
    for i, job in jobs { check(job.bundles().has(plan.bundles[i]), what) }
    check(plan_in_under(1s, what, jobs, Stock.empty(), no_cloud) is none, "{what}, with no cloud")
  }
}
