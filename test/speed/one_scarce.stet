// Jobs that compete for just one thing are quick to plan, unless they make millions of totals.

import ./common { Need, Stock, check, numbered_jobs, offer, one, plan_in_under, usual_offers }

// Each file goes on the disk or in the cloud.
fn files(scale: Int) -> List<Need> {
  List.filled_by(30, i => {
    size = scale * (1 + (i + 1).pow(3) * 7919 % 10_000)
    Need.any_of([one("disk", size), one("cloud", size)])
  })
}

pub fn check_files() {
  cloud = [offer("cloud", 1)]
  full = plan_in_under(3s, "a disk that's held", files(1), one("disk", 77_902), cloud)
  check(full?.cost == 77_903 and full?.left == Stock.empty(), "a disk that's held")

  odd = plan_in_under(3s, "a disk that can't be filled", files(2), one("disk", 155_805), cloud)
  check(odd?.cost == 155_806 and odd?.left == one("disk", 1), "a disk that can't be filled")

  offers = [offer("disk", 1, 77_902), offer("cloud", 2)]
  bought = plan_in_under(3s, "a disk that's bought", files(1), Stock.empty(), offers)
  check(bought?.cost == 233_708, "a disk that's bought")
}

pub fn check_small_machines() {
  what = "1,000 jobs with 2,500 small machines"
  plan = plan_in_under(3s, what, numbered_jobs(1000), one("small", 2500), usual_offers())
  check(plan?.cost == 18_107, what)
}
