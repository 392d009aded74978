// Jobs that compete for just one thing are quick to plan, unless they make millions of totals.

import enough { Offer }
import random
import ../helpers/checks { check, plan_in_under }
import ../helpers/samples { Need, Stock, numbered_jobs, offer, one, stock, usual_offers }

// Each file goes on the disk or in the cloud.
fn files(scale: Int) -> List<Need> {
  List.filled_by(30, i => {
    size = scale * (1 + (i + 1).pow(3) * 7919 % 10_000)
    Need.any_of([one("disk", size), one("cloud", size)])
  })
}

pub fn check_files() {
  cloud = [offer("cloud", 1)]
  full = plan_in_under(3s, "a disk that's held", files(1), one("disk", 77_902), cloud)
  check(full?.cost == 77_903 and full?.left == Stock.empty(), "a disk that's held")

  odd = plan_in_under(3s, "a disk that can't be filled", files(2), one("disk", 155_805), cloud)
  check(odd?.cost == 155_806 and odd?.left == one("disk", 1), "a disk that can't be filled")

  offers = [offer("disk", 1, 77_902), offer("cloud", 2)]
  bought = plan_in_under(3s, "a disk that's bought", files(1), Stock.empty(), offers)
  check(bought?.cost == 233_708, "a disk that's bought")
}

pub fn check_small_machines() {
  what = "1,000 jobs with 2,500 small machines"
  plan = plan_in_under(3s, what, numbered_jobs(1000), one("small", 2500), usual_offers())
  check(plan?.cost == 18_107, what)
}

// A bundle has some of the disk, and some of another key that isn't scarce.
data Way { disk: Size, other: Text, count: Int }

// The disk is held, or for sale under a limit, or both. Its amounts are a multiple of `unit`.
pub fn check_drawn(seed: Int) {
  var rng = random.new(seed), offers = List<Offer<Text>>()
  unit = if seed % 2 == 0 { 1 } else { 1_000_003 }
  (held, limit): (Size, Size?) = match seed % 4 {
    0 => (15_000, 0)
    1 => (0, 15_000)
    2 => (5000, 10_000)
    else => (15_000, none)
  }

  // What's saved is nearly in step with what's used, so that few totals can be ruled out early.
  price = if limit is none { 5 } else { rng.below(2) }
  offers.push(offer("disk", price, limit.map(most => most * unit)))
  ways = List.filled_by(40, i => {
    size = 250 + rng.below(1000)
    List.filled_by(rng.between(2, 5), at => {
      disk = if at == 0 { 0 } else { Size(rng.between(size / 2, size)) }
      other = if rng.below(2) == 0 { "cloud {at}" } else { "cloud {at} of {i}" }
      if not offers.any(listed => listed.key == other) {
        offers.push(offer(other, 3, if rng.below(2) == 0 { 100_000 * unit } else { none }))
      }

      Way { disk, other, count: size - disk + rng.below(3) }
    })
  })

  // The least that the other keys can cost, for each total of the disk.
  var least: List<Int?> = [0]
  for job in ways {
    var next = List<Int?>.filled(least.size + 1250, none)
    for used, cost in least {
      so_far = cost else continue
      for way in job {
        total = so_far + 3 * way.count
        next[used + way.disk] = min(total, next[used + way.disk] else total)
      }
    }

    least = next
  }

  var costs = List<Int>()
  for used, cost in least {
    bought = max(used - held, 0)
    if cost is some(others) and bought <= (limit else bought) {
      costs.push((others + price * bought) * unit)
    }
  }

  jobs = ways.map(job => {
    Need.any_of(job.map(way => stock([("disk", way.disk * unit), (way.other, way.count * unit)])))
  })

  rng.shuffle(edit offers)
  what = "jobs that compete for a disk, from seed {seed}"
  check(plan_in_under(3s, what, jobs, one("disk", held * unit), offers)?.cost == costs.min(), what)
}
