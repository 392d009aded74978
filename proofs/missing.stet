// Ties a plan's purchase to what `then` and `remaining` say is missing.

part of proved

// Combines the jobs as a caller would.
pub fn one_after_another(jobs: [Requirement<Text>]) -> Requirement<Text> {
  claim if succeeds {
    has_every_choice(result, jobs) and has_only_choices(result, jobs)
  }

  var combined = Requirement<Text>.free()
  spec nothing = List<Bundle<Text>>()
  prove is_choice(jobs[..0], nothing)
    and every bundle in combined.bundles() { holds(bundle, nothing) }
  for at, job in jobs {
    // The combined bundles are the least of the totals that a choice for these jobs can have.
    invariant has_every_choice(combined, jobs[..at]) and has_only_choices(combined, jobs[..at])

    spec before = combined
    combined = combined.then(job)
    proof then_keeps_every_choice(before, combined, jobs, at)
    proof then_adds_only_choices(before, combined, jobs, at)
  }

  combined
}

spec fn has_every_choice(combined: Requirement<Text>, jobs: [Requirement<Text>]) -> Bool {
  every choice: List<Bundle<Text>> {
    if is_choice(jobs, choice) { is_met_by_choice(combined, choice) }
  }
}

spec fn has_only_choices(combined: Requirement<Text>, jobs: [Requirement<Text>]) -> Bool {
  every bundle in combined.bundles() { holds_a_choice(bundle, jobs) }
}

spec fn is_met_by_choice(combined: Requirement<Text>, choice: [Bundle<Text>]) -> Bool {
  any bundle in combined.bundles() {
    every key: Text { bundle.amount(key) <= total_of(choice, key) }
  }
}

spec fn holds_a_choice(bundle: Bundle<Text>, jobs: [Requirement<Text>]) -> Bool {
  any choice: List<Bundle<Text>> { is_choice(jobs, choice) and holds(bundle, choice) }
}

spec fn holds(bundle: Bundle<Text>, choice: [Bundle<Text>]) -> Bool {
  every key: Text { total_of(choice, key) <= bundle.amount(key) }
}

proof fn then_keeps_every_choice(
  before: Requirement<Text>,
  after: Requirement<Text>,
  jobs: [Requirement<Text>],
  at: Int,
) {
  require 0 <= at < jobs.size, has_every_choice(before, jobs[..at])
  require every mine in before.bundles() {
    every theirs in jobs[at].bundles() { after.is_met_by_total(mine, theirs) }
  }

  claim has_every_choice(after, jobs[..at + 1])

  prove every choice: List<Bundle<Text>> {
    if is_choice(jobs[..at + 1], choice) { is_met_by_choice(after, choice) }
  } by {
    prove is_choice(jobs[..at], choice[..at])
    prove is_met_by_choice(before, choice[..at])
    prove every key: Text {
      total_of(choice, key) == total_of(choice[..at], key) + choice[at].amount(key)
    }

    prove every mine in before.bundles() { after.is_met_by_total(mine, choice[at]) }
  }
}

proof fn then_adds_only_choices(
  before: Requirement<Text>,
  after: Requirement<Text>,
  jobs: [Requirement<Text>],
  at: Int,
) {
  require 0 <= at < jobs.size <= 1 << 48, has_only_choices(before, jobs[..at])
  require every bundle in after.bundles() {
    any mine in before.bundles() { jobs[at].is_met_after(mine, bundle) }
  }

  claim has_only_choices(after, jobs[..at + 1])

  prove every choice: List<Bundle<Text>> {
    every theirs in jobs[at].bundles() {
      every bundle in after.bundles() {
        if is_choice(jobs[..at], choice) and every key: Text {
          total_of(choice, key) + theirs.amount(key) <= bundle.amount(key)
        } {
          holds_a_choice(bundle, jobs[..at + 1])
        }
      }
    }
  } by {
    prove is_choice(jobs[..at + 1], choice + [theirs]) and holds(bundle, choice + [theirs])
  }
}

proof fn is_a_missing_minimum(
  jobs: [Requirement<Text>],
  held: Bundle<Text>,
  offers: [Offer<Text>],
  plan: Plan<Text>,
  combined: Requirement<Text>,
  missing: Requirement<Text>,
) {
  require is_best(jobs, plan.bundles, held, offers), plan.bundles.size <= 1 << 48
  require every key: Text { plan.purchase.amount(key) == to_buy(plan.bundles, held, key) }
  require has_every_choice(combined, jobs), has_only_choices(combined, jobs)
  require every added: Bundle<Text> {
    missing.is_met_by(added) == combined.is_met_by_total(held, added)
  }

  claim missing.bundles().has(plan.purchase)

  // The purchase contains a missing bundle, which is enough for some choice. That choice can't
  // buy less than the plan does.
  prove missing.is_met_by(plan.purchase)

  least = missing.bundles().first_where(bundle => plan.purchase.contains(bundle)) else never
  prove missing.is_met_by(least)
  prove every rival: List<Bundle<Text>> {
    if is_choice(jobs, rival)
        and every key: Text { to_buy(rival, held, key) <= least.amount(key) } {
      can_buy(rival, held, offers)
        and every key: Text { least.amount(key) == plan.purchase.amount(key) }
    }
  }

  equal_bundles_have_the_same_amounts(least, plan.purchase)
}
