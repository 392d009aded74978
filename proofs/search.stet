// The terms and lemmas that the search's proofs use.

part of search

spec fn Picks.items(self) -> [Bundle<K>] {
  match self {
    :nothing => []
    :after(earlier, pick) => earlier.value.items() + [pick.value]
  }
}

// Whether a stored cost is the true one, or none because that's too large.
spec fn is_exactly(stored: Amount?, cost: Int) -> Bool {
  if stored is some(amount) { amount == cost } else { cost > Int.max_value() }
}

// Whether the rival costs more than the best choice, or as much for no fewer units.
spec fn is_as_cheap<K: Key + Copy + Owned>(
  resources: [Resource<K>],
  best: Choice<K>,
  rival: [Bundle<K>],
) -> Bool {
  if best.cost is some(cost) {
    cost < charge(resources, rival)
      or (cost == charge(resources, rival)
        and units(resources, best.bundles) <= units(resources, rival))
  } else {
    charge(resources, rival) > Int.max_value()
  }
}

// Whether these jobs couldn't use more than this of any scarce resource.
spec fn is_the_most<K: Key + Copy + Owned>(
  contests: [Contest<K>],
  resources: [Resource<K>],
  scarce: [Resource<K>],
  jobs: [Requirement<K>],
) -> Bool {
  are_for(contests, scarce) and every contest in contests {
    contest.others >= most_over(resources, jobs, contest.resource.key)
  }
}

// Whether a draft's picks are within the capacities, and its other fields agree with them.
spec fn is_right<K: Key + Copy + Owned>(
  draft: Start<K>,
  resources: [Resource<K>],
  scarce: [Resource<K>],
) -> Bool {
  describes(draft, draft.picks.items(), resources, scarce) and fits(scarce, draft.picks.items())
}

spec fn are_starts<K: Key + Copy + Owned>(
  drafts: [Start<K>],
  resources: [Resource<K>],
  scarce: [Resource<K>],
  jobs: [Requirement<K>],
) -> Bool {
  every draft in drafts {
    is_right(draft, resources, scarce) and is_usable_choice(resources, jobs, draft.picks.items())
  }
}

spec fn are_steps<K: Key + Copy + Owned>(
  steps: [Step<K>],
  resources: [Resource<K>],
  scarce: [Resource<K>],
  job: Requirement<K>,
) -> Bool {
  every step in steps {
    describes(step, [step.picks.value], resources, scarce)
      and is_usable(resources, step.picks.value)
      and any bundle in job.bundles() { identical(bundle, step.picks.value) }
  }
}

spec fn has_each_usable<K: Key + Copy + Owned>(
  steps: [Step<K>],
  resources: [Resource<K>],
  bundles: [Bundle<K>],
) -> Bool {
  every bundle in bundles {
    if is_usable(resources, bundle) {
      any step in steps { identical(step.picks.value, bundle) }
    }
  }
}

// Whether some step is as good as each of the job's usable bundles.
spec fn covers_job<K: Key + Copy + Owned>(
  steps: [Step<K>],
  resources: [Resource<K>],
  scarce: [Resource<K>],
  most: [Contest<K>],
  job: Requirement<K>,
) -> Bool {
  every bundle in job.bundles() {
    if is_usable(resources, bundle) {
      any step in steps {
        dominates(resources, scarce, most, [step.picks.value], [bundle])
      }
    }
  }
}

spec fn are_extensions<K: Key + Copy + Owned>(
  longer: [Start<K>],
  drafts: [Start<K>],
  steps: [Step<K>],
  resources: [Resource<K>],
  scarce: [Resource<K>],
) -> Bool {
  every extension in longer {
    is_right(extension, resources, scarce) and extends_one(extension, drafts, steps)
  }
}

spec fn extends_one<K: Key + Copy + Owned>(
  longer: Start<K>,
  drafts: [Start<K>],
  steps: [Step<K>],
) -> Bool {
  any draft in drafts {
    any step in steps {
      identical(longer.picks.items(), draft.picks.items() + [step.picks.value])
    }
  }
}

// Whether some draft is as good as this start.
spec fn covers<K: Key + Copy + Owned>(
  drafts: [Start<K>],
  resources: [Resource<K>],
  scarce: [Resource<K>],
  later: [Contest<K>],
  start: [Bundle<K>],
) -> Bool {
  any draft in drafts {
    dominates(resources, scarce, later, draft.picks.items(), start)
  }
}

// Whether no way to extend the shorter drafts with this step was lost.
spec fn covers_each<K: Key + Copy + Owned>(
  drafts: [Start<K>],
  resources: [Resource<K>],
  scarce: [Resource<K>],
  later: [Contest<K>],
  shorter: [Start<K>],
  step: Step<K>,
) -> Bool {
  every draft in shorter {
    if fits(scarce, draft.picks.items() + [step.picks.value]) {
      covers(drafts, resources, scarce, later, draft.picks.items() + [step.picks.value])
    }
  }
}

// Whether some draft for the first few jobs would do as well as the rival, by copying the rest of
// it.
spec fn can_match<K: Key + Copy + Owned>(
  drafts: [Start<K>],
  resources: [Resource<K>],
  scarce: [Resource<K>],
  rival: [Bundle<K>],
  done: Int,
) -> Bool {
  0 <= done <= rival.size and any draft in drafts {
    is_no_worse(resources, scarce, draft.picks.items() + rival[done..], rival)
  }
}

proof fn a_lower_score_is_as_cheap<K: Key + Copy + Owned>(
  resources: [Resource<K>],
  best: Choice<K>,
  lowest: Score,
  rival: [Bundle<K>],
) {
  spec cost = charge(resources, best.bundles)

  require is_exactly(best.cost, cost)
  require lowest.value() == min(cost * per_cost() + units(resources, best.bundles), most_points())
  require lowest.value() <= charge(resources, rival) * per_cost() + units(resources, rival)
  require units(resources, best.bundles) < per_cost(), units(resources, rival) < per_cost()

  claim is_as_cheap(resources, best, rival)
}

proof fn pruned_steps_still_cover<K: Key + Copy + Owned>(
  kept: [Step<K>],
  given: [Step<K>],
  resources: [Resource<K>],
  scarce: [Resource<K>],
  most: [Contest<K>],
  job: Requirement<K>,
) {
  require identical(kept, given) or is_pruned(kept, given, most)
  require are_for(most, scarce)
  require are_steps(given, resources, scarce, job), has_each_usable(given, resources, job.bundles())
  claim are_steps(kept, resources, scarce, job) and covers_job(kept, resources, scarce, most, job)

  prove every winner in kept {
    every loser in given {
      if beats(winner, loser, most) {
        dominates(resources, scarce, most, [winner.picks.value], [loser.picks.value])
      }
    }
  } by {
    ranking.beating_dominates(
      resources,
      scarce,
      most,
      winner,
      loser,
      [winner.picks.value],
      [loser.picks.value],
    )
  }
}

proof fn pruned_starts_still_cover<K: Key + Copy + Owned>(
  kept: [Start<K>],
  given: [Start<K>],
  resources: [Resource<K>],
  scarce: [Resource<K>],
  later: [Contest<K>],
) {
  require is_pruned(kept, given, later), are_for(later, scarce)

  spec are_right = every draft in given { is_right(draft, resources, scarce) }
  claim every start: Unbounded<K> {
    if are_right and covers(given, resources, scarce, later, start.bundles) {
      covers(kept, resources, scarce, later, start.bundles)
    }
  }

  prove every winner in kept {
    every loser in given {
      if are_right and beats(winner, loser, later) {
        dominates(resources, scarce, later, winner.picks.items(), loser.picks.items())
      }
    }
  } by {
    ranking.beating_dominates(
      resources,
      scarce,
      later,
      winner,
      loser,
      winner.picks.items(),
      loser.picks.items(),
    )
  }
}

proof fn starts_grow<K: Key + Copy + Owned>(
  longer: [Start<K>],
  shorter: [Start<K>],
  steps: [Step<K>],
  resources: [Resource<K>],
  scarce: [Resource<K>],
  jobs: [Requirement<K>],
  done: Int,
) {
  require 0 <= done < jobs.size, are_starts(shorter, resources, scarce, jobs[..done])
  require are_steps(steps, resources, scarce, jobs[done]),
    are_extensions(longer, shorter, steps, resources, scarce)
  claim are_starts(longer, resources, scarce, jobs[..done + 1])
}

proof fn still_matches<K: Key + Copy + Owned>(
  shorter: [Start<K>],
  steps: [Step<K>],
  drafts: [Start<K>],
  jobs: [Requirement<K>],
  resources: [Resource<K>],
  scarce: [Resource<K>],
  most: [Contest<K>],
  later: [Contest<K>],
  rival: [Bundle<K>],
  done: Int,
) {
  require 0 <= done < jobs.size, is_usable_choice(resources, jobs, rival)
  require are_starts(shorter, resources, scarce, jobs[..done]),
    can_match(shorter, resources, scarce, rival, done)
  require is_the_most(most, resources, scarce, jobs),
    is_the_most(later, resources, scarce, jobs[done + 1..])
  require covers_job(steps, resources, scarce, most, jobs[done])
  require every step in steps { covers_each(drafts, resources, scarce, later, shorter, step) }
  claim can_match(drafts, resources, scarce, rival, done + 1)

  spec rest = rival[done + 1..]
  draft = shorter.first_where(
    each => is_no_worse(resources, scarce, each.picks.items() + rival[done..], rival)
  ) else never
  spec start = draft.picks.items()
  prove is_usable_choice(resources, jobs[done + 1..], rest)
  the_other_jobs_are_within(jobs, resources, scarce, most, later, start, rest, done)

  // Extend the draft that matched so far with a step that's as good as the rival's next bundle.
  bundle = jobs[done].bundles().first_where(listed => listed == rival[done]) else never
  prove every key: K { bundle.amount(key) == rival[done].amount(key) }
  prove is_usable(resources, bundle)
  step = steps.first_where(each => dominates(resources, scarce, most, [each.picks.value], [bundle]))
    else never
  spec longer = start + [step.picks.value]
  prove identical(start + rival[done..], start + [rival[done]] + rest)
  ranking.order_is_ignored(resources, scarce, start, rival[done], bundle, rest)
  ranking.dominating_holds_for(resources, scarce, most, [step.picks.value], [bundle], start + rest)
  ranking.order_is_ignored(resources, scarce, start, step.picks.value, step.picks.value, rest)
  prove is_no_worse(resources, scarce, longer + rest, rival)

  // So that fits, and either it was kept or a draft that dominates it was.
  ranking.totals_add_up(longer, rest)
  prove fits(scarce, longer)
  better = drafts.first_where(
    each => dominates(resources, scarce, later, each.picks.items(), longer)
  ) else never
  ranking.dominating_holds_for(resources, scarce, later, better.picks.items(), longer, rest)
  prove is_no_worse(resources, scarce, better.picks.items() + rest, rival)
}

proof fn the_other_jobs_are_within<K: Key + Copy + Owned>(
  jobs: [Requirement<K>],
  resources: [Resource<K>],
  scarce: [Resource<K>],
  most: [Contest<K>],
  later: [Contest<K>],
  start: [Bundle<K>],
  rest: [Bundle<K>],
  done: Int,
) {
  require 0 <= done < jobs.size
  require is_usable_choice(resources, jobs[..done], start),
    is_usable_choice(resources, jobs[done + 1..], rest)
  require is_the_most(most, resources, scarce, jobs),
    is_the_most(later, resources, scarce, jobs[done + 1..])
  claim others_could_use(later, rest) and others_could_use(most, start + rest)

  prove every at, resource in scarce {
    total_of(rest, resource.key) <= later[at].others
      and total_of(start + rest, resource.key) <= most[at].others
  } by {
    within_the_most(resources, jobs[..done], start, resource.key)
  }
}
