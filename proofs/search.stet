// The terms and lemmas that the search's proofs use.

part of search

spec fn Picks.items(self) -> [Bundle<K>] {
  match self {
    :nothing => []
    :after(earlier, pick) => earlier.value.items() + [pick.value]
  }
}

// Whether a stored cost is the true one, or none because that's too large.
spec fn is_exactly(stored: Amount?, cost: Int) -> Bool {
  if stored is some(amount) { amount == cost } else { cost > Int.max_value() }
}

// Whether the rival costs more than the best choice, or as much for no fewer units.
spec fn is_as_cheap<K: Key + Copy + Owned>(
  resources: [Resource<K>],
  best: Choice<K>,
  rival: [Bundle<K>],
) -> Bool {
  if best.cost is some(cost) {
    cost < charge(resources, rival)
      or (cost == charge(resources, rival)
        and units(resources, best.bundles) <= units(resources, rival))
  } else {
    charge(resources, rival) > Int.max_value()
  }
}

// Whether these jobs couldn't use more than this of any scarce resource.
spec fn is_the_most<K: Key + Copy + Owned>(
  contests: [Contest<K>],
  resources: [Resource<K>],
  scarce: [Resource<K>],
  jobs: [Requirement<K>],
) -> Bool {
  are_for(contests, scarce) and every contest in contests {
    contest.others >= most_over(resources, jobs, contest.resource.key)
  }
}

// Whether a draft's picks are within the capacities, and its other fields agree with them.
spec fn is_right<K: Key + Copy + Owned>(
  draft: Start<K>,
  resources: [Resource<K>],
  scarce: [Resource<K>],
) -> Bool {
  describes(draft, draft.picks.items(), resources, scarce) and fits(scarce, draft.picks.items())
}

spec fn are_starts<K: Key + Copy + Owned>(
  drafts: [Start<K>],
  resources: [Resource<K>],
  scarce: [Resource<K>],
  jobs: [Requirement<K>],
) -> Bool {
  every draft in drafts {
    is_right(draft, resources, scarce) and is_usable_choice(resources, jobs, draft.picks.items())
  }
}

spec fn are_steps<K: Key + Copy + Owned>(
  steps: [Step<K>],
  resources: [Resource<K>],
  scarce: [Resource<K>],
  job: Requirement<K>,
) -> Bool {
  every step in steps {
    describes(step, [step.picks.value], resources, scarce)
      and is_usable(resources, step.picks.value)
      and any bundle in job.bundles() { identical(bundle, step.picks.value) }
  }
}

spec fn has_each_usable<K: Key + Copy + Owned>(
  steps: [Step<K>],
  resources: [Resource<K>],
  bundles: [Bundle<K>],
) -> Bool {
  every bundle in bundles {
    if is_usable(resources, bundle) {
      any step in steps { identical(step.picks.value, bundle) }
    }
  }
}

// Whether some step is as good as each of the job's usable bundles.
spec fn covers_job<K: Key + Copy + Owned>(
  steps: [Step<K>],
  resources: [Resource<K>],
  scarce: [Resource<K>],
  with_all: [Contest<K>],
  job: Requirement<K>,
) -> Bool {
  every bundle in job.bundles() {
    if is_usable(resources, bundle) {
      any step in steps {
        dominates(resources, scarce, with_all, [step.picks.value], [bundle])
      }
    }
  }
}

// Whether a draft and a step together are within every capacity.
spec fn can_extend<K: Key + Copy + Owned>(
  draft: Start<K>,
  step: Step<K>,
  contests: [Contest<K>],
) -> Bool {
  every slot, contest in contests {
    draft.used.at(slot) + step.used.at(slot) <= contest.resource.capacity
  }
}

// The score for the holdings that both count on, over the first few contests.
spec fn points_for_both<K: Key + Copy + Owned>(
  first: Usage,
  second: Usage,
  contests: [Contest<K>],
  count: Int,
) -> Int {
  claim result >= 0

  if count <= 0 or count > contests.size { return 0 }
  slot = count - 1
  resource = contests[slot].resource
  points_for_both(first, second, contests, slot)
    + points(resource.price, resource.counted_twice(first.at(slot), second.at(slot)))
}

// Whether these are the amounts and the score of the two together, over the first few contests.
spec fn adds_up<K: Key + Copy + Owned>(
  used: Usage,
  score: Score,
  draft: Start<K>,
  step: Step<K>,
  contests: [Contest<K>],
  count: Int,
) -> Bool {
  shared = points_for_both(draft.used, step.used, contests, count)
  score.value() == min(draft.score.value() + step.score.value() + shared, most_points())
    and every slot in 0..count { used.at(slot) == draft.used.at(slot) + step.used.at(slot) }
}

spec fn is_extension<K: Key + Copy + Owned>(
  longer: Start<K>,
  draft: Start<K>,
  step: Step<K>,
  contests: [Contest<K>],
) -> Bool {
  identical(longer.picks.items(), draft.picks.items() + [step.picks.value])
    and adds_up(longer.used, longer.score, draft, step, contests, contests.size)
}

spec fn are_extensions<K: Key + Copy + Owned>(
  kept: [Start<K>],
  drafts: [Start<K>],
  steps: [Step<K>],
  contests: [Contest<K>],
) -> Bool {
  every longer in kept {
    any draft in drafts {
      any step in steps {
        can_extend(draft, step, contests) and is_extension(longer, draft, step, contests)
      }
    }
  }
}

spec fn is_beaten<K: Key + Copy + Owned>(
  loser: Start<K>,
  kept: [Start<K>],
  contests: [Contest<K>],
) -> Bool {
  any winner in kept { beats(winner, loser, contests) }
}

// Whether each way to extend a draft with this step was kept, or is beaten by one that was.
spec fn beats_each_extension<K: Key + Copy + Owned>(
  kept: [Start<K>],
  drafts: [Start<K>],
  step: Step<K>,
  contests: [Contest<K>],
) -> Bool {
  every draft in drafts {
    if can_extend(draft, step, contests) {
      any longer: Start<K> {
        is_extension(longer, draft, step, contests) and is_beaten(longer, kept, contests)
      }
    }
  }
}

// Whether some draft is as good as this start.
spec fn covers<K: Key + Copy + Owned>(
  drafts: [Start<K>],
  resources: [Resource<K>],
  scarce: [Resource<K>],
  with_later: [Contest<K>],
  start: [Bundle<K>],
) -> Bool {
  any draft in drafts {
    dominates(resources, scarce, with_later, draft.picks.items(), start)
  }
}

// Whether no way to extend the shorter drafts with this step was lost.
spec fn covers_each<K: Key + Copy + Owned>(
  drafts: [Start<K>],
  resources: [Resource<K>],
  scarce: [Resource<K>],
  with_later: [Contest<K>],
  shorter: [Start<K>],
  step: Step<K>,
) -> Bool {
  every draft in shorter {
    if fits(scarce, draft.picks.items() + [step.picks.value]) {
      covers(drafts, resources, scarce, with_later, draft.picks.items() + [step.picks.value])
    }
  }
}

// Whether some draft for the first few jobs would do as well as the rival, by copying the rest of
// it.
spec fn can_match<K: Key + Copy + Owned>(
  drafts: [Start<K>],
  resources: [Resource<K>],
  scarce: [Resource<K>],
  rival: [Bundle<K>],
  done: Int,
) -> Bool {
  0 <= done <= rival.size and any draft in drafts {
    is_no_worse(resources, scarce, draft.picks.items() + rival[done..], rival)
  }
}

// Whether these are drafts for the first few jobs, and dropping others hasn't lost the best choice.
spec fn keep_the_best<K: Key + Copy + Owned>(
  drafts: [Start<K>],
  resources: [Resource<K>],
  jobs: [Requirement<K>],
  done: Int,
) -> Bool {
  scarce = scarce_in(resources, jobs)
  0 <= done <= jobs.size
    and are_starts(drafts, resources, scarce, jobs[..done])
    and every rival: List<Bundle<K>> {
      if is_usable_choice(resources, jobs, rival) and fits(scarce, rival) {
        can_match(drafts, resources, scarce, rival, done)
      }
    }
}

proof fn the_cheapest_buys_nothing_needless<K: Key + Copy + Owned>(
  best: Choice<K>,
  resources: [Resource<K>],
  jobs: [Requirement<K>],
  holdings: Bundle<K>,
  offers: [Offer<K>],
) {
  require are_the_resources(resources, jobs, holdings, offers), is_choice(jobs, best.bundles)
  require is_exactly(best.cost, charge(resources, best.bundles))
  claim every rival: List<Bundle<K>> {
    if is_as_cheap(resources, best, rival) and best.cost is not none {
      not buys_less(rival, best.bundles, holdings)
    }
  } by {
    ranking.a_part_has_fewer_units(resources, jobs, holdings, rival, best.bundles)
  }
}

proof fn the_lowest_is_cheapest<K: Key + Copy + Owned>(
  choice: Choice<K>,
  best: Start<K>,
  drafts: [Start<K>],
  resources: [Resource<K>],
  jobs: [Requirement<K>],
) {
  require keep_the_best(drafts, resources, jobs, jobs.size), resources.size <= 1 << 56
  require any draft in drafts { identical(draft, best) }
  require every draft in drafts { best.score.value() <= draft.score.value() }
  require identical(choice.bundles, best.picks.items()), choice.cost == best.score.cost()

  spec cost = charge(resources, choice.bundles)
  claim is_choice(jobs, choice.bundles) and fits(resources, choice.bundles)
  claim is_exactly(choice.cost, cost)
  claim every rival: List<Bundle<K>> {
    if is_choice(jobs, rival) and fits(resources, rival) { is_as_cheap(resources, choice, rival) }
  }

  spec scarce = scarce_in(resources, jobs)
  prove every rival: List<Bundle<K>> {
    if is_choice(jobs, rival) and fits(resources, rival) {
      any draft in drafts {
        draft.score.value() <= charge(resources, rival) * per_cost() + units(resources, rival)
      } and units(resources, rival) < per_cost()
    }
  } by {
    ranking.a_whole_choice_ranks_truly(resources, scarce, jobs, rival)
  }

  ranking.a_whole_choice_ranks_truly(resources, scarce, jobs, choice.bundles)
  prove fits(resources, choice.bundles)
  score.a_score_has_its_cost(best.score, cost, units(resources, choice.bundles), choice.cost else 0)
  prove every rival: List<Bundle<K>> {
    if is_choice(jobs, rival) and fits(resources, rival) { is_as_cheap(resources, choice, rival) }
  } by {
    a_lower_score_is_as_cheap(resources, choice, best.score, rival)
  }
}

proof fn a_lower_score_is_as_cheap<K: Key + Copy + Owned>(
  resources: [Resource<K>],
  best: Choice<K>,
  lowest: Score,
  rival: [Bundle<K>],
) {
  spec cost = charge(resources, best.bundles)

  require is_exactly(best.cost, cost)
  require lowest.value() == min(cost * per_cost() + units(resources, best.bundles), most_points())
  require lowest.value() <= charge(resources, rival) * per_cost() + units(resources, rival)
  require units(resources, best.bundles) < per_cost(), units(resources, rival) < per_cost()

  claim is_as_cheap(resources, best, rival)
}

proof fn one_more_job<K: Key + Copy + Owned>(
  longer: [Start<K>],
  shorter: [Start<K>],
  steps: [Step<K>],
  all_steps: [Step<K>],
  with_all: [Contest<K>],
  with_later: [Contest<K>],
  resources: [Resource<K>],
  jobs: [Requirement<K>],
  done: Int,
) {
  spec scarce = scarce_in(resources, jobs)

  require 0 <= done < jobs.size, keep_the_best(shorter, resources, jobs, done)
  require is_the_most(with_all, resources, scarce, jobs),
    is_the_most(with_later, resources, scarce, jobs[done + 1..])
  require are_steps(all_steps, resources, scarce, jobs[done]),
    has_each_usable(all_steps, resources, jobs[done].bundles())
  require with_all.size <= 1 << 48, with_later.size <= 1 << 48
  require identical(steps, all_steps) or is_pruned(steps, all_steps, with_all)
  require are_extensions(longer, shorter, steps, with_later)
  require every step in steps { beats_each_extension(longer, shorter, step, with_later) }

  claim keep_the_best(longer, resources, jobs, done + 1)

  pruned_steps_still_cover(steps, all_steps, resources, scarce, with_all, jobs[done])
  starts_grow(longer, shorter, steps, resources, scarce, with_later, jobs, done)
  prove every rival: List<Bundle<K>> {
    if is_usable_choice(resources, jobs, rival) and fits(scarce, rival) {
      can_match(longer, resources, scarce, rival, done + 1)
    }
  } by {
    still_matches(
      shorter, steps, longer, jobs, resources, scarce, with_all, with_later, rival, done,
    )
  }
}

proof fn pruned_steps_still_cover<K: Key + Copy + Owned>(
  kept: [Step<K>],
  given: [Step<K>],
  resources: [Resource<K>],
  scarce: [Resource<K>],
  with_all: [Contest<K>],
  job: Requirement<K>,
) {
  require identical(kept, given) or is_pruned(kept, given, with_all)
  require are_for(with_all, scarce)
  require are_steps(given, resources, scarce, job), has_each_usable(given, resources, job.bundles())
  claim are_steps(kept, resources, scarce, job)
    and covers_job(kept, resources, scarce, with_all, job)

  prove every winner in kept {
    every loser in given {
      if beats(winner, loser, with_all) {
        dominates(resources, scarce, with_all, [winner.picks.value], [loser.picks.value])
      }
    }
  } by {
    ranking.beating_dominates(
      resources,
      scarce,
      with_all,
      winner,
      loser,
      [winner.picks.value],
      [loser.picks.value],
    )
  }
}

proof fn pruning_still_beats<K: Key + Copy + Owned>(
  kept: [Start<K>],
  given: [Start<K>],
  contests: [Contest<K>],
) {
  require is_pruned(kept, given, contests)
  claim every loser: Start<K> {
    if is_beaten(loser, given, contests) { is_beaten(loser, kept, contests) }
  }
}

proof fn both_count_on_the_overlaps<K: Key + Copy + Owned>(
  first: Usage,
  second: Usage,
  a: [Bundle<K>],
  b: [Bundle<K>],
  scarce: [Resource<K>],
  contests: [Contest<K>],
  count: Int,
) {
  require are_for(contests, scarce), 0 <= count <= scarce.size
  require is_usage(scarce, first, a), is_usage(scarce, second, b)
  claim points_for_both(first, second, contests, count) == overlaps(scarce[..count], a, b)
  decreases count

  if count > 0 {
    both_count_on_the_overlaps(first, second, a, b, scarce, contests, count - 1)
  }
}

// Adding up two drafts' amounts and scores gives those of all their bundles.
proof fn an_extension_is_right<K: Key + Copy + Owned>(
  draft: Start<K>,
  step: Step<K>,
  resources: [Resource<K>],
  scarce: [Resource<K>],
  contests: [Contest<K>],
) {
  spec start = draft.picks.items()
  spec pick = [step.picks.value]

  require are_for(contests, scarce)
  require describes(draft, start, resources, scarce), describes(step, pick, resources, scarce)

  claim can_extend(draft, step, contests) == fits(scarce, start + pick)
  claim every longer: Start<K> {
    if is_extension(longer, draft, step, contests) {
      describes(longer, start + pick, resources, scarce)
    }
  }

  ranking.totals_add_up(start, pick)
  ranking.ranks_add_up(resources, scarce, start, pick)
  both_count_on_the_overlaps(draft.used, step.used, start, pick, scarce, contests, scarce.size)
}

proof fn what_is_beaten_is_covered<K: Key + Copy + Owned>(
  kept: [Start<K>],
  draft: Start<K>,
  step: Step<K>,
  resources: [Resource<K>],
  scarce: [Resource<K>],
  contests: [Contest<K>],
) {
  spec both = draft.picks.items() + [step.picks.value]

  require are_for(contests, scarce), every winner in kept { is_right(winner, resources, scarce) }
  require is_right(draft, resources, scarce), describes(step, [step.picks.value], resources, scarce)

  claim every longer: Start<K> {
    if is_extension(longer, draft, step, contests) and is_beaten(longer, kept, contests) {
      covers(kept, resources, scarce, contests, both)
    }
  } by {
    an_extension_is_right(draft, step, resources, scarce, contests)
    winner = kept.first_where(each => beats(each, longer, contests)) else never
    ranking.beating_dominates(
      resources,
      scarce,
      contests,
      winner,
      longer,
      winner.picks.items(),
      both,
    )
  }
}

proof fn starts_grow<K: Key + Copy + Owned>(
  longer: [Start<K>],
  shorter: [Start<K>],
  steps: [Step<K>],
  resources: [Resource<K>],
  scarce: [Resource<K>],
  with_later: [Contest<K>],
  jobs: [Requirement<K>],
  done: Int,
) {
  require 0 <= done < jobs.size, are_starts(shorter, resources, scarce, jobs[..done])
  require are_steps(steps, resources, scarce, jobs[done]), are_for(with_later, scarce)
  require are_extensions(longer, shorter, steps, with_later)
  require every step in steps { beats_each_extension(longer, shorter, step, with_later) }
  claim are_starts(longer, resources, scarce, jobs[..done + 1])
  claim every step in steps {
    covers_each(longer, resources, scarce, with_later, shorter, step)
  }

  prove every step in steps {
    every draft in shorter {
      can_extend(draft, step, with_later) == fits(scarce, draft.picks.items() + [step.picks.value])
        and every extension in longer {
          if is_extension(extension, draft, step, with_later) {
            describes(extension, extension.picks.items(), resources, scarce)
          }
        }
    }
  } by {
    an_extension_is_right(draft, step, resources, scarce, with_later)
  }

  prove every step in steps {
    every draft in shorter {
      if can_extend(draft, step, with_later) {
        covers(longer, resources, scarce, with_later, draft.picks.items() + [step.picks.value])
      }
    }
  } by {
    what_is_beaten_is_covered(longer, draft, step, resources, scarce, with_later)
  }
}

proof fn still_matches<K: Key + Copy + Owned>(
  shorter: [Start<K>],
  steps: [Step<K>],
  drafts: [Start<K>],
  jobs: [Requirement<K>],
  resources: [Resource<K>],
  scarce: [Resource<K>],
  with_all: [Contest<K>],
  with_later: [Contest<K>],
  rival: [Bundle<K>],
  done: Int,
) {
  require 0 <= done < jobs.size, is_usable_choice(resources, jobs, rival)
  require are_starts(shorter, resources, scarce, jobs[..done]),
    can_match(shorter, resources, scarce, rival, done)
  require is_the_most(with_all, resources, scarce, jobs),
    is_the_most(with_later, resources, scarce, jobs[done + 1..])
  require covers_job(steps, resources, scarce, with_all, jobs[done])
  require every step in steps {
    covers_each(drafts, resources, scarce, with_later, shorter, step)
  }

  claim can_match(drafts, resources, scarce, rival, done + 1)

  spec rest = rival[done + 1..]
  draft = shorter.first_where(
    each => is_no_worse(resources, scarce, each.picks.items() + rival[done..], rival)
  ) else never
  spec start = draft.picks.items()
  prove is_usable_choice(resources, jobs[done + 1..], rest)
  the_other_jobs_are_within(jobs, resources, scarce, with_all, with_later, start, rest, done)

  // Extend the draft that matched so far with a step that's as good as the rival's next bundle.
  bundle = jobs[done].bundles().first_where(listed => listed == rival[done]) else never
  prove every key: K { bundle.amount(key) == rival[done].amount(key) }
  prove is_usable(resources, bundle)
  step = steps.first_where(
    each => dominates(resources, scarce, with_all, [each.picks.value], [bundle])
  ) else never
  spec longer = start + [step.picks.value]
  prove identical(start + rival[done..], start + [rival[done]] + rest)
  ranking.order_is_ignored(resources, scarce, start, rival[done], bundle, rest)
  ranking.dominating_holds_for(
    resources,
    scarce,
    with_all,
    [step.picks.value],
    [bundle],
    start + rest,
  )
  ranking.order_is_ignored(resources, scarce, start, step.picks.value, step.picks.value, rest)
  prove is_no_worse(resources, scarce, longer + rest, rival)

  // So that fits, and either it was kept or a draft that dominates it was.
  ranking.totals_add_up(longer, rest)
  prove fits(scarce, longer)
  better = drafts.first_where(
    each => dominates(resources, scarce, with_later, each.picks.items(), longer)
  ) else never
  ranking.dominating_holds_for(resources, scarce, with_later, better.picks.items(), longer, rest)
  prove is_no_worse(resources, scarce, better.picks.items() + rest, rival)
}

proof fn the_other_jobs_are_within<K: Key + Copy + Owned>(
  jobs: [Requirement<K>],
  resources: [Resource<K>],
  scarce: [Resource<K>],
  with_all: [Contest<K>],
  with_later: [Contest<K>],
  start: [Bundle<K>],
  rest: [Bundle<K>],
  done: Int,
) {
  require 0 <= done < jobs.size
  require is_usable_choice(resources, jobs[..done], start),
    is_usable_choice(resources, jobs[done + 1..], rest)
  require is_the_most(with_all, resources, scarce, jobs),
    is_the_most(with_later, resources, scarce, jobs[done + 1..])
  claim others_could_use(with_later, rest) and others_could_use(with_all, start + rest)

  prove every at, resource in scarce {
    total_of(rest, resource.key) <= with_later[at].others
      and total_of(start + rest, resource.key) <= with_all[at].others
  } by {
    within_the_most(resources, jobs[..done], start, resource.key)
  }
}
