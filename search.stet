// Chooses a bundle for each job, with the lowest score.
//
// It takes the jobs in order, and extends each draft of a choice with each of the job's bundles. A
// draft is dropped if another one is as good whatever the later jobs take. Only scarce resources
// can make a draft with a higher score worth keeping, so if there are none, just one is kept.

part proofs/search

import ./bundle { Amount, Bundle }
import ./choice { buys_less, cost_of, is_allowed, is_best, is_choice, total_of }
import ./contest { Contest, Usage, are_for, is_usage }
import ./draft { Draft, beats, beats_itself, is_pruned, worth_keeping }
import ./enough { Requirement }
import ./market { Market, is_usable, is_usable_choice, most_over, scarce_in, within_the_most }
import ./offer { Offer, PriceList }
import ./proofs/ranking { describes, dominates, is_no_worse, others_could_use, overlaps, units }
import ./resource { Resource, are_the_resources, charge, fits }
import ./score { Score, most_points, per_cost, points }

// A bundle for each job, and what they cost. That's none if it's too large.
pub data Choice<K: Key + Copy + Owned> { bundles: List<Bundle<K>>, cost: Amount? }

// Drafts share their earlier picks, so extending one takes no longer as the jobs go by.
type Picks<K: Key + Copy + Owned> = nothing | after(Frozen<Picks<K>>, Frozen<Bundle<K>>)

// A draft for the jobs so far, and one for a single job.
type Start<K: Key + Copy + Owned> = Draft<Picks<K>>
type Step<K: Key + Copy + Owned> = Draft<Frozen<Bundle<K>>>

// Pruning takes time even if it drops nothing, and this many drafts take little memory. So a job
// has to make several times as many before they're pruned partway through it.
const too_few_to_prune_early = 1000

// Returns none if no choice is within the offers.
pub fn best_choice<K: Key + Copy + Owned>(
  jobs: [Requirement<K>],
  holdings: Bundle<K>,
  prices: PriceList<K>,
) -> Choice<K>? {
  spec offers = prices.offers
  claim if result is some(best) {
    is_allowed(jobs, best.bundles, holdings, offers)
      and is_exactly(best.cost, cost_of(best.bundles, holdings, offers))
  }

  claim if result is some(best) and best.cost is not none {
    is_best(jobs, best.bundles, holdings, offers)
  }

  claim every rival: List<Bundle<K>> {
    if is_allowed(jobs, rival, holdings, offers) {
      result is some(best)
        and (best.cost is not none or cost_of(rival, holdings, offers) > Int.max_value())
    }
  }

  market = Market.of(jobs, holdings, prices)
  best = try cheapest_in(market, jobs)
  proof the_cheapest_buys_nothing_needless(best, market.resources, jobs, holdings, offers)
  best
}

fn cheapest_in<K: Key + Copy + Owned>(market: Market<K>, jobs: [Requirement<K>]) -> Choice<K>? {
  spec resources = market.resources
  claim if result is some(best) {
    is_choice(jobs, best.bundles)
      and fits(resources, best.bundles)
      and is_exactly(best.cost, charge(resources, best.bundles))
  }

  claim every rival: List<Bundle<K>> {
    if is_choice(jobs, rival) and fits(resources, rival) {
      result is some(best) and is_as_cheap(resources, best, rival)
    }
  }

  // The search would only find this out when it came to that job.
  if jobs.any(job => not job.bundles().any(bundle => market.can_supply(bundle))) { return none }

  drafts = whole_drafts(market, jobs)
  best = try lowest(drafts)
  choice = Choice { bundles: best.picks.list(), cost: best.score.cost() }
  proof the_lowest_is_cheapest(choice, best, drafts, resources, jobs)
  choice
}

fn lowest<K: Key + Copy + Owned>(drafts: [Start<K>]) -> read Start<K>? {
  claim (result is none) == drafts.is_empty()
  claim if result is some(best) {
    (any draft in drafts { identical(draft, best) })
      and every draft in drafts { best.score.value() <= draft.score.value() }
  }

  var best = 0
  for at, draft in drafts {
    if drafts[best].score.exceeds(draft.score) { best = at }
  }

  drafts.get(best)
}

// Returns drafts that have a bundle for every job. The best choice is among them.
fn whole_drafts<K: Key + Copy + Owned>(
  market: Market<K>,
  jobs: [Requirement<K>],
) -> List<Start<K>> {
  spec resources = market.resources
  spec scarce = scarce_in(resources, jobs)
  claim keep_the_best(result, resources, jobs, jobs.size)

  // A step is for one job, so any of the rest could be among the others. A draft for the jobs so
  // far has only the later ones to reckon with.
  with_all = market.contests_among(jobs)
  var with_later = copy with_all
  var drafts: List<Start<K>> = [
    Draft { picks: :nothing, used: Usage.nothing(), score: Score.zero() },
  ]
  proof ranking.nothing_ranks_0(resources, scarce, drafts[0].picks.items())
  for done, job in jobs {
    invariant is_the_most(with_later, resources, scarce, jobs[done..])
    invariant keep_the_best(drafts, resources, jobs, done)

    var steps = steps_for(market, job, with_all)
    spec all_steps = steps
    spec shorter = drafts

    // Of many bundles that use nothing scarce, say, only one has to be tried with every draft.
    if drafts.size > 1 { steps = worth_keeping(steps, with_all) }
    market.leave_out(job, edit with_later)
    prove is_the_most(with_later, resources, scarce, jobs[done + 1..])
    drafts = extend_all(drafts, steps, with_later)
    proof one_more_job(
      drafts, shorter, steps, all_steps, with_all, with_later, resources, jobs, done,
    )
  }

  drafts
}

// Makes a draft from each of the job's bundles that could be supplied.
fn steps_for<K: Key + Copy + Owned>(
  market: Market<K>,
  job: Requirement<K>,
  contests: [Contest<K>],
) -> List<Step<K>> {
  spec scarce = contests.map(contest => contest.resource)
  claim are_steps(result, market.resources, scarce, job)
  claim has_each_usable(result, market.resources, job.bundles())

  var steps = List<Step<K>>()
  for bundle in job.bundles() {
    if not market.can_supply(bundle) { continue }
    proof ranking.a_lone_bundle_shares_nothing(market.resources, scarce, bundle)
    used = Usage.of(bundle, contests)
    steps.push(Draft { picks: Frozen.of(bundle), used, score: market.score_alone(bundle) })
  }

  steps
}

// Returns the drafts that are worth keeping after one more job.
fn extend_all<K: Key + Copy + Owned>(
  drafts: [Start<K>],
  steps: [Step<K>],
  contests: [Contest<K>],
) -> List<Start<K>> {
  claim are_extensions(result, drafts, steps, contests)
  claim every step in steps { beats_each_extension(result, drafts, step, contests) }

  var kept = List<Start<K>>(), settled = max(drafts.size, too_few_to_prune_early)
  for i, step in steps {
    invariant are_extensions(kept, drafts, steps, contests)
    invariant every done in steps[..i] { beats_each_extension(kept, drafts, done, contests) }

    for j, draft in drafts {
      invariant are_extensions(kept, drafts, steps, contests)
      invariant every done in steps[..i] { beats_each_extension(kept, drafts, done, contests) }
      invariant beats_each_extension(kept, drafts[..j], step, contests)

      longer = extended(draft, step, contests) else continue
      proof beats_itself(longer, contests)
      kept.push(longer)
    }

    // Dropping drafts along the way keeps a job with many steps from using much more memory.
    // It takes longer with more scarce resources, so it's done less often.
    if i == steps.size - 1 or kept.size / settled > 2 + contests.size {
      spec before = kept
      kept = worth_keeping(kept, contests)
      proof pruning_still_beats(kept, before, contests)
      settled = max(settled, kept.size)
    }
  }

  kept
}

// Returns none if the two together would need more than is held and for sale.
fn extended<K: Key + Copy + Owned>(
  draft: Start<K>,
  step: Step<K>,
  contests: [Contest<K>],
) -> Start<K>? {
  claim (result is not none) == can_extend(draft, step, contests)
  claim if result is some(longer) { is_extension(longer, draft, step, contests) }

  var used = copy draft.used, score = draft.score.plus(step.score)
  for slot, contest in contests {
    invariant adds_up(used, score, draft, step, contests, slot)

    resource = contest.resource
    (before, added) = (draft.used.at(slot), step.used.at(slot))
    if before + added > resource.capacity { return none }
    used.set(slot, before + added)
    score = score.plus(Score.of(resource.price, resource.overlap(before, added)))
  }

  Draft { picks: :after(Frozen.of(draft.picks), step.picks), used, score }
}

fn Picks.list(self) -> List<Bundle<K>> {
  claim identical(result, @items())

  var bundles = List<Bundle<K>>(), rest = self
  while rest is :after(earlier, pick) {
    invariant identical(@items(), rest.items() + bundles.reversed())

    bundles.push(pick.value)
    rest = earlier.value
  }

  bundles.reverse()
  bundles
}
