// Chooses a bundle for each job, with the lowest score.
//
// It takes the jobs in order, and extends each draft of a choice with each of the job's bundles. A
// draft is dropped if another one is as good whatever the later jobs take. Only scarce resources
// can make a draft with a higher score worth keeping, so if there are none, just one is kept.

import ./bundle { Amount, Bundle }
import ./choice { cost_of, is_allowed, is_best, is_exactly }
import ./draft { Draft, worth_keeping }
import ./enough { Requirement }
import ./market { Market }
import ./offer { Offer, are_valid, is_in_range }
import ./resource { Resource, Total }
import ./score { Score }

// A bundle for each job, and what they cost. That's none if it's too large.
pub data Choice<K: Key + Copy + Owned> { bundles: List<Bundle<K>>, cost: Amount? }

// Drafts share their earlier picks, so extending one takes no longer as the jobs go by.
type Picks<K: Key + Copy + Owned> = nothing | after(Frozen<Picks<K>>, Frozen<Bundle<K>>)

// A draft for the jobs so far, and one for a single job.
type Start<K: Key + Copy + Owned> = Draft<Picks<K>>
type Step<K: Key + Copy + Owned> = Draft<Frozen<Bundle<K>>>

// Returns none if no choice is within the offers, which have to be valid.
pub fn best_choice<K: Key + Copy + Owned>(
  jobs: [Requirement<K>],
  holdings: Bundle<K>,
  offers: [Offer<K>],
) -> Choice<K>? {
  require offers.all(offer => is_in_range(offer))
  proved require are_valid(offers)
  claim if result is some(best) {
    is_allowed(jobs, best.bundles, holdings, offers)
      and is_exactly(best.cost, cost_of(best.bundles, holdings, offers))
  }

  claim if result is some(best) and best.cost is not none {
    is_best(jobs, best.bundles, holdings, offers)
  }

  claim every rival: List<Bundle<K>> {
    if is_allowed(jobs, rival, holdings, offers) {
      result is some(best)
        and (best.cost is not none or cost_of(rival, holdings, offers) > Int.max_value())
    }
  }

  market = Market.of(jobs, holdings, offers)
  cheapest_in(market, jobs)
}

fn cheapest_in<K: Key + Copy + Owned>(market: Market<K>, jobs: [Requirement<K>]) -> Choice<K>? {
  // The search would only find this out when it came to that job.
  if jobs.any(job => not job.bundles().any(bundle => market.can_supply(bundle))) { return none }

  drafts = whole_drafts(market, jobs)
  best = try lowest(drafts)
  Choice { bundles: best.picks.list(), cost: best.score.cost() }
}

fn lowest<K: Key + Copy + Owned>(drafts: [Start<K>]) -> read Start<K>? {
  var best = 0
  for at, draft in drafts {
    if drafts[best].score.exceeds(draft.score) { best = at }
  }

  drafts.get(best)
}

// Returns drafts that have a bundle for every job. The best choice is among them.
fn whole_drafts<K: Key + Copy + Owned>(
  market: Market<K>,
  jobs: [Requirement<K>],
) -> List<Start<K>> {
  (scarce, most) = market.scarce_for(jobs)

  // The most that the jobs still to come could use of each scarce resource.
  var later = copy most
  var drafts: List<Start<K>> = [
    Draft { picks: :nothing, used: List.filled(scarce.size, 0), score: Score.zero() },
  ]
  for job in jobs {
    invariant later.size == scarce.size and drafts.all(draft => draft.used.size == scarce.size)

    var steps = steps_for(market, job, scarce)
    later = less_one_job(later, steps, scarce.size)

    // Of many bundles that use nothing scarce, say, only one has to be tried with every draft.
    if drafts.size > 1 { steps = worth_keeping(steps, scarce, most) }

    drafts = extend_all(drafts, steps, scarce, later)
  }

  drafts
}

// Makes a draft from each of the job's bundles that could be supplied.
fn steps_for<K: Key + Copy + Owned>(
  market: Market<K>,
  job: Requirement<K>,
  scarce: [Resource<K>],
) -> List<Step<K>> {
  claim result.all(step => step.used.size == scarce.size)

  var steps = List<Step<K>>()
  for bundle in job.bundles() {
    if not market.can_supply(bundle) { continue }
    used = scarce.map(resource => Total(bundle.amount(resource.key)))
    steps.push(Draft { picks: Frozen.of(bundle), used, score: market.score_alone(bundle) })
  }

  steps
}

// Takes the most that any of a job's steps uses away from each amount.
fn less_one_job<K: Key + Copy + Owned>(
  take amounts: List<Total>,
  steps: [Step<K>],
  count: Size,
) -> List<Total> {
  require amounts.size == count, steps.all(step => step.used.size == count)
  claim result.size == count

  for at in 0..count {
    var most: Total = 0
    for step in steps { most = max(most, step.used[at]) }

    // The difference is never negative, so `max` changes nothing. It's there because a program
    // that imports this package can't use that fact to show that it won't panic.
    amounts[at] = max(amounts[at] - most, 0)
  }

  amounts
}

// Returns the drafts that are worth keeping after one more job.
fn extend_all<K: Key + Copy + Owned>(
  drafts: [Start<K>],
  steps: [Step<K>],
  scarce: [Resource<K>],
  later: [Total],
) -> List<Start<K>> {
  require later.size == scarce.size, drafts.all(draft => draft.used.size == scarce.size)
  require steps.all(step => step.used.size == scarce.size)
  claim result.all(draft => draft.used.size == scarce.size)

  var kept = List<Start<K>>(), settled = max(drafts.size, 1000)
  for i, step in steps {
    invariant kept.all(draft => draft.used.size == scarce.size)

    for draft in drafts {
      invariant kept.all(listed => listed.used.size == scarce.size)

      if extended(draft, step, scarce) is some(longer) { kept.push(longer) }
    }

    // Dropping drafts along the way keeps a job with many steps from using much more memory.
    if i == steps.size - 1 or kept.size > 4 * settled {
      kept = worth_keeping(kept, scarce, later)
      settled = max(settled, kept.size)
    }
  }

  kept
}

// Returns none if the two together would need more than is held and for sale.
fn extended<K: Key + Copy + Owned>(
  draft: Start<K>,
  step: Step<K>,
  scarce: [Resource<K>],
) -> Start<K>? {
  require draft.used.size == step.used.size == scarce.size
  claim if result is some(longer) { longer.used.size == scarce.size }

  var used = List<Total>(), total = draft.score.plus(step.score)
  for at, resource in scarce {
    invariant used.size == at

    amount = draft.used[at] + step.used[at]
    if amount > resource.capacity { return none }
    used.push(amount)
    total = total.plus(Score.of(resource.price, resource.overlap(draft.used[at], step.used[at])))
  }

  Draft { picks: :after(Frozen.of(draft.picks), step.picks), used, score: total }
}

fn Picks.list(self) -> List<Bundle<K>> {
  var bundles = List<Bundle<K>>(), rest = self
  while rest is :after(earlier, pick) {
    bundles.push(pick.value)
    rest = earlier.value
  }

  bundles.reverse()
  bundles
}
