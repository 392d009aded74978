// Chooses a bundle for each job, at the least cost.
//
// It takes the jobs in order, and extends each draft of a choice with each of the job's bundles. A
// draft is dropped if another one is as good whatever the later jobs take, so usually few are kept.
//
// Of two choices with the same cost, the better is the one that buys less of the first resource
// where they differ. That's why the best one buys nothing needless, even at a price of 0.

part proofs/search

import ./bundle { Amount, Bundle, total_of }
import ./choice { cost_of, is_allowed, is_best, is_choice, is_exactly }
import ./enough { Requirement }
import ./offer { Offer, are_valid, is_in_range }
import ./ranking {
  always_comes_first, comes_first, dominates, has_room, is_no_worse, is_within, savings,
}
import ./resource {
  Resource, Total, Unbounded, charge, cost_of_using, fits, is_usage, resources_of,
}

// A bundle for each job, and what they cost. That's none if it's too large.
pub data Choice<K: Key + Copy + Owned> { bundles: List<Bundle<K>>, cost: Amount? }

// A choice for the jobs so far, and how much it uses of each resource.
type Draft<K: Key + Copy + Owned> { picks: Picks<K>, used: List<Total>, cost: Amount? }

// Drafts share their earlier picks, so extending one takes no longer as the jobs go by.
type Picks<K: Key + Copy + Owned> = nothing | after(Frozen<Picks<K>>, Frozen<Bundle<K>>)

// Returns none if no choice is within the offers, which have to be valid.
pub fn best_choice<K: Key + Copy + Owned>(
  jobs: [Requirement<K>],
  holdings: Bundle<K>,
  offers: [Offer<K>],
) -> Choice<K>? {
  require offers.all(offer => is_in_range(offer))
  proved require are_valid(offers)
  claim if result is some(best) {
    is_allowed(jobs, best.bundles, holdings, offers)
      and is_exactly(best.cost, cost_of(best.bundles, holdings, offers))
  }

  claim if result is some(best) and best.cost is not none {
    is_best(jobs, best.bundles, holdings, offers)
  }

  claim every rival: List<Bundle<K>> {
    if is_allowed(jobs, rival, holdings, offers) {
      result is some(best)
        and (best.cost is not none or cost_of(rival, holdings, offers) > Int.max_value())
    }
  }

  resources = resources_of(jobs, holdings, offers)

  // The most that the jobs still to come could use of each resource.
  var later = resources.map(resource => most_for_all(jobs, resource.key))
  var drafts: List<Draft<K>> = [
    Draft { picks: :nothing, used: List.filled(resources.size, 0), cost: 0 },
  ]
  for done, job in jobs {
    invariant every at, resource in resources { later[at] == most_over(jobs[done..], resource.key) }
    invariant every draft in drafts {
      draft.is_right(resources) and is_choice(jobs[..done], draft.picks.items())
    }

    // Dropping drafts hasn't lost the best choice.
    invariant every rival: List<Bundle<K>> {
      if is_choice(jobs, rival) and fits(resources, rival) {
        can_match(drafts, resources, rival, done)
      }
    }

    invariant done < jobs.size or drafts.size <= 1

    // The difference is proved never to be negative, so `max` changes nothing. It's there because a
    // program that imports this package can't use that proof to show that it won't panic.
    prove every at, resource in resources { later[at] >= most_in(job.bundles(), resource.key) }
    later =
      List.filled_by(resources.size, at => max(later[at] - most_for(job, resources[at].key), 0))
    spec shorter = drafts
    drafts = extend_all(drafts, job, resources, later)
    prove every rival: List<Bundle<K>> {
      if is_choice(jobs, rival) and fits(resources, rival) {
        can_match(drafts, resources, rival, done + 1)
      }
    } by {
      still_matches(shorter, drafts, jobs, resources, later, rival, done)
    }
  }

  // With no jobs to come, any two drafts can be compared, so at most one is left.
  best = try drafts.first()
  prove every rival: List<Bundle<K>> {
    if is_allowed(jobs, rival, holdings, offers) {
      is_no_worse(resources, best.picks.items(), rival)
    }
  }

  prove every rival: List<Bundle<K>> {
    if is_allowed(jobs, rival, holdings, offers) and best.cost is not none {
      not choice.buys_less(rival, best.picks.items(), holdings)
    }
  } by {
    ranking.a_part_ranks_higher(resources, jobs, holdings, rival, best.picks.items())
  }

  Choice { bundles: best.picks.list(), cost: best.cost }
}

fn most_for<K: Key + Copy + Owned>(job: Requirement<K>, key: K) -> Amount {
  claim result == most_in(job.bundles(), key)

  var most: Amount = 0
  for bundle in job.bundles() { most = max(most, bundle.amount(key)) }

  most
}

fn most_for_all<K: Key + Copy + Owned>(jobs: [Requirement<K>], key: K) -> Total {
  claim result == most_over(jobs, key)

  var total: Total = 0
  for job in jobs { total += most_for(job, key) }
  total
}

// Returns the drafts that are worth keeping after one more job.
fn extend_all<K: Key + Copy + Owned>(
  drafts: [Draft<K>],
  job: Requirement<K>,
  resources: [Resource<K>],
  later: [Total],
) -> List<Draft<K>> {
  require later.size == resources.size, drafts.all(draft => draft.used.size == resources.size)
  claim result.all(draft => draft.used.size == resources.size)
  proved require every draft in drafts { draft.is_right(resources) }
  claim every longer in result {
    longer.is_right(resources) and extends_one(longer, drafts, job)
  }

  claim every bundle in job.bundles() { covers_each(result, resources, later, drafts, bundle) }
  claim if is_last(later) { result.size <= 1 }

  var kept = List<Draft<K>>()
  for i, bundle in job.bundles() {
    // Each extension that fits was kept, or is dominated by one that was.
    invariant every done in job.bundles()[..i] { covers_each(kept, resources, later, drafts, done) }

    pick = Frozen.of(bundle)
    amounts = resources.map(resource => bundle.amount(resource.key))
    for j, draft in drafts {
      invariant every done in job.bundles()[..i] {
        covers_each(kept, resources, later, drafts, done)
      }

      invariant covers_each(kept, resources, later, drafts[..j], bundle)

      if draft.extended(pick, amounts, resources) is some(longer) {
        keep_if_best(edit kept, longer, resources, later)
      }
    }
  }

  kept
}

// Returns none if the bundle would need more than is held and for sale.
fn Draft.extended(
  self,
  pick: Frozen<Bundle<K>>,
  amounts: [Amount],
  resources: [Resource<K>],
) -> Draft<K>? {
  require @used.size == amounts.size == resources.size
  proved require @is_right(resources)
  claim if result is some(longer) { longer.used.size == resources.size }
  proved require every at, resource in resources { amounts[at] == pick.value.amount(resource.key) }
  claim (result is not none) == fits(resources, @picks.items() + [pick.value])
  claim if result is some(longer) {
    longer.is_right(resources) and identical(longer.picks.items(), @picks.items() + [pick.value])
  }

  var used = List<Total>()
  for at, resource in resources {
    invariant is_usage(resources[..at], used, @picks.items() + [pick.value])

    total = @used[at] + amounts[at]
    if total > resource.capacity { return none }
    used.push(total)
  }

  Draft { picks: :after(Frozen.of(@picks), pick), cost: cost_of_using(resources, used), used }
}

fn keep_if_best<K: Key + Copy + Owned>(
  edit kept: List<Draft<K>>,
  take added: Draft<K>,
  resources: [Resource<K>],
  later: [Total],
) {
  require added.used.size == later.size == resources.size
  require kept.all(draft => draft.used.size == resources.size)
  claim kept.all(draft => draft.used.size == resources.size)
  proved require added.is_right(resources)
  proved require every draft in kept { draft.is_right(resources) }
  claim every draft in kept {
    identical(draft, old added) or any before in old kept { identical(draft, before) }
  }

  claim covers(kept, resources, later, (old added).picks.items())
  claim every start: Unbounded<K> {
    if covers(old kept, resources, later, start.bundles) {
      covers(kept, resources, later, start.bundles)
    }
  }

  claim if is_last(later) and (old kept).size <= 1 { kept.size <= 1 }

  if kept.any(draft => draft.is_as_good(added, resources, later)) { return }
  prove every draft in kept {
    every start: Unbounded<K> {
      if dominates(resources, later, added.picks.items(), draft.picks.items())
          and dominates(resources, later, draft.picks.items(), start.bundles) {
        dominates(resources, later, added.picks.items(), start.bundles)
      }
    }
  }

  kept.retain(draft => not added.is_as_good(draft, resources, later))
  kept.push(added)
}

// Whether this draft does at least as well as the other, whatever the later jobs take.
fn Draft.is_as_good(self, other: Draft<K>, resources: [Resource<K>], later: [Total]) -> Bool {
  require @used.size == other.used.size == later.size == resources.size
  proved require @is_right(resources), other.is_right(resources)
  claim if result {
    dominates(resources, later, @picks.items(), other.picks.items())
  }

  claim if is_last(later) {
    if result {
      is_no_worse(resources, @picks.items(), other.picks.items())
    } else {
      is_no_worse(resources, other.picks.items(), @picks.items())
    }
  }

  claim if is_last(later) and is_no_worse(resources, @picks.items(), other.picks.items()) { result }

  proof ranking.a_safe_lead_dominates(resources, later, @picks.items(), other.picks.items())

  // All costs that are too large are equally bad.
  other_cost = other.cost else return @has_as_much_room(other, resources, later)
  cost = @cost else return false
  if cost > other_cost or not @has_as_much_room(other, resources, later) { return false }

  // At worst, this draft has to buy whatever the other one still has on hand beyond its own.
  var lead: Amount = other_cost - cost
  for at, resource in resources {
    invariant lead
      == other_cost - cost - savings(resources, later, at, @picks.items(), other.picks.items())
    invariant if is_last(later) { lead == other_cost - cost }

    behind = resource.useful(other.used[at], later[at]) - resource.useful(@used[at], later[at])
    extra = i128(max(behind, 0)) * resource.price
    if extra > lead { return false }
    lead -= Int(extra)
  }

  lead > 0 or @wins_ties(other, resources, later)
}

// Whether this draft stays within the capacities wherever the other one does.
fn Draft.has_as_much_room(self, other: Draft<K>, resources: [Resource<K>], later: [Total]) -> Bool {
  require @used.size == other.used.size == later.size == resources.size
  proved require @is_right(resources), other.is_right(resources)
  claim result == has_room(resources, later, @picks.items(), other.picks.items())

  for at, resource in resources {
    if @used[at] > other.used[at] and @used[at] + later[at] > resource.capacity { return false }
  }

  true
}

// Whether this draft buys the same as the other, or less of the first resource where they differ,
// even if the later jobs take what's worst for it.
fn Draft.wins_ties(self, other: Draft<K>, resources: [Resource<K>], later: [Total]) -> Bool {
  require @used.size == other.used.size == later.size == resources.size
  proved require @is_right(resources), other.is_right(resources)
  claim if result {
    always_comes_first(resources, later, @picks.items(), other.picks.items())
  }

  claim if is_last(later) {
    result == comes_first(resources, @picks.items(), other.picks.items())
  }

  claim if is_last(later) and not result {
    comes_first(resources, other.picks.items(), @picks.items())
  }

  for at, resource in resources {
    invariant every rest: List<Bundle<K>> {
      if is_within(resources, later, rest) {
        ranking.buys_no_more(resources, at, @picks.items() + rest, other.picks.items() + rest)
      }
    }

    invariant if is_last(later) {
      every done in resources[..at] {
        done.bought_for(@picks.items()) == done.bought_for(other.picks.items())
      }
    }

    worst = if @used[at] > other.used[at] { later[at] } else { 0 }
    mine = resource.bought(@used[at] + worst)
    theirs = resource.bought(other.used[at] + worst)
    if mine != theirs { return mine < theirs }
  }

  true
}

fn Picks.list(self) -> List<Bundle<K>> {
  claim identical(result, @items())

  var bundles = List<Bundle<K>>(), rest = self
  while rest is :after(earlier, pick) {
    invariant identical(@items(), rest.items() + bundles.reversed())

    bundles.push(pick.value)
    rest = earlier.value
  }

  bundles.reverse()
  bundles
}
