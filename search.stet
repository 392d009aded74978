// Chooses a bundle for each job, at the least cost.
//
// It takes the jobs in order, and extends each draft of a choice with each of the job's bundles. A
// draft is dropped if another one is as good whatever the later jobs take, so usually few are kept.
//
// Of two choices with the same cost, the better is the one that buys less of the first resource
// where they differ. That's why the best one buys nothing needless, even at a price of 0.

import ./bundle { Amount, Bundle }
import ./enough { Requirement }
import ./offer { Offer, are_valid }
import ./ranking
import ./resource { Resource, Total, cost_of_using, resources_of }

// A bundle for each job, and what they cost. That's none if it's too large.
pub data Choice<K: Key + Copy + Owned> { bundles: List<Bundle<K>>, cost: Amount? }

// A choice for the jobs so far, and how much it uses of each resource.
type Draft<K: Key + Copy + Owned> { picks: Picks<K>, used: List<Total>, cost: Amount? }

// Drafts share their earlier picks, so extending one takes no longer as the jobs go by.
type Picks<K: Key + Copy + Owned> = nothing | after(Frozen<Picks<K>>, Frozen<Bundle<K>>)

// Returns none if no choice is within the offers, which have to be valid.
pub fn best_choice<K: Key + Copy + Owned>(
  jobs: [Requirement<K>],
  holdings: Bundle<K>,
  offers: [Offer<K>],
) -> Choice<K>? {
  proved require are_valid(offers)

  resources = resources_of(jobs, holdings, offers)

  // The most that the jobs still to come could use of each resource.
  var later = resources.map(resource => most_for_all(jobs, resource.key))
  var drafts: List<Draft<K>> = [
    Draft { picks: :nothing, used: List.filled(resources.size, 0), cost: 0 },
  ]
  for done, job in jobs {
    invariant later.size == resources.size
    invariant every at, resource in resources { later[at] == most_over(jobs[done..], resource.key) }
    invariant every draft in drafts { draft.used.size == resources.size }

    later = List.filled_by(resources.size, at => later[at] - most_for(job, resources[at].key))
    drafts = extend_all(drafts, job, resources, later)
  }

  // With no jobs to come, any two drafts can be compared, so at most one is left.
  best = try drafts.first()
  Choice { bundles: best.picks.list(), cost: best.cost }
}

fn most_for<K: Key + Copy + Owned>(job: Requirement<K>, key: K) -> Amount {
  claim result == most_in(job.bundles(), key)

  var most: Amount = 0
  for at, bundle in job.bundles() {
    invariant most == most_in(job.bundles()[..at], key)

    most = max(most, bundle.amount(key))
  }

  most
}

fn most_for_all<K: Key + Copy + Owned>(jobs: [Requirement<K>], key: K) -> Total {
  claim result == most_over(jobs, key)

  var total: Total = 0
  for job in jobs { total += most_for(job, key) }
  total
}

// Returns the drafts that are worth keeping after one more job.
fn extend_all<K: Key + Copy + Owned>(
  drafts: [Draft<K>],
  job: Requirement<K>,
  resources: [Resource<K>],
  later: [Total],
) -> List<Draft<K>> {
  proved require later.size == resources.size
  proved require every draft in drafts { draft.used.size == resources.size }
  claim every draft in result { draft.used.size == resources.size }

  var kept = List<Draft<K>>()
  for bundle in job.bundles() {
    pick = Frozen.of(bundle)
    amounts = resources.map(resource => bundle.amount(resource.key))
    for draft in drafts {
      if draft.extended(pick, amounts, resources) is some(longer) {
        keep_if_best(edit kept, longer, resources, later)
      }
    }
  }

  kept
}

// Returns none if the bundle would need more than is held and for sale.
fn Draft.extended(
  self,
  pick: Frozen<Bundle<K>>,
  amounts: [Amount],
  resources: [Resource<K>],
) -> Draft<K>? {
  proved require @used.size == resources.size, amounts.size == resources.size
  claim if result is some(longer) { longer.used.size == resources.size }

  var used = List<Total>()
  for at, resource in resources {
    total = @used[at] + amounts[at]
    if total > resource.capacity { return none }
    used.push(total)
  }

  Draft { picks: :after(Frozen.of(@picks), pick), cost: cost_of_using(resources, used), used }
}

fn keep_if_best<K: Key + Copy + Owned>(
  edit kept: List<Draft<K>>,
  take added: Draft<K>,
  resources: [Resource<K>],
  later: [Total],
) {
  proved require later.size == resources.size, added.used.size == resources.size
  proved require every draft in kept { draft.used.size == resources.size }
  claim every draft in kept { draft.used.size == resources.size }

  if kept.any(draft => draft.is_as_good(added, resources, later)) { return }
  kept.retain(draft => not added.is_as_good(draft, resources, later))
  kept.push(added)
}

// Whether this draft does at least as well as the other, whatever the later jobs take.
fn Draft.is_as_good(self, other: Draft<K>, resources: [Resource<K>], later: [Total]) -> Bool {
  proved require @used.size == other.used.size == later.size == resources.size

  // All costs that are too large are equally bad.
  other_cost = other.cost else return @has_as_much_room(other, resources, later)
  cost = @cost else return false
  if cost > other_cost or not @has_as_much_room(other, resources, later) { return false }

  // At worst, this draft has to buy whatever the other one still has on hand beyond its own.
  var lead: Amount = other_cost - cost
  for at, resource in resources {
    behind = resource.useful(other.used[at], later[at]) - resource.useful(@used[at], later[at])
    charge = i128(max(behind, 0)) * resource.price
    if charge > lead { return false }
    lead -= Int(charge)
  }

  lead > 0 or @wins_ties(other, resources, later)
}

// Whether this draft stays within the capacities wherever the other one does.
fn Draft.has_as_much_room(self, other: Draft<K>, resources: [Resource<K>], later: [Total]) -> Bool {
  proved require @used.size == other.used.size == later.size == resources.size

  for at, resource in resources {
    if @used[at] > other.used[at] and @used[at] + later[at] > resource.capacity { return false }
  }

  true
}

// Whether this draft buys the same as the other, or less of the first resource where they differ,
// even if the later jobs take what's worst for it.
fn Draft.wins_ties(self, other: Draft<K>, resources: [Resource<K>], later: [Total]) -> Bool {
  proved require @used.size == other.used.size == later.size == resources.size

  for at, resource in resources {
    worst = if @used[at] > other.used[at] { later[at] } else { 0 }
    mine = resource.bought(@used[at] + worst)
    theirs = resource.bought(other.used[at] + worst)
    if mine != theirs { return mine < theirs }
  }

  true
}

fn Picks.list(self) -> List<Bundle<K>> {
  var bundles = List<Bundle<K>>(), rest = self
  while rest is :after(earlier, pick) {
    bundles.push(pick.value)
    rest = earlier.value
  }

  bundles.reverse()
  bundles
}

spec fn most_in<K: Key + Copy + Owned>(bundles: [Bundle<K>], key: K) -> Int {
  claim result >= 0
  claim every bundle in bundles { bundle.amount(key) <= result }

  last = bundles.last() else return 0
  max(most_in(bundles[..bundles.size - 1], key), last.amount(key))
}

spec fn most_over<K: Key + Copy + Owned>(jobs: [Requirement<K>], key: K) -> Int {
  jobs.sum(job => most_in(job.bundles(), key))
}
