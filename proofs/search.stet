// The terms and lemmas that the search's proofs use.

part of search

spec fn Picks.items(self) -> [Bundle<K>] {
  match self {
    :nothing => []
    :after(earlier, pick) => earlier.value.items() + [pick.value]
  }
}

// Whether a draft's picks are within the capacities, and its other fields agree with them.
spec fn Draft.is_right(self, resources: [Resource<K>]) -> Bool {
  is_usage(resources, @used, @picks.items())
    and fits(resources, @picks.items())
    and is_exactly(@cost, charge(resources, @picks.items()))
}

spec fn is_last(later: [Total]) -> Bool {
  every amount in later { amount == 0 }
}

spec fn extends_one<K: Key + Copy + Owned>(
  longer: Draft<K>,
  drafts: [Draft<K>],
  job: Requirement<K>,
) -> Bool {
  any draft in drafts {
    any bundle in job.bundles() {
      identical(longer.picks.items(), draft.picks.items() + [bundle])
    }
  }
}

// Whether some draft is as good as this start.
spec fn covers<K: Key + Copy + Owned>(
  drafts: [Draft<K>],
  resources: [Resource<K>],
  later: [Total],
  start: [Bundle<K>],
) -> Bool {
  any draft in drafts { dominates(resources, later, draft.picks.items(), start) }
}

// Whether no way to extend the shorter drafts with this bundle was lost.
spec fn covers_each<K: Key + Copy + Owned>(
  drafts: [Draft<K>],
  resources: [Resource<K>],
  later: [Total],
  shorter: [Draft<K>],
  bundle: Bundle<K>,
) -> Bool {
  every draft in shorter {
    if fits(resources, draft.picks.items() + [bundle]) {
      covers(drafts, resources, later, draft.picks.items() + [bundle])
    }
  }
}

// Whether some draft for the first few jobs would do as well as the rival, by copying the rest of
// it.
spec fn can_match<K: Key + Copy + Owned>(
  drafts: [Draft<K>],
  resources: [Resource<K>],
  rival: [Bundle<K>],
  done: Int,
) -> Bool {
  0 <= done <= rival.size and any draft in drafts {
    is_no_worse(resources, draft.picks.items() + rival[done..], rival)
  }
}

proof fn still_matches<K: Key + Copy + Owned>(
  shorter: [Draft<K>],
  drafts: [Draft<K>],
  jobs: [Requirement<K>],
  resources: [Resource<K>],
  later: [Total],
  rival: List<Bundle<K>>,
  done: Int,
) {
  require 0 <= done < jobs.size, is_choice(jobs, rival), can_match(shorter, resources, rival, done)
  require later.size == resources.size, rival.size <= 1 << 48
  require every at, resource in resources { later[at] == most_over(jobs[done + 1..], resource.key) }
  require every bundle in jobs[done].bundles() {
    covers_each(drafts, resources, later, shorter, bundle)
  }

  claim can_match(drafts, resources, rival, done + 1)

  spec rest = rival[done + 1..]

  prove is_within(resources, later, rest)

  // Extend the draft that matched so far with the bundle that the rival takes next.
  draft = shorter.first_where(
    each => is_no_worse(resources, each.picks.items() + rival[done..], rival)
  ) else never
  bundle = jobs[done].bundles().first_where(listed => listed == rival[done]) else never
  spec start = draft.picks.items() + [bundle]
  prove every key: K {
    total_of(start + rest, key) == total_of(draft.picks.items() + rival[done..], key)
  }

  ranking.only_totals_matter(resources, start + rest, draft.picks.items() + rival[done..])
  ranking.no_worse_is_transitive(
    resources,
    start + rest,
    draft.picks.items() + rival[done..],
    rival,
  )
  ranking.totals_add_up(start, rest)

  // So that start fits, and either it was kept or a draft that dominates it was.
  prove fits(resources, start)
  better =
    drafts.first_where(each => dominates(resources, later, each.picks.items(), start)) else never
  prove is_no_worse(resources, better.picks.items() + rest, start + rest)
  ranking.no_worse_is_transitive(resources, better.picks.items() + rest, start + rest, rival)
}

spec fn most_in<K: Key + Copy + Owned>(bundles: [Bundle<K>], key: K) -> Int {
  claim result >= 0
  claim every bundle in bundles { bundle.amount(key) <= result }

  last = bundles.last() else return 0
  max(most_in(bundles[..bundles.size - 1], key), last.amount(key))
}

spec fn most_over<K: Key + Copy + Owned>(jobs: [Requirement<K>], key: K) -> Int {
  jobs.sum(job => most_in(job.bundles(), key))
}
