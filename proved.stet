// Laws that compare several calls. This file is only here for its proofs, and can't be imported.

part proofs/missing, proofs/renaming

import ./bundle { Amount, holding_only, moved_to, new_name }
import ./choice { can_buy, is_best, is_choice, to_buy, total_of }
import ./enough { Bundle, Ceiling, Offer, Plan, Requirement }

// Every other claim is written in terms of these two lookups. Their claims are here and not on
// them, where they'd slow down each of those proofs.
pub proof fn amount_is_what_is_stored(bundle: Bundle<Text>, key: Text) {
  claim bundle.amount(key) == if bundle.amounts.has(key) { bundle.amounts[key] } else { 0 }
}

pub proof fn limit_is_what_is_stored(ceiling: Ceiling<Text>, key: Text) {
  claim if ceiling.limits.has(key) {
    ceiling.limit(key) == some(ceiling.limits[key])
  } else {
    ceiling.limit(key) is none
  }
}

pub proof fn more_is_still_enough(need: Requirement<Text>, less: Bundle<Text>, more: Bundle<Text>) {
  require every key: Text { more.amount(key) >= less.amount(key) }

  claim if need.is_met_by(less) { need.is_met_by(more) }
}

// Requirement claims this of its private list. Here it's claimed of the list that callers get.
pub proof fn no_listed_bundle_contains_another(need: Requirement<Text>) {
  claim every i, bundle in need.bundles() {
    every j, other in need.bundles() { i == j or not bundle.contains(other) }
  }
}

pub proof fn equal_means_equivalent(a: Requirement<Text>, b: Requirement<Text>) {
  claim (a == b) == every holdings: Bundle<Text> { a.is_met_by(holdings) == b.is_met_by(holdings) }
}

pub proof fn equal_bundles_have_the_same_amounts(a: Bundle<Text>, b: Bundle<Text>) {
  claim (a == b) == every key: Text { a.amount(key) == b.amount(key) }
}

// However a requirement was arrived at, its callers see the same bundles.
pub proof fn equal_means_same_bundles(a: Requirement<Text>, b: Requirement<Text>) {
  require a == b

  claim every bundle in a.bundles() {
    any other in b.bundles() { bundle == other }
  } by {
    // It contains one of b's bundles, which contains one of a's. That can only be itself.
    prove b.is_met_by(bundle)
    if b.bundles().first_where(other => bundle.contains(other)) is some(other) {
      prove a.is_met_by(other)
      equal_bundles_have_the_same_amounts(bundle, other)
    }
  }
}

pub proof fn remaining_is_exact(need: Requirement<Text>, held: Bundle<Text>, added: Bundle<Text>) {
  claim if held.plus(added) returns total {
    need.remaining(held).is_met_by(added) == need.is_met_by(total)
  }
}

pub proof fn then_is_met_by_two_shares(
  a: Requirement<Text>,
  b: Requirement<Text>,
  held: Bundle<Text>,
) {
  claim if a.then(b) returns combined {
    combined.is_met_by(held) == any first: Bundle<Text> {
      any second: Bundle<Text> {
        a.is_met_by(first) and b.is_met_by(second) and held.contains_sum(first, second)
      }
    }
  }
}

pub proof fn a_higher_ceiling_allows_more(high: Ceiling<Text>, low: Ceiling<Text>) {
  claim high.contains(low) == every held: Bundle<Text> {
    if low.allows(held) { high.allows(held) }
  }

  // Holdings that are one over a limit tell the two apart.
  prove every key, limit in high.limits {
    (low.limit(key) is some(lower) and lower <= limit)
      or any held: Bundle<Text> { low.allows(held) and not high.allows(held) }
  } by {
    spec over = holding_only(key, limit + 1)
    prove over.amount(key) == limit + 1
    prove not high.allows(over)
    prove low.allows(over) or (low.limit(key) is some(lower) and lower <= limit)
  }
}

pub proof fn equal_ceilings_allow_the_same(a: Ceiling<Text>, b: Ceiling<Text>) {
  claim (a == b) == every held: Bundle<Text> { a.allows(held) == b.allows(held) }

  a_higher_ceiling_allows_more(a, b)
  a_higher_ceiling_allows_more(b, a)
}

// Raising or removing any of a listed ceiling's limits lets in holdings that are enough.
pub proof fn no_ceiling_could_be_higher(need: Requirement<Text>, higher: Ceiling<Text>) {
  claim if need.largest_insufficient() returns ceilings {
    every listed in ceilings {
      if higher.contains(listed) and not listed.contains(higher) {
        any bundle in need.bundles() { higher.allows(bundle) }
      }
    }
  }
}

pub proof fn renaming_keeps_enough(
  need: Requirement<Text>,
  held: Bundle<Text>,
  names: Map<Text, Text>,
) {
  require need.is_met_by(held)

  claim if need.renamed(names) returns new_need {
    if held.renamed(names) returns new_held { new_need.is_met_by(new_held) }
  }

  met = need.bundles().first_where(bundle => held.contains(bundle)) else never
  more_moves_more(met, held, names)
}

pub proof fn an_unmentioned_key_keeps_its_amount(
  held: Bundle<Text>,
  names: Map<Text, Text>,
  key: Text,
) {
  require every from, to in names { from != key and to != key }

  claim if held.renamed(names) returns renamed { renamed.amount(key) == held.amount(key) }
}

pub proof fn an_empty_table_changes_nothing(
  held: Bundle<Text>,
  need: Requirement<Text>,
  names: Map<Text, Text>,
) {
  require names.is_empty()

  claim held.renamed(names) returns renamed and renamed == held
  claim need.renamed(names) returns renamed and renamed == need

  prove every bundle: Bundle<Text> {
    every key: Text { bundle.renamed_amount(names, key) == bundle.amount(key) }
  } by {
    a_lone_key_moves_whole(bundle, names, key)
  }
}

// Tables are equal if they have the same entries, in any order.
pub proof fn the_order_of_the_entries_is_ignored(
  held: Bundle<Text>,
  a: Map<Text, Text>,
  b: Map<Text, Text>,
  key: Text,
) {
  require a == b

  claim held.renamed_amount(a, key) == held.renamed_amount(b, key)
}

// Wherever `then` can combine the jobs, a plan buys one of the minimum bundles that are missing.
pub proof fn a_purchase_is_a_missing_minimum(
  jobs: [Requirement<Text>],
  held: Bundle<Text>,
  offers: [Offer<Text>],
) {
  claim if Plan.cheapest(jobs, held, offers) returns some(plan) {
    if one_after_another(jobs) returns combined {
      if combined.remaining(held) returns missing { missing.bundles().has(plan.purchase) }
    }
  }

  if Plan.cheapest(jobs, held, offers) returns some(plan) {
    if one_after_another(jobs) returns combined {
      if combined.remaining(held) returns missing {
        is_a_missing_minimum(jobs, held, offers, plan, combined, missing)
      }
    }
  }
}

// A generic function is proved for the types that it's called with, so this calls each with Text.
// The other claims are about calls that return, so it also shows that none of them hangs or panics.
pub fn use_text_keys(
  pairs: [(Text, Int)],
  held: Bundle<Text>,
  other: Bundle<Text>,
  a: Requirement<Text>,
  b: Requirement<Text>,
  high: Ceiling<Text>,
  low: Ceiling<Text>,
  key: Text,
  jobs: [Requirement<Text>],
  offers: [Offer<Text>],
  names: Map<Text, Text>,
) {
  claim terminates
  claim never panics

  _ = (Bundle<Text>.empty(), held.amount(key), held.is_empty(), held.contains(other), held == other)
  _ = (held.union(other), held.without(other))
  _ = (Requirement.at_least(held), Requirement.any_of([held, other]))
  _ = (Requirement<Text>.free(), Requirement<Text>.impossible())
  _ = (a.bundles(), a.is_met_by(held), a.is_free(), a.is_impossible(), a.implies(b), a == b)
  _ = (a.either(b), a.both(b), a.remaining(held), a.largest_insufficient())
  _ = (high.limit(key), high.allows(held), high.contains(low), high == low)

  // Each failure is dropped, so that the next call is still made.
  _ = Bundle.of(pairs) catch _ {}
  _ = held.plus(other) catch _ {}
  _ = a.then(b) catch _ {}
  _ = held.renamed(names) catch _ {}
  _ = a.renamed(names) catch _ {}
  _ = Plan.cheapest(jobs, held, offers) catch _ {}
}
