// Requirements that any of several minimum bundles can meet.

pub module

// A program that imports this package under `must not panic` proves the guards again, for its own
// key type. That shapes the code in two ways.
//
// - A claim can't always show that a number is in its type's range, since it was proved for other
//   keys. So a few places restate one in a way that changes no answer, and are marked "for
//   importers": PriceList's `where`, a `min` in `demands_of` and a `max` in `leave_out`.
// - The importer has to prove every `proved require` too. So a new one can break an importer
//   while the package itself still proves. Instead, make the condition a part of the claim, as
//   `rule_out` does, or put it in a type.
//
// test/importer.sh finds out whether an importer still proves. Also run slow/importer.sh, which
// has harder key types, after a change to a guard, a `require` or a lemma.
must not panic

import ./bundle
import ./ceiling { any_allows, any_contains, are_distinct_maximums, highest_below }
import ./clues { ClueTable }
import ./minimums { Minimums }
import ./offer
import ./plan
import ./sums {
  a_lost_sum_has_a_lost_minimum, add_each_pair, is_sum_less, least_within, sums_that_fit_are_kept,
}
import ./totals { Totals }

pub type Amount = bundle.Amount
pub type Bundle<K: Key + Copy + Owned> = bundle.Bundle<K>
pub type Ceiling<K: Key + Copy + Owned> = ceiling.Ceiling<K>
pub type AmountError<K: Owned> = bundle.AmountError<K>
pub type Offer<K: Owned> = offer.Offer<K>
pub type Plan<K: Key + Copy + Owned> = plan.Plan<K>
pub type PlanError<K: Owned> = offer.PlanError<K>

// Holdings meet a requirement if they contain one of its bundles. The order of the bundles means
// nothing, and `==` ignores it.
pub type Requirement<K: Key + Copy + Owned> { minimums: List<Bundle<K>> }
  // No listed bundle contains another.
  claim every i, bundle in @minimums {
    every j, other in @minimums { i == j or not bundle.contains(other) }
  }

Requirement<K> is Equal {
  fn equals(self, other: Self) -> Bool { @implies(other) and other.implies(self) }
}

Requirement<K: Key + Copy + Owned + Shown> is Shown {
  fn text(self) -> Text {
    if @is_impossible() { "impossible" } else { @minimums.map(bundle => "{bundle}").join(" or ") }
  }
}

// The requirement that no holdings meet.
pub fn Requirement.impossible() -> Requirement<K> {
  claim every holdings: Bundle<K> { not result.is_met_by(holdings) }

  Requirement { minimums: [] }
}

// The requirement that asks for nothing, so that all holdings meet it.
pub fn Requirement.free() -> Requirement<K> {
  claim every holdings: Bundle<K> { result.is_met_by(holdings) }

  Requirement.at_least(Bundle<K>.empty())
}

pub fn Requirement.at_least(take bundle: Bundle<K>) -> Requirement<K> {
  claim every holdings: Bundle<K> { result.is_met_by(holdings) == holdings.contains(old bundle) }

  Requirement { minimums: [bundle] }
}

// The requirement that any one of these bundles meets. With no bundles, it's impossible.
pub fn Requirement.any_of(bundles: [Bundle<K>]) -> Requirement<K> {
  claim every holdings: Bundle<K> {
    result.is_met_by(holdings) == any bundle in bundles { holdings.contains(bundle) }
  }

  var least = Minimums<K>.empty()
  for at, bundle in bundles {
    invariant every holdings: Bundle<K> {
      least.is_met_by(holdings) == any done in bundles[..at] { holdings.contains(done) }
    }

    least.accept(bundle)
  }

  Requirement.of(least)
}

// The minimum bundles, none of which contains another.
pub fn Requirement.bundles(self) -> [Bundle<K>] { @minimums }

pub fn Requirement.is_met_by(self, holdings: Bundle<K>) -> Bool {
  claim result == any bundle in @bundles() { holdings.contains(bundle) }

  @minimums.any(bundle => holdings.contains(bundle))
}

pub fn Requirement.is_impossible(self) -> Bool {
  claim result == every holdings: Bundle<K> { not @is_met_by(holdings) }

  @minimums.is_empty()
}

pub fn Requirement.is_free(self) -> Bool {
  claim result == every holdings: Bundle<K> { @is_met_by(holdings) }

  @is_met_by(Bundle<K>.empty())
}

// Whether all holdings that meet this requirement meet the other too.
pub fn Requirement.implies(self, other: Requirement<K>) -> Bool {
  claim result == every holdings: Bundle<K> {
    if @is_met_by(holdings) { other.is_met_by(holdings) }
  }

  var clues = ClueTable.empty()
  for bundle in @minimums {
    if not clues.is_any_within(other.minimums, bundle) { return false }
  }

  true
}

// The requirement that's met when at least one of the two is.
pub fn Requirement.either(self, other: Requirement<K>) -> Requirement<K> {
  claim every holdings: Bundle<K> {
    result.is_met_by(holdings) == (@is_met_by(holdings) or other.is_met_by(holdings))
  }

  var combined = Minimums.of(self)
  for at, bundle in other.minimums {
    invariant every holdings: Bundle<K> {
      combined.is_met_by(holdings)
        == (@is_met_by(holdings) or any done in other.minimums[..at] { holdings.contains(done) })
    }

    combined.accept(bundle)
  }

  Requirement.of(combined)
}

// The requirement to meet both at once. They share resources, so 4 machines and 3 machines need 4.
pub fn Requirement.both(self, other: Requirement<K>) -> Requirement<K> {
  claim every holdings: Bundle<K> {
    result.is_met_by(holdings) == (@is_met_by(holdings) and other.is_met_by(holdings))
  }

  var combined = Minimums<K>.empty(), clues = ClueTable.empty()
  for i, mine in @minimums {
    invariant every holdings: Bundle<K> {
      combined.is_met_by(holdings)
        == (other.is_met_by(holdings) and any done in @minimums[..i] { holdings.contains(done) })
    }

    // If this bundle already meets both, pairing it could only make larger ones.
    if clues.is_any_within(other.minimums, mine) {
      combined.accept(mine)
      continue
    }

    spec before = combined
    for j, theirs in other.minimums {
      invariant every holdings: Bundle<K> {
        combined.is_met_by(holdings)
          == (before.is_met_by(holdings)
            or (holdings.contains(mine)
              and any done in other.minimums[..j] { holdings.contains(done) }))
      }

      combined.accept(mine.union(theirs))
    }
  }

  Requirement.of(combined)
}

// The requirement to meet one and then the other from what's left. Each uses up its own resources,
// so 4 machines and then 3 machines need 7. It fails only if one of the minimum bundles would have
// an amount that's too large for an Int, and it names that amount's key.
pub fn Requirement.then(self, other: Requirement<K>) -> Requirement<K> fails AmountError<K> {
  claim if succeeds {
    every holdings: Bundle<K> {
      result.is_met_by(holdings) == any mine in @bundles() { other.is_met_after(mine, holdings) }
    }
  }

  // No way to meet it is lost for being too large.
  claim if succeeds {
    every mine in @bundles() {
      every theirs in other.bundles() { result.is_met_by_total(mine, theirs) }
    }
  }

  claim if fails {
    any mine in @bundles() {
      any theirs in other.bundles() { @overflows_at(other, mine, theirs) }
    }
  }

  claim never fails :negative(_)
  claim if fails :too_large(key) {
    any mine in @bundles() {
      any theirs in other.bundles() {
        @is_minimum_sum(other, mine, theirs)
          and mine.amount(key) + theirs.amount(key) > Int.max_value()
      }
    }
  }

  (sums, overflows) = add_each_pair(@minimums, other.minimums)
  combined = Requirement.of(sums)
  proof sums_that_fit_are_kept(self, other, combined, overflows)

  // A sum that doesn't fit is no loss if it contains one that does.
  if overflows.find_where(sum => not combined.accepts_total(sum.mine, sum.theirs)) is some(lost) {
    // This sum may be too large in a key where no minimum is. A minimum within it doesn't fit
    // either, and has the right key.
    least = least_within(overflows, lost)
    proof a_lost_sum_has_a_lost_minimum(self, other, combined, overflows, overflows[lost], least)
    fail :too_large(least.key)
  }

  combined
}

// What's still missing: the requirement that an addition to these holdings has to meet. It's free
// if they're enough already.
pub fn Requirement.remaining(self, holdings: Bundle<K>) -> Requirement<K> {
  claim every addition: Bundle<K> {
    result.is_met_by(addition) == @is_met_by_total(holdings, addition)
  }

  Requirement.any_of(@minimums.map(bundle => bundle.without(holdings)))
}

// Renames each bundle, as `Bundle.renamed` does, and keeps the minimum ones. It fails only if one
// of those would have an amount that's too large for an Int, and it names that amount's new key.
pub fn Requirement.renamed(self, names: Map<K, K>) -> Requirement<K> fails AmountError<K> {
  claim if succeeds {
    every holdings: Bundle<K> {
      result.is_met_by(holdings)
        == any bundle in @bundles() { holdings.contains_renamed(bundle, names) }
    }
  }

  claim fails == any bundle in @bundles() {
    @is_minimum_renamed(bundle, names)
      and any key: K { bundle.renamed_amount(names, key) > Int.max_value() }
  }

  claim never fails :negative(_)
  claim if fails :too_large(key) {
    any bundle in @bundles() {
      @is_minimum_renamed(bundle, names) and bundle.renamed_amount(names, key) > Int.max_value()
    }
  }

  totals = @minimums.map(bundle => Totals.renamed(bundle, names))
  var renamed = Minimums<K>.empty()
  for at, total in totals {
    invariant every holdings: Bundle<K> {
      renamed.is_met_by(holdings)
        == any done in @minimums[..at] { holdings.contains_renamed(done, names) }
    }

    invariant every done in @minimums[..at] {
      if @is_minimum_renamed(done, names) {
        every key: K { done.renamed_amount(names, key) <= Int.max_value() }
      }
    }

    moved = total.into_bundle() catch error {
      // A bundle that doesn't fit is no loss if it isn't a minimum.
      if totals.any(other => total.exceeds(other)) { continue }
      fail error
    }

    renamed.accept(moved)
  }

  Requirement.of(renamed)
}

// The largest holdings that still fall short, in no particular order. Each is a ceiling, since it
// may have any amount of most keys. A free requirement has none.
pub fn Requirement.largest_insufficient(self) -> List<Ceiling<K>> {
  claim every holdings: Bundle<K> { any_allows(result, holdings) == not @is_met_by(holdings) }
  claim are_distinct_maximums(result)

  // Every ceiling that's too low is within a listed one, so no listed one could be higher.
  claim every other: Ceiling<K> {
    any_contains(result, other) == not any bundle in @bundles() { other.allows(bundle) }
  }

  highest_below(@minimums)
}

// This doesn't add the two, so it works even if their total is too large to store.
fn Requirement.accepts_total(self, first: Bundle<K>, second: Bundle<K>) -> Bool {
  claim result == @is_met_by_total(first, second)

  @minimums.any(bundle => second.contains(bundle.without(first)))
}

fn Requirement.of(take least: Minimums<K>) -> Requirement<K> {
  claim every holdings: Bundle<K> {
    result.is_met_by(holdings) == (old least).is_met_by(holdings)
  }

  Requirement { minimums: least.into_list() }
}

// Whether two holdings together are enough. The sums here are exact, however large they are.
pub spec fn Requirement.is_met_by_total(self, first: Bundle<K>, second: Bundle<K>) -> Bool {
  any bundle in @bundles() {
    every key: K { first.amount(key) + second.amount(key) >= bundle.amount(key) }
  }
}

// Whether these holdings can pay for the spent bundle, and still be enough.
pub spec fn Requirement.is_met_after(self, spent: Bundle<K>, holdings: Bundle<K>) -> Bool {
  any bundle in @bundles() { holdings.contains_sum(spent, bundle) }
}

// Whether no bundle of this requirement and one of the other's add up to less than these two.
pub spec fn Requirement.is_minimum_sum(
  self,
  other: Requirement<K>,
  mine: Bundle<K>,
  theirs: Bundle<K>,
) -> Bool {
  every first in @bundles() {
    every second in other.bundles() { not is_sum_less(first, second, mine, theirs) }
  }
}

// Whether the sum of two bundles contains no holdings that fit in Ints and are enough for this
// requirement and then the other.
pub spec fn Requirement.overflows_at(
  self,
  other: Requirement<K>,
  mine: Bundle<K>,
  theirs: Bundle<K>,
) -> Bool {
  every holdings: Bundle<K> {
    if any spent in @bundles() { other.is_met_after(spent, holdings) } {
      any key: K { holdings.amount(key) > mine.amount(key) + theirs.amount(key) }
    }
  }
}

// Whether no bundle of this requirement comes out as less than this one when both are renamed.
pub spec fn Requirement.is_minimum_renamed(self, bundle: Bundle<K>, names: Map<K, K>) -> Bool {
  every other in @bundles() { not bundle.exceeds_renamed(other, names) }
}
