// Laws that compare several calls. This file is only here for its proofs, and can't be imported.

import ./enough { Bundle, Ceiling, Requirement }

pub proof fn more_is_still_enough(need: Requirement<Text>, less: Bundle<Text>, more: Bundle<Text>) {
  require every key: Text { more.amount(key) >= less.amount(key) }

  claim if need.is_met_by(less) { need.is_met_by(more) }
}

pub proof fn equal_means_equivalent(a: Requirement<Text>, b: Requirement<Text>) {
  claim (a == b) == every holdings: Bundle<Text> { a.is_met_by(holdings) == b.is_met_by(holdings) }
}

pub proof fn remaining_is_exact(need: Requirement<Text>, held: Bundle<Text>, added: Bundle<Text>) {
  claim if held.plus(added) returns total {
    need.remaining(held).is_met_by(added) == need.is_met_by(total)
  }
}

pub proof fn then_is_met_by_two_shares(
  a: Requirement<Text>,
  b: Requirement<Text>,
  held: Bundle<Text>,
) {
  claim if a.then(b) returns combined {
    combined.is_met_by(held) == any first: Bundle<Text> {
      any second: Bundle<Text> {
        a.is_met_by(first) and b.is_met_by(second) and held.contains_sum(first, second)
      }
    }
  }
}

// Raising or removing any of a listed ceiling's limits lets in holdings that are enough.
pub proof fn no_ceiling_could_be_higher(need: Requirement<Text>, higher: Ceiling<Text>) {
  claim if need.largest_insufficient() returns ceilings {
    every listed in ceilings {
      if higher.contains(listed) and not listed.contains(higher) {
        any bundle in need.bundles() { higher.allows(bundle) }
      }
    }
  }
}

// A generic function is proved for the types that it's called with, so this calls each with Text.
pub fn use_text_keys(pairs: [(Text, Int)], a: Requirement<Text>, b: Requirement<Text>) {
  held = Bundle.of(pairs)
  _ = (Requirement.at_least(held), Requirement<Text>.free())
  _ = (a.is_free(), a.is_impossible(), a.implies(b))
  _ = (a.either(b), a.both(b), a.then(b), a.remaining(held), a.largest_insufficient())
}
