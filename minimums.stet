// Collects bundles, and keeps only the minimum ones.

part proofs/minimums

import ./bundle { Bundle }
import ./clues { Clues }
import ./enough { Requirement }

pub type Minimums<K: Key + Copy + Owned> { kept: List<Kept<K>> }
  // No bundle that's kept contains another.
  claim every i, one in @kept {
    every j, other in @kept { i == j or not one.bundle.contains(other.bundle) }
  }

data Kept<K: Key + Copy + Owned> { bundle: Bundle<K>, clues: Clues }

pub fn Minimums.empty() -> Minimums<K> { Minimums { kept: [] } }

pub fn Minimums.of(need: Requirement<K>) -> Minimums<K> {
  claim every holdings: Bundle<K> { result.is_met_by(holdings) == need.is_met_by(holdings) }

  Minimums { kept: need.bundles().map(bundle => Kept { bundle, clues: Clues.empty() }) }
}

// Adds a bundle unless it contains one that's kept, and drops those that contain it.
pub fn Minimums.accept(edit self, take bundle: Bundle<K>) {
  claim every holdings: Bundle<K> {
    @is_met_by(holdings) == ((old self).is_met_by(holdings) or holdings.contains(old bundle))
  }

  if has_part_of(edit @kept, bundle) { return }
  var clues = Clues.empty()
  drop_containing(edit @kept, bundle, edit clues)
  @kept.push(Kept { bundle, clues })
}

fn has_part_of<K: Key + Copy + Owned>(edit kept: [Kept<K>], bundle: Bundle<K>) -> Bool {
  claim every at, one in kept { identical(one.bundle, (old kept)[at].bundle) }
  claim result == any one in old kept { bundle.contains(one.bundle) }

  for edit one in kept {
    if one.clues.is_within(one.bundle, bundle) { return true }
  }

  false
}

fn drop_containing<K: Key + Copy + Owned>(
  edit kept: List<Kept<K>>,
  bundle: Bundle<K>,
  edit clues: Clues,
) {
  claim identical(kept, (old kept).filter(one => not one.bundle.contains(bundle)))

  for at in reverse 0..kept.size {
    invariant identical(
      kept,
      (old kept)[..at] + (old kept)[at..].filter(one => not one.bundle.contains(bundle)),
    )

    if clues.is_within(bundle, kept[at].bundle) { _ = kept.remove(at) }
  }
}

pub fn Minimums.into_list(take self) -> List<Bundle<K>> {
  claim are_distinct_minimums(result)
  claim every holdings: Bundle<K> {
    (old self).is_met_by(holdings) == any bundle in result { holdings.contains(bundle) }
  }

  var bundles = List<Bundle<K>>()
  for at, one in take @kept {
    invariant identical(bundles, (old @kept)[..at].map(done => done.bundle))

    bundles.push(one.bundle)
  }

  bundles
}
