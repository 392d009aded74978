// Collects bundles, and keeps only the minimum ones.

part proofs/minimums

import ./bundle { Bundle }
import ./clues { ClueTable, Clues }
import ./enough { Requirement }

pub type Minimums<K: Key + Copy + Owned> { kept: List<Bundle<K>>, table: ClueTable }
  claim are_distinct_minimums(@kept)

pub fn Minimums.empty() -> Minimums<K> { Minimums { kept: [], table: ClueTable.empty() } }

pub fn Minimums.of(need: Requirement<K>) -> Minimums<K> {
  claim every holdings: Bundle<K> { result.is_met_by(holdings) == need.is_met_by(holdings) }

  Minimums { kept: need.bundles(), table: ClueTable.empty() }
}

// Adds a bundle unless it contains one that's kept, and drops those that contain it.
pub fn Minimums.accept(edit self, take bundle: Bundle<K>) {
  claim every holdings: Bundle<K> {
    @is_met_by(holdings) == ((old self).is_met_by(holdings) or holdings.contains(old bundle))
  }

  if @table.is_any_within(@kept, bundle) { return }
  var clues = Clues.empty()
  for at in reverse 0..@kept.size {
    invariant identical(
      @kept,
      (old @kept)[..at] + (old @kept)[at..].filter(other => not other.contains(bundle)),
    )

    if clues.is_within(bundle, @kept[at]) {
      _ = @kept.remove(at)
      @table.remove(at)
    }
  }

  @table.add(@kept.size, clues)
  @kept.push(bundle)
}

pub fn Minimums.into_list(take self) -> List<Bundle<K>> {
  claim are_distinct_minimums(result)
  claim every holdings: Bundle<K> {
    (old self).is_met_by(holdings) == any bundle in result { holdings.contains(bundle) }
  }

  @kept
}
