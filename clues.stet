// A quick way to compare one bundle with many others, however many keys they have in common.

import ./bundle { Amount, Bundle }

// The positions of the entries that have told one bundle apart from others. Those are tried first.
// Wrong clues can only cost time.
pub type Clues { positions: List<Size> }

// The clues for each bundle of a list, by its position. Small bundles need none, so it has rows
// only as far as the last one that does.
pub type ClueTable { rows: List<Clues> }

// With this many entries, it's quicker to try them all.
const few = 4

pub fn Clues.empty() -> Clues { Clues { positions: [] } }

// Whether the bundle that these clues are about is within another.
pub inline fn Clues.is_within<K: Key + Copy + Owned>(
  edit self,
  bundle: Bundle<K>,
  other: Bundle<K>,
) -> Bool {
  claim result == other.contains(bundle)

  @all(bundle.amounts, (key, amount) => other.amount(key) >= amount)
}

// Whether every entry passes a test.
pub inline fn Clues.all<K: Key + Copy + Owned>(
  edit self,
  entries: Map<K, Amount>,
  passes: pure fn(K, Amount) -> Bool,
) -> Bool {
  claim result == every key, amount in entries { passes(key, amount) }

  if entries.size <= few { return entries.all(passes) }
  for rank in 0..@positions.size {
    at = @positions[rank]
    if at < entries.size and not passes(entries.key_at(at), entries.value_at(at)) {
      // Clues that keep helping move to the front.
      @positions.swap(rank, rank / 2)
      return false
    }
  }

  for at in 0..entries.size {
    if not passes(entries.key_at(at), entries.value_at(at)) {
      @positions.push(at)
      return false
    }
  }

  true
}

pub fn ClueTable.empty() -> ClueTable { ClueTable { rows: [] } }

// Whether one of the bundles that this table is about is within another.
pub fn ClueTable.is_any_within<K: Key + Copy + Owned>(
  edit self,
  bundles: [Bundle<K>],
  other: Bundle<K>,
) -> Bool {
  claim result == any bundle in bundles { other.contains(bundle) }

  for at, bundle in bundles {
    if bundle.amounts.size <= few {
      if other.contains(bundle) { return true }
    } else {
      @rows.grow_to(at + 1, Clues.empty())
      if @rows[at].is_within(bundle, other) { return true }
    }
  }

  false
}

// Keeps the clues for a bundle that's being put at the end of the list.
pub fn ClueTable.add(edit self, at: Size, take clues: Clues) {
  if clues.positions.is_empty() { return }
  @rows.grow_to(at + 1, Clues.empty())
  @rows[at] = clues
}

// Forgets the clues for a bundle that's been removed from the list.
pub fn ClueTable.remove(edit self, at: Size) {
  if at < @rows.size { _ = @rows.remove(at) }
}
