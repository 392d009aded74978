// The order in which bundles were stated mustn't decide whether their ceilings can be found. These
// tests start from a few ceilings, list the hundreds of bundles that exceed them all in a random
// order, and expect the same ceilings back. Work that multiplies along the way runs out of time.

import enough { Bundle, Ceiling, Requirement }
import random

// The limits on some keys. The others are unlimited.
type Limits = Map<Int, Int>

// The bundle that has just enough to exceed each of these limits, which are on different keys.
fn exceeding(limits: [(Int, Int)]) -> Bundle<Int> {
  Bundle<Int>.of(limits.map(((key, limit)) => (key, limit + 1)))
}

fn has_limits(ceiling: Ceiling<Int>, limits: Limits) -> Bool {
  ceiling.limits.size == limits.size and limits.all((key, limit) => ceiling.limit(key) == limit)
}

fn expect_ceilings(take bundles: List<Bundle<Int>>, expected: [Limits], edit rng: random.Rng) {
  rng.shuffle(edit bundles)
  ceilings = Requirement.any_of(bundles).largest_insufficient()
  expect ceilings.size == expected.size
  for limits in expected { expect ceilings.any(ceiling => has_limits(ceiling, limits)) }
}

test "enough of one key from each group, in any order" (seed: u64) {
  var rng = random.new(seed)
  group_sizes: List<Size> = each([24, 24], [10, 40], [8, 8, 8])
  var groups = List<Limits>(), choices: List<List<(Int, Int)>> = [[]]
  for group, size in group_sizes {
    limits = List.filled_by(size, at => (100 * group + at, rng.below(3)))
    groups.push(Map.of_pairs(limits))
    choices = choices.flat_map(chosen => limits.map(limit => chosen + [limit]))
  }

  expect_ceilings(choices.map(chosen => exceeding(chosen)), groups, edit rng)
}

test "enough of any two keys, in any order" (seed: u64) {
  var rng = random.new(seed), bundles = List<Bundle<Int>>()
  limits = List.filled_by(40, key => (key, rng.below(3)))
  for at, first in limits {
    for second in limits[..at] { bundles.push(exceeding([first, second])) }
  }

  // No amount of a single key is enough.
  expected = limits.map(unlimited => Map.of_pairs(limits.filter(other => other != unlimited)))
  expect_ceilings(bundles, expected, edit rng)
}
