import random

// Bundles of up to 12 keys that mostly agree, in any order of their keys.
fn draw_bundle(edit rng: random.Rng) -> Bundle<Int> {
  var pairs = List.filled_by(
    rng.between(10, 12),
    key => (key, if rng.below(8) == 0 { rng.below(3) } else { 1 }),
  )
  rng.shuffle(edit pairs)
  Bundle<Int>.of(pairs)
}

test "clues never change an answer, even if they came from another bundle" (seed: u64) {
  var rng = random.new(seed), clues = Clues.empty()
  for _ in 0..50 {
    (bundle, other) = (draw_bundle(edit rng), draw_bundle(edit rng))
    expect clues.is_within(bundle, other) == other.contains(bundle)
  }
}

test "a key that told two bundles apart is remembered once" {
  base = List.filled_by(100, key => (key, 1))
  var clues = Clues.empty()
  for other in 200..210 {
    expect not clues.is_within(
      Bundle<Int>.of(base + [(100, 1)]),
      Bundle<Int>.of(base + [(other, 1)]),
    )
  }

  expect clues.positions == [100]
}

test "a table keeps each bundle's clues in its row" {
  base = List.filled_by(10, key => (key, 1))
  bundles = [Bundle<Int>.of([(20, 1)] + base), Bundle<Int>.of(base + [(21, 1)])]
  var table = ClueTable.empty()
  expect not table.is_any_within(bundles, Bundle<Int>.of(base))
  expect table.rows.map(row => row.positions) == [[0], [10]]

  table.remove(0)
  expect table.rows.map(row => row.positions) == [[10]]
  expect table.is_any_within(bundles[1..], bundles[1])
}
