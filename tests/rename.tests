// Renames particular bundles and requirements, as a program that imports the package would.

import enough { Bundle }

type Stock = Bundle<Text>

const most = Int.max_value()

fn one(key: Text, amount: Int) -> Stock { Stock.of([(key, amount)]) }
fn names(take pairs: List<(Text, Text)>) -> Map<Text, Text> { Map.of_pairs(pairs) }

test "an amount moves to its new name, and the original stays as it was" {
  held = Stock.of([("sm", 3), ("disk", 2)])
  expect held.renamed(names([("sm", "small")])) == Stock.of([("small", 3), ("disk", 2)])
  expect held.amount("sm") == 3 and held.amount("small") == 0
}

test "each key is renamed just once, whatever the order of the entries" {
  held = Stock.of([("x", 1), ("y", 2)])
  expect held.renamed(names([("x", "y"), ("y", "x")])) == Stock.of([("x", 2), ("y", 1)])
  expect held.renamed(names([("x", "y"), ("y", "z")])) == Stock.of([("y", 1), ("z", 2)])
  expect held.renamed(names([("y", "z"), ("x", "y")])) == Stock.of([("y", 1), ("z", 2)])
}

test "the empty bundle stays empty" {
  expect Stock.empty().renamed(names([("x", "y")])) == Stock.empty()
}

test "the largest amounts can be renamed, and can swap names" {
  held = Stock.of([("x", most), ("z", most)])
  expect held.renamed(names([("x", "y")])) == Stock.of([("y", most), ("z", most)])
  expect held.renamed(names([("x", "z"), ("z", "x")])) == held
}

test "keys that end up with the same name add up" {
  held = Stock.of([("x", 1), ("y", 2)])
  expect held.renamed(names([("x", "y")])) == one("y", 3)
  expect held.renamed(names([("y", "x")])) == one("x", 3)
  expect held.renamed(names([("x", "z"), ("y", "z")])) == one("z", 3)
}

test "they add up to the largest Int, and beyond it the error has the new name" {
  merged = names([("x", "z"), ("y", "z")])
  expect Stock.of([("x", most - 1), ("y", 1)]).renamed(merged) == one("z", most)
  expect Stock.of([("w", most), ("x", most), ("y", 1)]).renamed(merged) fails :too_large("z")
}
