import ./test/helpers/samples { one, stock }

test "bundles with one key come first, and the rest are grouped by their last key's amount" {
  ab = stock([("a", 1), ("b", 1)])
  ac = stock([("a", 1), ("c", 1)])
  bc = stock([("b", 1), ("c", 1)])
  more_c = stock([("c", 2), ("d", 1)])
  bundles = [more_c, bc, ac, one("c", 3), ab]
  expect in_stages(bundles, ["d", "a", "b", "c"]) == [[one("c", 3)], [ab], [ac, bc], [more_c]]
}
