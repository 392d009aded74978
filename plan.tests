import ./test/helpers/samples { Stock, stock }

test "bundles are supplied from the holdings first, and the rest is bought" {
  bundles = [stock([("cpu", 2), ("ram", 8)]), stock([("cpu", 3), ("gpu", 1)])]
  (purchase, left) = supply(bundles, stock([("cpu", 4), ("ram", 9), ("disk", 2)]))
  expect purchase == stock([("cpu", 1), ("gpu", 1)])
  expect left == stock([("ram", 1), ("disk", 2)])
}

test "supplying fails only if the purchase is too large, even where the total is" {
  most = stock([("cpu", Int.max_value())])
  one = stock([("cpu", 1)])
  expect supply([most, most], most) == (most, Stock.empty())
  expect supply([most, one, most], most) fails :amount_too_large("cpu")
}
