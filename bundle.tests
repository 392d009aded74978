test "zeros and the order of the keys make no difference" {
  expect Bundle<Text>.of([("cpu", 2), ("gpu", 0), ("ram", 8)])
    == Bundle<Text>.of([("ram", 8), ("cpu", 2)])
  expect Bundle<Text>.of([("gpu", 0)]) == Bundle<Text>.empty()
}

test "bundles differ if any key or amount does" {
  bundle = Bundle<Text>.of([("cpu", 2)])
  expect bundle != Bundle<Text>.of([("cpu", 3)]) and bundle != Bundle<Text>.of([("gpu", 2)])
  expect bundle != Bundle<Text>.of([("cpu", 2), ("ram", 1)]) and bundle != Bundle<Text>.empty()
}

test "a bundle is empty only if it has none of anything" {
  one = Bundle<Text>.of([("cpu", 1)])
  expect not one.is_empty() and not Bundle<Text>.of([("cpu", 1), ("ram", 8)]).is_empty()
  expect Bundle<Text>.empty().is_empty() and Bundle<Text>.of([("cpu", 0)]).is_empty()
  expect one.without(one).is_empty()
}

test "a repeated key adds up, and a missing one is zero" {
  bundle = Bundle<Text>.of([("cpu", 2), ("ram", 8), ("cpu", 3)])
  expect bundle.amount("cpu") == 5 and bundle.amount("ram") == 8 and bundle.amount("gpu") == 0
}

test "a negative amount is refused, even if the total isn't negative" {
  expect Bundle<Text>.of([("cpu", 2), ("cpu", -1)]) fails :negative("cpu")
}

test "any amount below 0 is refused as negative" {
  amount = each(-1, -2, -1000, Int.min_value() + 1, Int.min_value())
  expect Bundle<Text>.of([("cpu", 1), ("ram", amount), ("gpu", 1)]) fails :negative("ram")
}

test "the first pair that has to be refused is the one that's reported" {
  most = Int.max_value()
  expect Bundle<Text>.of([("cpu", -1), ("ram", -1)]) fails :negative("cpu")
  expect Bundle<Text>.of([("cpu", most), ("ram", -1), ("cpu", 1)]) fails :negative("ram")
  expect Bundle<Text>.of([("cpu", most), ("cpu", 1), ("ram", -1)]) fails :too_large("cpu")
  expect Bundle<Text>.of([("cpu", most), ("ram", most), ("ram", 1), ("cpu", 1)]) fails :too_large(
    "ram"
  )
}

test "plus names the key whose sum is too large" {
  held = Bundle<Text>.of([("cpu", 1), ("ram", Int.max_value()), ("gpu", 1)])
  expect held.plus(held) fails :too_large("ram")
}

test "amounts add up to the largest Int, and no further" {
  one = Bundle<Text>.of([("cpu", 1)])
  most = Bundle<Text>.of([("cpu", Int.max_value() - 1)]).plus(one)
  expect most.amount("cpu") == Int.max_value()
  expect most.plus(one) fails :too_large("cpu")
  expect Bundle<Text>.of([("cpu", Int.max_value()), ("cpu", 1)]) fails :too_large("cpu")
}

test "more of one thing doesn't make up for less of another" {
  needed = Bundle<Text>.of([("cpu", 2), ("ram", 8)])
  expect needed.contains(needed) and needed.contains(Bundle.empty())
  expect Bundle<Text>.of([("gpu", 1), ("ram", 9), ("cpu", 2)]).contains(needed)
  expect not Bundle<Text>.of([("cpu", 99), ("ram", 7)]).contains(needed)
  expect not Bundle<Text>.of([("cpu", 2), ("gpu", 8)]).contains(needed)
}

test "a union has the larger amounts, and without leaves what's beyond the other's" {
  first = Bundle<Text>.of([("small", 3), ("disk", 2)])
  second = Bundle<Text>.of([("small", 1), ("gpu", 1)])
  expect first.union(second) == Bundle<Text>.of([("small", 3), ("disk", 2), ("gpu", 1)])
  expect first.without(second) == Bundle<Text>.of([("small", 2), ("disk", 2)])
  expect second.without(first) == Bundle<Text>.of([("gpu", 1)])
}

test "bundles and errors print" {
  expect "{Bundle<Text>.of([("cpu", 2), ("ram", 8)])}" == `{cpu: 2, ram: 8}`
  expect "{Bundle<Text>.empty()}" == `{}`
  expect "{AmountError<Text>.negative("cpu")}" == "the amount of cpu is negative"
  expect "{AmountError<Int>.too_large(7)}" == "the amount of 7 is more than 9223372036854775807"
}
