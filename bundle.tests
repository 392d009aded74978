test "zeros and the order of the keys make no difference" {
  expect Bundle<Text>.of([("cpu", 2), ("gpu", 0), ("ram", 8)])
    == Bundle<Text>.of([("ram", 8), ("cpu", 2)])
  expect Bundle<Text>.of([("gpu", 0)]) == Bundle<Text>.empty()
}

test "a repeated key adds up, and a missing one is zero" {
  bundle = Bundle<Text>.of([("cpu", 2), ("ram", 8), ("cpu", 3)])
  expect bundle.amount("cpu") == 5 and bundle.amount("ram") == 8 and bundle.amount("gpu") == 0
}

test "a negative amount is refused, even if the total isn't negative" {
  expect Bundle<Text>.of([("cpu", 2), ("cpu", -1)]) fails :negative("cpu")
}

test "amounts add up to the largest Int, and no further" {
  one = Bundle<Text>.of([("cpu", 1)])
  most = Bundle<Text>.of([("cpu", Int.max_value() - 1)]).plus(one)
  expect most.amount("cpu") == Int.max_value()
  expect most.plus(one) fails :too_large("cpu")
  expect Bundle<Text>.of([("cpu", Int.max_value()), ("cpu", 1)]) fails :too_large("cpu")
}

test "more of one thing doesn't make up for less of another" {
  needed = Bundle<Text>.of([("cpu", 2), ("ram", 8)])
  expect needed.contains(needed) and needed.contains(Bundle.empty())
  expect Bundle<Text>.of([("gpu", 1), ("ram", 9), ("cpu", 2)]).contains(needed)
  expect not Bundle<Text>.of([("cpu", 99), ("ram", 7)]).contains(needed)
  expect not Bundle<Text>.of([("cpu", 2), ("gpu", 8)]).contains(needed)
}

test "bundles and errors print" {
  expect "{Bundle<Text>.of([("cpu", 2), ("ram", 8)])}" == `{cpu: 2, ram: 8}`
  expect "{Bundle<Text>.empty()}" == `{}`
  expect "{AmountError<Text>.negative("cpu")}" == "the amount of cpu is negative"
  expect "{AmountError<Int>.too_large(7)}" == "the amount of 7 is more than 9223372036854775807"
}
