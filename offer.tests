import ./test/helpers/samples { offer }

test "a price or a limit may be 0, and there may be no offers" {
  expect PriceList.of([offer("small", 0), offer("large", 25, 0), offer("gpu", 0, 0)]) succeeds
  expect PriceList.of(List<Offer<Text>>()) succeeds
}

test "the first offer that's at fault is refused, whatever is wrong with later ones" {
  expect PriceList.of([offer("a", 1), offer("b", -1), offer("a", 1)]) fails :negative_price("b")
  expect PriceList.of([offer("a", 1, -1), offer("b", -1)]) fails :negative_limit("a")
  expect PriceList.of([
    offer("a", 1),
    offer("b", 1),
    offer("a", 2),
    offer("c", -1),
  ]) fails :second_offer("a")
}

test "an offer with several faults is refused for its price, and then for its limit" {
  expect PriceList.of([offer("a", 1), offer("a", -1, -1)]) fails :negative_price("a")
  expect PriceList.of([offer("a", 1), offer("a", 1, -1)]) fails :negative_limit("a")
}

test "an error prints its reason and its key" {
  errors: List<PlanError<Text>> = [
    :negative_price("gpu"),
    :negative_limit("gpu"),
    :second_offer("gpu"),
    :cost_too_large,
    :amount_too_large("gpu"),
  ]

  expect errors.map(error => "{error}") == [
    "the price of gpu is negative",
    "the limit on gpu is negative",
    "there's a second offer for gpu",
    "the cost is too large: it's more than 9223372036854775807",
    "the amount of gpu to buy is too large: it's more than 9223372036854775807",
  ]
}
