import ./test/helpers/samples { Need, Stock, offer, one }

fn best_for(jobs: [Need], holdings: Stock, offers: [Offer<Text>]) -> Choice<Text>? {
  best_choice(jobs, holdings, PriceList.of(offers))
}

test "a job pays more if that leaves the holdings to a job that saves more by them" {
  jobs = [Need.any_of([one("x", 1), one("y", 1)]), Need.at_least(one("x", 1))]
  expect best_for(jobs, one("x", 1), [offer("x", 10), offer("y", 3)])
    == Choice { bundles: [one("y", 1), one("x", 1)], cost: 3 }
}

test "a job pays more if a later one needs all that's for sale" {
  jobs = [Need.any_of([one("x", 1), one("y", 1)]), Need.at_least(one("x", 2))]
  expect best_for(jobs, Stock.empty(), [offer("x", 1, 2), offer("y", 9)])
    == Choice { bundles: [one("y", 1), one("x", 2)], cost: 11 }

  expect best_for(jobs, Stock.empty(), [offer("x", 1, 1), offer("y", 9)]) is none
}

test "a job leaves the holdings to a later one, even if buying more would be free" {
  jobs = [Need.any_of([one("x", 1), one("y", 1)]), Need.at_least(one("x", 1))]
  expect best_for(jobs, Stock.of([("x", 1), ("y", 1)]), [offer("x", 0), offer("y", 0)])
    == Choice { bundles: [one("y", 1), one("x", 1)], cost: 0 }
}

test "ties between jobs that have no key in common don't multiply" {
  jobs = List.filled_by(100, i => Need.any_of([one("a{i}", 1), one("b{i}", 1)]))
  offers =
    List.filled_by(100, i => offer("a{i}", 2, 1)) + List.filled_by(100, i => offer("b{i}", 2))
  expect best_for(jobs, one("b7", 1), offers) is some(choice) and choice.cost == 198
}
