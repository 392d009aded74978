fn stock(pairs: [(Text, Int)]) -> Bundle<Text> { Bundle<Text>.of(pairs) }

test "the keys that the jobs use are listed, and no others" {
  job = Requirement.any_of([stock([("small", 4)]), stock([("large", 1), ("license", 1)])])
  offers: List<Offer<Text>> = [
    Offer { key: "gpu", price: 70 },
    Offer { key: "large", price: 25 },
    Offer { key: "small", price: 10, limit: 2 },
  ]

  expect resources_of([job, job], stock([("small", 3), ("license", 1), ("disk", 2)]), offers) == [
    Resource { key: "large", held: 0, price: 25, capacity: unlimited },
    Resource { key: "small", held: 3, price: 10, capacity: 5 },
    Resource { key: "license", held: 1, price: 0, capacity: 1 },
  ]
}
