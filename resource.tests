import ./test/helpers/samples { job_a, offer, stock }

test "the keys that the jobs use are listed, and no others" {
  jobs = [job_a(), job_a()]
  prices = PriceList.of([offer("gpu", 70), offer("large", 25), offer("small", 10, 2)])
  expect resources_of(jobs, stock([("small", 3), ("license", 1), ("disk", 2)]), prices) == [
    Resource { key: "large", held: 0, price: 25, capacity: unlimited },
    Resource { key: "small", held: 3, price: 10, capacity: 5 },
    Resource { key: "license", held: 1, price: 0, capacity: 1 },
  ]
}
