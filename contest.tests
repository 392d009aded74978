import ./resource { unlimited }
import ./test/helpers/samples { stock }

fn contest_for(key: Text) -> Contest<Text> {
  Contest { resource: Resource { key, held: 1, price: 1, capacity: unlimited }, others: 9 }
}

test "a usage has a bundle's amount for each contest, and stores no zeros after the last" {
  used = Usage.of(stock([("y", 4), ("desk", 1)]), ["x", "y", "z"].map(key => contest_for(key)))
  expect [used.at(0), used.at(1), used.at(2)] == [0, 4, 0]
  expect used.amounts == [0, 4]
}
