import ./test/helpers/samples { Need, Stock, job_a, licensed_large, one }

fn small(count: Int) -> Stock { one("small", count) }

test "any one whole bundle is enough, and parts of several aren't" {
  expect job_a().is_met_by(small(4)) and job_a().is_met_by(small(5))
  expect job_a().is_met_by(licensed_large())
  expect not job_a().is_met_by(Stock.of([("small", 3), ("large", 9)]))
  expect not job_a().is_met_by(Stock.empty())
}

test "only the minimum bundles are listed" {
  need = Need.any_of([small(6), licensed_large(), small(4), small(5), small(4)])
  expect need.bundles() == [licensed_large(), small(4)]
  expect need == job_a()
  expect need != Need.any_of([small(5), licensed_large()])
}

test "no bundles is impossible, and an empty bundle is free" {
  expect Need.any_of([]) == Need.impossible()
  expect Need.any_of([small(4), small(0)]) == Need.free()
  expect Need.impossible().is_impossible() and not Need.impossible().is_free()
  expect Need.free().is_free() and not Need.free().is_impossible()
  expect not job_a().is_free() and not job_a().is_impossible()
}

test "a stricter requirement implies a looser one" {
  expect Need.at_least(small(5)).implies(job_a())
  expect not job_a().implies(Need.at_least(small(4)))
  expect Need.impossible().implies(job_a()) and job_a().implies(Need.free())
}

test "requirements print" {
  expect "{job_a()}" == `{small: 4} or {large: 1, license: 1}`
  expect "{Need.free()}" == `{}`
  expect "{Need.impossible()}" == "impossible"
}

test "either keeps the minimum bundles of the two" {
  expect job_a().either(Need.at_least(small(3))) == Need.any_of([small(3), licensed_large()])
  expect job_a().either(Need.impossible()) == job_a()
  expect job_a().either(Need.free()) == Need.free()
}

test "both lets one resource count toward each requirement" {
  mixed = Stock.of([("small", 3), ("large", 1), ("license", 1)])
  expect job_a().both(Need.at_least(small(3))) == Need.any_of([small(4), mixed])
  expect job_a().both(job_a()) == job_a()
  expect job_a().both(Need.free()) == job_a()
  expect job_a().both(Need.impossible()) == Need.impossible()
}

test "what's on hand counts toward every alternative" {
  missing = job_a().remaining(Stock.of([("small", 3), ("license", 5), ("desk", 1)]))
  expect missing == Need.any_of([small(1), Stock.of([("large", 1)])])
}

test "an alternative is dropped once another needs only a part of it" {
  need = Need.any_of([small(2), Stock.of([("small", 1), ("large", 1)])])
  expect need.remaining(small(1)) == Need.any_of([small(1), Stock.of([("large", 1)])])
  expect need.remaining(Stock.of([("large", 1)])).bundles() == [small(1)]
}

test "nothing remains once there's enough, and the impossible stays so" {
  expect job_a().remaining(small(Int.max_value())) == Need.free()
  expect job_a().remaining(Stock.empty()) == job_a()
  expect Need.impossible().remaining(small(9)) == Need.impossible()
}

test "then gives each requirement its own resources" {
  one_each = Stock.of([("small", 4), ("large", 1), ("license", 1)])
  two_large = Stock.of([("large", 2), ("license", 2)])
  expect job_a().then(job_a()) == Need.any_of([small(8), one_each, two_large])
  expect job_a().then(Need.free()) == job_a()
  expect job_a().then(Need.impossible()) == Need.impossible()
}

test "then fails if a minimum bundle is too large, even when others fit" {
  almost = Need.at_least(small(Int.max_value() - 4))
  expect almost.then(job_a()).bundles().has(small(Int.max_value()))
  expect Need.at_least(small(Int.max_value() - 3)).then(job_a()) fails :too_large("small")
}

test "a sum that's too large doesn't matter if it isn't a minimum" {
  disk = Stock.of([("disk", 1)])
  tape = Stock.of([("tape", 1)])
  huge = small(Int.max_value())
  first = Need.any_of([huge.plus(disk), tape])
  second = Need.any_of([huge.plus(tape), disk])
  expect first.then(second)
    == Need.any_of([disk.plus(tape), huge.plus(disk).plus(disk), huge.plus(tape).plus(tape)])
}

test "then names a key that's too large in a minimum bundle, and not just in some sum" {
  most = Int.max_value()
  first = [
    Stock.of([("small", most), ("disk", 1), ("ram", most)]),
    Stock.of([("tape", 1), ("ram", most)]),
  ]

  second = [
    Stock.of([("small", most), ("tape", 1), ("ram", 1)]),
    Stock.of([("disk", 1), ("ram", 1)]),
  ]

  // The sum of the first of each has too many small machines, but it contains that of the last two.
  mine = Need.any_of(if each(false, true) { first.reversed() } else { first })
  theirs = Need.any_of(if each(false, true) { second.reversed() } else { second })
  expect mine.then(theirs) fails :too_large("ram")
}

test "the largest insufficient holdings are one short of every bundle" {
  ceilings = job_a().largest_insufficient()
  expect ceilings.map(listed => "{listed}").sorted()
    == [`at most {small: 3, large: 0}`, `at most {small: 3, license: 0}`]

  hoard = Stock.of([("small", 3), ("large", Int.max_value()), ("desk", Int.max_value())])
  expect ceilings.count(listed => listed.allows(hoard)) == 1
}

test "what remains has ceilings of its own, and so does a renamed requirement" {
  missing = job_a().remaining(Stock.of([("small", 3), ("license", 1)]))
  expect "{missing.largest_insufficient()}" == `[at most {small: 0, large: 0}]`

  merged = job_a().renamed(Map.of_pairs([("large", "small"), ("license", "small")]))
  expect "{merged.largest_insufficient()}" == `[at most {small: 1}]`
}

test "nothing falls short of the free requirement, and anything does of the impossible one" {
  expect Need.free().largest_insufficient().is_empty()
  expect "{Need.impossible().largest_insufficient()}" == "[anything]"
}

test "the largest amount has a limit just below it" {
  ceilings = Need.at_least(small(Int.max_value())).largest_insufficient()
  expect ceilings.map(listed => listed.limit("small")) == [some(Int.max_value() - 1)]
  expect ceilings[0].limit("large") is none
}

test "two ceilings are found quickly, even if the preferred pairs are listed first" {
  count = 24
  var pairs = List.filled_by(count, at => (at, at))
  for machine in 0..count {
    pairs += List.filled_by(count, license => (machine, license))
  }

  // Any machine will do, with any license.
  need = Need.any_of(pairs.map(((machine, license)) => {
    Stock.of([("machine {machine}", 1), ("license {license}", 1)])
  }))

  ceilings = need.largest_insufficient()
  expect ceilings.size == 2
  for kind in ["machine", "license"] {
    expect ceilings.has(one_short_of(List.filled_by(count, at => ("{kind} {at}", 1))))
  }
}

// The only ceiling of a requirement that any one of these amounts meets by itself.
fn one_short_of(pairs: [(Text, Int)]) -> Ceiling<Text> {
  [only] = Need.any_of(pairs.map(pair => Stock.of([pair]))).largest_insufficient() else {
    panic("there should be one ceiling")
  }

  only
}

test "ceilings are equal if their limits are, in any order" {
  listed = one_short_of([("small", 4), ("large", 1)])
  expect listed == one_short_of([("large", 1), ("small", 4)])
  expect listed != one_short_of([("small", 4), ("large", 2)])
  expect listed != one_short_of([("small", 4), ("license", 1)])

  // A limit of zero isn't the same as no limit.
  expect listed != one_short_of([("small", 4)]) and one_short_of([("small", 4)]) != listed
}

test "a ceiling contains those that are no higher for any key" {
  listed = one_short_of([("small", 4), ("large", 2)])
  lower = one_short_of([("small", 3), ("large", 2)])
  crossed = one_short_of([("small", 5), ("large", 1)])
  expect listed.contains(listed)
  expect listed.contains(lower) and not lower.contains(listed)
  expect not listed.contains(crossed) and not crossed.contains(listed)
}

test "no limit is higher than any limit" {
  unlimited = one_short_of([])
  limited = one_short_of([("small", each(1, 4, Int.max_value()))])
  expect unlimited.contains(limited) and not limited.contains(unlimited)
  expect unlimited != limited
}

data Part { name: Text, size: Int }

// The job in SPEC.md, with any three different keys.
fn expect_job_works<K: Key + Copy + Owned>(first: K, second: K, third: K) {
  need = Requirement.any_of([Bundle.of([(first, 4)]), Bundle.of([(second, 1), (third, 1)])])
  held = Bundle.of([(first, 3), (third, 1)])
  expect not need.is_met_by(held)
  expect need.remaining(held)
    == Requirement.any_of([Bundle.of([(first, 1)]), Bundle.of([(second, 1)])])
  expect need.both(need) == need and need.either(need) == need
  expect need.then(need).bundles().has(Bundle.of([(third, 1), (second, 1), (first, 4)]))

  ceilings = need.largest_insufficient()
  expect ceilings.size == 2 and ceilings.count(listed => listed.allows(held)) == 1

  offers = [Offer<K> { key: first, price: 10 }, Offer<K> { key: second, price: 25 }]
  cheapest = Plan.cheapest([need, need], held, offers) else panic("there's no plan")
  expect cheapest.purchase == Bundle.of([(first, 1), (second, 1)]) and cheapest.cost == 35

  swapped = Map.of_pairs([(first, second), (second, first)])
  expect held.renamed(swapped) == Bundle.of([(second, 3), (third, 1)])
  expect need.renamed(swapped)
    == Requirement.any_of([Bundle.of([(second, 4)]), Bundle.of([(first, 1), (third, 1)])])

  // With optional keys, an entry whose new name is none isn't a missing entry.
  expect held.renamed(Map.of_pairs([(third, first)])) == Bundle.of([(first, 4)])
}

test "records are keys" {
  expect_job_works(
    Part { name: "disk", size: 1 },
    Part { name: "disk", size: 2 },
    Part { name: "ram", size: 1 },
  )
}

test "tuples are keys" {
  expect_job_works<(Int, Bool)>((1, false), (1, true), (2, false))
}

test "optionals are keys" { expect_job_works<Int?>(none, 0, 1) }
test "lists are keys" { expect_job_works<List<Int>>([], [0], [0, 0]) }
