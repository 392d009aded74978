// Renames particular bundles and requirements, as a program that imports the package would.

import enough { Plan }
import ../test/helpers/samples { Need, Stock, job_a, offer, one }

const most = Int.max_value()

fn names(take pairs: List<(Text, Text)>) -> Map<Text, Text> { Map.of_pairs(pairs) }

test "an amount moves to its new name, and the original stays as it was" {
  held = Stock.of([("sm", 3), ("disk", 2)])
  expect held.renamed(names([("sm", "small")])) == Stock.of([("small", 3), ("disk", 2)])
  expect held.amount("sm") == 3 and held.amount("small") == 0
}

test "each key is renamed just once, whatever the order of the entries" {
  held = Stock.of([("x", 1), ("y", 2)])
  expect held.renamed(names([("x", "y"), ("y", "x")])) == Stock.of([("x", 2), ("y", 1)])
  expect held.renamed(names([("x", "y"), ("y", "z")])) == Stock.of([("y", 1), ("z", 2)])
  expect held.renamed(names([("y", "z"), ("x", "y")])) == Stock.of([("y", 1), ("z", 2)])
}

test "the empty bundle stays empty" {
  expect Stock.empty().renamed(names([("x", "y")])) == Stock.empty()
}

test "the largest amounts can be renamed, and can swap names" {
  held = Stock.of([("x", most), ("z", most)])
  expect held.renamed(names([("x", "y")])) == Stock.of([("y", most), ("z", most)])
  expect held.renamed(names([("x", "z"), ("z", "x")])) == held
}

test "keys that end up with the same name add up" {
  held = Stock.of([("x", 1), ("y", 2)])
  expect held.renamed(names([("x", "y")])) == one("y", 3)
  expect held.renamed(names([("y", "x")])) == one("x", 3)
  expect held.renamed(names([("x", "z"), ("y", "z")])) == one("z", 3)
}

test "they add up to the largest Int, and beyond it the error has the new name" {
  merged = names([("x", "z"), ("y", "z")])
  expect Stock.of([("x", most - 1), ("y", 1)]).renamed(merged) == one("z", most)
  expect Stock.of([("w", most), ("x", most), ("y", 1)]).renamed(merged) fails :too_large("z")
}

test "a requirement's bundles are each renamed, and can be renamed back" {
  job = job_a()
  short = job.renamed(names([("small", "sm"), ("license", "lic")]))
  expect short == Need.any_of([one("sm", 4), Stock.of([("large", 1), ("lic", 1)])])
  expect short.is_met_by(Stock.of([("large", 1), ("lic", 1)]))
  expect not short.is_met_by(one("small", 4))
  expect short.renamed(names([("sm", "small"), ("lic", "license")])) == job_a()
  expect job == job_a()
}

test "no entries, a key's own name and an unused key change nothing" {
  idle = each(names([]), names([("small", "small")]), names([("gpu", "card")]))
  expect job_a().renamed(idle) == job_a()

  // Their order decides how they print, and which of two tied plans is given.
  expect "{job_a().renamed(idle)}" == "{job_a()}"
}

test "the free requirement stays free, and the impossible one stays impossible" {
  expect Need.free().renamed(names([("x", "y")])).is_free()
  expect Need.impossible().renamed(names([("x", "y")])).is_impossible()
}

test "adding up undoes sharing, so it matters whether requirements are renamed first" {
  new_names = names([("sm", "small")])
  first = Need.at_least(one("sm", 4))
  second = Need.at_least(one("small", 3))
  expect first.renamed(new_names).both(second.renamed(new_names)) == Need.at_least(one("small", 4))
  expect first.both(second).renamed(new_names) == Need.at_least(one("small", 7))
}

test "renamed holdings can be subtracted and planned with" {
  held = Stock.of([("sm", 1), ("lic", 1)]).renamed(names([("sm", "small"), ("lic", "license")]))
  expect job_a().remaining(held) == Need.any_of([one("small", 3), one("large", 1)])

  offers = [offer("small", 10), offer("large", 25)]
  plan = Plan.cheapest([job_a()], held, offers) else panic("there's no plan")
  expect plan.purchase == one("large", 1) and plan.cost == 25 and plan.left == one("small", 1)
}

test "a bundle is dropped once it contains another, or is the same" {
  expect job_a().renamed(names([("large", "small"), ("license", "small")])).bundles()
    == [one("small", 2)]
  expect Need.any_of([one("x", 1), one("y", 1)]).renamed(names([("x", "y")])).bundles()
    == [one("y", 1)]
}

test "a requirement fails if a minimum bundle is too large, even when others fit" {
  need = Need.any_of([one("z", 1), Stock.of([("x", most), ("y", 1)])])
  expect need.renamed(names([("x", "y")])) fails :too_large("y")
}

test "a bundle that's too large doesn't matter if it isn't a minimum" {
  bundles = [Stock.of([("x", most), ("y", 1)]), one("y", 2)]
  need = Need.any_of(if each(false, true) { bundles.reversed() } else { bundles })
  expect need.renamed(names([("x", "y")])).bundles() == [one("y", 2)]
}

test "two bundles that are too large and come out the same don't excuse each other" {
  need = Need.any_of([Stock.of([("x", most), ("y", 1)]), Stock.of([("x", 1), ("y", most)])])
  expect need.renamed(names([("x", "y")])) fails :too_large("y")
}

test "the error names a key that's too large in a minimum bundle, and not just in some bundle" {
  // The first has too much of b, but it comes to contain the second, which has too much of y.
  bundles = [
    Stock.of([("a", most), ("b", 1), ("x", most), ("y", 1)]),
    Stock.of([("x", 1), ("y", most)]),
  ]

  need = Need.any_of(if each(false, true) { bundles.reversed() } else { bundles })
  expect need.renamed(names([("a", "b"), ("x", "y")])) fails :too_large("y")
}
