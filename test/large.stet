// Runs each operation on thousands of bundles or keys, where the right answer is known.

import enough { Bundle, Offer, Plan, Requirement }
import ./helpers/checks { check, in_under, plan_in_under }
import ./helpers/samples { SampleKeys, with_limit_on_each }

type Stock = Bundle<Int>
type Need = Requirement<Int>

// Every way to split a total between keys 0 and 1.
fn splits(total: Size) -> Need {
  Need.any_of(List.filled_by(total + 1, i => Stock.of([(0, i), (1, total - i)])))
}

fn check_in_a_second(jobs: [Need], holdings: Stock, offers: [Offer<Int>], cost: Int, what: Str) {
  check(plan_in_under(1s, what, jobs, holdings, offers)?.cost == cost, what)
}

fn check_plans() {
  keys = SampleKeys<Int> { small: 0, large: 1, license: 2, gpu: 3, ram: 4 }
  jobs = keys.numbered_jobs(200_000)
  offers = keys.offers()
  holdings = keys.holdings_h()
  check_in_a_second(jobs[..30], holdings, offers, 667, "30 jobs")
  check_in_a_second(jobs[..1000], Stock.empty(), offers, 43_088, "1,000 jobs")

  // What the jobs can't use up, or can't use at all, mustn't slow the search.
  generous = with_limit_on_each(offers, 1_000_000)
  check_in_a_second(jobs[..30], holdings, generous, 667, "30 jobs with generous limits")
  plenty = Stock.of(List.filled_by(5, key => (key, 1_000_000)))
  check_in_a_second(jobs[..1000], plenty, [], 0, "1,000 jobs with plenty on hand")
  catalog = offers + List.filled_by(100_000, i => Offer<Int> { key: 5 + i, price: 1 })
  check_in_a_second(jobs[..1000], Stock.empty(), catalog, 43_088, "100,000 offers")

  // With nothing held and no limits, each job just takes its cheapest bundle.
  least = jobs.sum(
    job => job.bundles()
        .map(bundle => offers.sum(offer => offer.price * bundle.amount(offer.key)))
        .min()
      else panic("a job has no bundles")
  )
  check(Plan.cheapest(jobs, Stock.empty(), offers)?.cost == least, "200,000 jobs")
}

fn check_renaming_many_keys() {
  count = 100_000
  held = Bundle.of(List.filled_by(count, i => ("old {i}", i + 1)))
  names = Map.of_pairs(List.filled_by(count, i => ("old {i}", "new {i}")))
  renamed =
    in_under(1s, "renaming 100,000 keys", () => held.renamed(names) catch e { panic("{e}") })
  check(renamed == Bundle.of(List.filled_by(count, i => ("new {i}", i + 1))), "100,000 new names")
  check(Requirement.at_least(held).renamed(names) == Requirement.at_least(renamed), "a wide job")

  // One long table serves for many small jobs, so its unused entries mustn't cost anything.
  jobs = List.filled_by(count, i => Requirement.at_least(Bundle.of([("old {i}", 1)])))
  what = "100,000 renamed jobs"
  are_met = in_under(1s, what, () => {
    jobs.all(job => job.renamed(names).is_met_by(renamed)) catch e { panic("{e}") }
  })

  check(are_met, what)
}

fn check_renaming_many_bundles() {
  many = splits(3000)
  merged = Map.of_pairs([(0, 1)])
  check(many.renamed(Map.of_pairs([(0, 1), (1, 0)])) == many, "swapping two keys")
  check(many.renamed(merged) == Need.at_least(Stock.of([(1, 3000)])), "merging two keys")

  // Every bundle but the last comes out too large, and contains that one.
  most = Int.max_value()
  huge = Need.any_of(List.filled_by(3000, i => Stock.of([(0, most - i), (1, most - 3000 + i)])))
  last = Need.at_least(Stock.of([(1, most)]))
  check(huge.either(last).renamed(merged) == last, "3,000 bundles that are too large")
}

fn main() {
  many = splits(3000)
  check(many.bundles().size == 3001, "any_of")
  check(many.either(splits(2999)) == splits(2999), "either")
  check(many.both(splits(2999)) == many, "both")
  check(splits(200).then(splits(300)) == splits(500), "then")
  check(many.remaining(Stock.of([(0, 400), (1, 600)])) == splits(2000), "remaining")
  check(many.largest_insufficient().size == 3000, "largest_insufficient")

  // Each independent choice doubles the number of bundles.
  var choices = Need.free()
  for i in 0..12 {
    choices = choices.both(Need.any_of([Stock.of([(2 * i, 1)]), Stock.of([(2 * i + 1, 1)])]))
  }

  check(choices.bundles().size == 4096, "12 choices")
  check(choices.largest_insufficient().size == 12, "the ceilings of 12 choices")

  wide = Stock.of(List.filled_by(100_000, key => (key, 2)))
  need = Need.at_least(wide)
  check(need.then(need).remaining(wide) == need, "100,000 keys")

  check_plans()
  check_renaming_many_keys() catch e { panic("{e}") }
  check_renaming_many_bundles()
}
