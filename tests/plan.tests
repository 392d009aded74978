// Plans for particular jobs, as a program that imports the package would ask for them.

import enough { Offer, Plan }
import ../test/helpers/samples {
  Need, Stock, holdings_h, job_a, licensed_large, numbered_jobs, offer, one, usual_offers,
}

fn job_b() -> Need { Need.any_of([one("small", 5), one("gpu", 1)]) }
fn needs(key: Text, amount: Int) -> Need { Need.at_least(one(key, amount)) }

fn offers_for_a_and_b(small_limit: Int? = none) -> List<Offer<Text>> {
  [offer("small", 10, small_limit), offer("large", 25), offer("license", 20), offer("gpu", 70)]
}

fn plan_for(jobs: [Need], holdings: Stock, offers: [Offer<Text>]) -> Plan<Text> {
  Plan.cheapest(jobs, holdings, offers) else panic("there's no plan")
}

test "a job takes the bundle that's cheapest to complete" {
  plan = plan_for([job_a()], Stock.of([("small", 1), ("license", 1)]), offers_for_a_and_b())
  expect plan.bundles == [licensed_large()]
  expect plan.purchase == one("large", 1) and plan.cost == 25 and plan.left == one("small", 1)
}

test "with no offers, the holdings are shared out if they can be" {
  holdings = Stock.of([("small", 5), ("large", 1), ("license", 1), ("disk", 2)])
  plan = plan_for([job_a(), job_b()], holdings, [])
  expect plan.bundles == [licensed_large(), one("small", 5)]
  expect plan.purchase.is_empty() and plan.cost == 0 and plan.left == one("disk", 2)

  expect Plan.cheapest([job_a(), job_b()], Stock.of([("small", 5), ("large", 1)]), []) is none
}

test "a limit on what's for sale changes what the jobs take" {
  jobs = [job_a(), job_b()]
  plan = plan_for(jobs, one("small", 3), offers_for_a_and_b())
  expect plan.bundles == [one("small", 4), one("small", 5)]
  expect plan.purchase == one("small", 6) and plan.cost == 60 and plan.left.is_empty()

  with_two = plan_for(jobs, one("small", 3), offers_for_a_and_b(2))
  expect with_two.bundles == [licensed_large(), one("small", 5)]
  expect with_two.purchase == one("small", 2).plus(licensed_large())
  expect with_two.cost == 65 and with_two.left.is_empty()

  with_one = plan_for(jobs, one("small", 3), offers_for_a_and_b(1))
  expect with_one.bundles == [one("small", 4), one("gpu", 1)]
  expect with_one.purchase == Stock.of([("small", 1), ("gpu", 1)])
  expect with_one.cost == 80 and with_one.left.is_empty()
}

test "jobs that are combined to share resources buy less than separate ones do" {
  backup = needs("small", 5)
  sharing = plan_for([job_a().both(backup)], one("small", 3), usual_offers())
  expect sharing.purchase == one("small", 2) and sharing.cost == 20

  apart = plan_for([job_a(), backup], one("small", 3), usual_offers())
  expect apart.purchase == one("small", 6) and apart.cost == 60
}

test "nothing is bought from an offer whose limit is 0" {
  plan = plan_for([job_a()], one("small", 3), offers_for_a_and_b(0))
  expect plan.bundles == [licensed_large()] and plan.cost == 45 and plan.left == one("small", 3)

  sold_out = [offer("small", 10, 0), offer("large", 25, 0), offer("license", 20)]
  expect Plan.cheapest([job_a()], one("small", 3), sold_out) is none
}

test "plans that differ only in their cost, or only in what's left, aren't equal" {
  plan = plan_for([job_a()], one("small", 3), usual_offers())
  expect plan.purchase == one("small", 1) and plan.cost == 10

  dearer_small = [offer("small", 11), offer("large", 25), offer("license", 20)]
  dearer = plan_for([job_a()], one("small", 3), dearer_small)
  expect (dearer.bundles, dearer.purchase, dearer.left) == (plan.bundles, plan.purchase, plan.left)
  expect dearer != plan

  spare = plan_for([job_a()], Stock.of([("small", 3), ("disk", 1)]), usual_offers())
  expect (spare.bundles, spare.purchase, spare.cost) == (plan.bundles, plan.purchase, plan.cost)
  expect spare != plan
}

test "a bundle that's over the limit can be taken if the holdings make up the rest" {
  jobs = [Need.any_of([one("small", 1001), one("cloud", 30)])]
  offers = [offer("small", 10, 1000), offer("cloud", 500)]
  with_one = plan_for(jobs, one("small", 1), offers)
  expect with_one.bundles == [one("small", 1001)] and with_one.cost == 10_000

  with_none = plan_for(jobs, Stock.empty(), offers)
  expect with_none.bundles == [one("cloud", 30)] and with_none.cost == 15_000
}

test "nothing needless is bought at a price of 0, whichever bundle is stated first" {
  mixed = Stock.of([("x", 1), ("y", 1)])
  job = Need.any_of(each([one("x", 2), mixed], [mixed, one("x", 2)]))
  plan = plan_for([job], one("y", 1), [offer("x", 0)])
  expect plan.bundles == [mixed]
  expect plan.purchase == one("x", 1) and plan.cost == 0 and plan.left.is_empty()
}

test "no jobs leave everything, and an impossible job has no plan" {
  plan = plan_for([], one("x", 1), [])
  expect plan.bundles.is_empty()
  expect plan.purchase.is_empty() and plan.cost == 0 and plan.left == one("x", 1)

  expect Plan.cheapest([job_a(), Need.impossible()], Stock.empty(), offers_for_a_and_b()) is none
}

test "a bad offer is refused, even where it isn't needed" {
  jobs: List<Need> = each([job_a()], [], [Need.impossible()])
  held = one("small", 4)
  expect Plan.cheapest(jobs, held, [offer("gpu", -1), offer("small", -2)]) fails :negative_price(
    "gpu"
  )
  expect Plan.cheapest(jobs, held, [offer("small", 10, -1)]) fails :negative_limit("small")
  expect Plan.cheapest(jobs, held, [offer("small", 10), offer("small", 10)]) fails :second_offer(
    "small"
  )
}

const most = Int.max_value()

test "the jobs' total may pass the largest amount, but the purchase may not" {
  jobs = [needs("x", most), needs("x", 1)]
  plan = plan_for(jobs, one("x", most), [offer("x", 3)])
  expect plan.purchase == one("x", 1) and plan.cost == 3 and plan.left.is_empty()

  expect Plan.cheapest(jobs, Stock.empty(), [offer("x", 0)]) fails :amount_too_large("x")
  expect plan_for(jobs, one("x", 1), [offer("x", 0)]).purchase == one("x", most)
}

test "the cost of a bundle that isn't taken may pass the largest amount, but the least may not" {
  jobs = [Need.any_of([one("x", most), one("y", 1)])]
  plan = plan_for(jobs, Stock.empty(), [offer("x", 2), offer("y", 7)])
  expect plan.purchase == one("y", 1) and plan.cost == 7

  expect Plan.cheapest(jobs, Stock.empty(), [offer("x", 2)]) fails :cost_too_large
  expect plan_for(jobs, Stock.empty(), [offer("x", 1)]).cost == most
}

test "having no plan comes before a large cost, and that comes before a large amount" {
  huge = List.filled(9, needs("x", most))
  offers = [offer("x", most)]
  expect Plan.cheapest(huge + [needs("y", 1)], Stock.empty(), offers) is none
  expect Plan.cheapest(huge, Stock.empty(), offers) fails :cost_too_large
  expect Plan.cheapest(huge, Stock.empty(), [offer("x", 0, most)]) is none
}

test "a plan that fits is taken if it's as cheap as one that doesn't, and only then" {
  jobs = [needs("x", most), Need.any_of([one("x", 1), one("y", 5)])]
  offers = each([offer("x", 0), offer("y", 0)], [offer("y", 0), offer("x", 0)])
  expect plan_for(jobs, Stock.empty(), offers).purchase == Stock.of([("x", most), ("y", 5)])
  expect Plan.cheapest(jobs, Stock.empty(), [offer("x", 0), offer("y", 1)]) fails :amount_too_large(
    "x"
  )
}

test "the key that's named is one that every cheapest plan buys too much of, if there is one" {
  jobs = [needs("y", most), needs("z", most), Need.any_of([one("y", 1), one("z", 1)])]
  offers = [offer("y", 0), offer("z", 0), offer("x", 0)]
  expect Plan.cheapest(
    jobs[..] + [needs("x", most), needs("x", 1)],
    Stock.empty(),
    offers,
  ) fails :amount_too_large("x")

  expect Plan.cheapest(jobs, Stock.empty(), offers) fails :amount_too_large("y" | "z")
}

test "a plan prints what each job takes, what to buy and what's left" {
  plan = plan_for([job_a(), job_b()], Stock.of([("small", 3), ("disk", 2)]), offers_for_a_and_b(1))
  expect "{plan}".lines() == [
    `job 1 takes {small: 4}`,
    `job 2 takes {gpu: 1}`,
    `buy {small: 1, gpu: 1} for 80`,
    `{disk: 2} is left`,
  ]

  expect "{plan_for([], Stock.empty(), [])}".lines() == [`buy {} for 0`, `{} is left`]
}

test "thirty jobs with holdings, and a thousand without" {
  jobs = numbered_jobs(1000)
  expect plan_for(jobs[..20], holdings_h(), usual_offers()).cost == 293
  expect plan_for(jobs[..30], holdings_h(), usual_offers()).cost == 667
  expect plan_for(jobs, Stock.empty(), usual_offers()).cost == 43_088
}

test "a job that needs all the holdings costs the same, whether it's first or last" {
  var jobs = numbered_jobs(30)
  jobs.insert(each(0, 30), Need.at_least(holdings_h()))
  plan = plan_for(jobs, holdings_h(), usual_offers())
  expect plan.cost == 1245 and plan.left.is_empty()
}

fn eight_machines() -> List<Stock> { List.filled_by(8, i => one("machine {i}", 1)) }
fn one_of_each_machine() -> Stock { Stock.of(List.filled_by(8, i => ("machine {i}", 1))) }

test "of two jobs that want the same machine, one goes to the cloud, however they're listed" {
  firsts = eight_machines().map(machine => Need.any_of([machine, one("cloud", 1)]))
  in_pairs = List.filled_by(16, at => firsts[at / 2])
  plan = plan_for(each(in_pairs, firsts + firsts), one_of_each_machine(), [offer("cloud", 5)])
  expect plan.purchase == one("cloud", 8) and plan.cost == 40 and plan.left.is_empty()
}

test "jobs that can take any machine each get their own, if there are enough" {
  job = Need.any_of(eight_machines())
  plan = plan_for(List.filled(8, job), one_of_each_machine(), [])
  expect plan.cost == 0 and eight_machines().all(machine => plan.bundles.has(machine))

  expect Plan.cheapest(List.filled(9, job), one_of_each_machine(), []) is none
}
