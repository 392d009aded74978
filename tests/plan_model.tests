// Compares plans with a model that tries every choice of bundles. Its numbers are exact, and it
// calls nothing of the package's except to read a job's bundles.

import big
import enough { Bundle, Offer, Plan, Requirement }
import random

type Resource = cpu | ram | gpu
type Stock = Bundle<Resource>
type Need = Requirement<Resource>

const most = Int.max_value()

// Small numbers make ties likely. Sums of the large ones fall on both sides of the largest Int.
const small: List<Int> = [0, 0, 0, 1, 1, 2, 3, 5]
const large: List<Int> = [0, 0, 0, 0, 1, 2, most / 2, most / 2 + 1, most - 1, most]
const mostly_free: List<Int> = [0, 0, 0, 0, 0, 0, 1, 2, most]

data Problem { jobs: List<Need>, holdings: Stock, offers: List<Offer<Resource>> }

// An amount of each resource, in the order of `Resource.all`.
type Point = List<i128>

fn draw(numbers: [Int], edit rng: random.Rng) -> Int { numbers[rng.below(numbers.size)] }

fn draw_stock(amounts: [Int], edit rng: random.Rng) -> Stock {
  var pairs = Resource.all.map(key => (key, draw(amounts, edit rng)))
  rng.shuffle(edit pairs)
  Stock.of(pairs)
}

fn draw_problem(amounts: [Int], prices: [Int], edit rng: random.Rng) -> Problem {
  jobs = List.filled_by(rng.below(6), _ => {
    Need.any_of(List.filled_by(1 + rng.below(3), _ => draw_stock(amounts, edit rng)))
  })

  var offers = List<Offer<Resource>>()
  for key in Resource.all {
    price = draw(prices, edit rng)
    match rng.below(6) {
      0 => {}
      1 | 2 => offers.push(Offer { key, price, limit: draw(amounts, edit rng) })
      else => offers.push(Offer { key, price })
    }
  }

  rng.shuffle(edit offers)
  holdings = draw_stock(amounts, edit rng).union(draw_stock(amounts, edit rng))
  Problem { jobs, holdings, offers }
}

fn total(bundles: [Stock], key: Resource) -> i128 {
  bundles.sum(bundle => i128(bundle.amount(key)))
}

fn Problem.purchase_for(self, bundles: [Stock]) -> Point {
  Resource.all.map(key => max(total(bundles, key) - @holdings.amount(key), 0))
}

fn Problem.is_for_sale(self, purchase: Point) -> Bool {
  Resource.all.all(key => {
    amount = purchase[Int(key)]
    amount == 0
      or @offers.any(
        offer => offer.key == key and not (offer.limit is some(limit) and amount > limit)
      )
  })
}

fn Problem.cost(self, purchase: Point) -> big.Integer {
  var cost = big.Integer.from_int(0)
  for offer in @offers {
    cost = cost.add(big.Integer.from_i128(purchase[Int(offer.key)]).mul_int(offer.price))
  }

  cost
}

// What each choice of bundles would buy, if that's for sale.
fn Problem.purchases(self) -> List<Point> {
  var choices: List<List<Stock>> = [[]]
  for job in @jobs {
    choices = choices.flat_map(chosen => job.bundles().map(bundle => chosen + [bundle]))
  }

  choices.map(chosen => @purchase_for(chosen)).filter(purchase => @is_for_sale(purchase))
}

fn is_strict_part(part: Point, whole: Point) -> Bool {
  part != whole and Resource.all.all(key => part[Int(key)] <= whole[Int(key)])
}

fn Problem.answer(self) -> Plan<Resource>? { Plan.cheapest(@jobs, @holdings, @offers) }

// Returns none if the combined jobs need too much for a bundle.
fn Problem.still_missing(self) -> Need? {
  var combined = Need.free()
  for job in @jobs {
    combined = combined.then(job) catch _ { return none }
  }

  combined.remaining(@holdings)
}

fn Problem.expect_to_add_up(self, plan: Plan<Resource>) {
  expect plan.bundles.size == @jobs.size
  for at, job in @jobs { expect job.bundles().has(plan.bundles[at]) }
  for key in Resource.all {
    expect plan.purchase.amount(key) == @purchase_for(plan.bundles)[Int(key)]
    expect total([@holdings, plan.purchase], key) == total(plan.bundles + [plan.left], key)
  }

  expect big.Integer.from_int(plan.cost) == @cost(@purchase_for(plan.bundles))
  if @still_missing() is some(missing) { expect missing.bundles().has(plan.purchase) }
}

type Outcome = planned | no_plan | cost_too_large | amount_too_large

fn Problem.expect_the_best(self) -> Outcome {
  purchases = @purchases()
  if purchases.is_empty() {
    expect @answer() is none
    return :no_plan
  }

  least = purchases.filter_map(purchase => @cost(purchase).to_int()).min() else {
    expect @answer() fails :cost_too_large
    return :cost_too_large
  }

  cheapest = purchases.filter(purchase => @cost(purchase).to_int() == least)
  minimal = cheapest.filter(purchase => not purchases.any(other => is_strict_part(other, purchase)))
  answer = @answer() catch :amount_too_large(named) {
    expect cheapest.all(purchase => purchase.any(amount => amount > most))
    expect minimal.any(purchase => purchase[Int(named)] > most)
    in_all = Resource.all.filter(key => cheapest.all(purchase => purchase[Int(key)] > most))
    expect in_all.is_empty() or in_all.has(named)
    return :amount_too_large
  }

  plan = answer else panic("there's a plan, and none was found")
  @expect_to_add_up(plan)
  expect minimal.has(@purchase_for(plan.bundles))
  expect @answer() == plan
  :planned
}

fn outcomes(seed: u64, count: Size, amounts: [Int], prices: [Int]) -> List<Outcome> {
  var rng = random.new(seed)
  List.filled_by(count, _ => draw_problem(amounts, prices, edit rng).expect_the_best())
}

test "plans agree with trying every choice" (seed: u64) {
  _ = outcomes(seed, 10, each(small, large), each(small, mostly_free))
}

test "the problems that are drawn have every kind of answer" {
  seen = outcomes(1, 500, large, mostly_free)
  for outcome in Outcome.all { expect seen.count(other => other == outcome) >= 20 }
}
