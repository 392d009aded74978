// What the timed cases share.

import enough { Bundle, Offer, Plan, Requirement }
import tasks

pub type Stock = Bundle<Text>
pub type Need = Requirement<Text>

// An optimized build leaves the values out of a panic's message, so this logs it.
fn stop(reason: Str) -> never {
  Log.line("{reason}")
  panic("a timed case failed")
}

pub fn check(holds: Bool, what: Str) {
  if not holds { stop("wrong answer for {what}") }
}

// The limit is on CPU time, so other work on the machine hardly counts, and a slow call is stopped.
pub fn in_under<T: Owned + Copy>(limit: Duration, what: Str, call: fn() -> T) -> T {
  tasks.isolated(
    limits: tasks.Limits { cpu: :total(limit) },
    () => call(),
  ) catch tasks.StopReport(_) {
    stop("{what} was stopped, with a limit of {limit}")
  }
}

pub fn plan_in_under(
  limit: Duration,
  what: Str,
  jobs: [Need],
  holdings: Stock,
  offers: [Offer<Text>],
) -> Plan<Text>? {
  in_under(limit, what, () => Plan.cheapest(jobs, holdings, offers) catch e { panic("{e}") })
}

pub fn stock(pairs: [(Text, Int)]) -> Stock {
  Stock.of(pairs) catch e { panic("{e}") }
}

pub fn one(key: Text, amount: Int) -> Stock { stock([(key, amount)]) }

pub fn offer(key: Text, price: Int, limit: Int? = none) -> Offer<Text> {
  Offer { key, price, limit }
}

// The jobs and prices under Size in README.md.
pub fn numbered_jobs(count: Size) -> List<Need> {
  List.filled_by(count, i => Need.any_of([
    one("small", 2 + i % 7),
    stock([("large", 1 + i % 3), ("license", 1 + i % 2)]),
    stock([("gpu", 1 + i % 2), ("ram", 1 + i % 9)]),
  ]))
}

pub fn usual_offers(limit: Int? = none) -> List<Offer<Text>> {
  prices: List<(Text, Int)> = [
    ("small", 10),
    ("large", 25),
    ("license", 20),
    ("gpu", 30),
    ("ram", 3),
  ]
  prices.map(((key, price)) => offer(key, price, limit))
}
