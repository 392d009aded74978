import ./enough { Offer }
import ./test/helpers/samples { Need, Stock, offer, one, stock }

// Two jobs that could use 7 of x between them.
fn two_jobs() -> List<Need> {
  [Need.any_of([one("x", 3), one("y", 1)]), Need.at_least(one("x", 4))]
}

fn market_for(jobs: [Need], holdings: Stock, offers: [Offer<Text>]) -> Market<Text> {
  Market.of(jobs, holdings, PriceList.of(offers))
}

fn scarce_keys(jobs: [Need], holdings: Stock, offers: [Offer<Text>]) -> List<Text> {
  market_for(jobs, holdings, offers).contests_among(jobs).map(contest => contest.resource.key)
}

test "a bundle is scored for what it needs beyond the holdings" {
  bundle = Stock.of([("x", 5), ("y", 2), ("z", 1)])
  market = market_for([Need.at_least(bundle)], Stock.of([("x", 3), ("y", 9)]), [
    offer("x", 10),
    offer("z", 7),
  ])
  expect market.score_alone(bundle) == Score.of(10, 2).plus(Score.of(7, 1))
}

test "a key is scarce if the jobs could need more than is held, or held and for sale" {
  expect scarce_keys(two_jobs(), one("x", 6), [offer("x", 1), offer("y", 1)]) == ["x"]
  expect scarce_keys(two_jobs(), Stock.empty(), [offer("x", 1, 6), offer("y", 1)]) == ["x"]
  contests = market_for(two_jobs(), one("x", 6), [offer("y", 1)]).contests_among(two_jobs())
  expect contests.map(contest => contest.others) == [7]
}

test "leaving a job out takes away the most that its usable bundles need" {
  jobs = [Need.any_of([one("x", 9), stock([("x", 2), ("y", 1)]), stock([("x", 3), ("z", 1)])])]
    + two_jobs()
  market = market_for(jobs, one("x", 6), [offer("y", 1), offer("z", 1)])
  var contests = market.contests_among(jobs)
  expect contests.map(contest => contest.others) == [10]
  market.leave_out(jobs[0], edit contests)
  expect contests.map(contest => contest.others) == [7]
}

test "a key isn't scarce if there's enough for all, or if all of it is bought" {
  expect scarce_keys(two_jobs(), one("x", 7), [offer("y", 1)]).is_empty()
  expect scarce_keys(two_jobs(), Stock.empty(), [offer("x", 1, each(7, none)), offer("y", 1)])
    .is_empty()
}

test "a key isn't scarce if only one job uses it" {
  expect scarce_keys(two_jobs()[..1], one("x", 2), [offer("x", 1), offer("y", 1)]).is_empty()
}

test "a bundle that needs more than is held and for sale makes nothing scarce" {
  big = Stock.of([("x", 1), ("y", 3)])
  jobs = two_jobs() + [Need.any_of([big, one("z", 1)])]
  offers = [offer("x", 1, 7), offer("y", 1, 2), offer("z", 1)]
  expect not market_for(jobs, Stock.empty(), offers).can_supply(big)
  expect scarce_keys(jobs, Stock.empty(), offers).is_empty()
  expect market_for(jobs, one("y", 1), offers).can_supply(big)
  expect scarce_keys(jobs, one("y", 1), offers) == ["x", "y"]
}
