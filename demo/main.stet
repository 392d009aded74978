// Plans the hardware for two jobs, each of which can be run in two ways.

import enough { Bundle, Offer, Plan, Requirement }

type Resource = small | large | license | gpu
type Stock = Bundle<Resource>
type Need = Requirement<Resource>

fn main() {
  render = Need.any_of([Stock.of([(:small, 4)]), Stock.of([(:large, 1), (:license, 1)])])
  train = Need.any_of([Stock.of([(:gpu, 1)]), Stock.of([(:large, 1)])])
  Console.print("Render: {render}")
  Console.print("Train: {train}")
  Console.print("Either job: {render.either(train)}")
  Console.print("Both, sharing resources: {render.both(train)}")

  plan = render.then(train)
  Console.print("Both, each with its own: {plan}")

  on_hand = Stock.of([(:small, 3), (:large, 1)])
  Console.print("Is {on_hand} enough for that? {plan.is_met_by(on_hand)}")
  Console.print("Still missing: {plan.remaining(on_hand)}")

  for ceiling in render.largest_insufficient() { Console.print("Too little to render: {ceiling}") }

  offers: List<Offer<Resource>> = [
    Offer { key: :small, price: 10 },
    Offer { key: :gpu, price: 70, limit: 1 },
  ]
  if Plan.cheapest([render, train], on_hand, offers) is some(cheapest) {
    Console.print("The cheapest way to run both:\n{cheapest}")
  }
}
