// What's for sale, and the reasons why planning can fail.

// The price is for one unit. The limit is the most that's for sale, and none means any amount.
pub data Offer<K: Owned> { key: K, price: Int, limit: Int? = none }

pub type PlanError<K: Owned> =
  | negative_price(K)
  | negative_limit(K)
  | second_offer(K)
  | cost_too_large
  | amount_too_large(K)

PlanError<K: Owned + Shown> is Shown {
  fn text(self) -> Text {
    match self {
      :negative_price(key) => "the price of {key} is negative"
      :negative_limit(key) => "the limit on {key} is negative"
      :second_offer(key) => "there's a second offer for {key}"
      :cost_too_large => "the cost is too large: it's more than {Int.max_value()}"
      :amount_too_large(key) =>
        "the amount of {key} to buy is too large: it's more than {Int.max_value()}"
    }
  }
}

// Fails for the first offer that has to be refused.
pub fn check_offers<K: Key + Copy + Owned>(offers: [Offer<K>]) fails PlanError<K> {
  var offered = Set<K>()
  for offer in offers {
    if offer.price < 0 { fail :negative_price(offer.key) }
    if offer.limit is some(limit) and limit < 0 { fail :negative_limit(offer.key) }
    if offered.has(offer.key) { fail :second_offer(offer.key) }
    offered.add(offer.key)
  }
}

// The same offer, with no more for sale than a bundle can hold.
pub fn capped<K: Copy + Owned>(offer: Offer<K>) -> Offer<K> {
  Offer { ..offer, limit: offer.limit else Int.max_value() }
}
