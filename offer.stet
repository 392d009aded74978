// What's for sale, and the reasons why planning can fail.

// The price is for one unit. The limit is the most that's for sale, and none means any amount.
pub data Offer<K: Owned> { key: K, price: Int, limit: Int? = none }

pub type PlanError<K: Owned> =
  | negative_price(K)
  | negative_limit(K)
  | second_offer(K)
  | cost_too_large
  | amount_too_large(K)

PlanError<K: Owned + Shown> is Shown {
  fn text(self) -> Text {
    match self {
      :negative_price(key) => "the price of {key} is negative"
      :negative_limit(key) => "the limit on {key} is negative"
      :second_offer(key) => "there's a second offer for {key}"
      :cost_too_large => "the cost is too large: it's more than {Int.max_value()}"
      :amount_too_large(key) =>
        "the amount of {key} to buy is too large: it's more than {Int.max_value()}"
    }
  }
}

// Offers that have been checked. The `where` repeats a part of the claim for importers (see
// enough.stet).
pub type PriceList<K: Key + Copy + Owned> { pub readonly offers: List<Offer<K>> }
  where offers.all(offer => is_in_range(offer))
  claim are_valid(@offers)

// Fails for the first offer that has to be refused.
pub fn PriceList.of(offers: [Offer<K>]) -> PriceList<K> fails PlanError<K> {
  claim if succeeds { identical(result.offers, offers) }
  claim succeeds == are_valid(offers)
  claim if fails error { is_first_fault(offers, error) }

  var offered = Set<read K>()
  for at, offer in offers {
    invariant are_valid(offers[..at])
    invariant every key: K {
      offered.has(key) == any done in offers[..at] { done.key == key }
    }

    if offer.price < 0 { fail :negative_price(offer.key) }
    if offer.limit is some(limit) and limit < 0 { fail :negative_limit(offer.key) }
    if not offered.add(offer.key) { fail :second_offer(offer.key) }
  }

  PriceList { offers }
}

// The same offers, with those for some keys capped.
pub inline fn PriceList.capped_where(self, is_capped: pure fn(K) -> Bool) -> PriceList<K> {
  PriceList {
    offers: @offers.map(offer => if is_capped(offer.key) { capped(offer) } else { offer }),
  }
}

fn is_in_range<K: Owned>(offer: Offer<K>) -> Bool { offer.price >= 0 and (offer.limit else 0) >= 0 }

// The same offer, with no more for sale than a bundle can hold.
pub fn capped<K: Copy + Owned>(offer: Offer<K>) -> Offer<K> {
  Offer { ..offer, limit: offer.limit else Int.max_value() }
}

pub spec fn has_negative_limit<K: Owned>(offer: Offer<K>) -> Bool {
  offer.limit is some(limit) and limit < 0
}

// Whether none of these offers has to be refused.
pub spec fn are_valid<K: Key + Copy + Owned>(offers: [Offer<K>]) -> Bool {
  (every offer in offers { offer.price >= 0 and not has_negative_limit(offer) })
    and every i, offer in offers {
      every j, other in offers { i == j or offer.key != other.key }
    }
}

// Whether the error gives the key of the first offer that has to be refused, and a true reason.
pub spec fn is_first_fault<K: Key + Copy + Owned>(offers: [Offer<K>], error: PlanError<K>) -> Bool {
  any at, offer in offers {
    are_valid(offers[..at]) and match error {
      :negative_price(key) => offer.key == key and offer.price < 0
      :negative_limit(key) => offer.key == key and has_negative_limit(offer)
      :second_offer(key) => offer.key == key and any earlier in offers[..at] { earlier.key == key }
      :cost_too_large | :amount_too_large(_) => false
    }
  }
}
