// Short ways to write bundles and offers, and the sample jobs. Tests and scripts share these.

import enough { Bundle, Offer, Requirement }

pub type Stock = Bundle<Text>
pub type Need = Requirement<Text>

// Like `Bundle.of`, for pairs that are known to be valid.
pub fn stock(pairs: [(Text, Int)]) -> Stock {
  Stock.of(pairs) catch e { panic("{e}") }
}

pub fn one(key: Text, amount: Int) -> Stock { stock([(key, amount)]) }

pub fn offer(key: Text, price: Int, limit: Int? = none) -> Offer<Text> {
  Offer { key, price, limit }
}

pub fn licensed_large() -> Stock { stock([("large", 1), ("license", 1)]) }

// The job in SPEC.md.
pub fn job_a() -> Need { Need.any_of([one("small", 4), licensed_large()]) }

// The numbered jobs, the usual prices and H, as they are under Size in README.md.
pub fn numbered_jobs(count: Size) -> List<Need> { usual_keys().numbered_jobs(count) }
pub fn usual_offers() -> List<Offer<Text>> { usual_keys().offers() }
pub fn holdings_h() -> Stock { usual_keys().holdings_h() }

pub fn with_limit_on_each<K: Copy + Owned>(offers: [Offer<K>], limit: Int) -> List<Offer<K>> {
  offers.map(listed => Offer { ..listed, limit })
}

// The keys that those are made of, so that they can be tried with another type of key.
pub data SampleKeys<K: Key + Copy + Owned> { small: K, large: K, license: K, gpu: K, ram: K }

fn usual_keys() -> SampleKeys<Text> {
  SampleKeys { small: "small", large: "large", license: "license", gpu: "gpu", ram: "ram" }
}

pub fn SampleKeys.numbered_jobs(self, count: Size) -> List<Requirement<K>> {
  List.filled_by(count, i => Requirement.any_of([
    Bundle.of([(@small, 2 + i % 7)]),
    Bundle.of([(@large, 1 + i % 3), (@license, 1 + i % 2)]),
    Bundle.of([(@gpu, 1 + i % 2), (@ram, 1 + i % 9)]),
  ])) catch _ {
    never
  }
}

pub fn SampleKeys.offers(self) -> List<Offer<K>> {
  prices: List<(K, Int)> = [(@small, 10), (@large, 25), (@license, 20), (@gpu, 30), (@ram, 3)]
  prices.map(((key, price)) => Offer { key, price })
}

pub fn SampleKeys.holdings_h(self) -> Bundle<K> {
  Bundle.of([(@small, 20), (@large, 6), (@license, 4), (@gpu, 4), (@ram, 16)]) catch _ { never }
}
