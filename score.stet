// How the search ranks purchases: by their cost, and then by how many units they have. A part of a
// purchase has fewer units, so the best one has nothing needless in it, even at a price of 0.

part proofs/score

import ./bundle { Amount }

// The two are kept as one number, cost × 2^180 + units, since no purchase has 2^180 units. It stops
// at `most_points`, where the cost is too large for an Int. All such costs are equally bad.
pub type Score { high: i128, low: i128 } where 0 <= high <= highest and 0 <= low < base
  claim @high < highest or @low == 0

const base: i128 = 1 << 120
const highest: i128 = 1 << 123

pub fn Score.zero() -> Score {
  claim result.value() == 0

  Score { high: 0, low: 0 }
}

// The score for buying some units at a price.
pub fn Score.of(price: Amount, units: Amount) -> Score {
  claim result.value() == min(points(price, units), most_points())

  cost = i128(price) * units
  if cost > Int.max_value() { return Score { high: highest, low: 0 } }
  Score { high: cost * (1 << 60), low: units }
}

pub fn Score.plus(self, other: Score) -> Score {
  claim result.value() == min(@value() + other.value(), most_points())

  var high = @high + other.high, low = @low + other.low
  if low >= base {
    high += 1
    low -= base
  }

  if high >= highest { Score { high: highest, low: 0 } } else { Score { high, low } }
}

pub fn Score.exceeds(self, other: Score) -> Bool {
  claim result == (@value() > other.value())

  @high > other.high or (@high == other.high and @low > other.low)
}

// Returns none if the cost is too large.
pub fn Score.cost(self) -> Amount? {
  claim if result is some(cost) { has_cost(self, cost) } else { @value() == most_points() }

  Amount.of(@high / (1 << 60))
}
