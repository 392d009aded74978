// The exact number that a score stands for, and the facts about it.

part of score

pub spec fn Score.value(self) -> Int {
  claim 0 <= result <= most_points()

  @high * base + @low
}

// What a score would be if it had no limit.
pub spec fn points(price: Int, units: Int) -> Int { price * units * per_cost() + units }

pub spec fn per_cost() -> Int { 1 << 180 }
pub spec fn most_points() -> Int { 1 << 243 }

pub proof fn points_add_up(price: Int, a: Int, b: Int) {
  claim points(price, a + b) == points(price, a) + points(price, b)
}

pub proof fn more_units_score_more(price: Int, fewer: Int, more: Int) {
  require price >= 0, fewer <= more
  claim points(price, fewer) <= points(price, more)
}

pub spec fn has_cost(score: Score, cost: Int) -> Bool {
  0 <= cost <= Int.max_value() and cost * per_cost() <= score.value() < (cost + 1) * per_cost()
}

pub proof fn a_score_has_its_cost(score: Score, cost: Int, units: Int, read_cost: Int) {
  require 0 <= cost,
    0 <= units < per_cost(),
    score.value() == min(cost * per_cost() + units, most_points())
  claim (score.value() == most_points()) == (cost > Int.max_value())
  claim if has_cost(score, read_cost) { read_cost == cost and cost <= Int.max_value() }
}
