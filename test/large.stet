// Runs each operation on thousands of bundles or keys, where the right answer is known.

import enough { Bundle, Requirement }

type Stock = Bundle<Int>
type Need = Requirement<Int>

// Every way to split a total between keys 0 and 1.
fn splits(total: Size) -> Need {
  Need.any_of(List.filled_by(total + 1, i => Stock.of([(0, i), (1, total - i)])))
}

fn check(holds: Bool, what: Str) {
  if not holds { panic("wrong answer for {what}") }
}

fn main() {
  many = splits(3000)
  check(many.bundles().size == 3001, "any_of")
  check(many.either(splits(2999)) == splits(2999), "either")
  check(many.both(splits(2999)) == many, "both")
  check(splits(200).then(splits(300)) == splits(500), "then")
  check(many.remaining(Stock.of([(0, 400), (1, 600)])) == splits(2000), "remaining")
  check(many.largest_insufficient().size == 3000, "largest_insufficient")

  // Each independent choice doubles the number of bundles.
  var choices = Need.free()
  for i in 0..12 {
    choices = choices.both(Need.any_of([Stock.of([(2 * i, 1)]), Stock.of([(2 * i + 1, 1)])]))
  }

  check(choices.bundles().size == 4096, "12 choices")
  check(choices.largest_insufficient().size == 12, "the ceilings of 12 choices")

  wide = Stock.of(List.filled_by(100_000, key => (key, 2)))
  need = Need.at_least(wide)
  check(need.then(need).remaining(wide) == need, "100,000 keys")
}
