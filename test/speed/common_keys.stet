// Keys that bundles have in common don't slow their comparisons, wherever those keys come.

import random
import ../helpers/checks { check, in_under }
import ../helpers/samples { Need, one, stock }

fn packages(name: Str, count: Size) -> List<(Text, Int)> {
  List.filled_by(count, i => ("{name} {i}", 1))
}

fn all_at_once(parts: [Need]) -> Need {
  var need = Need.free()
  for part in parts { need = need.both(part) }
  need
}

pub fn check_a_base_and_choices() {
  base = Need.at_least(stock(packages("package", 200)))
  choices = List.filled_by(12, i => Need.any_of([one("a{i}", 1), one("b{i}", 1)]))
  var built = List<Need>()
  for at in [0, 6, 12] {
    what = "a base after {at} choices"
    need = in_under(5s, what, () => all_at_once(choices[..at] + [base] + choices[at..]))
    check(
      need.bundles().size == 4096 and need.bundles().all(bundle => bundle.amounts.size == 212),
      what,
    )
    built.push(need)
  }

  for at, need in built {
    what = "comparing two with a base"
    check(in_under(5s, what, () => need == built[(at + 1) % 3]), what)
  }
}

// Draws 2,000 bundles, each with one of a few large bases and a little that's its own, and gives
// them to each call that compares bundles. A bundle's own keys come anywhere among the others.
pub fn check_drawn(seed: Int) {
  var rng = random.new(seed)
  bases = List.filled_by(1 + seed % 2, at => packages("base {at}", 200))
  bundles = List.filled_by(2000, i => {
    own: List<(Text, Int)> = match seed % 3 {
      0 => [("sku {i}", 1)]
      1 => [("x", 1 + i), ("y", 2000 - i)]
      else => List.filled_by(11, bit => ("{bit} is {(i >> bit) & 1}", 1 + bit))
    }

    var pairs = bases[rng.below(bases.size)] + own
    rng.shuffle(edit pairs)
    stock(pairs)
  })

  what = "bundles with a base, from seed {seed}"
  need = in_under(5s, what, () => Need.any_of(bundles))
  check(need.bundles() == bundles, what)

  extra = one("extra", 1)
  more = in_under(5s, what, () => need.then(Need.at_least(extra)) catch e { panic("{e}") })
  check(more.bundles().size == 2000 and in_under(5s, what, () => more.implies(need)), what)

  names: Map<Text, Text> = Map.of_pairs([("base 0 0", "base 0 1"), ("base 0 1", "base 0 0")])
  for same in [
    in_under(5s, what, () => more.either(need)),
    in_under(5s, what, () => need.both(need)),
    in_under(5s, what, () => more.remaining(extra)),
    in_under(5s, what, () => need.renamed(names) catch e { panic("{e}") }),
  ] {
    check(in_under(5s, what, () => same == need), what)
  }
}
