// Keys that bundles have in common don't slow their comparisons, wherever those keys come.

import ./common { Need, check, in_under, one, stock }

fn packages(name: Str, count: Size) -> List<(Text, Int)> {
  List.filled_by(count, i => ("{name} {i}", 1))
}

fn all_at_once(parts: [Need]) -> Need {
  var need = Need.free()
  for part in parts { need = need.both(part) }
  need
}

pub fn check_a_base_and_choices() {
  base = Need.at_least(stock(packages("package", 200)))
  choices = List.filled_by(12, i => Need.any_of([one("a{i}", 1), one("b{i}", 1)]))
  var built = List<Need>()
  for at in [0, 6, 12] {
    what = "a base after {at} choices"
    need = in_under(5s, what, () => all_at_once(choices[..at] + [base] + choices[at..]))
    check(
      need.bundles().size == 4096 and need.bundles().all(bundle => bundle.amounts.size == 212),
      what,
    )
    built.push(need)
  }

  for at, need in built {
    what = "comparing two with a base"
    check(in_under(5s, what, () => need == built[(at + 1) % 3]), what)
  }
}
