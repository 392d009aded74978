// Where each bundle has a few keys and there are few ceilings, they're found quickly in any order.

import enough { Ceiling }
import random
import ./common { Need, Stock, check, in_under, stock }

// States a line at a time, with i running from 0 to n - 1 in each. In a line, commas separate the
// bundles, a key is repeated for each unit of it, and # stands for i.
fn bundles_from(lines: [Text], n: Size) -> List<Stock> {
  var bundles = List<Stock>()
  for line in lines {
    for i in 0..n {
      for keys in line.replace("#", "{i}").split(',') {
        bundles.push(stock(keys.words().map(key => ("{key}", 1))))
      }
    }
  }

  bundles
}

fn ceilings_of(bundles: [Stock], what: Str) -> List<Ceiling<Text>> {
  need = Need.any_of(bundles)
  in_under(3s, what, () => need.largest_insufficient())
}

fn check_each_order(bundles: [Stock], count: Size, what: Str) {
  stated = ceilings_of(bundles, what)
  check(stated.size == count, what)

  var rng = random.new(count), reordered = bundles.reversed()
  for _ in 0..3 {
    again = ceilings_of(reordered, "{what}, reordered")
    check(again.size == count and again.all(ceiling => stated.has(ceiling)), "{what}, reordered")
    rng.shuffle(edit reordered)
  }
}

pub fn check_licenses() {
  pairs: List<Text> = ["a# a#, b# b#", "c# d#", "a# b# license", "c# license, d# license"]
  check_each_order(bundles_from(pairs, 7), 256, "42 bundles")
  check_each_order(bundles_from(pairs, 8), 512, "48 bundles")

  nested: List<Text> = [
    "a# a#, b# b#",
    "c# c#, d# d#",
    "y y",
    "e# f#",
    "a# b# y z, c# d# z, c# y z, d# y z, e# z, f# z",
  ]
  check_each_order(bundles_from(nested, 5), 96, "56 bundles")
}
