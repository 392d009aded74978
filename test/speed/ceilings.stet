// Where each bundle has a few keys and there are few ceilings, they're found quickly in any order.

import enough { Ceiling }
import random
import ../helpers/checks { check, in_under }
import ../helpers/samples { Need, Stock, stock }

// States a line at a time, with i running from 0 to n - 1 in each. In a line, commas separate the
// bundles, a key is repeated for each unit of it, and # stands for i.
fn bundles_from(lines: [Text], n: Size) -> List<Stock> {
  var bundles = List<Stock>()
  for line in lines {
    for i in 0..n {
      for keys in line.replace("#", "{i}").split(',') {
        bundles.push(stock(keys.words().map(key => ("{key}", 1))))
      }
    }
  }

  bundles
}

fn ceilings_of(bundles: [Stock], what: Str) -> List<Ceiling<Text>> {
  need = Need.any_of(bundles)
  in_under(3s, what, () => need.largest_insufficient())
}

fn check_each_order(bundles: [Stock], count: Size, what: Str) {
  stated = ceilings_of(bundles, what)
  check(stated.size == count, what)

  var rng = random.new(count), reordered = bundles.reversed()
  for _ in 0..3 {
    again = ceilings_of(reordered, "{what}, reordered")
    check(again.size == count and again.all(ceiling => stated.has(ceiling)), "{what}, reordered")
    rng.shuffle(edit reordered)
  }
}

pub fn check_licenses() {
  pairs: List<Text> = ["a# a#, b# b#", "c# d#", "a# b# license", "c# license, d# license"]
  check_each_order(bundles_from(pairs, 7), 256, "42 bundles")
  check_each_order(bundles_from(pairs, 8), 512, "48 bundles")

  nested: List<Text> = [
    "a# a#, b# b#",
    "c# c#, d# d#",
    "y y",
    "e# f#",
    "a# b# y z, c# d# z, c# y z, d# y z, e# z, f# z",
  ]
  check_each_order(bundles_from(nested, 5), 96, "56 bundles")
}

// Draws a requirement in which holding some key swaps one set of pairs for another. A part of it
// then has far more ceilings than the whole. Each such key adds as many as there were to begin
// with.
pub fn check_drawn(seed: Int) {
  var rng = random.new(seed), count: Size = 1 << 7
  var lines: List<Text> = ["a# a#, b# b#", "c# d#"], switches = List<Text>()
  for at in 0..rng.between(1, 4) {
    switch = "switch{at}"
    lines.push("a# b# {switch}")
    lines.push("c# {switch}, d# {switch}")
    for other in switches { lines.push("{switch} {other}") }
    switches.push(switch)
    count += 1 << 7
  }

  // Keys that are enough by themselves add a limit to every ceiling.
  for at in 0..rng.below(40) { lines.push("alone{at}_#") }

  rng.shuffle(edit lines[2..])
  check_each_order(bundles_from(lines, 7), count, "the ceilings from seed {seed}")
}
