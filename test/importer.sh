#!/bin/sh
# Adds the package to a new project, and proves a program there that mustn't panic. An importer
# proves only some of the package's claims, so a guard that's proved here may not be proved there.
set -eu

package=$PWD
project=$(mktemp -d)
trap 'rm -rf "$project"' EXIT
cd "$project"
stet new . tool empty
stet add "$package" local/enough

cat > src/main.stet <<'END'
must not panic

import local/enough { Bundle, Offer, Plan, Requirement }

data Part { name: Text, size: Int }

// Makes every public call.
fn print_everything<K: Key + Copy + Owned + Shown>(key: K, pairs: [(K, Int)]) {
  held = Bundle.of(pairs)
  other = Bundle.of(pairs.reversed()).plus(held)
  Console.print("{held.amount(key)} {held.amounts.size} {held.is_empty()} {Bundle<K>.empty()}")
  Console.print("{held.contains(other)} {held == other} {held.union(other)} {held.without(other)}")

  a = Requirement.any_of([held, other])
  b = Requirement.at_least(other)
  Console.print("{Requirement<K>.free()} {Requirement<K>.impossible()} {a.bundles()}")
  Console.print("{a.is_met_by(held)} {a.is_free()} {a.is_impossible()} {a.implies(b)} {a == b}")
  Console.print("{a.either(b)} {a.both(b)} {a.then(b)} {a.remaining(held)}")

  names = Map.of(pairs, pair => (pair.0, key))
  Console.print("{held.renamed(names)} {a.renamed(names)}")

  for high in a.largest_insufficient() {
    Console.print("{high} {high.limit(key) is none} {high.limits.size} {high.allows(held)}")
    for low in b.largest_insufficient() { Console.print("{high.contains(low)} {high == low}") }
  }

  offers = pairs.map(((offered, price)) => Offer { key: offered, price, limit: pairs.size })
  if Plan.cheapest([a, b], held, offers) is some(plan) {
    Console.print("{plan} {plan.bundles} {plan.purchase} {plan.cost} {plan.left} {plan == plan}")
  }
}

fn main() {
  named = Env.args().map(arg => ("{arg}", arg.to_int() else 1))
  print_everything<Text>("small", named) catch e { Console.print("{e}") }

  parts = named.map(((name, size)) => (Part { name, size }, size))
  print_everything(Part { name: "disk", size: 1 }, parts) catch e { Console.print("{e}") }
END

# slow/importer.sh adds calls with more key types here.
printf '%s\n}\n' "${MORE_CALLS:-}" >> src/main.stet

stet prove
