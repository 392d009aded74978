# enough
A Stet package for requirements that any of several minimum bundles can meet, such as "four small machines, or one large machine and a license". It combines them, works out what's still missing, and finds the largest holdings that would fall short.

Add it to your project with `stet add PATH_TO_THIS_FOLDER local/enough`.

```stet
import local/enough { Bundle, Requirement }

type Stock = Bundle<Text>
type Need = Requirement<Text>

fn main() {
  job = Need.any_of([Stock.of([("small", 4)]), Stock.of([("large", 1), ("license", 1)])])
  backup = Need.at_least(Stock.of([("small", 5)]))
  on_hand = Stock.of([("small", 3), ("license", 1)])

  Console.print("{job.is_met_by(on_hand)}")  // false
  Console.print("{job.remaining(on_hand)}")  // {small: 1} or {large: 1}
  Console.print("{job.both(backup)}")  // {small: 5}
  Console.print("{job.then(backup)}")  // {small: 9} or {large: 1, license: 1, small: 5}

  // [at most {small: 3, large: 0}, at most {small: 3, license: 0}]
  Console.print("{job.largest_insufficient()}")
}
```

Keys can be of any type that a Map can own as a key: text, integers, tuples, or your own records and variants. demo/main.stet is a longer example, whose keys are a variant.

## Requirements
| Call | What it gives |
|-|-|
| `any_of(bundles)`, `at_least(bundle)` | A requirement that's met by holdings which contain one of the bundles |
| `free()`, `impossible()` | The requirements that all holdings meet, and that none do. `is_free()` and `is_impossible()` test for them |
| `a.either(b)` | One or the other |
| `a.both(b)` | Both at once, **sharing** resources: 4 machines and 3 machines need 4 |
| `a.then(b)` | One after the other, each **using up** its own resources: 4 machines and then 3 need 7 |
| `a.remaining(holdings)` | What's still missing, as a requirement |
| `a.largest_insufficient()` | The largest holdings that fall short, as a list of ceilings |
| `a.is_met_by(holdings)` | Whether the holdings are enough |
| `a.bundles()` | The minimum bundles, in no particular order |
| `a.implies(b)`, `a == b` | Whether all that meets `a` meets `b`, and whether the same holdings meet both |

Choose between `both` and `then` by whether a resource can count twice. Two jobs that each need their own machines take `then`, even if they run at the same time.

## Bundles and ceilings
A `Bundle` is what's needed or what's on hand. `Bundle.of` takes keys and amounts, and adds up a key that's repeated. A key that's left out has the amount 0. Read a bundle with `amount(key)` or its `amounts` Map, compare two with `contains` or `==`, and combine them with `plus`, `without` or `union`, which takes the larger amount of each key.

A `Ceiling` has upper limits, and a key that's left out is **unlimited**. So `at most {small: 3, license: 0}` says that with three small machines and no license, no amount of anything else helps. Read one with `limit(key)` or its `limits` Map, and test it with `allows(holdings)` or `contains(other)`.

Amounts run from 0 to the largest Int. `Bundle.of` fails with `AmountError.negative(key)` for one below 0. `Bundle.of`, `plus` and `then` fail with `AmountError.too_large(key)` if their answer needs a larger one.

Printing is for people to read. Keys aren't quoted, and equal values may print in different orders, so compare with `==` and not by text.

## Size
`both` and `then` can list a bundle for every pair, so 12 independent choices between two things make 4,096 bundles. The ceilings can multiply in the same way. There's no limit on that, so bound the requirements that you take from strangers.

Each new bundle or ceiling is compared with those kept so far, so making a list of a thousand takes some 20 ms, and one of ten thousand takes a second or two. A small answer doesn't always mean a quick call:
- `both` and `then` try every pair, so two lists of a thousand take seconds at least. They also keep a pair's bundle until a smaller one turns up. If the bundles that make the others needless come last, two lists of 200 can take ten seconds, and two of 400 take minutes.
- `largest_insufficient` may hold more ceilings along the way than it returns. If each bundle has only a few keys, that can't grow exponentially, whatever their order. For bundles with many keys there's no such promise.

## What's proved
- More of something never turns enough into too little.
- No listed bundle contains another. Two requirements are equal exactly when the same holdings meet them, and then they list the same bundles.
- `any_of`, `either`, `both` and `then` are met by exactly the holdings that the table says, and `is_free`, `is_impossible` and `implies` answer as it says.
- `then` never drops a bundle for being too large. It fails only if a minimum bundle is, and then with `too_large` and a key that's too large in such a bundle.
- An addition meets `remaining(holdings)` exactly when it and the holdings together meet the original.
- Holdings fall short exactly when a listed ceiling allows them. No listed ceiling contains another, and any higher one allows holdings that are enough.
- One ceiling contains another exactly when it allows all the holdings that the other does, and two are equal exactly when they allow the same ones.
- `Bundle.of`, `plus`, `without` and `union` give exact amounts. The first two fail exactly when an amount is negative or too large, and the error says which of those it was, and for which key.
- Two bundles are equal exactly when all their amounts are, and one is empty exactly when they're all 0. `amount` and `limit` return what's in the `amounts` and `limits` Maps.
- No call panics, so a program with `must not panic` can use the package. No call hangs, though that leaves out printing.

**Where the proofs stop.** They're checked for Text keys, and not for all key types at once. They say nothing about how long a call takes, or about running out of memory. No rule is left to a check at run time.

## What's only tested
- What's printed, for bundles, requirements, ceilings and errors.
- Other key types. Variant keys are compared with two models: one tries all the holdings in a small world, and the other follows chains of operations with amounts up to the largest Int. Int keys are tried on thousands of bundles, and records, tuples, optionals and lists on one small job.
- How long `largest_insufficient` takes, on hundreds of bundles of two or three keys in random orders.
