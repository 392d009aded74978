# enough
This Stet package is for requirements that any of several minimum bundles can meet, such as "four small machines, or one large machine and a license". You state each requirement as bundles of whole-number resources. The package can then:
- combine requirements, whether they share resources or each use up their own
- work out what's still missing, given what's on hand
- find the largest holdings that would still fall short
- rename keys, so that lists which use different names can be used together
- plan the cheapest purchase for a list of jobs

Add it to your project with `stet add PATH_TO_THIS_FOLDER local/enough`. This program states two requirements, combines them, and asks what's missing. The comments show what it prints.

```stet
import local/enough { Bundle, Requirement }

type Stock = Bundle<Text>
type Need = Requirement<Text>

fn main() {
  job = Need.any_of([Stock.of([("small", 4)]), Stock.of([("large", 1), ("license", 1)])])
  backup = Need.at_least(Stock.of([("small", 5)]))
  on_hand = Stock.of([("small", 3), ("license", 1)])

  Console.print("{job.is_met_by(on_hand)}")  // false
  Console.print("{job.remaining(on_hand)}")  // {small: 1} or {large: 1}
  Console.print("{job.both(backup)}")  // {small: 5}
  Console.print("{job.then(backup)}")  // {small: 9} or {large: 1, license: 1, small: 5}

  // [at most {small: 3, large: 0}, at most {small: 3, license: 0}]
  Console.print("{job.largest_insufficient()}")
}
```

Keys can be of any type that a Map can own as a key: text, integers, tuples, or your own records and variants. demo/main.stet is a longer example, whose keys are a variant.

## Requirements
| Call | What it gives |
|-|-|
| `any_of(bundles)`, `at_least(bundle)` | A requirement that's met by holdings which contain one of the bundles |
| `free()`, `impossible()` | The requirements that all holdings meet, and that none do. `is_free()` and `is_impossible()` test for them |
| `a.either(b)` | One or the other |
| `a.both(b)` | Both at once, **sharing** resources: 4 machines and 3 machines need 4 |
| `a.then(b)` | One after the other, each **using up** its own resources: 4 machines and then 3 need 7 |
| `a.remaining(holdings)` | What's still missing, as a requirement |
| `a.renamed(names)` | The same requirement under [other names for its keys](#renaming-keys) |
| `a.largest_insufficient()` | The largest holdings that fall short, as a list of ceilings |
| `a.is_met_by(holdings)` | Whether the holdings are enough |
| `a.bundles()` | The minimum bundles, in no particular order |
| `a.implies(b)`, `a == b` | Whether all that meets `a` meets `b`, and whether the same holdings meet both |

Choose between `both` and `then` by whether a resource can count twice. Two jobs that each need their own machines take `then`, even if they run at the same time.

## Bundles and ceilings
A `Bundle` is what's needed or what's on hand. `Bundle.of` takes keys and amounts, and adds up a key that's repeated. A key that's left out has the amount 0. Read a bundle with `amount(key)` or its `amounts` Map, compare two with `contains` or `==`, and combine them with `plus`, `without` or `union`, which takes the larger amount of each key.

A `Ceiling` has upper limits, and a key that's left out is **unlimited**. So `at most {small: 3, license: 0}` says that with three small machines and no license, no amount of anything else helps. Read one with `limit(key)` or its `limits` Map, and test it with `allows(holdings)` or `contains(other)`.

Amounts run from 0 to the largest Int. `Bundle.of` fails with `AmountError.negative(key)` for one below 0. `Bundle.of`, `plus`, `then` and `renamed` fail with `AmountError.too_large(key)` if their answer needs a larger one.

Printing is for people to read. Keys aren't quoted, and equal values may print in different orders, so compare with `==` and not by text.

## Renaming keys
`renamed(names)` gives a new bundle or requirement, with each amount moved to its key's new name. `names` is a Map from old keys to new ones.

```stet
import local/enough { Bundle, Requirement }

type Stock = Bundle<Text>
type Need = Requirement<Text>

fn main() {
  names: Map<Text, Text> = Map.of_pairs([("sm", "small"), ("lic", "license")])
  inventory = Stock.of([("sm", 3), ("disk", 2)])
  job = Need.any_of([Stock.of([("sm", 4)]), Stock.of([("large", 1), ("lic", 1)])])

  Console.print("{inventory.renamed(names)}")  // {small: 3, disk: 2}
  Console.print("{job.renamed(names)}")  // {small: 4} or {large: 1, license: 1}
  Console.print("{Stock.of([("sm", 3), ("small", 1)]).renamed(names)}")  // {small: 4}
}
```

A key with no entry keeps its name, and an entry for a key that isn't used does nothing. Each key is renamed just once, so two can swap names.

**Keys that end up with the same name are added up.** So holdings that fell short may be enough afterward, and a requirement may list fewer bundles, since it keeps only the minimum ones. If a sum is more than the largest Int, the call fails with `AmountError.too_large` and the new name. A requirement fails only if that happens in one of the answer's minimum bundles.

**Rename requirements before you combine them,** since adding up undoes sharing. With `sm` renamed to `small`, `both` of `{sm: 4}` and `{small: 3}` needs `{small: 4}` if each is renamed first, and `{small: 7}` if the combined requirement is renamed afterward.

## Plans
`Plan.cheapest(jobs, holdings, offers)` says what to buy, and which bundle each job takes.

```stet
import local/enough { Bundle, Offer, Plan, Requirement }

type Stock = Bundle<Text>
type Need = Requirement<Text>

fn main() {
  render = Need.any_of([Stock.of([("small", 4)]), Stock.of([("large", 1), ("license", 1)])])
  train = Need.any_of([Stock.of([("small", 5)]), Stock.of([("gpu", 1)])])
  on_hand = Stock.of([("small", 3), ("disk", 2)])
  offers: List<Offer<Text>> = [
    Offer { key: "small", price: 10, limit: 2 },
    Offer { key: "large", price: 25 },
    Offer { key: "license", price: 20 },
    Offer { key: "gpu", price: 70 },
  ]

  plan = Plan.cheapest([render, train], on_hand, offers) else return Console.print("no plan")
  Console.print("{plan}")
  // job 1 takes {large: 1, license: 1}
  // job 2 takes {small: 5}
  // buy {large: 1, license: 1, small: 2} for 65
  // {disk: 2} is left
}
```

Each job uses up its own resources, so combine jobs that share with `both` first. An offer's `price` is for one unit, and its `limit`, if it has one, is the most that's for sale. Either may be 0. A key with no offer can't be bought, so with no offers the call just shares out the holdings.

| Field | What it holds |
|-|-|
| `plan.bundles` | One of each job's minimum bundles, in the jobs' order |
| `plan.purchase` | What those bundles together need beyond the holdings |
| `plan.cost` | The purchase's cost, which is the least that the offers allow |
| `plan.left` | What's left of the holdings |

A plan buys nothing needless, even at a price of 0. Other ties may go either way, but the same call always gives the same plan. If no purchase within the offers is enough, the result is `none`. The call fails with a `PlanError`:

| Error | When |
|-|-|
| `negative_price(key)`, `negative_limit(key)`, `second_offer(key)` | For the first such offer, even if it isn't needed |
| `cost_too_large` | The least cost is more than the largest Int |
| `amount_too_large(key)` | The least cost fits, but every cheapest plan would buy more than the largest Int of something |

The jobs' total need may pass the largest Int, and so may the cost of a bundle that isn't taken.

## Size
**The package sets no limit on time or memory, and a small input can take minutes.** So bound the requirements and jobs that you take from strangers. The times here were measured in an optimized build, for the call alone.

### Calls that can be slow
| Call | When it's slow | What helps |
|-|-|-|
| `both`, `then` | They can list a bundle for every pair, so 12 independent choices between two things make 4,096 bundles. They try every pair even if the answer is small, so two lists of a thousand take seconds at least | Keep the lists short |
| `both`, `then` | They keep a pair's bundle until a smaller one turns up. If the bundles that make the others needless come last, two lists of 200 can take over ten seconds, and two of 400 take minutes | State those bundles first |
| `largest_insufficient` | The ceilings can multiply as bundles do, and it may hold more along the way than it returns | Keep to a few keys in each bundle |
| `plus` in a loop | Each call copies the total so far, so 100,000 keys take a minute or more | Add up many lines with one `Bundle.of` |
| `Plan.cheapest` | The jobs compete for several [scarce keys](#planning-times), which can take exponential time and memory | List first the jobs that have no choice, and keep together those that want the same keys |
| `Plan.cheapest` | The jobs compete for one scarce key, in amounts that make millions of different totals, or hundreds of jobs make hundreds of thousands | Use coarser units, if you can |

### Requirements and bundles
Each new bundle is compared with those kept so far. So making a list of a thousand takes some 20 ms, and one of ten thousand takes a second or two.

Keys that the bundles have in common add little to that, wherever they come, but each bundle holds its own copy of them. With a base of 200 keys, 4,096 bundles take about a second to build, and half a second to compare with `==`. With 1,000 keys, building them takes two or three seconds.

`largest_insufficient` goes through the ceilings so far for each bundle, and may compare them with each other. With a few keys in each bundle and few ceilings, it has been quick in every order that was tried: 50 bundles with 500 ceilings take some 10 ms, and 2,000 such bundles can take a second. That's only tested, and no bound on its work is proved. Bundles with many keys may be much slower.

`plus`, `union` and `without` each make a new bundle, so they take time for all its keys. So does renaming a bundle, however long the table is: 100,000 Text keys take some 20 ms. Renaming a requirement also makes a new list, as above.

### Planning times
`Plan.cheapest` first sets aside each bundle that needs more than is held and for sale. If that leaves some job with none, the answer is `none` at once.

The time then depends on how many keys are **scarce**. A key is scarce if two or more jobs could use it, and together they could use more than is held and for sale, or some is held and they could use more than that. It counts even if a cheapest plan uses none of it.
- **With nothing scarce,** the time grows with the size of the input, which is the keys of all the bundles and the offers.
- **With one scarce key,** it keeps a partial plan for each total of that key that could still turn out best. The time grows with the number of those totals times the number of bundles, at about 0.1 s for each million. A job's bundles count as one if they use the same amount of the key.
- **With several scarce keys,** it can take exponential time and memory. The prices and the order of the jobs matter too, and each scarce key adds a little time for every bundle.

The first rows below use the numbered jobs, where job i is `{small: 2 + i % 7}` or `{large: 1 + i % 3, license: 1 + i % 2}` or `{gpu: 1 + i % 2, ram: 1 + i % 9}`, at the usual prices of 10, 25, 20, 30 and 3. H is `{small: 20, large: 6, license: 4, gpu: 4, ram: 16}`.

| Jobs | Holdings | For sale | Time |
|-|-|-|-|
| 1,000 | Nothing | Any amount | 1 ms |
| 30, or 1,000 | H | Any amount | 3 ms |
| 1,000,000 | H | Any amount | 1.4 s |
| 1,000 | 2, 3 or 4 times H | Any amount | 0.1 s, 2 s or 20 s |
| 30 | 3 times H | Any amount | 1 s |
| 30 | H | 20 small, 20 ram and 10 of the others | 0.3 s |
| 1,000 | Nothing | 500 small, and any amount of the others | 0.1 s |
| 1,000, 3,000 or 10,000 | 2.5 small for each job | Any amount | 0.15 s, 2 s or 35 s |
| 20, 30 or 40 | 2, 3 or 4 times H | Nothing | 20 ms, 0.2 s or 1 s |
| 1,000 or 3,000, each with two keys of its own | Nothing | Any amount | 1 ms or 3 ms |
| 1,000, each with 1,000 bundles of one key | Nothing | Any amount | 0.2 s |
| 30, 60 or 100 files of up to 10,000, each for a disk or the cloud | Half the total, of disk | Any amount of cloud | 0.15 s, 1 s or 5 s |
| 12, 14 or 16, where job i is `{a: 2^i}` or `{b: 2^i}` | Half the total, of each | Nothing | 1 ms, 3 ms or 15 ms |
| 16, which can each take any one of 16 machines | The 16 machines | Nothing | 25 s |

If the plan that it finds would buy too much of something, it searches again for one that doesn't, and then at most once more for each such key.

## What's proved
**Requirements**
- More of something never turns enough into too little.
- No listed bundle contains another. Two requirements are equal exactly when the same holdings meet them, and then they list the same bundles.
- `any_of`, `either`, `both` and `then` are met by exactly the holdings described under [Requirements](#requirements). `is_free`, `is_impossible` and `implies` answer as described there.
- `then` never drops a minimum bundle for being too large. It fails instead, with `too_large` and a key that's too large in such a bundle. It fails in no other case.
- An addition meets `remaining(holdings)` exactly when it and the holdings together meet the original.

**Bundles and ceilings**
- `Bundle.of`, `plus`, `without` and `union` give exact amounts. The first two fail exactly when an amount is negative or too large, and the error gives the right reason and key.
- Two bundles are equal exactly when all their amounts are, and one is empty exactly when they're all 0.
- Holdings fall short exactly when one of the ceilings from `largest_insufficient` allows them. None of those contains another, and raising any of them would allow holdings that are enough.
- One ceiling contains another exactly when it allows all the holdings that the other does. Two are equal exactly when they allow the same holdings.
- `amount` and `limit` agree with the `amounts` and `limits` Maps.

**Renaming**
- Each amount moves to its key's new name, and amounts that get the same name are added up exactly. The order of the table's entries doesn't change them.
- A renamed requirement is met by exactly the holdings that contain one of its renamed bundles.
- `renamed` fails exactly when its answer would need an amount that's too large, and then with `too_large` and that amount's new key. For a requirement, only the answer's minimum bundles count.
- Holdings that meet a requirement still meet it once both have been renamed by the same table.
- A key that the table doesn't mention, as an old name or a new one, keeps its amount in a renamed bundle.
- With an empty table, the call succeeds and changes nothing.

**Plans**
- A plan gives each job one of its minimum bundles. It buys exactly what those need beyond the holdings, and its cost is exact.
- For every key, the holdings plus the purchase equal the jobs' bundles plus what's left.
- A plan buys only what's for sale. No other plan within the offers is cheaper, or gets by on just a part of its purchase. The result is `none` only if there's no plan within the offers.
- If you can combine the jobs with `then`, a plan's purchase is one of the minimum bundles of their `remaining(holdings)`.
- `Plan.cheapest` fails in exactly the cases listed under [Plans](#plans). For bad offers, it names the first one, and a fault that it really has. For `amount_too_large`, it names a key that some cheapest plan, with nothing needless in it, would buy too much of.

**Every call**
- No call panics.
- Every call ends, given enough time and memory. That isn't proved for printing.

**Where the proofs stop.** They're checked for Text keys, and other key types are only tested. They say nothing about time or memory, so nothing under [Size](#size) is proved, and even a small input can take minutes. No rule is left to a check at run time.

## What's only tested
**Answers**
- Tests check how bundles, requirements, ceilings, plans and errors print.
- Variant keys are compared with three models. One tries all the holdings in a small world, one follows chains of operations, and one plans by trying every choice of bundles. The last two use numbers up to the largest Int.
- Int keys are tried on thousands of bundles. Records, tuples, optionals and lists are tried on one small job.
- Tests check that the same call gives the same plan, and which reason is given for an offer with several faults. They also check that `amount_too_large` names a key that's too large in every cheapest plan, if there is one.

**Programs that mustn't panic**

A program with `must not panic` has to prove that again for its own key type. test/importer.sh tries that with every call, for Text and record keys, and slow/importer.sh adds byte and list keys.

**Speed**
- Planning the 30 jobs with H, or the 1,000 with nothing, takes under a second. So does renaming 100,000 keys, and planning with big jobs that can't be supplied.
- Plans take under 3 s with many bundles and nothing scarce, and with one scarce key that makes tens of thousands of totals.
- Each call that compares bundles takes under 5 s on thousands of them with 200 keys in common.
- `largest_insufficient` finishes quickly on up to hundreds of bundles of two to four keys, in random orders and in orders that were built to be hard.

The other times were measured by hand.

## Where things are
| Job | Files |
|-|-|
| What callers import | enough.stet has Requirement, and names the types from bundle.stet, ceiling.stet, offer.stet and plan.stet |
| Combining and renaming | minimums.stet keeps the minimum bundles, and clues.stet speeds up their comparisons. sums.stet serves `then`, and totals.stet serves `renamed` |
| Finding ceilings | ceiling.stet does the search, and stages.stet orders the bundles for it |
| Planning | plan.stet calls search.stet. That gets the scarce keys from market.stet and resource.stet, and compares partial plans with draft.stet, contest.stet and score.stet |

**Proofs.** The files at the top have the code that runs, and what's promised to callers: the claims, and the terms that the public ones are written in. choice.stet has those terms for plans, and proved.stet has the laws that compare several calls. Every other term and lemma is in proofs/. There, each file has the name of the one that it serves, except that ranking.stet serves the search, and missing.stet and renaming.stet serve proved.stet. Before you add a `proved require`, read the warning at the top of enough.stet.

**Tests.** x.tests checks x.stet from the inside, and the files in tests/ use the package as a caller would. `stet test` runs both kinds. test/ has scripts, which time the optimized code and try an importer, and run only with `stet test --scripts`. test/helpers/ has the samples and checks that they all share. The script in slow/ is run by hand.
