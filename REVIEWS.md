# Reviews

## 2027-01-09, of 9cf8a2e
No wrong answer or panic turned up. There are three bugs, all of speed. Times are from `stet build`, in a program that added the package, with Text keys.

**Tried**
- README.md's three examples, which print what it says.
- `either`, `both`, `then`, `remaining`, `renamed`, ceilings and plans against a new brute-force model, with 1,500 random cases for each of 15 key types. Those include optionals (renaming to and from `none`), empty texts and lists, i128, Decimal, arrays and a recursive variant.
- `==` on requirements that were stated in different orders, inside lists, tuples, optionals and Maps.
- The largest and least Int, the key that an error names, printing odd keys, and a plan of a million jobs.
- Renaming 100,000 keys that differ only in their high bits.
- Releasing a program with `must not panic`, with variant, optional and u8 keys.
- The same input in several orders, and with one argument changed, to compare times.

### Bugs
**1. `largest_insufficient` takes minutes on about 50 small bundles in one order, and milliseconds in the reverse.** NOTES.md's rule 8 says that with a few keys in each bundle and few ceilings, they're found quickly "whatever order the bundles were stated in". README.md says that the work can't grow exponentially for such bundles.

Give `any_of` these bundles, a line at a time, with i running over `0..n` in each line. Then call `largest_insufficient()`.
1. `{a_i: 2}`, `{b_i: 2}`
2. `{c_i: 1, d_i: 1}`
3. `{a_i: 1, b_i: 1, license: 1}`
4. `{c_i: 1, license: 1}`, `{d_i: 1, license: 1}`

| n | Bundles | Ceilings | As stated | With the list reversed |
|-|-|-|-|-|
| 7 | 42 | 256 | 37 s | 22 ms |
| 8 | 48 | 512 | Stopped after 580 s | 0.1 s |

With four keys in a bundle, it takes **340 s to find 96 ceilings**, and 4 ms with the list reversed. Here i runs over `0..5`, which makes 56 bundles.
1. `{a_i: 2}`, `{b_i: 2}`
2. `{c_i: 2}`, `{d_i: 2}`
3. `{y: 2}`, just once
4. `{e_i: 1, f_i: 1}`
5. `{a_i: 1, b_i: 1, y: 1, z: 1}`, `{c_i: 1, d_i: 1, z: 1}`, `{c_i: 1, y: 1, z: 1}`, `{d_i: 1, y: 1, z: 1}`, `{e_i: 1, z: 1}`, `{f_i: 1, z: 1}`

These inputs were built to be hard. The few shuffled orders that were tried were quick.

**2. `Plan.cheapest` takes two minutes on 30 jobs that compete for just one thing.** README.md says that it's slow when the jobs compete for *several* scarce things, and that "otherwise the time grows with the number of jobs times the number of keys".

Job i, for i in `0..30`, is `{disk: s}` or `{cloud: s}`, where `s = 1 + (i + 1)^3 * 7919 % 10000`. Those are like file sizes in megabytes. Hold `{disk: 77902}`, which is half their total, and offer any amount of cloud at 1. It gave the right cost, 77,903, after **123 s**. With 30 jobs and two keys it should take a moment, and a plain table of the reachable totals, in Python, takes 0.2 s.

README.md's own 1,000 numbered jobs show it too. Holding just `{small: 500}` they take 74 ms, and holding just `{small: 2500}` they take 13 s.

**3. `Plan.cheapest` takes 36 s with nothing scarce, if the jobs have many bundles.** Each of 1,000 jobs is any one of `{sku_i: 1}`, for i in `0..1000`. Nothing is held, and any amount of sku_i is offered at `1 + i * 37 % 101`. Each job just takes its cheapest bundle, and it gave the right cost, 1,000. By the same sentence of README.md it should take under a second, since its row of 3,000 jobs has 18 times the jobs times keys, and takes 0.5 s.

### For the owner to decide
README.md or NOTES.md allows each of these, but a user could be hurt by it.
- **"No plan" can take minutes when it's plain from the start.** Take README.md's 1,000 jobs, holding 4 times H, and add an impossible job. If it's first, `none` takes under 1 ms. If it's last, the call was still running after 150 s.
- **Small, everyday plans meet the exponential case.** 16 jobs that can each take any one of 16 machines, with all 16 held and no offers, take 17 s. With 17 of each, it was still running after 150 s. And take 14 machines, each wanted by two jobs that could buy cloud instead. They take under 1 ms if each pair is listed together, and 6 s if all the first jobs come before all the second ones.
- **Renaming two keys to one name undoes sharing** (NOTES.md's first open question). `{sm: 4}` `both` `{small: 3}`, with sm to small, needs `{small: 7}`. Renaming first and then calling `both` needs `{small: 4}`. So a user who renames last is told to buy too much, and README.md doesn't say to rename first.

## 2027-01-09, a second review, of 5deeb80
The code is the same as in the review above, so its bugs are still open. No wrong answer or panic turned up. There are two more bugs, both of speed. Times are from `stet build`, in a program that added the package, with Text keys. Other runs shared the machine, so the times are rough.

**Tried**
- The package's 94 tests as JavaScript and as Wasm, and 200,000 jobs in each, both with a plan and with none.
- 16 tasks that each plan the same 100,000 jobs, which all got the same plan. Planning 2,000 times in a row, which took no more memory than 10 times.
- Breaking a value's rules from outside, by writing to its fields, building it with braces, making it Json or generating it in a test. Each is refused, and so are keys that are floats, Sets, bundles or records with their own `equals`.
- Combining a value with itself and assigning the result back, and a caller with its own modules named plan, offer, search and bundle.
- Plans with all prices 0, 1 or the largest Int, with bundles that can't be bought, and with a job that has no choice.
- Wide values: bundles with hundreds of keys in common, 10,000 ceilings, and holdings of 100,000 keys.

### Bugs
The numbered jobs, their prices and H are those under Size in README.md.

**1. `Plan.cheapest` takes three and a half minutes on 31 jobs, under limits that no choice could use up.** README.md says that "holdings and limits that the jobs couldn't use up add nothing".

Hold nothing. Offer the five usual keys with a limit of 1,000 each, and any amount of cloud at 500. List the first n numbered jobs, and then one big job:

`{small: 5000}` or `{large: 2000, license: 2000}` or `{gpu: 2000, ram: 5000}` or `{cloud: 1}`

Each of its first three bundles is more than is for sale, so it can only take cloud. Thirty numbered jobs can't use even 200 of any key. So nothing is scarce, each job just takes its cheapest bundle, and the call should take a moment. The costs were the same in all three columns.

| n | Cost | As stated | With the big job first | With no limits |
|-|-|-|-|-|
| 15 | 1,122 | 0.3 s | Under 1 ms | Under 1 ms |
| 20 | 1,341 | 3 s | Under 1 ms | Under 1 ms |
| 30 | 1,745 | **213 s** | Under 1 ms | Under 1 ms |

**2. `both` takes minutes to list 4,096 bundles if they have many keys in common, and those were stated first.** README.md says that making a list of ten thousand takes a second or two. Its exceptions don't apply, since one side has only two bundles, and no bundle is ever needless.

Let `base` be `at_least` one each of `"package {i}"`, for i in `0..200`. There are 12 choices, where choice i is `{a_i: 1}` or `{b_i: 1}`, as in README.md's own example.
- Starting from `base`, and adding each choice by `need = need.both(choice)`, takes **160 s**.
- Starting from `free()`, adding the choices and then `base`, gives an equal requirement in 2 to 3 s. That's about how long both should take.
- Comparing the two with `==` takes another 25 s.

With only 20 keys in `base`, the first two take 6.5 s and 1.7 s.

### For the owner to decide
Nothing in README.md or NOTES.md rules these out, but a user could be hurt by them.
- **Prices of 0 make a plan hundreds of times slower, or worse.** Take the 1,000 numbered jobs, with all five prices 0, as someone would who only asks what's missing. Holding H takes 20 s, or 0.7 s with the offers reversed, where README.md's table has 4 ms. Holding 2 times H was stopped after about 250 s, and takes 150 s with the offers reversed, where the table has 0.4 s. README.md doesn't say that prices or the offers' order affect the time.
- **A job with no choice is slow if it's listed last.** Hold 4 times H, and add a job that needs exactly that. With 30 numbered jobs before it, the call takes 57 s, and with 1,000 it takes 163 s. If it's first, they take under 2 ms. README.md gives no advice on the jobs' order, which also decides bug 1.
- **Adding up an inventory with `plus` takes minutes.** `total = total.plus(line)` over 100,000 lines, each with a key of its own, takes 137 s. `Bundle.of` on the same lines takes 35 ms. README.md gives no time for `plus`.
