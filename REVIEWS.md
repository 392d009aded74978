# Reviews

## 2027-01-09, of 9cf8a2e
No wrong answer or panic turned up. There are three bugs, all of speed. Times are from `stet build`, in a program that added the package, with Text keys.

**Tried**
- README.md's three examples, which print what it says.
- `either`, `both`, `then`, `remaining`, `renamed`, ceilings and plans against a new brute-force model, with 1,500 random cases for each of 15 key types. Those include optionals (renaming to and from `none`), empty texts and lists, i128, Decimal, arrays and a recursive variant.
- `==` on requirements that were stated in different orders, inside lists, tuples, optionals and Maps.
- The largest and least Int, the key that an error names, printing odd keys, and a plan of a million jobs.
- Renaming 100,000 keys that differ only in their high bits.
- Releasing a program with `must not panic`, with variant, optional and u8 keys.
- The same input in several orders, and with one argument changed, to compare times.

### Bugs
**1. `largest_insufficient` takes minutes on about 50 small bundles in one order, and milliseconds in the reverse.** NOTES.md's rule 8 says that with a few keys in each bundle and few ceilings, they're found quickly "whatever order the bundles were stated in". README.md says that the work can't grow exponentially for such bundles.

Give `any_of` these bundles, a line at a time, with i running over `0..n` in each line. Then call `largest_insufficient()`.
1. `{a_i: 2}`, `{b_i: 2}`
2. `{c_i: 1, d_i: 1}`
3. `{a_i: 1, b_i: 1, license: 1}`
4. `{c_i: 1, license: 1}`, `{d_i: 1, license: 1}`

| n | Bundles | Ceilings | As stated | With the list reversed |
|-|-|-|-|-|
| 7 | 42 | 256 | 37 s | 22 ms |
| 8 | 48 | 512 | Stopped after 580 s | 0.1 s |

With four keys in a bundle, it takes **340 s to find 96 ceilings**, and 4 ms with the list reversed. Here i runs over `0..5`, which makes 56 bundles.
1. `{a_i: 2}`, `{b_i: 2}`
2. `{c_i: 2}`, `{d_i: 2}`
3. `{y: 2}`, just once
4. `{e_i: 1, f_i: 1}`
5. `{a_i: 1, b_i: 1, y: 1, z: 1}`, `{c_i: 1, d_i: 1, z: 1}`, `{c_i: 1, y: 1, z: 1}`, `{d_i: 1, y: 1, z: 1}`, `{e_i: 1, z: 1}`, `{f_i: 1, z: 1}`

These inputs were built to be hard. The few shuffled orders that were tried were quick.

**2. `Plan.cheapest` takes two minutes on 30 jobs that compete for just one thing.** README.md says that it's slow when the jobs compete for *several* scarce things, and that "otherwise the time grows with the number of jobs times the number of keys".

Job i, for i in `0..30`, is `{disk: s}` or `{cloud: s}`, where `s = 1 + (i + 1)^3 * 7919 % 10000`. Those are like file sizes in megabytes. Hold `{disk: 77902}`, which is half their total, and offer any amount of cloud at 1. It gave the right cost, 77,903, after **123 s**. With 30 jobs and two keys it should take a moment, and a plain table of the reachable totals, in Python, takes 0.2 s.

README.md's own 1,000 numbered jobs show it too. Holding just `{small: 500}` they take 74 ms, and holding just `{small: 2500}` they take 13 s.

**3. `Plan.cheapest` takes 36 s with nothing scarce, if the jobs have many bundles.** Each of 1,000 jobs is any one of `{sku_i: 1}`, for i in `0..1000`. Nothing is held, and any amount of sku_i is offered at `1 + i * 37 % 101`. Each job just takes its cheapest bundle, and it gave the right cost, 1,000. By the same sentence of README.md it should take under a second, since its row of 3,000 jobs has 18 times the jobs times keys, and takes 0.5 s.

### For the owner to decide
README.md or NOTES.md allows each of these, but a user could be hurt by it.
- **"No plan" can take minutes when it's plain from the start.** Take README.md's 1,000 jobs, holding 4 times H, and add an impossible job. If it's first, `none` takes under 1 ms. If it's last, the call was still running after 150 s.
- **Small, everyday plans meet the exponential case.** 16 jobs that can each take any one of 16 machines, with all 16 held and no offers, take 17 s. With 17 of each, it was still running after 150 s. And take 14 machines, each wanted by two jobs that could buy cloud instead. They take under 1 ms if each pair is listed together, and 6 s if all the first jobs come before all the second ones.
- **Renaming two keys to one name undoes sharing** (NOTES.md's first open question). `{sm: 4}` `both` `{small: 3}`, with sm to small, needs `{small: 7}`. Renaming first and then calling `both` needs `{small: 4}`. So a user who renames last is told to buy too much, and README.md doesn't say to rename first.
