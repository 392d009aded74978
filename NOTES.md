# Notes

## Open questions
None.

## Rules that must always hold
1. Having more of something never turns enough into too little.
2. No listed bundle contains another, and two requirements are equal exactly when the same holdings
   meet them.
3. A combined requirement asks for no more and no less than its parts: one of them for `either`,
   each of them for `both`, and a separate share for each of them for `then`.
4. An addition meets the remaining requirement exactly when it and the holdings together meet the
   original.
5. Holdings fall short exactly when they fit under one of the largest insufficient holdings, and none
   of those could be any larger.
6. An amount is never negative, and is never silently wrapped, capped or dropped.
7. Renaming moves each amount to its key's new name just once, whatever the order of the table's
   entries, and adds up the amounts that come to share a name. A key with no entry is its own new
   name, and a requirement lists the minimum ones of its renamed bundles. So holdings that meet a
   requirement still meet it once both have been renamed by the same table.
8. A plan gives each job one of its minimum bundles, and counts nothing twice and loses nothing: for
   every key, the holdings plus the purchase equal the jobs' bundles plus what's left.
9. A plan buys only what's for sale, no such plan is cheaper, and "no plan" means that there is none.
   It buys nothing needless, even at a price of 0. So its purchase is one of the minimum bundles
   still missing when the jobs are combined by `then` and the holdings are subtracted, wherever that
   can be worked out.
10. The same call always gives the same plan.
11. A call fails only for bad input, or because its answer is too large. The error gives the true
    reason, and names a key that's at fault.
    - For bad offers, that's the key of the first one that's refused.
    - A sum that's too large is named by its key, which after renaming is the new name. For a
      requirement, only the answer's minimum bundles count.
    - A plan is too large if the least cost is, or else if every cheapest plan would buy too much of
      something. The key is then one that a cheapest plan would buy too much of.
12. No call panics, and a program with `must not panic` can make every one of them.
13. The order of keys and bundles doesn't make a quick call slow in these cases.
    - Combining or comparing requirements takes about as long wherever their common keys come.
    - Where each bundle has a few keys and there are few ceilings, they're found quickly, whatever
      order the bundles were stated in.
14. Planning is slow only if the jobs compete for several scarce things, or for one in amounts that
    make very many totals. A bundle that needs more than is held and for sale makes nothing scarce.

## Other rules
- If several of its pairs have to be refused, `Bundle.of` reports the first.
- If several keys are too large, `plus`, `then` and `renamed` may name any one of them.
- If one offer has several faults, a negative price is reported first, then a negative limit, and then
  that it's a second offer.
- If every cheapest plan would buy too much of the same key, the error names such a key. If they have
  none in common, it names a key from one of them.
- Which of several tied plans is given may depend on the order of the jobs, their bundles, their keys
  and the offers. So equal requirements that were stated differently may get different plans.
