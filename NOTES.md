# Notes

## Open questions
- **Which operation shares resources?** SPEC.md lists "both at once" and "one after the other", and
  then requirements that "share resources or consume them separately". These are paired in that
  order: `both` lets one resource count toward both requirements, and `then` uses resources up, so
  amounts add. A scheduler might expect the reverse, since jobs that run together can't share a
  machine, and jobs that take turns can. Both operations exist, so only their names depend on this.
- **Should `both` and `then` spend memory to avoid their slowest case?** SPEC.md gives no sizes. They
  take the pairs in the order that they're listed, and hold only the bundles kept so far. With 200
  bundles on each side, that can take 10 s in one order and under 40 ms in the reverse (README.md,
  "Size"). Taking the smallest pairs first would remove that case, but every call would then hold
  all its pairs at once, some 30 MB for a thousand on each side, and list its answer in a new order.
- **Should printing quote Text keys?** It doesn't, which reads better. But one of the key `a: 1, b`
  prints as `{a: 1, b: 1}`, just as one each of `a` and `b` does. That matters only if strangers
  choose the keys, or a program reads the text.

## Rules that must always hold
1. Having more of something never turns enough into too little.
2. No listed bundle contains another, and two requirements are equal exactly when the same holdings
   meet them.
3. A combined requirement asks for no more and no less than its parts: one of them for `either`,
   each of them for `both`, and a separate share for each of them for `then`.
4. An addition meets the remaining requirement exactly when it and the holdings together meet the
   original.
5. Holdings fall short exactly when they fit under one of the largest insufficient holdings, and none
   of those could be any larger.
6. An amount is never negative, and is never silently wrapped, capped or dropped.
7. An error gives the true reason, and names a key that's at fault. For `then`, that's a key that's
   too large in one of the answer's minimum bundles.
8. Where each bundle has a few keys and there are few ceilings, they're found quickly, whatever order
   the bundles were stated in.
9. No call panics, and a program with `must not panic` can make every one of them.

## Other rules
- If several of its pairs have to be refused, `Bundle.of` reports the first.
- If several keys are too large, `plus` and `then` may name any one of them.
