# Notes

## Rules that must always hold
These use README.md's terms, such as *moved start* and a signal that *never varies*.

1. Every top ten is the one that a plain stable sort gives, with ties broken by result number.
2. However long the search runs, my held-back queries never influence which weights are chosen.
3. However long it runs, I'm never given weights that push a protected result out of its required
   position.
4. If my moved start keeps every protected result in place, the tuned weights are no worse than it
   on the training queries.
5. The report lists every held-back query that got worse, and no other. One that's exactly as good
   as before is never listed.
6. The same input and seed give me the same weights, on any number of cores.
7. I'm never given weights that break one of my limits, by however little.
8. When I ask for digits, every weight has at most that many, or is a number that I wrote myself.
   That's any starting weight or any end of a range, since an order can pass one to another signal.
9. The comparisons in the report are those of the very weights that I'm given.
10. Unless it's my moved start, I'm never given weights that are 0 for every signal that varies.
11. A signal that never varies keeps its weight from the moved start, with or without digits, apart
    from two cases:
    - If it's in an order, it moves only as far as the other weights push it.
    - If it's in no order, it shrinks when some signal is so small that it could need a weight above
      1e15. The weights then shrink by one factor before the search begins, as far as the limits
      allow, and those of signals that vary may be scaled further. Once it has shrunk, it's rounded
      to my digits like the rest.

## Other rules
- Where a query's textbook NDCG is exactly unchanged, its two figures are equal. A mean is of the
  queries' figures, which are rounded down to nine places. So if one query's gain exactly cancels
  another's loss, the two means can still differ in their last places.
- Every query counts toward its mean. That includes one with nothing relevant, whose NDCG is 0, and
  a training query that can't influence the weights. With no held-back queries, their means and
  their gain are 0.
- If my moved start displaces a training pin, three stages follow the usual rounds. The search tunes
  for `rounds` as if nothing were pinned, swaps displaced results with their rivals for at most
  seven times `rounds`, and then tunes the best weights for `rounds` more. `progress` has them all.
- To tell wild values from the rest, each query's results are paired off. Of the pairs in which a
  signal differs, the widest tenth (rounded up) count as no wider than the others.
- A limit needn't bind anything. A range with no ends, a repeated order and an order of a signal
  with itself are all accepted.
- `limits_met` goes by the limits as I gave them. So it leaves out a range whose two ends are equal,
  but not one that only a chain of orders holds to one value.
- With digits, the usual search's weights are scaled and rounded in 64 ways, and the best on the
  training queries is taken. If none keeps the pins and beats the moved start, the best are adjusted
  and rounded again, up to `rounds` times. As a last resort, some weights stay as they were in the
  moved start while the others are tuned.
- A short weight is also printed as short. So tuning never works out one of the few decimals, such
  as 9e9, that lie exactly halfway between two F32s.
