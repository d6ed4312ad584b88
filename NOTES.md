# Notes

## Rules that must always hold
1. Every top ten is the one that a plain stable sort gives, with ties broken by result number.
2. However long the search runs, my held-back queries never influence which weights are chosen.
3. However long it runs, I'm never given weights that push a protected result out of its required
   position.
4. If my start, once moved inside the limits, keeps every protected result in place, the tuned
   weights are no worse than it on the training queries.
5. The report lists every held-back query that got worse, and no other.
6. A query that's exactly as good as before is never listed as worse.
7. The same input and seed give me the same weights, on any number of cores.
8. I'm never given weights that break one of my limits, by however little.
9. When I ask for digits, every weight has at most that many, or is a number that I wrote myself.
10. The comparisons in the report are those of the very weights that I'm given.
11. Unless it's my moved start, I'm never given weights that are 0 for every signal that varies in
    training.
12. A signal that never varies and is in an order only moves as far as the other weights push it, with
    or without digits.

## Other rules
- A held-back query is never moved into training, even if it has a protected result. The weights are
  chosen without it. If they displace that result, tuning fails and names it.
- A required position is either exact or a lowest position, as the caller says for each result.
  Either is from 1 to 10.
- A result's number is one that the caller gives, unique within its query. The lower number wins a
  tie, whatever the order of the list.
- A gain is measured in NDCG at ten, with the grade itself as a result's worth.
- Where a query's textbook NDCG is exactly unchanged, its two figures are equal. A mean is of the
  queries' figures, which are rounded down to nine places. So if one query's gain exactly cancels
  another's loss, the two means can still differ in their last places.
- A query with nothing relevant has an NDCG of 0, and still counts toward the mean.
- A training query whose results all have one grade, with none protected, doesn't influence the
  weights. It still counts toward the mean.
- A few wild values don't stall the search, with or without limits, and a signal that's nearly always
  the same is tuned in any units. README.md has the rule that tells them apart, and its limit.
- The size of a penalty that's already decisive doesn't affect how well the other weights are tuned.
- Two signals that nearly copy each other are tuned well, in any units and within limits. README.md
  has the rule that finds them, and its limit.
- The held-back list may be empty. Its means and its gain are then 0.
- A start outside the limits is moved inside, and one that's inside isn't moved. Both comparisons
  measure from the start as it was given, so the training gain can be negative.
- The moved start is returned unchanged unless other weights do strictly better on training queries.
- If the moved start displaces a protected training result, the search looks within the limits for
  weights that don't, and takes them even if their NDCG is lower. Only then does it run more than
  `rounds` rounds, and never more than ten times as many in all. `progress` has an entry for each.
- A signal *varies* if it differs within a training query that has several grades or a protected
  result.
- A signal that never varies and is in no order keeps its weight from the moved start. But if some
  signal is so small that it could need a weight above 1e15, all the weights shrink by one factor
  before the search begins, as far as the limits allow. The weights of signals that vary may then be
  scaled further. One that never varies and is in an order doesn't shrink, by rule 12.
- Limits are only refused for a signal that doesn't exist, a second range for a signal, an end that
  isn't a number from -1e15 to 1e15, or if no weights can meet them. So a range with no ends, a
  repeated order and an order of a signal with itself are all accepted.
- The report lists the limits that are met exactly as they were given. It leaves out a range whose
  two ends are equal, but not one that only a chain of orders holds to one value.
- A weight with few digits is the very F32 that its decimal is read as. A number that I wrote myself
  is any starting weight or any end of a range, since an order can pass one to another signal.
- With digits, it's the short weights that have to keep the protected results and the limits, and to
  beat the moved start. If none that are found do, the moved start comes back, however long it is.
  If that displaces a result, tuning fails, even if longer weights would have done.
- As a last resort, some weights stay as they were in the moved start while the others are tuned.
- With digits, a signal that never varies still keeps its weight as I wrote it. If that had to shrink
  for a tiny signal's sake, it's rounded like the rest.
- A short weight is also printed as short. So tuning never works out one of the few decimals, such
  as 9e9, that lie exactly halfway between two F32s.
