# ranksweep

A Stet package that tunes a search engine's scoring weights against human relevance grades. Each of
16 SIMD lanes tries one set of weights, and keeps its own top ten by comparisons and swaps while the
judged results stream past. You get better weights, their gain on queries that you held back, and
the queries that got worse.

## Using it

In your project, run `stet add PATH_TO_THIS_FOLDER search/ranksweep`. Then:

```stet
import search/ranksweep { Candidate, Query }

fn main() {
  // The signals are text match and freshness.
  training = [Query { name: "kettle", candidates: [
    Candidate { number: 1, signals: [0.2, 0.9], grade: 0 },
    Candidate { number: 2, signals: [0.9, 0.1], grade: 3 },
    Candidate { number: 3, signals: [0.6, 1.0], grade: 1, required: :at(1) },
  ] }]
  held_back = [Query { name: "warranty", candidates: [
    Candidate { number: 1, signals: [0.1, 0.8], grade: 0 },
    Candidate { number: 2, signals: [0.9, 0.2], grade: 2 },
  ] }]

  report = ranksweep.tune(training, held_back, [1.0, 2.0])
  Console.print("{report.weights} gain {report.held_back.gain()}")
  for change in report.held_back.worse { Console.print("{change.name}: {change.gain()}") }
}
```

demo/main.stet is a longer example: `stet build demo/main.stet -o tmp/demo && tmp/demo`.

| Call | Returns |
|-|-|
| `tune(training, held_back, start, options, limits)` | The tuned `weights`, a comparison for `held_back` and one for `training`, the `progress` of each round, the `moved_start` and the `limits_met` |
| `compare(queries, before, after)` | A comparison of any two sets of weights: the mean `gain()`, each query's NDCG and top ten before and after, and the queries that got `worse`, worst first |
| `top_tens(query, weight_sets)` | The query's top ten under each set of weights |

- **A score** is the sum of each signal times its weight, added in order as F32s with no fused
  multiply-add. Higher scores come first, and the lower result number wins a tie. Signals can be in
  any units, and tuned weights can be negative unless you limit them. A huge constant signal, such as
  a timestamp with a weight of 1, can round every score to a tie, and you get no warning.
- **Result numbers that follow the grades flatter any weights that leave ties,** as in a sheet that's
  sorted with the best first. So number the results in a way that says nothing about their grades.
  `tune` never gives weights that are 0 for every signal that varies in training, unless they're your
  moved start (see Limits). If only those would keep the protected results, it fails with
  `:displaced`. Other ties aren't refused, such as those from a weight for just one flag.
- **Quality** is NDCG at ten, from 0 to 1. A result is worth its grade, from 0 to 255. For the
  exponential form of NDCG, pass grades of 0, 1, 3, 7 and 15.
- **A protected result** has `required: :at(n)` for exactly position n, or `:in_top(n)` for n or
  higher, where n is from 1 to 10. If the search finds no weights that keep them all in place, `tune`
  fails with `:displaced`. Put their queries in `training`, since a held-back query can't steer the
  search, and can only make it fail.
- **If the starting weights displace a protected training result,** extra rounds follow the usual
  ones. The search tunes for `rounds` as if nothing were protected. It then mends those weights, by
  swapping displaced results with their rivals until all are in place, for at most seven times
  `rounds`. Last, it tunes the best weights so far for `rounds` more. If a result is still displaced
  after ten times `rounds` in all, it gives up with `:displaced`. Good weights may still exist, mostly
  with thousands of pins, or dozens and near copies that the rule below misses, or a pin that only an
  exact tie can keep. `progress` has an entry for every round, and can fall between the stages.
- **Options** default to `Options { rounds: 20, sets_per_round: 256, seed: 0, digits: none }`. A
  round tries that many random sets, and then 16 more in the direction of the best ones. It may miss
  the best possible weights. If `progress` is still rising at its end, add rounds.
- **Wild values,** such as a placeholder of 1e9, count in full in every score and top ten, but don't
  size the search's steps. For that, each query's results are paired off, and of the pairs in which a
  signal differs, the widest tenth (rounded up) count as no wider than the rest. So a rare flag is
  tuned in any units. A signal that describes the query is measured without its largest tenth of
  queries, whose scores it may round to a tie. The rule has a limit on each side:
  - If more than about 1 in 20 of a signal's values are wild, they can still stall the search, with no
    warning. For a flag, that's 1 in 10 of the times that it's set. Cap those first.
  - Real values that are as rare and as far out look wild, so their weight is only tuned roughly. If
    a spam score is faint noise for nearly every result, round the noise to 0.
- **Near copies,** such as a price and a list price, are tuned as what they have in common and their
  difference, in any units and within limits. Two signals count if, within queries, one is a
  multiple of the other apart from a 50,000th to an eighth of its spread. That's judged on up to 512
  pairs of results, and they have to differ in 16 of those. Their weights can come back large and
  opposite, so short ones may need more digits. The rule has its limit:
  - It only pairs signals, the closest first, and only if they're at most 256 apart in your list. It
    misses a third copy, a total that's nearly the sum of others, and a pair whose likeness is
    spoiled by a few values. Those can still stall the search, with no warning.
  - Beyond it, pass the difference as a signal of its own in place of one copy, such as the price and
    the discount.
- **Bad input fails** with a `Problem` that says where: a signal or weight that isn't a number from
  -1e15 to 1e15, a wrong count of signals, a repeated result number, or a query with 2^32 results or
  more. `tune` also refuses a repeated query name, and needs at least one weight and one training
  query.

## Limits on the weights

With `Limits`, `Order` and `Range` imported too, the example above can go on:

```stet
  // Text match stays at 1, and freshness is from 0 to 3 and counts for at least as much.
  limits = Limits {
    ranges: [
      Range { signal: 0, lowest: 1.0, highest: 1.0 },
      Range { signal: 1, lowest: 0.0, highest: 3.0 },
    ],
    orders: [Order { higher: 1, lower: 0 }],
  }

  limited = ranksweep.tune(training, held_back, [1.0, 5.0], limits: limits)
  Console.print("{limited.moved_start} became {limited.weights}")
  for met in limited.limits_met.ends { Console.print("weight {met.signal} is at its {met.end}") }
```

- **A range** gives a signal's `lowest` weight, its `highest`, or both. Signals count from 0. The
  ends are included, so equal ends freeze the weight.
- **An order** makes the weight of `higher` at least that of `lower`, whatever their units. Orders
  can form chains, and two opposite orders make the weights equal. One with a rare flag in far larger
  units can leave the other weight too small, so rescale the flag first. A signal that only varies by
  one result's placeholder counts as such a flag.
- **A start outside the limits** is moved inside, and reported as `moved_start`. First, each weight
  goes to the nearest value that it could have, by its own range and by those that orders link it
  to. Then any weight that's below one that it has to be at least is raised to match. The moved
  start is returned unless other weights do strictly better on the training queries, and it decides
  whether there are extra rounds. Both comparisons measure from the start as you gave it, so the
  training gain can be negative.
- **Where a weight is held, the others grow or shrink** to make up for it, since only their ratios
  decide a ranking. If a held signal is useless or harmful, they grow until it's as little as a
  ten-thousandth of the scores. Give them ranges if that's too large to ship. A signal that never
  varies in training isn't scaled with them, so its say in other queries changes. A penalty that
  training never sees can lose nearly all of it, unless you give the others ranges.
- **A large fixed penalty,** such as -1,000,000 for "out of stock", is *decisive* once the other
  weights only order the results that it leaves tied. Its size then doesn't matter, even if other
  weights are held far below it. That's for a signal with levels, such as a flag or a rating, which
  is equal in at least 1 in 20 pairs of a query's results. It can be positive too, but F32s near a
  million are 0.06 apart, so put it on the results whose order matters least.
- **`limits_met`** lists the limits that the weights meet exactly. Its `ends` has each weight that's
  exactly at an end of its range, in the signals' order, apart from frozen ones. Its `orders` has
  those whose two weights are equal, as you listed them. It doesn't go by cost: a listed limit may
  cost nothing, and a weight that stops just short of a costly end isn't listed. To find a limit's
  cost, tune without it.
- **Protected results still hold.** If no weights are found that keep both them and the limits,
  `tune` fails with `:displaced`.
- **Bad limits fail** with `:bad_limit(signal, flaw)`, before any search. The flaw is
  `:no_such_signal`, `:repeated_range`, `:end_out_of_range` for an end that isn't a number from -1e15
  to 1e15, or `:impossible` if no weights can meet the limits.

## Short weights

For weights that people will read in a config file, import `Options` too, and ask for 1 to 6
significant digits:

```stet
  short = ranksweep.tune(training, held_back, [1.0, 2.0], Options { digits: 2 })
  Console.print("{short.weights} gain {short.held_back.gain()}")
```

- **Each weight has at most that many digits,** such as 0.21, -0.0013 or 570000, and is the very F32
  that you get by typing it. `Digits` can't hold any other count. For one that you read at run time,
  `Digits.of(n)` is none unless it's from 1 to 6.
- **A number that you wrote may come back as you wrote it,** from the start or from a range. That
  happens to a weight that's frozen, at an end of its range or for a signal that never varies. If no
  short weights beat the moved start, it comes back whole.
- **`progress` is that of longer weights.** It's just as it would be with no digits, so its last entry
  can differ from `training.after`. The rest of the report is about the weights that you're given.
- **The usual search runs first.** Its weights are then scaled and rounded in 64 ways, and the best
  on the training queries is taken. So they needn't be the long weights rounded, and their scale is
  usually within a factor of about 3 with one digit, 1.5 with two and 1.1 with more. A signal that
  never varies isn't scaled with them.
- **Protected results and limits hold for the short weights.** If every rounding displaces a result or
  fails to beat the moved start, the best are mended and rounded again, up to `rounds` times. Those
  tries aren't in `progress`. Last, it tries keeping some of the starting weights as you wrote them.
- **Two or three digits cost next to nothing,** and one costs more. On the web set below, the
  held-back NDCG is 0.7866 with long weights, 0.7865 with three digits, 0.7872 with two and 0.7829
  with one. With many pins, one digit often gives back your start, or fails with `:displaced`. Two
  digits rarely do, mostly beside a frozen weight. The failure doesn't say that digits caused it, so
  try more.

## Speed

These are times for `tune` with the default options, on four shared Intel Xeon cores and made-up
data. They vary by a third with the machine's load. The first four rows are a web search engine's
set, with 5 to 900 results in a query. Any protected results are in one training query of every 200.

| Training queries | Results in each | Signals | Protected | AVX-512 | AVX2 | Arguments |
|-:|-:|-:|-|-:|-:|-|
| 8,000 | about 120 | 136 | `:in_top(1)` | 0.6 s | 0.7 s | `web 8000 1 0` |
| 8,000 | about 120 | 136 | `:in_top(3)` | 0.7 s | 0.9 s | `web 8000 3 0` |
| 8,000 | about 120 | 136 | `:in_top(10)` | 1.0 s | 1.4 s | `web 8000 10 0` |
| 8,000 | about 120 | 136 | none | 3.3 s | 4.6 s | `web 8000 0 0` |
| 10,000 | 100 | 16 | none | 1.0 s | 1.7 s | `10000 100 16` |
| 1,000 | 1,000 | 16 | none | 0.6 s | 1.0 s | `1000 1000 16` |
| 10 | 20 | 3 | none | 5 ms | 6 ms | `10 20 3` |

To measure: `stet build src/bench/main.stet -o tmp/bench && tmp/bench ARGUMENTS`.

`tune` reads the signals from your own lists. It adds one byte for each training signal and about 30
for each result, which is 165 MB on top of the web set's own 850 MB. On one core, `top_tens` is about
10 times as fast as scoring and sorting 100 results, and 35 times with 1,000.

With every weight at least 0 (`web 8000 0 0 0`), the web set took 4.8 s with AVX-512, on a busier
day when it took 4.5 s with no limits. With AVX2 it took 8.4 s, against 7.9 s. Freezing a weight at
anything but 0 can double the time. Long chains of orders are slow: one through 2,000 signals adds
about 7 s, and one through 20,000 over five minutes.

Two or three digits (`web 8000 0 0 digits 2`) usually add less than the machine's noise. With 800
pins they added up to a quarter. One digit and that many pins can take three times as long. So can
two or three with a pin in each of thousands of queries, and with 300,000 it was 13 times.

A wild value weakens the shortcuts. One of 1e9 nearly doubles the time for the web set. So does a
pair of near copies that differ by a hundredth. A pair that's far closer, or a fixed penalty of a
million, can take three or four times as long.
Signals below 1e-38 can make tuning about 100 times slower. If the start displaces pins, the web
set takes about 8 s, or 20 s to give up on 120 of them.

None of its shortcuts changes an answer:
- Sets of weights that displace too many protected results to be among a round's best are dropped
  before their NDCG is worked out (src/search/trials.stet).
- A one-byte sketch of the signals puts bounds on every score, and only the results that could reach
  a top ten are ranked (src/shortcuts/score_bounds.stet).
- The lanes rank those with fused multiply-adds, and score again in the exact way wherever rounding
  could change the order (src/shortcuts/fused.stet).
- When a round's outcome can be guessed, the next round shares its pass over the data
  (src/search/search.stet).
- `compare`, and `tune`'s report on the training queries, only rank the results that a rough score
  lets through a *sieve* (src/shortcuts/report_sieve.stet).

## What's proved, checked and tested

The claims are in ranksweep.stet and proved.stet. src/core/rules.stet says what they mean by valid input,
keeping a limit, a weight's digits, a top ten and an NDCG.

Two gaps run through all of this:
- **Nothing proves that the weights are good.** A search that always gave back the moved start would
  meet every claim. The limits above say where this one can fall well short.
- **Some figures are only proved if the sieve is right.** That's the shortcut that skips low
  scorers, and it's only tested that it never skips one of a top ten. The NDCGs and top tens from
  `compare`, and those of `tune`'s training queries, rest on it. Held-back queries, pins and
  `top_tens` don't.

Proved:
- Every top ten is a plain stable sort's, with ties broken by result number.
- Whenever `tune` returns weights, they're the same whichever queries are held back, with or without
  limits or digits.
- A comparison has your queries in order, each with its name and its right NDCGs and top tens. Its
  means are those of the NDCGs, and `worse` has just the queries whose NDCG fell, worst first.
- `tune`'s two comparisons are of your start and the very weights that it returns, with digits too.
- A query whose two top tens are exactly as good by the textbook has equal NDCGs, so it isn't in
  `worse`. That covers every known way for them to tie: trading grades among positions 1, 3 and 7, or
  between 2 and 8.
- All three calls refuse bad input, except that `top_tens` doesn't check the query if it's given no
  sets of weights. Limits are refused just when a signal doesn't exist or has two ranges, an end is
  out of range, or no weights can meet them.
- The moved start meets every limit, and a start that already does isn't moved.
- Valid input only fails with `tune`'s `:displaced`, and only if some result is protected. Weights
  that keep it in place may still exist.
- `top_tens` never panics. Nor does `compare`, unless the sum of the queries' NDCGs overflows, which
  would take billions of them. Running out of memory isn't covered, and nor is `tune`.

Checked on every call of `tune`, with a proof that no report gets past the check. If the first check
fails, so does `tune`, with `:displaced`. If another does, the search has a bug, and `tune` panics.
- The weights keep every protected result of your queries in position, by a plain sort's top ten.
- If the moved start keeps every protected training result in place, the weights only differ from it
  if their total training NDCG is higher. So if that start is the one that you gave, the reported
  training NDCG doesn't fall.
- There's a weight for each signal, from -1e15 to 1e15, and the weights meet every limit exactly as
  you gave it.
- Unless the weights are the moved start, one of them isn't 0, and is for a signal that differs within
  a training query.
- If you ask for digits, each weight is the F32 that you get by typing a decimal with at most that
  many, or is a number from your start or your ranges.

Only tested, mostly against the plain model in tests/models/plain.stet:
- The search and all of the shortcuts above. `tune` chooses the very weights that the plain search in
  tests/models/plain_search.stet does, and reports the same `progress`, with or without limits or digits.
  If the moved start keeps the protected training results in place, it finds weights that do. So it
  does from other starts, on random pins that some weights keep, on one set of pins with limits, and
  on one with two digits.
- That a short weight is printed with no more digits, and that two or three cost little quality.
- Where a start outside the limits is moved to, and what `limits_met` lists.
- The shortcuts' bounds, on random numbers and on sums whose every rounding goes the same way. Some
  small margins in them are spare on all of those inputs, so no test would notice their loss:
  `spare_share`, `lean_blur`, the `1.0e-25` and the errors' part of `length` in src/shortcuts/score_bounds.stet,
  the anchor's exposure in src/shortcuts/fused.stet, and the `+ 32` in src/shortcuts/report_sieve.stet.
- That valid input never makes `tune` panic. The search's indexes and conversions have run-time
  guards, which tests/odd_input.tests tries to reach. One would fail with over 2^28 signals.
- The NDCG formula, which rounds each discount, is within a millionth of the textbook's. So `worse`
  can be wrong by the textbook about a query that really changed, but by less than that.
- Tuning comes close to weights that are known to be right, even with a few wild values, a rare
  flag, a frozen weight, a large fixed penalty or two near copies, and within limits that those
  weights meet, apart from an order with a rare flag as above.
- Queries with one grade and nothing protected don't influence the weights, and a signal that never
  varies keeps its weight, as NOTES.md describes. One that's in an order only moves as far as the
  other weights push it, with or without digits.
- The same input and seed give the same weights, on one core or several.
- A `Problem` names the right query, result or signal.
