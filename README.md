# ranksweep

A search engine scores each result by adding up signals, such as text match and freshness, each
times a weight. This Stet package tunes those weights against relevance grades that people gave. You
get better weights, their gain on queries that you held back from the tuning, and the queries that
got worse. It's fast because each of 16 SIMD lanes tries its own weights and keeps its own top ten.

## Tuning weights

In your project, run `stet add PATH_TO_THIS_FOLDER search/ranksweep`. Then save this as
src/main.stet, and run it with `stet run src/main.stet`.

```stet
import search/ranksweep { Candidate, Query }

fn main() {
  // The signals are text match and freshness. Result 3 is a recall notice that has to stay first.
  kettle = Query { name: "kettle", candidates: [
    Candidate { number: 1, signals: [0.2, 0.9], grade: 0 },
    Candidate { number: 2, signals: [0.9, 0.1], grade: 3 },
    Candidate { number: 3, signals: [0.6, 1.0], grade: 1, required: :at(1) },
  ] }
  warranty = Query { name: "warranty", candidates: [
    Candidate { number: 1, signals: [0.1, 0.8], grade: 0 },
    Candidate { number: 2, signals: [0.9, 0.2], grade: 2 },
  ] }
  hours = Query { name: "holiday hours", candidates: [
    Candidate { number: 1, signals: [0.9, 0.1], grade: 1 },
    Candidate { number: 2, signals: [0.3, 0.9], grade: 3 },
  ] }

  // This trains on kettle, holds the other two back, and starts from the weights 1 and 2.
  report = ranksweep.tune([kettle], [warranty, hours], [1.0, 2.0])
  Console.print("Weights: {report.weights}")
  Console.print("Held-back gain: {report.held_back.gain()}")
  for change in report.held_back.worse { Console.print("Worse: {change.name}, {change.gain()}") }
}
```

It prints:

```text
Weights: [2.6973054, 2]
Held-back gain: 0.082888916
Worse: holiday hours, -0.203292426
```

- **A score** is the sum of each signal times its weight, added in order as F32s with no fused
  multiply-add. Signals can be in any units, and tuned weights can be negative unless you limit
  them.
- **Higher scores come first, and the lower result number wins a tie.** You choose the numbers,
  which have to be unique within a query. The order of your list doesn't matter.
- **Quality is NDCG at ten,** which is 1 if a top ten has the best grades in the best order. A gain
  is a rise in it. A result is worth its grade, from 0 to 255. For the exponential form of NDCG,
  pass grades of 0, 1, 3, 7 and 15.
- **A protected result, or *pin*,** has `required: :at(n)` for exactly position n, or `:in_top(n)`
  for n or higher, where n is from 1 to 10. If the search finds no weights that keep every pin in
  place, `tune` fails with `:displaced` and names one. Put pinned queries in training, since a
  held-back one can't steer the search, and can only make it fail.
- **The search tries random weights, so it may miss the best ones.** Its options default to
  `Options { rounds: 20, sets_per_round: 256, seed: 0, digits: none }`. A round tries that many
  sets, and then 16 more in the direction of the best. The report's `progress` has the training NDCG
  after each round. If that's still rising at its end, add rounds.

| Call | What it returns |
|-|-|
| `tune(training, held_back, start, options, limits)` | A report with the `weights`, a comparison for `held_back` and one for `training`, the `progress`, the `moved_start` and the `limits_met`. You can leave out the last two arguments. |
| `compare(queries, before, after)` | A comparison of any two sets of weights. It has the mean `gain()`, each query's NDCG and top ten before and after, and the queries that got `worse`, worst first. |
| `top_tens(query, weight_sets)` | The query's top ten under each set of weights. |

Bad input makes a call fail with a `Problem` that says where it is. That covers a signal or weight
that isn't a number from -1e15 to 1e15, a wrong count of signals, a repeated result number, and a
query with 2^32 results or more. `tune` also refuses a repeated query name, and needs at least one
weight and one training query.

## Limiting the weights, and keeping them short

This example keeps the weights within limits, and then also asks for two significant digits.

```stet
import search/ranksweep { Candidate, Limits, Options, Order, Query, Range }

fn main() {
  kettle = Query { name: "kettle", candidates: [
    Candidate { number: 1, signals: [0.2, 0.9], grade: 0 },
    Candidate { number: 2, signals: [0.9, 0.1], grade: 3 },
    Candidate { number: 3, signals: [0.6, 1.0], grade: 1, required: :at(1) },
  ] }

  // Text match stays at 1. Freshness can't be negative, or count for more than text match.
  limits = Limits {
    ranges: [Range { signal: 0, lowest: 1.0, highest: 1.0 }, Range { signal: 1, lowest: 0.0 }],
    orders: [Order { higher: 0, lower: 1 }],
  }

  report = ranksweep.tune([kettle], [], [1.0, 2.0], limits: limits)
  Console.print("{report.moved_start} became {report.weights}")
  Console.print("Training gain: {report.training.gain()}")

  short = ranksweep.tune([kettle], [], [1.0, 2.0], Options { digits: 2 }, limits)
  Console.print("With two digits: {short.weights}")
}
```

It prints:

```text
[1, 1] became [1, 0.81779116]
Training gain: 0.108178691
With two digits: [1, 0.82]
```

### Limits

- **A range** gives a signal's `lowest` weight, its `highest`, or both. Signals count from 0. The
  ends are included, so equal ends freeze the weight.
- **An order** makes the weight of `higher` at least that of `lower`, whatever their units. Orders
  can form chains, and two opposite orders make the weights equal.
- **The *moved start*** is your start once it's inside the limits. Each weight first goes to the
  nearest value that its own range and those linked to it by orders allow. Any that's then below one
  that it has to be at least is raised to match. A start that's already inside isn't moved.
- **You get the moved start back unless other weights do strictly better** on the training queries,
  or it displaces a pin. Both comparisons measure from the start as you gave it, so the training
  gain can be negative.
- **Where a weight is held, the others grow or shrink** to make up for it, since only their ratios
  decide a ranking. If a held signal is useless or harmful, they grow until it's as little as a
  ten-thousandth of the scores. Give them ranges if that's too large to ship.
- **`limits_met` lists the limits that the weights meet exactly.** Its `ends` has each weight that's
  at an end of its range, in the signals' order, apart from frozen ones. Its `orders` has those
  whose two weights are equal, as you listed them. A listed limit may cost nothing, and a weight
  that stops just short of a costly end isn't listed. To find a limit's cost, tune without it.
- **Bad limits fail** with `:bad_limit(signal, flaw)` before any search. The flaw is
  `:no_such_signal`, `:repeated_range`, `:end_out_of_range` for an end that isn't a number from
  -1e15 to 1e15, or `:impossible` if no weights can meet the limits.

### Short weights

- **You can ask for 1 to 6 digits.** For a count that you read at run time, `Digits.of(n)` is none
  outside that range. Each weight is the very F32 that you get by typing it, such as 0.21 or 570000.
- **A number that you wrote in the start or a range may come back as you wrote it,** as a frozen
  weight does. If no short weights beat the moved start, it comes back whole.
- **They needn't be the long weights rounded,** since those are scaled too. The scale usually stays
  within a factor of about 3 with one digit, 1.5 with two and 1.1 with more.
- **Pins, limits and the report are about the short weights.** Only `progress` is as it would be
  with no digits, so its last entry can differ from `training.after`.
- **Two or three digits cost next to no quality,** and one cost 0.004 of NDCG in the benchmark. With
  many pins, one digit often gives back your start, or fails with `:displaced` where long weights
  would do. Two digits rarely do, mostly beside a frozen weight. The failure doesn't say that digits
  caused it, so try more.

## What's proved, and what's only tested

Stet's prover checks the claims in ranksweep.stet and proved.stet. src/core/rules.stet says what
they mean by terms such as a top ten. Two gaps run through all of them:

- **Nothing proves that the weights are good.** A search that always gave back the moved start would
  meet every claim. "Rare cases" below says where this one can fall well short.
- **Some figures are only proved if the *sieve* is right.** That's a shortcut that skips low
  scorers, and it's only tested that it never skips one of a top ten. The NDCGs and top tens from
  `compare`, and those of `tune`'s training queries, rest on it. Held-back queries, pins and
  `top_tens` don't.

**These are proved:**

- Every top ten is a plain stable sort's, with ties broken by result number.
- Whenever `tune` returns weights, they're the same whichever queries are held back.
- A comparison has your queries in order, each with its name and its right NDCGs and top tens. Its
  means are those of the NDCGs, and `worse` has just the queries whose NDCG fell, worst first.
- `tune`'s two comparisons are of your start and the very weights that it returns.
- A query whose two top tens are exactly as good by the textbook has equal NDCGs, so it isn't in
  `worse`. That covers every known way for them to tie, which is to trade grades among positions 1,
  3 and 7, or between 2 and 8.
- All three calls refuse bad input, which includes bad limits. But `top_tens` doesn't check the
  query if it's given no sets of weights.
- The moved start meets every limit, and a start that already does isn't moved.
- Valid input only fails with `tune`'s `:displaced`, and only if some result is protected. Weights
  that keep it in place may still exist.
- `top_tens` never panics. Nor does `compare`, unless billions of queries overflow the sum of their
  NDCGs. Running out of memory isn't covered.

**These are checked on every call of `tune`,** and it's proved that no report gets past the checks.
If the first fails, so does `tune`, with `:displaced`. If another fails, the search has a bug, and
`tune` panics.

- The weights keep every pin in position, by a plain sort's top ten.
- There's a weight from -1e15 to 1e15 for each signal, and they meet every limit exactly.
- If the moved start keeps the training pins, the weights only differ from it if their total
  training NDCG is higher. So if it's the start that you gave, the reported training NDCG doesn't
  fall.
- Unless the weights are the moved start, some signal that differs within a training query has a
  weight other than 0.
- With digits, each weight has at most that many, or is a number from your start or your ranges.

**These are only tested,** mostly against the slow and obvious models in tests/models/:

- `tune` chooses the same weights, and reports the same `progress`, as a plain search with no
  shortcuts. The same input and seed give the same weights on any number of cores.
- Tuning comes close to weights that are known to be right, within limits that they meet. That holds
  with a few wild values, a rare flag, a frozen weight, a large penalty or two near copies, apart
  from the weaknesses in "Rare cases".
- If the moved start keeps the training pins, the search finds weights that do. From other starts,
  that's tested on random pins that some weights keep, and on a few sets with limits or digits.
- The shortcuts' bounds on rounding hold, on random numbers and on sums whose every rounding goes
  the same way. No test would notice the loss of a few spare margins, which AGENTS.md lists.
- Valid input doesn't make `tune` panic, unless it has over 2^28 signals.
- An NDCG is within a millionth of the textbook's. So `worse` can be wrong by the textbook about a
  query that changed by less than that.
- Short weights are printed as short, and two or three digits cost little quality.
- The rules above for where a start is moved to, for `limits_met` and for what a `Problem` names are
  kept. So are those below for a signal that never varies and a query with one grade.

## Rare cases

Most of these give you no warning, so check whether your data has them.

**Result numbers that follow the grades flatter any weights that leave ties.** That happens in a
sheet that's sorted with the best first, so number the results in a way that says nothing about
their grades. Unless they're your moved start, `tune` never gives weights that are 0 for every
signal that varies, and it fails with `:displaced` if only those would keep the pins. It doesn't
refuse other ties, such as those from a weight for just one flag.

**A signal that never varies isn't tuned.** A signal *varies* if it differs within a training query
that has several grades or a pin. Other queries don't influence the weights. A signal that never
varies usually keeps its weight, with all of its digits, and NOTES.md has the two exceptions. It
isn't scaled when limits or digits scale the others, so its say in new queries changes. A penalty
that training never sees can lose nearly all of its say, unless you give the other weights ranges.

**A huge constant signal can round every score to a tie.** A timestamp with a weight of 1 does that.
Leave it out, or start its weight at 0.

**A moved start that displaces a training pin takes up to ten times the rounds.** The search then
takes weights that keep the pins even if their NDCG is lower, so `progress` can fall. It may give up
with `:displaced` though good weights exist. That mostly happens with thousands of pins, with dozens
beside near copies that it misses, or with a pin that only an exact tie can keep. If you can, start
from weights that keep the pins.

**Too many wild values can stall the search.** A few, such as a placeholder of 1e9, count in full in
every score, but don't size the search's steps. A rare flag isn't wild, and is tuned in any units. A
signal that describes the query can be wild in a tenth of the queries, whose scores it may round to
a tie.

- If more than about 1 in 20 of a signal's values are wild, cap them first. For a flag, that's 1 in
  10 of the times that it's set.
- Real values that are as rare and as far out look wild, so their weight is only tuned roughly. If a
  spam score is faint noise for nearly every result, round the noise to 0.

**Near copies are only found in pairs.** Two signals such as a price and a list price are tuned as
what they have in common and their difference, in any units and within limits. They count if, within
queries, one is a multiple of the other apart from a 50,000th to an eighth of its spread. That's
judged on up to 512 pairs of results, and they have to differ in 16 of those. Their weights can come
back large and opposite, so they may need more digits.

- The closest are paired first, and only if they're at most 256 apart in your list. The search
  misses a third copy, a total that's nearly the sum of others, and a pair whose likeness is spoiled
  by a few values. Those can stall it.
- In such a case, pass the difference in place of one copy, such as the price and the discount.

**A large fixed penalty needs a signal with levels.** A weight such as -1,000,000 for "out of stock"
is *decisive* once the others only order the results that it leaves tied. Its size then doesn't
affect their tuning, even if they're held far below it. The signal has to be equal in at least 1 in
20 pairs of a query's results, as a flag or a rating is. The weight can be positive too, but F32s
near a million are 0.06 apart, so put it on the results whose order matters least.

**An order with a rare flag in far larger units can leave the other weight too small.** Rescale the
flag first. A signal that only varies by one result's placeholder counts as such a flag.

## Planning a run

These are times for `tune` with the default options, on made-up data and four shared Xeon cores with
AVX-512. They vary by a third with the machine's load, and AVX2 takes about half as long again. To
measure your own machine, run `stet build src/bench/main.stet -o tmp/bench && tmp/bench ARGUMENTS`.

| Training queries | Results in each | Signals | Pins | Time | Arguments |
|-:|-:|-:|-|-:|-|
| 8,000 | about 120 | 136 | none | 3.3 s | `web 8000 0 0` |
| 8,000 | about 120 | 136 | in one query of every 200 | 0.7 s | `web 8000 3 0` |
| 10,000 | 100 | 16 | none | 1.0 s | `10000 100 16` |
| 10 | 20 | 3 | none | 5 ms | `10 20 3` |

`tune` reads the signals from your own lists. It adds one byte for each training signal and about 30
for each result, which is 165 MB on top of the first row's own 850 MB.

Most limits and digits add little time, but these cases are slower:

| Case | How long it can take |
|-|-|
| A weight that's frozen at anything but 0, a wild value or a pair of near copies | Twice as long |
| A fixed penalty of a million, or near copies that differ by far less than a hundredth | Four times as long |
| A start that displaces pins | 8 s for the first row's data, or 20 s to give up |
| One digit with hundreds of pins, or two or three with thousands of pinned queries | Three times as long, or 13 times with 300,000 such queries |
| Signals below 1e-38, unless you rescale them | 100 times as long |
| A chain of orders through thousands of signals | 7 s more for 2,000, and over five minutes for 20,000 |

## Reading on

demo/main.stet is a longer example, which `stet run demo/main.stet` runs. NOTES.md has the rules
that must always hold and the finer ones, and AGENTS.md has a map of the code and the tests.
