# Reviews

## 2027-01-08: third review

Read the code, and called the built package from another project, looking where the second review
didn't. The code hasn't changed since that one, so its bugs and questions are still open.
- 900 sets had 1 to 10 pins that go against the grades, with ranges, frozen weights or a chain of
  orders. Some weights kept each set's pins, and tuning always found such weights. Beside 15 pins
  that can be kept, `:displaced` always named the query whose pins can't be.
- 2,000 sets had a shop's signals: flags, counts, stars, prices, timestamps, long tails and
  placeholders, with limits and pins. With two digits or none, tuning came within 0.08 of the known
  training NDCG. One failed with two digits, as in the second review's first question.
- Narrow ranges, 63 frozen weights of 64, an order for every pair, and signals that only differ in
  their last bit were all tuned well. Giving up on 8,000 pinned queries took 6 to 16 s.
- README.md's examples run. Sixteen tasks, a task that's past its deadline, and a call after others
  were stopped by a CPU limit all got a plain call's weights. So did the lists in reverse order.

The formula set and the options are as in the second review. Each case was run with seeds 0 to 9.

### Bugs
It's fixed, and tests/stalls.tests draws cases of its kind.
1. **With a limit, one wild value in a signal that never varies stalls the search.** Add a seventh
   signal to the formula set that describes the query. It's 1 for every result, except that all of
   q1's have the placeholder 1e9. Start from all 1s, and freeze the first weight at 3.
   - **Right answer:** a held-back NDCG near 1. `[3, 2, -1, 1, 0, 0, 1]` keeps the limit and gets
     exactly 1, and so does `tune` without the limit, or without the placeholder. The placeholder only
     ties the scores of one query in 300. NOTES.md says that a few wild values don't stall the search.
   - **What it did:** every seed gives back the moved start, `[3, 1, 1, 1, 1, 1, 1]`, at 0.70. So do
     200 rounds. `progress` is flat and no limit is listed, as if the start couldn't be beaten. A
     placeholder of 1e8 does the same, and one of 1e7 doesn't.
   - **Loose ranges do it too.** With just the first weight at most 10, it's 0.57, and seed 0 begins
     `[10, 1827, -1037, 1067]`. With the six each from -10 to 10, it's 0.73 to 0.78. The weights that
     `tune` finds with no limits are all below 2, so they're well inside both.
   - **It also makes tuning fail.** In q2 to q6, require the top three under the weights above at
     exactly their positions. With the frozen weight, or the six ranges, every seed fails with
     `:displaced`. With no limits, none does.
   - **A limit that's nowhere near met changes the scale.** With just the first weight at least 0,
     seed 0 gives it 1,660,216 in place of 1.9, or 1,660 if the placeholder is 1e6. A penalty that
     training never sees then loses its say, as in the second review's third question.

### For the owner to decide
These are all settled now. Item 1 was mended, and README.md gives the others' limits.

1. **Should tuning ever give weights that are all 0?** Those tie every score, so the result numbers
   decide the ranking. Number each query's results in the formula set from the best grade down, as
   a sorted sheet of judgments would, and keep every weight at least 0. Five seeds of ten give
   `[0, 0, 0, 0, 0, 0]`, and report a held-back NDCG that rises from 0.51 to 1. The other five give
   real weights, at 0.95. It also happens with noisy grades, if the numbers follow a better engine's
   ranking. The figures are right by the rule for ties, but an engine that numbers its results some
   other way would get no ranking at all. README.md doesn't warn that numbers can give grades away.
2. **Should `limits_met` go by what a limit costs?** README.md says that it tells you what to loosen.
   With every weight from -1 to 1 in the formula set, it always lists the first as at its highest,
   though the NDCG is already 1. With just the third weight at least 0, which costs 0.05, seed 4 lists
   nothing. README.md only names the second of those gaps.
3. **Should `tune` warn when there are too many wild values?** README.md says that over 1 in 20 can
   stall the search, and a signal that's missing for a tenth of the results is ordinary. In the formula
   set, give results 10, 20, 30, 40 and 50 a first signal of -1e9 and a grade of 0. The judges' weights
   get 1, but tuning stops at 0.59 to 0.75, with no hint of why. With two such results it reaches 1.

## 2027-01-08: second review, after limits and digits

Read the spec, the claims and the code, and called the built package from another project.
- 60,000 small odd inputs, with ties, extreme numbers, limits and pins, were tuned with and without
  digits. None panicked, and the digits, the moved start, `limits_met`, `progress` and both
  comparisons were right. One showed bug 2.
- 3,000 sets were built from known weights, with limits and pins that those keep, in mixed units.
  With two digits, three or none, tuning came within 0.03 of the known training NDCG. The exceptions
  were 12 that failed with `:displaced`, where the known weights were mostly 0 and left ties.
- Every six-digit decimal from 1e-40 to 1e15 was rounded to a weight that prints as short. One core
  and four gave the same weights. A million tied results with limits and digits took 1.5 s.

*The formula set* is in tests/formula.stet. It has six signals here, with 300 queries for training
and 100 held back. Options are the defaults unless they're given.

### Bugs
Both are fixed. tests/stalls.tests and tests/unvaried.tests draw cases of each kind.
1. **Beside a large frozen penalty, the other weights are hardly tuned.** Add a seventh signal to the
   formula set, "out of stock". It's 1 for results 10, 20, 30, 40 and 50, whose grades become 0, and
   0 for the rest. Start from `[1, 1, 1, 1, 1, 1, -1e6]`. Freeze the last weight at -1e6, and the
   first at 3.
   - **Right answer:** a held-back NDCG near 1. `[3, 2, -1, 1, 0, 0, -1e6]` keeps both limits and gets
     exactly 1, and so does `tune` with either limit alone, or a penalty of -10. README.md says that
     the other weights make up for a held one, and that tuning comes close with a frozen weight.
   - **What it did:** 0.75 with each seed from 0 to 9. Seed 0 gives all five free weights the value
     0.3547295, though the judges want 2, -1, 1, 0 and 0. `progress` is flat and no limit is listed as
     met, so nothing warns of it. Ten times the rounds reach 0.75 to 0.90.
   - A penalty of -10,000 gives 0.79 to 0.99. With -1e6, and the six others each kept from -10 to 10
     in place of the frozen 3, it's 0.88.
   - **It also makes tuning fail.** In q1 to q5, require the top three under the weights above at
     exactly their positions. With the two frozen weights and a penalty of -10,000, all ten seeds
     fail with `:displaced`. Four do with -1,000, and none with -10.
2. **With digits, the weight of a signal that never varies can move when no order pushes it.** Train
   on one query, with signals `[1, 0, 5]` for grade 1 and `[0, 1, 5]` for grade 0. Start from
   `[1, 2, 2.75]`, with the first weight at most 2.75 and the third at least the first. Ask for one
   digit, with seed 11.
   - **Right answer:** the third weight stays at 2.75. By NOTES.md it only moves as far as the others
     push it, and the first can't pass 2.75. That order is then listed as met, if the first is 2.75.
   - **What it did:** `[2.75, 1, 3]`, with no order listed. Seeds 16 and 23 give a 3 too.
   - It happens with two digits as well. Add a seventh signal that's always 5 to the formula set, and
     start it at 2.99 and the rest at 1. Keep the first weight at most 2.99, the second at 2, and the
     seventh at least the first. With seed 2, the first comes back as 2.99 and the seventh as 3.

### For the owner to decide
These are all settled now. Item 4 was mended, and README.md gives the others' limits.

1. **Should `tune` say when it's the digits that made it fail?** It fails with the usual `:displaced`,
   so you can't tell that more digits would do. With 90 pins on the formula set, one digit failed for
   all ten seeds, and two for none. Two can fail if a weight is frozen. Of 3,000 noisy sets with pins,
   5 failed and 9 lost over 0.01 of training NDCG, all with a frozen weight. Three digits did neither.
2. **Should digits give up sooner when no rounding helps?** With a pin in each of 8,000 queries, two
   or three digits sometimes took three times as long, and gained nothing. With 300,000 pinned
   queries and a frozen weight, two digits took 38 s against 3 s, and gave back the start. README.md
   only warns of that for one digit.
3. **Should a penalty that training never sees keep its say?** README.md says that it doesn't. Take a
   spam flag with a weight of -10, which is only set in a tenth of the formula set's held-back results.
   Keeping the other weights at least 0.1 grows them to as much as 1,845, and the held-back NDCG is
   0.90, against 0.95 if they're at least 0. One digit cost up to 0.01 in that way, with a weight of -3.
4. **Should the search cope with two signals that nearly copy each other?** A price and a list price
   do, where it's the discount that matters. In the formula set, multiply the fifth signal by 100 and
   then add it to the first. `[3, 2, -1, 1, -3, 0]` gets an NDCG of 1, but tuning stops at 0.57. With
   a factor of 10 it reaches 0.998. README.md only says that the search may miss the best weights.

## 2027-01-08: independent review

Read the spec, the claims and all of the code, and called the package from another project.
- 80,000 drawn inputs went through built code, half with AVX-512 and half with AVX2, and gave the
  plain search's weights, progress and top tens, with no panic. They had ties, signals that cancel,
  large offsets and up to 1,300 results. So the sieve and the other shortcuts dropped nothing.
- A million results in one query, tied or not, 300,000 queries, 20,000 signals, 200,000 sets in a
  round and 20,000 rounds each took under 9 s.
- *The known-answer set* has 300 training and 100 held-back queries of 50 results, and six normal
  signals that the judges weigh 3, 2, -1, 1, 0 and 0. Tuning takes its held-back NDCG from 0.62 to
  0.98. It also matched the best known weights with other units and with long-tailed signals.

### Bugs
Both are fixed, and tests/rules.tests draws cases of each kind.
1. **A query that can't tell weights apart changes them.** Train on one query, with signals `[1, 0]`
   for grade 0 and `[0, 0]` for grade 1, from `[1, -1]` with seed 2. Add a second query, with
   `[0, 1]` and `[0, 0]`, both of grade 0. All weights do equally well on it, so the second weight
   should stay at -1, as it does without that query. It became 0.55. On the known-answer set, one
   such query turned a spam penalty of -10 into a bonus of 161, and the held-back NDCG fell from 0.70
   to 0.02. Another, with a signal of 1e9, cut the tuned NDCG from 0.98 to 0.84.
2. **A signal that never varies can lose its weight, or have it reversed.** In the known-answer set,
   multiply the second signal by 1e-20, make the last one 0, and start from
   `[1, 1, 1, 1, 1, -100]`. NOTES.md lets the last weight shrink only along with the others. They
   shrank to about 1e-5, so it should be near -0.001. It was 0. On small sets of that kind with
   random grades, it came back positive for 96 seeds of 300.

### For the owner to decide
These are all settled now. Items 2, 3 and 5 were mended, and the rest stay as they were.

1. **Should a held-back protected result make tuning fail?** It does, as NOTES.md says, and that's
   common. Pinning one held-back query's leader in the known-answer set gave no weights in 88 cases
   of 100. The alternative is to use such queries for training, and leave them out of the gain.
2. **Should the search try harder to mend starting weights that displace results?** It only counts
   the displaced results, and not how far off they are. With the top three pinned in five queries,
   as known weights rank them, `tune` failed with `:displaced` in 10 runs of 20 with 16 signals, and
   in all 20 with 64. Starting weights that keep them in place aren't affected.
3. **Should one wild value be able to stall the search?** Steps are sized by each signal's standard
   deviation. Setting one result's first signal to 1e6 in the known-answer set stopped the held-back
   NDCG at 0.84, with `progress` flat, and ten times the rounds reached 0.93. A measure that ignores
   outliers should mend that, but would change everyone's tuned weights.
4. **Should `tune` warn of a signal that drowns the rest?** With a signal that's always 1.7e9, such
   as the time of the query, and a weight of 1, F32 rounding ties every score. That weight is never
   tuned, so the gain was 0, with no hint of why.
5. **Are discounts to six places enough?** A query that trades a grade 1 in first place for a grade 3
   in seventh has the same textbook NDCG, but is listed in `worse` with a fall of 3e-7. Finer
   discounts would change every reported figure.
6. **Should signals below 1e-38 be fast?** With every signal near 1e-40, a run of 0.3 s took 28 s.
   With a quarter of them decaying through that range, it took 0.8 s. Treating them as zero would
   change top tens.
7. **Should `top_tens` check a query when it's given no weights?** It returns an empty list, even if
   a signal is NaN.
8. **Should over 2^28 signals be refused?** README.md says that they'd make `tune` panic. That wasn't
   tried, since it needs over 32 GB.
