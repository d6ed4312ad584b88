# Reviews

## 2027-01-08: independent review

Read the spec, the claims and all of the code, and called the package from another project.
- 80,000 drawn inputs went through built code, half with AVX-512 and half with AVX2, and gave the
  plain search's weights, progress and top tens, with no panic. They had ties, signals that cancel,
  large offsets and up to 1,300 results. So the sieve and the other shortcuts dropped nothing.
- A million results in one query, tied or not, 300,000 queries, 20,000 signals, 200,000 sets in a
  round and 20,000 rounds each took under 9 s.
- *The known-answer set* has 300 training and 100 held-back queries of 50 results, and six normal
  signals that the judges weigh 3, 2, -1, 1, 0 and 0. Tuning takes its held-back NDCG from 0.62 to
  0.98. It also matched the best known weights with other units and with long-tailed signals.

### Bugs
Both are fixed, and tests/rules.tests draws cases of each kind.
1. **A query that can't tell weights apart changes them.** Train on one query, with signals `[1, 0]`
   for grade 0 and `[0, 0]` for grade 1, from `[1, -1]` with seed 2. Add a second query, with
   `[0, 1]` and `[0, 0]`, both of grade 0. All weights do equally well on it, so the second weight
   should stay at -1, as it does without that query. It became 0.55. On the known-answer set, one
   such query turned a spam penalty of -10 into a bonus of 161, and the held-back NDCG fell from 0.70
   to 0.02. Another, with a signal of 1e9, cut the tuned NDCG from 0.98 to 0.84.
2. **A signal that never varies can lose its weight, or have it reversed.** In the known-answer set,
   multiply the second signal by 1e-20, make the last one 0, and start from
   `[1, 1, 1, 1, 1, -100]`. NOTES.md lets the last weight shrink only along with the others. They
   shrank to about 1e-5, so it should be near -0.001. It was 0. On small sets of that kind with
   random grades, it came back positive for 96 seeds of 300.

### For the owner to decide
These are all settled now. Items 2, 3 and 5 were mended, and the rest stay as they were.

1. **Should a held-back protected result make tuning fail?** It does, as NOTES.md says, and that's
   common. Pinning one held-back query's leader in the known-answer set gave no weights in 88 cases
   of 100. The alternative is to use such queries for training, and leave them out of the gain.
2. **Should the search try harder to mend starting weights that displace results?** It only counts
   the displaced results, and not how far off they are. With the top three pinned in five queries,
   as known weights rank them, `tune` failed with `:displaced` in 10 runs of 20 with 16 signals, and
   in all 20 with 64. Starting weights that keep them in place aren't affected.
3. **Should one wild value be able to stall the search?** Steps are sized by each signal's standard
   deviation. Setting one result's first signal to 1e6 in the known-answer set stopped the held-back
   NDCG at 0.84, with `progress` flat, and ten times the rounds reached 0.93. A measure that ignores
   outliers should mend that, but would change everyone's tuned weights.
4. **Should `tune` warn of a signal that drowns the rest?** With a signal that's always 1.7e9, such
   as the time of the query, and a weight of 1, F32 rounding ties every score. That weight is never
   tuned, so the gain was 0, with no hint of why.
5. **Are discounts to six places enough?** A query that trades a grade 1 in first place for a grade 3
   in seventh has the same textbook NDCG, but is listed in `worse` with a fall of 3e-7. Finer
   discounts would change every reported figure.
6. **Should signals below 1e-38 be fast?** With every signal near 1e-40, a run of 0.3 s took 28 s.
   With a quarter of them decaying through that range, it took 0.8 s. Treating them as zero would
   change top tens.
7. **Should `top_tens` check a query when it's given no weights?** It returns an empty list, even if
   a signal is NaN.
8. **Should over 2^28 signals be refused?** README.md says that they'd make `tune` panic. That wasn't
   tried, since it needs over 32 GB.
