part of plain

// A result's number and score.
type Pair = (Int, F32)

spec fn pair(candidate: Candidate, weights: [F32]) -> Pair {
  (candidate.number, rules.score(candidate.signals, weights))
}

spec fn pairs(candidates: [Candidate], weights: [F32]) -> [Pair] {
  candidates.map(each => pair(each, weights))
}

spec fn comes_first(a: Pair, b: Pair) -> Bool { a.1 > b.1 or (a.1 == b.1 and a.0 < b.0) }

proof fn scores_can_be_sorted(scored: [Pair], candidates: [Candidate], weights: [F32]) {
  require rules.can_rank(candidates, weights), is_permutation(scored, pairs(candidates, weights))
  claim scored.all(each => each.1.is_finite())
  claim is_strict_weak_order(scored, (a, b) => a.1 > b.1)

  prove pairs(candidates, weights).all(each => each.1.is_finite())

  permutation_all(scored, pairs(candidates, weights), each => each.1.is_finite())
}

proof fn two_sorts_give_the_ranking(
  by_number: [Pair],
  by_score: [Pair],
  candidates: [Candidate],
  weights: [F32],
) {
  require rules.can_rank(candidates, weights), by_number.all(each => each.1.is_finite())
  require is_permutation(by_number, pairs(candidates, weights)),
    by_number.sorted((a, b) => a.0 < b.0)
  require by_score.sorted((a, b) => a.1 > b.1), keeps_ties(by_score, by_number, (a, b) => a.1 > b.1)
  claim identical(by_score, pairs(rules.ranking(candidates, weights), weights))

  (ranked, unsorted) = (rules.ranking(candidates, weights), pairs(candidates, weights))
  permutation_distinct(by_number, unsorted, each => each.0)
  permutation_all(by_score, by_number, each => each.1.is_finite())
  prove by_number.all_distinct(each => each.0)
  prove every at in 1..by_score.size { comes_first(by_score[at - 1], by_score[at]) } by {
    tied_items_kept_order(by_score, by_number, at - 1, at, (a, b) => a.1 > b.1)
  }

  rules.ranking_is_in_order(candidates, weights)
  permutation_map(ranked, candidates, each => pair(each, weights))
  permutation_transitive(by_score, by_number, unsorted)
  permutation_transitive(pairs(ranked, weights), unsorted, by_score)
  permutation_sorted(pairs(ranked, weights), by_score, (a, b) => comes_first(a, b))
}
