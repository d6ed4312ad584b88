// Laws that compare several calls. This file is only here for its proofs.

import ./ranksweep { Candidate, Limits, Options, Query, Weights, tune }
import ./src/core/rules

// Whichever queries are held back, tuning chooses the same weights.
pub fn held_back_queries_have_no_say(
  training: [Query],
  held_back: [Query],
  other_held_back: [Query],
  start: Weights,
  options: Options,
  limits: Limits,
) -> ProofOnly<Bool> {
  claim if succeeds { result }

  report = tune(training, held_back, start, options, limits)
  other_report = tune(training, other_held_back, start, options, limits)
  proof_only(identical(report.weights, other_report.weights))
}

// Two top tens that are exactly as good by the textbook have the same NDCG in every report.
pub proof fn textbook_ties_are_ties(candidates: [Candidate], before: Weights, after: Weights) {
  require rules.textbook_gain(rules.top_grades(candidates, before))
    == rules.textbook_gain(rules.top_grades(candidates, after))

  claim rules.ndcg(candidates, before) == rules.ndcg(candidates, after) by {
    unfold rules.ndcg(candidates, before)
    unfold rules.ndcg(candidates, after)
    unfold rules.discounted_gain(rules.top_grades(candidates, before)) 11
    unfold rules.discounted_gain(rules.top_grades(candidates, after)) 11
  }
}
