// Laws that compare several calls. This file is only here for its proofs.

import ./ranksweep { Options, Query, Weights, tune }

// Whichever queries are held back, tuning chooses the same weights.
pub fn held_back_queries_have_no_say(
  training: [Query],
  held_back: [Query],
  other_held_back: [Query],
  start: Weights,
  options: Options,
) -> ProofOnly<Bool> {
  claim if succeeds { result }

  report = tune(training, held_back, start, options)
  other_report = tune(training, other_held_back, start, options)
  proof_only(identical(report.weights, other_report.weights))
}
