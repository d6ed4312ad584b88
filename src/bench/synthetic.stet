// Makes up judged queries whose best weights are known.

import random { Rng }
import ranksweep { Candidate, Query, Weights }

// Signals come in units from 0.01 to 100.
fn unit_of(signal: Int) -> F64 { F64(10).powi(signal % 5 - 2) }

// The weights that the judges have in mind. Some signals help, some hurt and some mean nothing.
pub fn true_weights(signal_count: Size) -> Weights {
  List.filled_by(signal_count, signal => F32(F64(4 - signal % 7) / unit_of(signal)))
}

// A first guess, which trusts every signal equally.
pub fn even_weights(signal_count: Size) -> Weights {
  List.filled_by(signal_count, signal => F32(1.0 / unit_of(signal)))
}

pub fn queries(
  seed: Int,
  query_count: Size,
  result_count: Size,
  signal_count: Size,
) -> List<Query> {
  var rng = random.new(seed)
  truth = true_weights(signal_count)
  List.filled_by(query_count, at => Query {
    name: "{seed}-{at}",
    candidates: List.filled_by(result_count, number => judged_result(edit rng, number, truth)),
  })
}

// The grade is from 0 to 4, and follows the true score with some noise.
fn judged_result(edit rng: Rng, number: Int, truth: [F32]) -> Candidate {
  signals = List.filled_by(truth.size, signal => F32((rng.float() - 0.5) * unit_of(signal)))
  var score = 0.0
  for signal, weight in truth { score += weight * signals[signal] }
  opinion = 1.0 + 1.5 * score / F64(truth.size).sqrt() + 0.3 * rng.normal()
  Candidate { number, signals, grade: u8(opinion.to_int_clamped(0, 4)) }
}
