// A slow and obvious model, for the tests and the benchmark. It shares only types with the package.

import ranksweep { Candidate, Query }

fn score(candidate: Candidate, weights: [F32]) -> F32 {
  var sum = F32(0)
  for signal, weight in weights { sum += weight * candidate.signals[signal] }
  sum
}

// Sorts by number, and then stably by falling score.
pub fn top_ten(query: Query, weights: [F32]) -> List<Int> {
  var scored = query.candidates.map(candidate => (candidate.number, score(candidate, weights)))
  scored.sort_with((a, b) => a.0 < b.0)
  scored.sort_with((a, b) => a.1 > b.1)
  scored.first_items(10).map(((number, _)) => number)
}
