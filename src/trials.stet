// Finds the best few of many sets of weights.

import ./input { Weights }
import ./quality { Ndcg }
import ./screening { Screen }

// How one set of weights did, added up over the training queries.
pub data Outcome { displaced_count: Int = 0, total: Ndcg = 0 }

// No gain in NDCG makes up for a displaced result.
pub fn Outcome.beats(self, other: Outcome) -> Bool {
  @displaced_count < other.displaced_count
    or (@displaced_count == other.displaced_count and @total > other.total)
}

pub data Trial { weights: Weights, outcome: Outcome }

// Returns the `count` best trials, with the best first. Of two that tie, the earlier set wins. It's
// fastest if most of the sets are near `center`.
pub fn best(screen: Screen, center: [F32], weight_sets: [Weights], count: Size) -> List<Trial> {
  require 1 <= count <= weight_sets.size

  // A set that displaces more results than `count` others do can't be among the best, whatever its
  // NDCG. Few queries have a protected result, and they often rule out most of the sets.
  displaced_counts = screen.displaced_counts(center, weight_sets)
  most_displaced = displaced_counts.sorted()[count - 1]
  var trials = List<Trial>()
  for at, displaced_count in displaced_counts {
    if displaced_count <= most_displaced {
      trials.push(Trial { weights: weight_sets[at], outcome: Outcome { displaced_count } })
    }
  }

  totals = screen.totals(center, trials.map(trial => trial.weights))
  for at, total in totals { trials[at].outcome.total = total }
  trials.sort_with((a, b) => a.outcome.beats(b.outcome))
  trials.truncate(count)
  trials
}
