// Finds the best few of many sets of weights.

import ./input { Weights }
import ./judged { JudgedQuery }
import ./sweep { Outcome }

// Some weights, and how they did on the training queries.
pub data Trial { weights: Weights, outcome: Outcome }

// The training queries, divided by whether they have a protected result.
pub type Judge { guarded: List<JudgedQuery>, unguarded: List<JudgedQuery> }

pub fn Judge.new(training: [JudgedQuery]) -> Judge {
  Judge {
    guarded: training.filter(query => not query.protected.is_empty()),
    unguarded: training.filter(query => query.protected.is_empty()),
  }
}

// Returns the `count` best trials, with the best first. Of two that tie, the earlier set wins.
pub fn Judge.best_trials(self, weight_sets: [Weights], count: Size) -> List<Trial> {
  require 1 <= count <= weight_sets.size

  // A set that displaces more results than `count` others do can't be among the best, whatever its
  // NDCG. So the few guarded queries go first, and often rule out most of the sets.
  early = sweep.sweep(@guarded, weight_sets)
  most_displaced = early.map(outcome => outcome.displaced_count).sorted()[count - 1]
  var trials = List<Trial>()
  for at, outcome in early {
    if outcome.displaced_count <= most_displaced {
      trials.push(Trial { weights: weight_sets[at], outcome })
    }
  }

  late = sweep.sweep(@unguarded, trials.map(trial => trial.weights))
  for at, outcome in late { trials[at].outcome.add(outcome) }
  trials.sort_with((a, b) => a.outcome.beats(b.outcome))
  trials.truncate(count)
  trials
}
