// Finds the best few of many sets of weights.

import ./input { Weights }
import ./judged { JudgedQuery }
import ./screening { Screen }
import ./sketch { Frame }
import ./sweep { Outcome }

// Some weights, and how they did on the training queries.
pub data Trial { weights: Weights, outcome: Outcome }

// `guarded` has the training queries with a protected result, and `screen` has them all.
pub type Judge { guarded: List<JudgedQuery>, screen: Screen }

pub fn Judge.new(training: [JudgedQuery], frame: Frame) -> Judge {
  Judge {
    guarded: training.filter(query => not query.protected.is_empty()),
    screen: Screen.new(training, frame),
  }
}

// Returns the `count` best trials, with the best first. Of two that tie, the earlier set wins. It's
// fastest if most of the sets are near `center`.
pub fn Judge.best_trials(self, center: [F32], weight_sets: [Weights], count: Size) -> List<Trial> {
  require 1 <= count <= weight_sets.size

  // A set that displaces more results than `count` others do can't be among the best, whatever its
  // NDCG. So the few guarded queries go first, and often rule out most of the sets.
  early = sweep.sweep(@guarded, weight_sets)
  most_displaced = early.map(outcome => outcome.displaced_count).sorted()[count - 1]
  var trials = List<Trial>()
  for at, outcome in early {
    if outcome.displaced_count <= most_displaced {
      trials.push(Trial { weights: weight_sets[at], outcome })
    }
  }

  totals = @screen.totals(center, trials.map(trial => trial.weights))
  for at, total in totals { trials[at].outcome.total = total }
  trials.sort_with((a, b) => a.outcome.beats(b.outcome))
  trials.truncate(count)
  trials
}
