// Improves weights over several rounds. Nothing here is given a held-back query.

import ./input { Weights }
import ./packing { PackedQuery }
import ./proposals { Proposer }
import ./quality { Ndcg }
import ./sweep { Outcome }

pub data Options {
  rounds: Size = 20,

  // A multiple of 16 fills every lane.
  sets_per_round: Size = 256,

  seed: Int = 0,
}

// Some weights, and how they did on the training queries.
pub data Trial { weights: Weights, outcome: Outcome }

// `progress` has the best trial's mean NDCG after each round.
pub data Choice { best: Trial, progress: List<Ndcg> }

// One in this many of a round's trials steers the next round.
const elite_share = 8

pub fn choose(training: [PackedQuery], start: Weights, options: Options) -> Choice {
  var proposer = Proposer.new(training, start.size, options.seed)
  var best = run_trials(training, [start])[0], center = copy start, progress = List<Ndcg>()
  for _ in 0..options.rounds {
    weight_sets = propose_round(edit proposer, center, best.weights, options.sets_per_round)
    trials = run_trials(training, weight_sets)
    for trial in trials {
      if trial.outcome.beats(best.outcome) { best = trial }
    }

    if not trials.is_empty() { center = elite_average(trials) }
    progress.push(quality.mean(best.outcome.total, training.size))
  }

  Choice { best, progress }
}

// Most sets scatter around the center. The rest change just one of the best weights, which seldom
// displaces a protected result.
fn propose_round(
  edit proposer: Proposer,
  center: [F32],
  best: [F32],
  count: Size,
) -> List<Weights> {
  List.filled_by(count, at => {
    if at == 0 {
      copy center
    } else if at % 4 == 3 {
      proposer.move_one(best)
    } else {
      proposer.move_all(center)
    }
  })
}

fn run_trials(training: [PackedQuery], weight_sets: [Weights]) -> List<Trial> {
  outcomes = sweep.sweep(training, weight_sets)
  List.filled_by(weight_sets.size, at => Trial { weights: weight_sets[at], outcome: outcomes[at] })
}

// The best trials' random errors largely cancel, so with many signals their average is a better
// place to search from than any one of them.
fn elite_average(take trials: List<Trial>) -> Weights {
  trials.sort_with((a, b) => a.outcome.beats(b.outcome))
  elite = trials.first_items(trials.size.ceil_div(elite_share))
  proposals.average(elite.map(trial => trial.weights))
}
