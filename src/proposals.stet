// Suggests weights to try. Signals come in any units, such as seconds and probabilities, so a step
// is measured by how much it moves the scores.

import random { Rng }
import ./input { Weights, max_magnitude }
import ./lanes { lane_count }

// Steps are fractions of the scores' spread. Each round tries sizes from all of this range, so it
// can both leave a bad start and creep along the edge of what protected results allow.
const largest_step = 2.0
const smallest_step = 1.0 / 64.0

pub type Proposer { rng: Rng, spreads: List<F64> }

// `spreads` has each signal's standard deviation within queries.
pub fn Proposer.new(spreads: [F64], seed: Int) -> Proposer {
  Proposer { rng: random.new(seed), spreads }
}

// Steps in a random direction.
pub fn Proposer.move_all(edit self, weights: [F32]) -> Weights { @step(weights, 0, weights.size) }

// Changes the weight of one signal.
pub fn Proposer.move_one(edit self, weights: [F32]) -> Weights {
  require not weights.is_empty()

  signal = @rng.below(weights.size)
  @step(weights, signal, signal + 1)
}

// Moves the weights of the signals in `start..end`.
fn Proposer.step(edit self, weights: [F32], start: Size, end: Size) -> Weights {
  fraction = largest_step * (smallest_step / largest_step).pow(@rng.float())
  length = fraction * @score_spread(weights) / F64(end - start).sqrt()
  var moved = weights.map(weight => F64(weight))
  for signal in start..end {
    // The queries say nothing about a signal that never varies, so its weight stays.
    if @spreads[signal] > 0.0 { moved[signal] += length * @rng.normal() / @spreads[signal] }
  }

  scaled_into_range(moved)
}

// Roughly how far apart the weights put a query's scores. If they tie everything, any scale will
// do.
fn Proposer.score_spread(self, weights: [F32]) -> F64 {
  var squares = 0.0
  for signal, weight in weights { squares += (F64(weight) * @spreads[signal]).powi(2) }
  if squares == 0.0 { 1.0 } else { squares.sqrt() }
}

// One set for each lane, from halfway to `toward` to eight times as far.
pub fn along_line(from: [F32], toward: [F32]) -> List<Weights> {
  require from.size == toward.size

  List.filled_by(lane_count, lane => {
    distance = F64(lane + 1) / 2.0
    moved = List.filled_by(from.size, at => from[at] + distance * (F64(toward[at]) - from[at]))
    scaled_into_range(moved)
  })
}

// Scales the weights so that they spread scores as far as `model` does.
pub fn Proposer.scaled_like(self, weights: [F32], model: [F32]) -> Weights {
  factor = @score_spread(model) / @score_spread(weights)
  var scaled = weights.map(weight => F64(weight))
  for signal, spread in @spreads {
    if spread > 0.0 { scaled[signal] *= factor }
  }

  scaled_into_range(scaled)
}

// Only the weights' ratios matter to a ranking, so if one is too large, they all shrink.
fn scaled_into_range(weights: [F64]) -> Weights {
  limit = F64(max_magnitude)
  var largest = copy limit
  for weight in weights { largest = max(largest, weight.abs()) }
  weights.map(weight => F32(weight * (limit / largest)))
}

pub fn average(weight_sets: [Weights]) -> Weights {
  require not weight_sets.is_empty()

  List.filled_by(weight_sets[0].size, signal => {
    F32(weight_sets.sum(weights => F64(weights[signal])) / F64(weight_sets.size))
  })
}
