// Suggests weights to try. Signals come in any units, such as seconds and probabilities, so a step
// is measured by how much it moves the scores.

import random { Rng }
import ../core/decimals { Digits }
import ../core/input { Weights, max_magnitude }
import ../core/lanes { lane_count }
import ./fitting { Fitter }
import ./setup { Setup }

// Steps are fractions of the scores' spread. Each round tries sizes from all of this range, so it
// can both leave a bad start and creep along the edge of what protected results allow.
const largest_step = 2.0
const smallest_step = 1.0 / 64.0

// A swap goes this many times as far as a tie, and then a small step more. Stopping at the tie
// would let the next swap undo it, and going twice as far can bounce back and forth.
const overshoot = 1.5
const clearance = 0.001

// Scaling all the weights changes how they round, and not how they rank. But it changes the say of
// a signal that never varies, so it only goes as far as the digits need. One needs a whole decade.
table widest_factor(digits: Digits) -> F64 {
  1    => 3.2
  2    => 1.5
  else => 1.1
}

pub type Proposer { setup: read Setup, fitter: read Fitter, rng: Rng }

pub fn Proposer.new(setup: Setup, fitter: Fitter, seed: Int) -> Proposer {
  Proposer { setup, fitter, rng: random.new(seed) }
}

// Steps in a random direction. Half of the steps make any penalties decisive, or a search that had
// grown the other weights to match one would seldom find its way back.
pub fn Proposer.move_all(edit self, weights: [F32]) -> Weights {
  penalties = @setup.penalties
  if penalties.is_empty() or @rng.chance(0.5) { return @step(weights, 0, weights.size) }
  penalties.made_decisive(@step(penalties.left_out(weights), 0, weights.size))
}

// Changes the weight of one signal, or one part of a pair of near copies.
pub fn Proposer.move_one(edit self, weights: [F32]) -> Weights {
  require not weights.is_empty()

  signal = @rng.below(weights.size)
  @step(weights, signal, signal + 1)
}

// Moves the weights of the signals in `start..end`.
fn Proposer.step(edit self, weights: [F32], start: Size, end: Size) -> Weights {
  fraction = largest_step * (smallest_step / largest_step).pow(@rng.float())
  length =
    fraction * (@setup.gauge.score_spread(weights) else @setup.scale) / F64(end - start).sqrt()
  var parts = List.filled(weights.size, 0.0)
  for signal in start..end {
    // The queries say nothing about a signal that never varies, so its weight stays.
    if @setup.gauge.varies(signal) { parts[signal] = length * @rng.normal() }
  }

  moves = @setup.gauge.weights_for(parts)
  List.filled_by(weights.size, signal => into_range(weights[signal] + moves[signal]))
}

// Returns weights that rank much as these do, but round differently. A limit can undo the scaling,
// so half of the time each weight is also nudged, by a part of its last digit.
pub fn Proposer.vary(edit self, weights: [F32], digits: Digits) -> Weights {
  factor = widest_factor(digits).pow(@signed_share())
  nudge = 0.25 * last_digit_share(digits) * max(@signed_share(), 0.0)
  var varied = @without_cancelling(weights)
  for signal, edit weight in varied {
    if @setup.gauge.varies(signal) {
      weight = into_range(weight * factor * (1.0 + nudge * @signed_share()))
    }
  }

  varied
}

// Even a useless difference between near copies gets large weights that cancel, and few digits
// can't show what's left of them. So this drops the differences that are below a random share of
// the scores.
fn Proposer.without_cancelling(edit self, weights: [F32]) -> Weights {
  if @setup.gauge.pairs.is_empty() { return weights }
  faint = F64(0.001).pow(@rng.float()) * (@setup.gauge.score_spread(weights) else 0.0)
  @setup.gauge.without_faint_differences(weights, faint).map(into_range)
}

// Scales the weights until a random one is as it was in the moved start. Any others that are then
// near their starting weights go back to them too, and so won't be rounded. The rest are nudged
// together.
pub fn Proposer.partly_undone(edit self, weights: [F32], digits: Digits) -> Weights {
  start = @setup.moved_start[..]
  pivot = @rng.below(weights.size)
  is_same_sign = F64(start[pivot]) * weights[pivot] > 0.0
  factor = if is_same_sign { F64(start[pivot]) / weights[pivot] } else { 1.0 }
  near_share = F64(0.001).pow(@rng.float())
  nudge = last_digit_share(digits) * @signed_share()
  List.filled_by(weights.size, signal => {
    scaled = weights[signal] * factor
    is_near = (scaled - start[signal]).abs() <= near_share * start[signal].abs()
    if is_near or not @setup.gauge.varies(signal) {
      start[signal]
    } else {
      into_range(scaled * (1.0 + nudge))
    }
  })
}

// The most that a step in the last digit can be, as a share of the weight.
fn last_digit_share(digits: Digits) -> F64 { F64(10).powi(1 - digits) }

// A random number from -1 to 1.
fn Proposer.signed_share(edit self) -> F64 { 2.0 * @rng.float() - 1.0 }

// Takes the shortest way to weights that score the signals `rising` above `falling`. The two have
// to differ, and to be from one query.
pub fn Proposer.swapping(self, weights: [F32], rising: [F32], falling: [F32]) -> Weights {
  gaps = List.filled_by(weights.size, signal => F64(rising[signal]) - falling[signal])
  direction = @setup.gauge.steepest(gaps)
  var lag = 0.0, squares = 0.0
  for signal, gap in gaps {
    lag -= weights[signal] * gap
    squares += gap * direction[signal]
  }

  // If only rounding has the two in the wrong order, the lag can be negative.
  distance = overshoot * max(lag, 0.0) / squares + clearance * @setup.scale / squares.sqrt()
  @rescaled(List.filled_by(weights.size, at => into_range(weights[at] + distance * direction[at])))
}

// One set for each lane, from halfway to `toward` to eight times as far.
pub fn along_line(from: [F32], toward: [F32]) -> List<Weights> {
  require from.size == toward.size

  List.filled_by(lane_count, lane => {
    distance = F64(lane + 1) / 2.0
    List.filled_by(from.size, at => into_range(from[at] + distance * (F64(toward[at]) - from[at])))
  })
}

// Fits a proposal, and puts it on the search's scale. A signal that never varies gets its weight
// from the shrunk start.
pub fn Proposer.rescaled(self, proposal: [F32]) -> Weights {
  weights = @setup.penalties.cut_down(@fitter.fit(proposal))
  factor = @setup.scale / (@setup.gauge.score_spread(weights) else @setup.scale)
  List.filled_by(weights.size, signal => {
    if @setup.gauge.varies(signal) {
      into_range(weights[signal] * factor)
    } else {
      @setup.shrunk_start[signal]
    }
  })
}

// A step stops at the limit. Any ranking can be had within it, on the search's scale.
fn into_range(weight: F64) -> F32 { F32(weight.clamp(-F64(max_magnitude), F64(max_magnitude))) }

pub fn average(weight_sets: [Weights]) -> Weights {
  require not weight_sets.is_empty()

  List.filled_by(weight_sets[0].size, signal => {
    F32(weight_sets.sum(weights => F64(weights[signal])) / F64(weight_sets.size))
  })
}
