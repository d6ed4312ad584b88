// Brings weights within their ranges. Only the weights' ratios matter, so where one is held, the
// others grow or shrink instead.

import ../core/input { Weights }
import ./setup { Setup }

// A part of the scores that's this small hardly changes a ranking.
const faint_share = 1.0e-4

// This takes any weight to 0.
const vanishing_factor = 1.0e-61

// This many find a factor more finely than an F32 can show.
const halving_count = 36

// Scores below this lose their precision, and are slow to work out.
const least_score = 1.0e-38

pub type Scaler {
  setup: read Setup,

  // How much of a score an F32 loses beside the signals that never vary, whose weights aren't
  // scaled.
  noise: F64,

  // Weights only grow until that and the weights that can't be 0 are faint, at this score spread.
  most_spread: F64,
}

// The least and the most that each weight may be.
pub data Ends { lows: Weights, highs: Weights }

pub fn Scaler.new(setup: Setup) -> Scaler {
  noise = F32.epsilon() * setup.background + least_score
  held_spread = setup.gauge.score_spread(setup.region.nearest_zero()) else 0.0
  Scaler { setup, noise, most_spread: (held_spread + noise) / faint_share }
}

// Multiplies the weights by the best factor, and stops each one at its ends.
pub fn Scaler.scaled_within(self, weights: [F32], ends: Ends) -> Weights {
  factor = @best_factor(weights, ends)
  var scaled = List.filled_by(
    weights.size,
    at => F32((weights[at] * factor).clamp(ends.lows[at], ends.highs[at])),
  )
  for pair in @setup.gauge.pairs {
    (first, second) = pair.nearest(
      weights[pair.first] * factor,
      weights[pair.second] * factor,
      ends.lows,
      ends.highs,
    )
    (scaled[pair.first], scaled[pair.second]) = (F32(first), F32(second))
  }

  scaled
}

// Of the factors that lose the smallest share of the scores, to the ranges' ends or to noise,
// this is the nearest to 1.
fn Scaler.best_factor(self, weights: [F32], ends: Ends) -> F64 {
  spread = @setup.gauge.score_spread(weights) else return 1.0
  first_pull = @pull(weights, ends, spread, 1.0)
  if first_pull == 0.0 { return 1.0 }

  var near = 1.0
  var far = if first_pull > 0.0 { max(@most_spread / spread, 1.0) } else { vanishing_factor }
  for _ in 0..halving_count {
    middle = (near * far).sqrt()
    if @pull(weights, ends, spread, middle) * first_pull.sign() > 0.0 {
      near = middle
    } else {
      far = middle
    }
  }

  far
}

// This is positive if a larger factor would lose less, and negative if a smaller one would.
// It changes sign only once, since the share's square is convex in 1 / factor.
fn Scaler.pull(self, weights: [F32], ends: Ends, spread: F64, factor: F64) -> F64 {
  var pull = @noise * max(@noise - faint_share * factor * spread, 0.0)
  for signal, weight in weights {
    allowed = (weight * factor).clamp(ends.lows[signal], ends.highs[signal])
    pull += @setup.gauge.lone_spreads[signal].powi(2) * allowed * (allowed - weight * factor)
  }

  for pair in @setup.gauge.pairs {
    wanted = (weights[pair.first] * factor, weights[pair.second] * factor)
    allowed = pair.nearest(wanted.0, wanted.1, ends.lows, ends.highs)
    (parts, losses) =
      (pair.parts(allowed.0, allowed.1), pair.parts(allowed.0 - wanted.0, allowed.1 - wanted.1))
    pull += parts.0 * losses.0 + parts.1 * losses.1
  }

  pull
}
