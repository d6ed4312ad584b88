// Measures weights by how much they move a query's scores. Most signals are taken to be
// independent. Two near copies aren't, so they're measured by their pair's two parts.

import ./copies { Pair }
import ./profiles { Profile }

// All that the search knows of the signals.
pub type Gauge {
  pub readonly signals: List<Profile>,
  pub readonly pairs: List<Pair>,

  // The signals that never vary.
  pub readonly unvaried: List<Int>,

  // Each signal's spread, or 0 if it's in a pair.
  pub readonly lone_spreads: List<F64>,
}

pub fn Gauge.new(signals: [Profile], pairs: [Pair]) -> Gauge {
  var lone_spreads = signals.map(Profile.spread)
  for pair in pairs {
    (lone_spreads[pair.first], lone_spreads[pair.second]) = (0.0, 0.0)
  }

  unvaried = List.filled_by(signals.size, at => at).filter(at => not signals[at].varies())
  Gauge { signals, pairs, unvaried, lone_spreads }
}

pub fn Gauge.varies(self, signal: Int) -> Bool { @signals[signal].varies() }
pub fn Gauge.spread(self, signal: Int) -> F64 { @signals[signal].spread() }

// Roughly how far apart the weights put a query's scores, or none if they tie everything.
pub fn Gauge.score_spread(self, weights: [F32]) -> F64? {
  var squares = 0.0
  for signal, weight in weights { squares += (F64(weight) * @lone_spreads[signal]).powi(2) }
  for pair in @pairs {
    (common, difference) = pair.parts(weights[pair.first], weights[pair.second])
    squares += common.powi(2) + difference.powi(2)
  }

  if squares == 0.0 { none } else { squares.sqrt() }
}

// The least that a weight of 1 can add to the scores' spread, for a signal that varies.
pub fn Gauge.least_spread(self) -> F64 {
  var least = @signals.filter(Profile.varies).map(Profile.spread).min() else F64.infinity()
  for pair in @pairs {
    least = min(least, pair.difference_spread() / max(pair.slope.abs(), 1.0))
  }

  least
}

// Returns the weights that give each signal, or each part of a pair, that much of the scores.
pub fn Gauge.weights_for(self, take parts: List<F64>) -> List<F64> {
  for signal, spread in @lone_spreads {
    if spread > 0.0 and parts[signal] != 0.0 { parts[signal] /= spread }
  }

  for pair in @pairs {
    (parts[pair.first], parts[pair.second]) = pair.weights(parts[pair.first], parts[pair.second])
  }

  parts
}

// Returns the direction in which weights add most to the score of these `gaps` between two results,
// for the least change to other scores.
pub fn Gauge.steepest(self, gaps: [F64]) -> List<F64> {
  var direction =
    List.filled_by(gaps.size, at => if @varies(at) { gaps[at] / @spread(at).powi(2) } else { 0.0 })
  for pair in @pairs {
    difference = gaps[pair.second] - pair.slope * gaps[pair.first]
    (direction[pair.first], direction[pair.second]) =
      pair.weights(gaps[pair.first] / pair.common_spread, difference / pair.difference_spread())
  }

  direction
}

// Drops each pair's difference if it's at most `faint` in the scores. The first signal then carries
// the common part alone.
pub fn Gauge.without_faint_differences(self, weights: [F32], faint: F64) -> List<F64> {
  var kept = weights.map(weight => F64(weight))
  for pair in @pairs {
    (common, difference) = pair.parts(kept[pair.first], kept[pair.second])
    if difference.abs() <= faint {
      (kept[pair.first], kept[pair.second]) = pair.weights(common, 0.0)
    }
  }

  kept
}
