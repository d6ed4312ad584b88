// Measures weights by how much they move a query's scores.
//
// Most signals are taken to be independent. Two near copies aren't, since large weights for them
// can cancel. So they're measured as two *parts* that are: what they have in common, and their
// difference.

import ./copies { Copies }

pub type Gauge {
  // How much each signal varies within queries, apart from any wild values.
  pub readonly spreads: List<F64>,

  // The same, but 0 for the signals of the `pairs`.
  pub readonly lone_spreads: List<F64>,
  pub readonly pairs: List<Pair>,
}

// The second signal is `slope` times the first, plus the difference.
pub data Pair { first: Int, second: Int, slope: F64, common_spread: F64, difference_spread: F64 }

pub fn Gauge.new(spreads: [F64], found: [Copies] = []) -> Gauge {
  var gauge = Gauge { spreads, lone_spreads: copy spreads, pairs: [] }
  for Copies { first, second, slope, own_share } in found {
    common_spread = spreads[first]
    difference_spread = own_share * slope.abs() * common_spread
    gauge.pairs.push(Pair { first, second, slope, common_spread, difference_spread })
    (gauge.lone_spreads[first], gauge.lone_spreads[second]) = (0.0, 0.0)
  }

  gauge
}

pub fn Gauge.varies(self, signal: Int) -> Bool { @spreads[signal] > 0.0 }

// Roughly how far apart the weights put a query's scores, or none if they tie everything.
pub fn Gauge.score_spread(self, weights: [F32]) -> F64? {
  var squares = 0.0
  for signal, weight in weights { squares += (F64(weight) * @lone_spreads[signal]).powi(2) }
  for pair in @pairs {
    (common, difference) = pair.parts(weights[pair.first], weights[pair.second])
    squares += common.powi(2) + difference.powi(2)
  }

  if squares == 0.0 { none } else { squares.sqrt() }
}

// The least that a weight of 1 can add to the scores' spread, for a signal that varies.
pub fn Gauge.least_spread(self) -> F64 {
  var least = @spreads.filter(spread => spread > 0.0).min() else F64.infinity()
  for pair in @pairs {
    least = min(least, pair.difference_spread / max(pair.slope.abs(), 1.0))
  }

  least
}

// Returns the weights that give each signal, or each part of a pair, that much of the scores.
pub fn Gauge.weights_for(self, take parts: List<F64>) -> List<F64> {
  for signal, spread in @lone_spreads {
    if spread > 0.0 and parts[signal] != 0.0 { parts[signal] /= spread }
  }

  for pair in @pairs {
    (parts[pair.first], parts[pair.second]) = pair.weights(parts[pair.first], parts[pair.second])
  }

  parts
}

// Returns the direction in which weights add most to the score of these `gaps` between two results,
// for the least change to other scores.
pub fn Gauge.steepest(self, gaps: [F64]) -> List<F64> {
  var direction =
    List.filled_by(gaps.size, at => if @varies(at) { gaps[at] / @spreads[at].powi(2) } else { 0.0 })
  for pair in @pairs {
    difference = gaps[pair.second] - pair.slope * gaps[pair.first]
    (direction[pair.first], direction[pair.second]) =
      pair.weights(gaps[pair.first] / pair.common_spread, difference / pair.difference_spread)
  }

  direction
}

// Drops each pair's difference if it's at most `faint` in the scores. The first signal then carries
// the common part alone.
pub fn Gauge.without_faint_differences(self, weights: [F32], faint: F64) -> List<F64> {
  var kept = weights.map(weight => F64(weight))
  for pair in @pairs {
    (common, difference) = pair.parts(kept[pair.first], kept[pair.second])
    if difference.abs() <= faint {
      (kept[pair.first], kept[pair.second]) = pair.weights(common, 0.0)
    }
  }

  kept
}

// How much of the scores two weights give to the common part, and to the difference.
pub fn Pair.parts(self, first: F64, second: F64) -> (F64, F64) {
  ((first + @slope * second) * @common_spread, second * @difference_spread)
}

// This undoes `parts`.
fn Pair.weights(self, common: F64, difference: F64) -> (F64, F64) {
  second = difference / @difference_spread
  (common / @common_spread - @slope * second, second)
}

// Returns the weights within the ends that score most like these. Where one is stopped, the other
// makes up the common part if it can.
pub fn Pair.nearest(self, first: F64, second: F64, lows: [F32], highs: [F32]) -> (F64, F64) {
  (low, high) = (F64(lows[@first]), F64(highs[@first]))
  back_slope = @slope / (@slope.powi(2) + (@difference_spread / @common_spread).powi(2))
  making_up = second + back_slope * (first - first.clamp(low, high))
  allowed = making_up.clamp(lows[@second], highs[@second])
  ((first + @slope * (second - allowed)).clamp(low, high), allowed)
}
