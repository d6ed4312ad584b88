// Works out what stays the same throughout a search, for those that propose and fit its weights.

import ../core/input { Weights, max_magnitude }
import ../core/limits { Region }
import ./gauge { Gauge }
import ./penalties { Penalties }

pub data Setup {
  gauge: Gauge,
  region: Region,
  penalties: Penalties,

  // The caller's starting weights, moved inside the region. Other weights have to beat these.
  moved_start: Weights,

  // How far apart the search's weights put a query's scores.
  scale: F64,

  // The moved start, shrunk for that scale. A signal that never varies gets its weight from here.
  shrunk_start: Weights,

  // How much the signals that never vary add to a usual score.
  background: F64,
}

pub fn Setup.new(take gauge: Gauge, take region: Region, moved_start: [F32]) -> Setup {
  penalties = Penalties.find(region, gauge)

  // If the starting weights tie everything, any scale will do.
  start_scale = gauge.score_spread(penalties.cut_down(moved_start)) else 1.0

  // Even the smallest signal has to be able to decide a ranking, with a weight that's in range.
  // Only the weights' ratios matter, so they all shrink here if it couldn't.
  scale = min(start_scale, F64(max_magnitude) * gauge.least_spread())
  shrunk_start = shrink(moved_start, scale / start_scale, region)
  background = background_of(shrunk_start, gauge)
  Setup { gauge, region, penalties, moved_start, scale, shrunk_start, background }
}

// Fitting brings the weights that it scales back inside the limits. It doesn't scale those of
// signals that never vary, so they only shrink as far as all the weights could.
fn shrink(weights: [F32], wanted_factor: F64, region: Region) -> Weights {
  factor = max(wanted_factor, region.least_factor(weights))
  var shrunk = weights.map(weight => F32(weight * factor))

  // One that's in an order only moves if it's pushed.
  for order in region.orders {
    (shrunk[order.higher], shrunk[order.lower]) = (weights[order.higher], weights[order.lower])
  }

  shrunk
}

fn background_of(weights: [F32], gauge: Gauge) -> F64 {
  gauge.unvaried.sum(signal => F64(weights[signal].abs()) * gauge.signals[signal].usual_size)
}
