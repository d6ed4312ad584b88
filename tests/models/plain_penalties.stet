// A slow and obvious model of the weights that a limit holds far above the others. It shares only
// types with the package.

import ranksweep { Limits, Query, Weights }
import ./plain_limits { into_range }
import ./plain_signals { Signals }
import ./plain_statistics { narrow_gap }

// A weight is a penalty if its signal's stride, at its smallest weight, is worth this many times
// what some limit lets a signal reach.
const least_clash = 32.0

// A stride is at most this many of its signal's spreads, even for a rare flag.
const longest_stride = 2.0

// A penalty is decisive if a stride is worth more than this many spreads of the other scores.
const decisive_spreads = 4.0

// Each signal's stride has the sign of its weight, and is 0 unless it's a penalty.
pub data Penalties { strides: List<F64>, signals: Signals }

pub fn find(queries: [Query], signals: Signals, limits: Limits) -> Penalties {
  (spreads, orders) = (signals.spreads[..], limits.orders[..])
  ends = List.filled_by(spreads.size, signal => plain_limits.ends(limits, signal))
  smallest = ends.map(((low, high)) => F32(0).clamp(low, high))
  strides = List.filled_by(spreads.size, signal => {
    stride = min(narrow_gap(queries, signal), longest_stride * spreads[signal])
    clashes = List.filled_by(spreads.size, at => at).any(other => {
      sizes = [ends[other].1, -ends[other].0]
        + orders.filter(order => order.lower == other).map(order => smallest[order.higher])
        + orders.filter(order => order.higher == other).map(order => -smallest[order.lower])
      worth = smallest[signal].abs() * stride
      sizes.any(size => 0.0 < least_clash * (size * spreads[other]) <= worth)
    })

    if clashes { stride * smallest[signal].sign() } else { 0.0 }
  })

  Penalties { strides, signals }
}

pub fn Penalties.zeroed(self, weights: [F32]) -> Weights {
  List.filled_by(weights.size, at => if @strides[at] == 0.0 { weights[at] } else { 0.0 })
}

fn Penalties.others_spread(self, weights: [F32]) -> F64 { @signals.score_spread(@zeroed(weights)) }

pub fn Penalties.is_decisive(self, weights: [F32], signal: Int) -> Bool {
  weights[signal] * @strides[signal] > decisive_spreads * @others_spread(weights)
}

pub fn Penalties.twice_decisive(self, weights: [F32]) -> Weights {
  others = @others_spread(weights)
  into_range(List.filled_by(weights.size, at => {
    if @strides[at] == 0.0 or others == 0.0 {
      F64(weights[at])
    } else {
      2.0 * decisive_spreads * others / @strides[at]
    }
  }))
}

pub fn Penalties.cut(self, weights: [F32]) -> Weights {
  most = @twice_decisive(weights)
  List.filled_by(weights.size, at => if weights[at].abs() < most[at].abs() {
    weights[at]
  } else {
    most[at]
  })
}
