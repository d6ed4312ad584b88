// Finds the weights that a range holds far above what another range allows, such as a penalty of a
// million for a flag beside a frozen text match. Such a weight is *decisive* once the others only
// order the results that its signal leaves tied, and more of it changes nothing. So proposals have
// it no larger than that, which keeps their steps on the others' scale, and fitting puts it back.

import ../core/input { Order, Weights, max_magnitude }
import ../core/limits { Region }
import ./gauge { Gauge }

// A weight is decisive if one stride of its signal is worth this many spreads of the other scores.
const decisive_spreads = 4.0

// A proposal has this many times as much, so that it's still decisive after a small step.
const margin = 2.0

// The other weights can usually grow to match a held one. They can't if its stride is worth this
// many times what an end of a range lets some other signal reach.
const least_clash = 32.0

// The stride has the sign of the weight, which can be positive too.
data Penalty { signal: Int, stride: F64 }

pub type Penalties { held: List<Penalty>, gauge: Gauge }

pub fn Penalties.find(region: Region, gauge: Gauge) -> Penalties {
  smallest = region.nearest_zero()
  var reaches = List<F64>()
  for signal in 0..smallest.size {
    spread = gauge.spread(signal)
    reaches.extend([region.highs[signal] * spread, -region.lows[signal] * spread])
  }

  // A held weight is also an end for those that an order keeps nearer to 0.
  for Order { higher, lower } in region.orders {
    reaches.extend([
      smallest[higher] * gauge.spread(lower),
      -smallest[lower] * gauge.spread(higher),
    ])
  }

  least_reach = reaches.filter(reach => reach > 0.0).min() else F64.infinity()
  var held = List<Penalty>()
  for signal, weight in smallest {
    stride = gauge.signals[signal].stride()
    if weight.abs() * stride >= least_clash * least_reach {
      held.push(Penalty { signal, stride: stride * weight.sign() })
    }
  }

  Penalties { held, gauge }
}

pub fn Penalties.is_empty(self) -> Bool { @held.is_empty() }

// Sets the penalties' weights to 0.
pub fn Penalties.left_out(self, take weights: Weights) -> Weights {
  for each in @held { weights[each.signal] = 0.0 }
  weights
}

// Says of each signal whether it's a penalty that's decisive among these weights.
pub fn Penalties.are_decisive(self, weights: [F32]) -> List<Bool> {
  var found = List.filled(weights.size, false)
  enough = @decisive_score(weights) else 0.0
  for each in @held {
    found[each.signal] = weights[each.signal] * each.stride > enough
  }

  found
}

// Gives every penalty the size that a proposal needs for it to be decisive.
pub fn Penalties.made_decisive(self, take weights: Weights) -> Weights {
  enough = @decisive_score(weights) else return weights
  for each in @held {
    weight = margin * enough / each.stride
    weights[each.signal] = F32(weight.clamp(-F64(max_magnitude), F64(max_magnitude)))
  }

  weights
}

// Does so only for those that are larger.
pub fn Penalties.cut_down(self, weights: [F32]) -> Weights {
  var cut = @made_decisive(weights)
  for each in @held {
    if weights[each.signal].abs() < cut[each.signal].abs() {
      cut[each.signal] = weights[each.signal]
    }
  }

  cut
}

// This is none if the other weights tie everything, or there's no penalty to need it.
fn Penalties.decisive_score(self, weights: [F32]) -> F64? {
  if @is_empty() { return none }
  decisive_spreads * try @gauge.score_spread(@left_out(weights))
}
