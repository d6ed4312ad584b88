// A slow and obvious model of the limits on weights. It shares only types with the package.

import ranksweep { Limits, Weights }

// No weight may be further from 0 than this.
pub const largest: F32 = 1.0e15

pub fn into_range(weights: [F64]) -> Weights {
  weights.map(weight => F32(max(-F64(largest), min(weight, F64(largest)))))
}

pub fn are_met(limits: Limits, weights: [F32]) -> Bool {
  limits.orders.all(order => weights[order.higher] >= weights[order.lower])
    and limits.ranges.all(range => {
      weight = weights[range.signal]
      (range.lowest else weight) <= weight <= (range.highest else weight)
    })
}

// Whether a chain of orders makes the weight of `higher` at least that of `lower`.
fn is_above(limits: Limits, higher: Int, lower: Int) -> Bool {
  var reached: List<Int> = [higher]
  for _ in limits.orders {
    for order in limits.orders {
      if reached.has(order.higher) { reached.push_unique(order.lower) }
    }
  }

  reached.has(lower)
}

// The least and the most that a signal's weight can be.
pub fn ends(limits: Limits, signal: Int) -> (F32, F32) {
  var low = -largest, high = largest
  for range in limits.ranges {
    if is_above(limits, signal, range.signal) { low = max(low, range.lowest else low) }
    if is_above(limits, range.signal, signal) { high = min(high, range.highest else high) }
  }

  (low, high)
}

// README.md's rule for a start that's outside the limits.
pub fn moved_inside(limits: Limits, weights: [F32]) -> Weights {
  nearest = List.filled_by(weights.size, signal => {
    (low, high) = ends(limits, signal)
    max(low, min(weights[signal], high))
  })

  List.filled_by(weights.size, signal => {
    var weight = nearest[signal]
    for other, value in nearest {
      if value > weight and is_above(limits, signal, other) { weight = value }
    }

    weight
  })
}

// The nearest to `wanted` that a signal's weight can be, beside the weights of the `others`.
pub fn pushed(limits: Limits, weights: [F32], others: [Int], signal: Int, wanted: F32) -> F32 {
  var weight = copy wanted
  for other in others {
    if is_above(limits, signal, other) { weight = max(weight, weights[other]) }
    if is_above(limits, other, signal) { weight = min(weight, weights[other]) }
  }

  weight
}
