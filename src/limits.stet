// Checks the caller's limits, moves weights inside them, and lists those that weights meet exactly.

import ./input { Limits, Order, Problem, Weights, max_magnitude }

// The weights that some limits allow. `lows` and `highs` have the least and the most that each can
// be, by its own range or through a chain of orders.
pub type Region {
  pub readonly lows: Weights,
  pub readonly highs: Weights,
  pub readonly orders: List<Order>,
}

pub fn check(limits: Limits, signal_count: Size) -> Region {
  var lows = List.filled(signal_count, -max_magnitude)
  var highs = List.filled(signal_count, max_magnitude)
  var has_range = List.filled(signal_count, false)
  for range in limits.ranges {
    signal = range.signal
    check_signal(signal, signal_count)
    if has_range[signal] { fail Problem.bad_limit(signal, :repeated_range) }
    has_range[signal] = true
    lows[signal] = range.lowest else -max_magnitude
    highs[signal] = range.highest else max_magnitude
    if not input.is_in_range(lows[signal]) or not input.is_in_range(highs[signal]) {
      fail Problem.bad_limit(signal, :end_out_of_range)
    }
  }

  for order in limits.orders {
    check_signal(order.higher, signal_count)
    check_signal(order.lower, signal_count)
  }

  raise(edit lows, limits.orders)
  for signal, low in lows {
    if low > highs[signal] { fail Problem.bad_limit(signal, :impossible) }
  }

  lower(edit highs, limits.orders)
  Region { lows, highs, orders: limits.orders }
}

fn check_signal(signal: Int, signal_count: Size) {
  if not (0 <= signal < signal_count) { fail Problem.bad_limit(signal, :no_such_signal) }
}

pub fn Region.allows_everything(self) -> Bool {
  @orders.is_empty()
    and @lows.all(low => low == -max_magnitude)
    and @highs.all(high => high == max_magnitude)
}

// The smallest weights that are allowed.
pub fn Region.nearest_zero(self) -> Weights { @move_inside(List.filled(@lows.size, F32(0))) }

// The least that some allowed weights can all be multiplied by, and still be allowed.
pub fn Region.least_factor(self, weights: [F32]) -> F64 {
  var least = 0.0
  for signal, smallest in @nearest_zero() {
    if smallest != 0.0 { least = max(least, F64(smallest) / weights[signal]) }
  }

  least
}

// Each weight goes to the nearest value that it can have. Any that's then below one that it has to
// be at least rises to match.
pub fn Region.move_inside(self, weights: [F32]) -> Weights {
  var moved = List.filled_by(weights.size, at => weights[at].clamp(@lows[at], @highs[at]))
  raise(edit moved, @orders)
  moved
}

// Meets the orders by raising weights, as little as it can.
pub fn raise(edit weights: [F32], orders: [Order]) {
  while orders.any(order => is_broken(order, weights)) {
    for order in orders {
      if is_broken(order, weights) { weights[order.higher] = weights[order.lower] }
    }
  }
}

// Meets the orders by lowering weights, as little as it can.
pub fn lower(edit weights: [F32], orders: [Order]) {
  while orders.any(order => is_broken(order, weights)) {
    for order in orders {
      if is_broken(order, weights) { weights[order.lower] = weights[order.higher] }
    }
  }
}

fn is_broken(order: Order, weights: [F32]) -> Bool { weights[order.higher] < weights[order.lower] }

// The limits that some weights meet exactly. `ends` is in the signals' order, and `orders` in the
// caller's.
pub data LimitsMet { ends: List<EndMet>, orders: List<Order> }

pub data EndMet { signal: Int, end: End }

pub type End = lowest | highest

// A frozen weight is always at its ends, so its range is left out.
pub fn met_exactly(limits: Limits, weights: [F32]) -> LimitsMet {
  var ends = List<EndMet>()
  for range in limits.ranges.sorted_by(range => range.signal) {
    (signal, weight) = (range.signal, weights[range.signal])
    if range.lowest == range.highest { continue }
    if range.lowest == weight { ends.push(EndMet { signal, end: :lowest }) }
    if range.highest == weight { ends.push(EndMet { signal, end: :highest }) }
  }

  orders = limits.orders.filter(order => weights[order.higher] == weights[order.lower])
  LimitsMet { ends, orders }
}
