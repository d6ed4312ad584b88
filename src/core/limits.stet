// Checks the caller's limits, moves weights inside them, and lists those that weights meet exactly.

import ./input { Limits, Order, Problem, Range, Weights, max_magnitude }
import ./rules

// The weights that some limits allow. `lows` and `highs` have the least and the most that each can
// be, by its own range or through a chain of orders.
pub type Region {
  pub readonly lows: Weights,
  pub readonly highs: Weights,
  pub readonly orders: List<Order>,
}
  claim rules.are_in_range(@lows) and rules.are_in_range(@highs) and is_under(@lows, @highs)
  claim rules.keeps_orders(@lows, @orders) and rules.keeps_orders(@highs, @orders)

spec fn is_under(weights: [F32], ceilings: [F32]) -> Bool {
  weights.size == ceilings.size and every at in 0..weights.size { weights[at] <= ceilings[at] }
}

pub spec fn Region.contains(self, weights: [F32]) -> Bool {
  is_under(@lows, weights) and is_under(weights, @highs) and rules.keeps_orders(weights, @orders)
}

pub fn check(limits: Limits, signal_count: Size) -> Region {
  claim succeeds == rules.are_valid_limits(limits, signal_count)
  claim succeeds or fails :bad_limit(_, _)
  claim if succeeds {
    result.lows.size == signal_count and every weights: Weights {
      result.contains(weights)
        == (weights.size == signal_count and rules.keeps_limits(weights, limits))
    }
  }

  var (lows, highs) = ends_of(limits.ranges, signal_count)
  for order in limits.orders {
    check_signal(order.higher, signal_count)
    check_signal(order.lower, signal_count)
  }

  raise(edit lows, limits.orders)
  for signal, low in lows {
    if low > highs[signal] { fail Problem.bad_limit(signal, :impossible) }
  }

  lower(edit highs, limits.orders)
  Region { lows, highs, orders: limits.orders }
}

// Each signal's lowest and highest weight, by its own range.
fn ends_of(ranges: [Range], signal_count: Size) -> (Weights, Weights) {
  claim succeeds == are_well_formed(ranges, signal_count)
  claim succeeds or fails :bad_limit(_, _)
  claim if succeeds {
    result.0.size == signal_count and are_ends(result.0, result.1, ranges)
  }

  var lows = List.filled(signal_count, -max_magnitude)
  var highs = List.filled(signal_count, max_magnitude)
  var has_range = List.filled(signal_count, false)
  for at, range in ranges {
    invariant are_ends(lows, highs, ranges[..at])
      and lows.size == signal_count
      and has_range.size == signal_count
    invariant are_well_formed(ranges[..at], signal_count)
    invariant every other in 0..signal_count {
      has_range[other] == any each in ranges[..at] { each.signal == other }
    }

    signal = range.signal
    check_signal(signal, signal_count)
    if has_range[signal] { fail Problem.bad_limit(signal, :repeated_range) }
    has_range[signal] = true
    lows[signal] = range.lowest else -max_magnitude
    highs[signal] = range.highest else max_magnitude
    if not input.is_in_range(lows[signal]) or not input.is_in_range(highs[signal]) {
      fail Problem.bad_limit(signal, :end_out_of_range)
    }
  }

  (lows, highs)
}

spec fn are_well_formed(ranges: [Range], signal_count: Int) -> Bool {
  ranges.all_distinct(range => range.signal) and every range in ranges {
    0 <= range.signal < signal_count and rules.has_valid_ends(range)
  }
}

spec fn are_ends(lows: [F32], highs: [F32], ranges: [Range]) -> Bool {
  lows.size == highs.size
    and (every range in ranges {
      0 <= range.signal < lows.size
        and lows[range.signal] == (range.lowest else -1.0e15)
        and highs[range.signal] == (range.highest else 1.0e15)
    })
    and every signal in 0..lows.size {
      (lows[signal] == -1.0e15 and highs[signal] == 1.0e15)
        or any range in ranges { range.signal == signal }
    }
}

fn check_signal(signal: Int, signal_count: Size) {
  if not (0 <= signal < signal_count) { fail Problem.bad_limit(signal, :no_such_signal) }
}

pub fn Region.allows_everything(self) -> Bool {
  @orders.is_empty()
    and @lows.all(low => low == -max_magnitude)
    and @highs.all(high => high == max_magnitude)
}

// The smallest weights that are allowed.
pub fn Region.nearest_zero(self) -> Weights { @move_inside(List.filled(@lows.size, F32(0))) }

// The least that some allowed weights can all be multiplied by, and still be allowed.
pub fn Region.least_factor(self, weights: [F32]) -> F64 {
  var least = 0.0
  for signal, smallest in @nearest_zero() {
    if smallest != 0.0 { least = max(least, F64(smallest) / weights[signal]) }
  }

  least
}

pub fn Region.allows(self, weights: [F32]) -> Bool {
  claim result == @contains(weights)

  weights.size == @lows.size
    and List.filled_by(weights.size, at => at).all(at => @lows[at] <= weights[at] <= @highs[at])
    and not @orders.any(order => is_broken(order, weights))
}

// Each weight goes to the nearest value that it can have. Any that's then below one that it has to
// be at least rises to match.
pub fn Region.move_inside(self, weights: [F32]) -> Weights {
  claim if weights.size == @lows.size and rules.are_in_range(weights) { @contains(result) }
  claim if @contains(weights) { identical(result, weights) }

  var moved = List.filled_by(weights.size, at => weights[at].clamp(@lows[at], @highs[at]))
  raise(edit moved, @orders)
  moved
}

// Meets the orders by raising weights, as little as it can.
pub fn raise(edit weights: [F32], orders: [Order]) {
  claim if rules.are_in_range(old weights) {
    is_raised(old weights, weights, orders) and rules.keeps_orders(weights, orders)
  }

  while orders.any(order => is_broken(order, weights)) {
    invariant if rules.are_in_range(old weights) { is_raised(old weights, weights, orders) }

    for order in orders {
      if is_broken(order, weights) { weights[order.higher] = weights[order.lower] }
    }
  }
}

// Meets the orders by lowering weights, as little as it can.
pub fn lower(edit weights: [F32], orders: [Order]) {
  claim if rules.are_in_range(old weights) {
    is_lowered(old weights, weights, orders) and rules.keeps_orders(weights, orders)
  }

  while orders.any(order => is_broken(order, weights)) {
    // The proof doesn't need this, but it's why the loop never goes too far, as in `raise`.
    invariant if rules.are_in_range(old weights) { is_lowered(old weights, weights, orders) }

    for order in orders {
      if is_broken(order, weights) { weights[order.lower] = weights[order.higher] }
    }
  }
}

// Whether no weight has fallen, or risen more than the orders need.
spec fn is_raised(before: [F32], after: [F32], orders: [Order]) -> Bool {
  rules.are_in_range(after) and is_under(before, after) and every other: Weights {
    if is_under(before, other) and rules.keeps_orders(other, orders) { is_under(after, other) }
  }
}

spec fn is_lowered(before: [F32], after: [F32], orders: [Order]) -> Bool {
  rules.are_in_range(after) and is_under(after, before) and every other: Weights {
    if is_under(other, before) and rules.keeps_orders(other, orders) { is_under(other, after) }
  }
}

fn is_broken(order: Order, weights: [F32]) -> Bool { weights[order.higher] < weights[order.lower] }

// The limits that some weights meet exactly. `ends` is in the signals' order, and `orders` in the
// caller's.
pub data LimitsMet { ends: List<EndMet>, orders: List<Order> }

pub data EndMet { signal: Int, end: End }

pub type End = lowest | highest

// A frozen weight is always at its ends, so its range is left out.
pub fn met_exactly(limits: Limits, weights: [F32]) -> LimitsMet {
  var ends = List<EndMet>()
  for range in limits.ranges.sorted_by(range => range.signal) {
    (signal, weight) = (range.signal, weights[range.signal])
    if range.lowest == range.highest { continue }
    if range.lowest == weight { ends.push(EndMet { signal, end: :lowest }) }
    if range.highest == weight { ends.push(EndMet { signal, end: :highest }) }
  }

  orders = limits.orders.filter(order => weights[order.higher] == weights[order.lower])
  LimitsMet { ends, orders }
}
