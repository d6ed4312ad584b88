// Tests that a signal that never varies only moves as far as its orders push it.

import random
import ranksweep { Digits, Limits, Options, Order, Range, tune }
import ./models/plain_limits
import ./models/plain_statistics
import ./samples { Values, brief, draw_limits, draw_query, draw_values, hold_constant, query_of }

test "rounding a weight past the end of its range doesn't push another" {
  set_time_limit(120s)
  tea = query_of("tea", [([1.0, 0.0, 5.0], 1), ([0.0, 1.0, 5.0], 0)])
  limits = Limits {
    ranges: [Range { signal: 0, highest: 2.75 }],
    orders: [Order { higher: 2, lower: 0 }],
  }

  report = tune([tea], [], [1.0, 2.0, 2.75], Options { seed: each(0..100), digits: 1 }, limits)
  expect report.weights[2] == 2.75 and report.training.after == 1
  expect (report.limits_met.orders == limits.orders) == (report.weights[0] == 2.75)
}

test "shrinking for a tiny signal's sake doesn't move an ordered signal that never varies" {
  tea = query_of("tea", [([1.0, 1.0e-20, 0.0], 0), ([0.0, 0.0, 0.0], 1)])
  above_first = Limits { orders: [Order { higher: 2, lower: 0 }] }
  report = tune([tea], [], [1.0, 1.0, 2.75], limits: above_first)
  expect report.training.after == 1 and report.weights[2] == 2.75
}

test "a signal that never varies is as near its moved start as the other weights allow" (
  seed: Int,
  kind: Values,
  digits: Digits?,
) {
  var rng = random.new(seed)
  var training = List.filled_by(2, at => draw_query(edit rng, "q{at}", kind, 12, 5))
  for _ in 0..rng.between(1, 3) {
    hold_constant(edit training, rng.below(5), F32(rng.below(3)))
  }

  // Some weights start at an end of their range, or of a neighbor's.
  hidden = draw_values(edit rng, :smooth, 5)
  start = hidden.map(weight => if rng.chance(0.5) { weight } else { F32(rng.normal()) })
  limits = draw_limits(edit rng, hidden)
  report = tune(training, [], start, brief(seed, digits), limits)

  varying = plain_statistics.varying(training, 5)
  for order in limits.orders {
    for signal in [order.higher, order.lower].filter(at => not varying.has(at)) {
      expect report.weights[signal]
        == plain_limits.pushed(limits, report.weights, varying, signal, report.moved_start[signal])
    }
  }
}
