// Tests that a signal that never varies only moves as far as its orders push it.

import ranksweep { Limits, Options, Order, Range, tune }
import ./samples { query_of }

test "rounding a weight past the end of its range doesn't push another" {
  set_time_limit(120s)
  tea = query_of("tea", [([1.0, 0.0, 5.0], 1), ([0.0, 1.0, 5.0], 0)])
  limits = Limits {
    ranges: [Range { signal: 0, highest: 2.75 }],
    orders: [Order { higher: 2, lower: 0 }],
  }

  report = tune([tea], [], [1.0, 2.0, 2.75], Options { seed: each(0..100), digits: 1 }, limits)
  expect report.weights[2] == 2.75 and report.training.after == 1
  expect (report.limits_met.orders == limits.orders) == (report.weights[0] == 2.75)
}

test "nor does shrinking the others for a tiny signal's sake" {
  tea = query_of("tea", [([1.0, 1.0e-20, 0.0], 0), ([0.0, 0.0, 0.0], 1)])
  above_first = Limits { orders: [Order { higher: 2, lower: 0 }] }
  report = tune([tea], [], [1.0, 1.0, 2.75], limits: above_first)
  expect report.training.after == 1 and report.weights[2] == 2.75
}
