// Cases with ranges, frozen weights and orders.

import ranksweep { Limits, Options, Order, Range, tune }
import /tests/edits { add_signal, scale_signal }
import /tests/formula
import /tests/models/plain_search
import ./checks { ensure, ensure_no_limit_met, ensure_usual_start, tune_to }
import ./inputs { formula_set, freezing, from_zero, ones, with_constant }

fn main() {
  no_negative_weights()
  second_at_least_first()
  one_frozen_weight()
  copy_of_a_retired_signal()
  tiny_and_constant_signals()
  shortcuts_at_many_scales()
}

fn no_negative_weights() {
  limits = Limits { ranges: from_zero(6) }
  for report in tune_to("no negative weights", 0.94, formula_set(), ones(6), limits) {
    ensure_usual_start(report)
  }
}

fn second_at_least_first() {
  queries = formula_set()
  order = Order { higher: 1, lower: 0 }
  _ = tune_to("one order", 0.975, queries, ones(6), Limits { orders: [order] })

  both_ways = Limits { orders: [order, Order { higher: 0, lower: 1 }] }
  for report in tune_to("opposite orders", 0.975, queries, ones(6), both_ways) {
    ensure(report.weights[0] == report.weights[1], "two equal weights")
    ensure(report.limits_met.orders == both_ways.orders, "both orders to be reported")
  }

  with_ranges = Limits { ranges: from_zero(6), orders: [order] }
  _ = tune_to("an order and no negative weights", 0.925, queries, ones(6), with_ranges)
}

fn one_frozen_weight() {
  queries = formula_set()
  for report in tune_to("the first at 300", 0.99, queries, ones(6), freezing(0, 300.0)) {
    ensure(report.moved_start == [300.0, 1.0, 1.0, 1.0, 1.0, 1.0], "only the first to be moved")
    ensure_no_limit_met(report)
    ensure_usual_start(report)
  }

  _ = tune_to("the first at 0.003", 0.99, queries, ones(6), freezing(0, 0.003))
  _ = tune_to("the fifth at 1", 0.99, queries, ones(6), freezing(4, 1.0))
}

fn copy_of_a_retired_signal() {
  var queries = formula_set()
  add_signal(edit queries, (_, result) => result.signals[0])
  _ = tune_to("a copy of a retired signal", 0.99, queries, ones(7), freezing(0, 0.0))
}

// The sixth signal is small enough to make weights shrink, and the seventh is always 5.
fn tiny_and_constant_signals() {
  var queries = with_constant()
  scale_signal(edit queries, 5, 1.0e-20)
  from_two = Range { signal: 6, lowest: 2.0 }
  limits = Limits { ranges: freezing(0, 3.0).ranges + [from_two] }
  for report in tune_to("a tiny signal", 0.99, queries, ones(7), limits) {
    ensure(report.weights[0] == 3.0 and report.weights[6] == 2.0, "weights of exactly 3 and 2")
  }

  // Shrinking far enough to give the sixth a say would round every score to the seventh's 10.
  capped = Limits { ranges: [Range { signal: 5, lowest: -9.0, highest: 9.0 }, from_two] }
  _ = tune_to("a tiny signal with a range", 0.99, queries, ones(7), capped)
  _ = tune_to("a constant that's held high", 0.99, queries, ones(7), freezing(6, 1.0e7))
}

// Making up for a weight that's held near 0 puts one round's sets on very different scales. The
// shortcuts still mustn't change the choice, on real vector instructions.
fn shortcuts_at_many_scales() {
  training = formula.queries(20, 6)
  limits = Limits { ..freezing(4, 1.0), orders: [Order { higher: 1, lower: 0 }] }
  expected = plain_search.choose(training, ones(6), Options {}, limits)
  report = tune(training, [], ones(6), Options {}, limits)
  ensure(
    report.weights == expected.weights and report.progress == expected.progress,
    "the plain search's choice",
  )
}
