// Tests tuning within limits, and judges its answers by the plain models.

import random
import ranksweep { EndMet, Limits, Options, Order, Range, compare, tune }
import ./models/plain
import ./models/plain_limits
import ./models/plain_ndcg { billionths }
import ./samples {
  Shape, Values, brief, draw_limits, draw_queries, draw_values, hold_constant, is_near, pair,
  protect_one, query_of,
}

const shape = Shape { size_limit: 20, signal_count: 4 }

fn first_at_most(highest: F32) -> Limits {
  Limits { ranges: [Range { signal: 0, highest }, Range { signal: 1, lowest: 1.0, highest: 3.0 }] }
}

test "a start outside the limits is moved inside, and the loss is measured from where it was" {
  options = Options { rounds: each(0, 20) }
  report = tune([pair("a")], [pair("b")], [2.0, 1.0], options, first_at_most(0.5))
  expect report.moved_start == [0.5, 1.0] and report.weights == [0.5, 1.0]
  for comparison in [report.training, report.held_back] {
    expect comparison.before == 1 and is_near(comparison.after, 0.63092975)
  }

  expect report.held_back.worse.map(change => change.name) == ["b"]
  expect report.limits_met.ends
    == [EndMet { signal: 0, end: :highest }, EndMet { signal: 1, end: :lowest }]
}

test "protected results and limits both hold, or tuning fails" {
  var pinned = pair("a")
  pinned.candidates[0].required = :at(1)
  expect tune([pinned], [pair("b")], [2.0, 1.0], limits: first_at_most(0.5)) fails :displaced(
    "a",
    1,
  )

  report = tune([pinned], [pair("b")], [2.0, 1.0], limits: first_at_most(1.0))
  expect report.weights == [1.0, 1.0] and report.progress.size == 20
  expect report.training.gain() == 0 and report.held_back.gain() == 0
}

test "it's the moved start that earns extra rounds, by displacing a result" {
  var pinned = pair("a")
  pinned.candidates[0].required = :at(1)
  expect tune([pinned], [], [4.0, 3.0], limits: first_at_most(2.0)).progress.size > 20

  first_from_two = Limits { ranges: [Range { signal: 0, lowest: 2.0 }] }
  expect tune([pinned], [], [0.0, 1.0], limits: first_from_two).progress.size == 20
}

fn tune_three(limits: Limits) -> ranksweep.Report {
  tune([query_of("a", [([1.0, 1.0, 1.0], 1)])], [], [0.0, 0.0, 0.0], limits: limits)
}

// The weights fall from at most 1 to at least `lowest`.
fn falling_to(lowest: F32) -> Limits {
  Limits {
    ranges: [Range { signal: 2, lowest }, Range { signal: 0, highest: 1.0 }],
    orders: [Order { higher: 0, lower: 1 }, Order { higher: 1, lower: 2 }],
  }
}

test "a chain of orders can leave one choice of weights, or none" {
  expect tune_three(falling_to(2.0)) fails :bad_limit(0, :impossible)
  report = tune_three(falling_to(1.0))
  expect report.weights == [1.0, 1.0, 1.0] and report.limits_met.orders == falling_to(1.0).orders
  expect report.limits_met.ends
    == [EndMet { signal: 0, end: :highest }, EndMet { signal: 2, end: :lowest }]
}

test "it's the tuned weights whose limits are reported, and not the moved start's" {
  limits = Limits { ranges: [Range { signal: 0, lowest: 0.0 }, Range { signal: 1, lowest: 0.5 }] }
  report = tune([pair("a")], [], [-5.0, 1.0], limits: limits)
  expect report.moved_start[0] == 0.0 and report.weights[0] > 0.0
  expect report.limits_met.ends.all(met => met.signal != 0)
}

test "bad limits are refused" {
  first = Range { signal: 0 }
  backward = Range { ..first, lowest: 2.0, highest: 1.0 }
  expect tune_three(Limits { ranges: [backward] }) fails :bad_limit(0, :impossible)
  end = each(
    Range { ..first, highest: 2.0e15 },
    Range { ..first, lowest: F32.from_bits(0x7fc0_0000) },
  )
  expect tune_three(Limits { ranges: [end] }) fails :bad_limit(0, :end_out_of_range)
  expect tune_three(Limits { ranges: [first, first] }) fails :bad_limit(0, :repeated_range)
  fourth = Order { higher: 0, lower: 3 }
  expect tune_three(Limits { orders: [fourth] }) fails :bad_limit(3, :no_such_signal)
}

test "the weights meet the limits, and only leave the moved start for a gain" (
  seed: Int,
  kind: Values,
  weight_kind: Values,
) {
  var rng = random.new(seed)
  (start, hidden) = (draw_values(edit rng, kind, 4), draw_values(edit rng, weight_kind, 4))
  limits = draw_limits(edit rng, hidden)
  moved = plain_limits.moved_inside(limits, start)
  var training = draw_queries(edit rng, "training", kind, 3, shape)
  for _ in 0..rng.below(3) { protect_one(edit rng, edit training[0], moved) }

  report = tune(training, [], start, brief(seed), limits)
  expect plain_limits.are_met(limits, report.weights) and report.moved_start == moved
  expect plain.displaced(training[0], report.weights).is_empty() and report.progress.size == 3
  gain = training.sum(query => billionths(query, report.weights) - billionths(query, moved))
  expect gain > 0 or report.weights.map(F32.bits) == report.moved_start.map(F32.bits)
  expect report.training == compare(training, start, report.weights)
  expect report.progress.last() == report.training.after
}

test "held-back queries don't influence weights that have limits" (seed: Int, kind: Values) {
  var rng = random.new(seed)
  (start, hidden) = (draw_values(edit rng, kind, 4), draw_values(edit rng, kind, 4))
  limits = draw_limits(edit rng, hidden)
  (training, held_back) =
    (draw_queries(edit rng, "a", kind, 3, shape), draw_queries(edit rng, "b", kind, 3, shape))
  report = tune(training, held_back, start, brief(seed), limits)
  expect report.weights == tune(training, [], start, brief(seed), limits).weights
  expect report.held_back == compare(held_back, start, report.weights)
}

test "a signal that never varies and is in no order keeps its weight" (seed: Int) {
  var rng = random.new(seed)
  (start, hidden) = (draw_values(edit rng, :uneven, 4), draw_values(edit rng, :uneven, 4))
  var limits = draw_limits(edit rng, hidden)
  var training = draw_queries(edit rng, "q", :smooth, 3, shape)
  limits.orders.retain(order => order.higher != 1 and order.lower != 1)
  hold_constant(edit training, 1, 5.0)
  report = tune(training, [], start, brief(seed), limits)
  expect report.weights[1] == report.moved_start[1]
}

test "the shrinking for a tiny signal stops at the first limit that it meets" {
  // The second signal wants all the weights to shrink, and the third and fourth never vary.
  tea = query_of("tea", [([1.0, 1.0e-20, 0.0, 0.0], 0), ([0.0, 0.0, 0.0, 0.0], 1)])
  highest = each(F32(-8), -2.0)
  limits = Limits { ranges: [Range { signal: 2, highest }] }
  report = tune([tea], [], [1.0, 1.0, -8.0, 16.0], brief(0), limits)
  expect report.training.after == 1 and report.weights[2..] == [highest, -2.0 * highest]
}
