// Tests tuning to a few significant digits, and judges its answers by the plain models.

import random
import ranksweep { Digits, Limits, Options, Query, compare, tune }
import ./models/plain
import ./models/plain_digits
import ./models/plain_limits
import ./models/plain_ndcg { billionths }
import ./samples {
  Shape, Values, brief, draw_limits, draw_queries, draw_values, hold_constant, is_near, pair,
  protect_one, query_of,
}

const shape = Shape { size_limit: 20, signal_count: 4 }

test "one digit is enough to put a relevant result first" {
  report = tune([pair("a")], [pair("b")], [1.0, 2.0], Options { digits: 1 })
  expect report.weights.map(plain_digits.count) == [1, 1] and report.weights[0] >= report.weights[1]
  for comparison in [report.training, report.held_back] {
    expect is_near(comparison.before, 0.63092975) and comparison.after == 1
  }
}

test "only one to six digits can be asked for" {
  expect [0, 1, 6, 7].map(count => Digits.of(count) is not none) == [false, true, true, false]
}

test "a start that isn't beaten comes back as it was written" {
  expect tune([pair("a")], [], [0.2051, 0.1234], Options { digits: 2 }).weights == [0.2051, 0.1234]
  no_rounds = Options { rounds: 0, digits: 1 }
  expect tune([pair("a")], [], [0.123, 0.124], no_rounds).weights == [0.123, 0.124]
}

test "short weights keep every rule, and the report is about them" (
  seed: Int,
  kind: Values,
  weight_kind: Values,
  digits: Digits,
) {
  var rng = random.new(seed)
  (start, hidden) = (draw_values(edit rng, kind, 4), draw_values(edit rng, weight_kind, 4))
  limits = if rng.chance(0.5) { draw_limits(edit rng, hidden) } else { Limits {} }
  moved = plain_limits.moved_inside(limits, start)
  var training = draw_queries(edit rng, "training", kind, 3, shape)
  for _ in 0..rng.below(6) { protect_one(edit rng, edit training[0], moved) }
  held_back = draw_queries(edit rng, "held back", kind, 3, shape)

  report = tune(training, held_back, start, brief(seed, digits), limits)
  weights = report.weights
  expect plain_digits.are_short(weights, digits, start, limits)
  expect plain_limits.are_met(limits, weights) and plain.displaced(training[0], weights).is_empty()
  gain = training.sum(query => billionths(query, weights) - billionths(query, moved))
  expect gain > 0 or weights.map(F32.bits) == report.moved_start.map(F32.bits)
  expect report.training == compare(training, start, weights)
  expect report.held_back == compare(held_back, start, weights)
  expect report.limits_met.orders
    == limits.orders.filter(order => weights[order.higher] == weights[order.lower])
  expect weights == tune(training, [], start, brief(seed, digits), limits).weights
  expect report.progress == tune(training, [], start, brief(seed), limits).progress
}

test "a signal that never varies keeps all of its digits" (seed: Int, digits: Digits) {
  var rng = random.new(seed)
  (start, hidden) = (draw_values(edit rng, :uneven, 4), draw_values(edit rng, :uneven, 4))
  var limits = draw_limits(edit rng, hidden)
  var training = draw_queries(edit rng, "q", :smooth, 3, shape)
  limits.orders.retain(order => order.higher != 1 and order.lower != 1)
  hold_constant(edit training, 1, 5.0)
  report = tune(training, [], start, brief(seed, digits), limits)
  expect report.weights[1] == report.moved_start[1]
}

test "a signal that never varies is rounded once it has shrunk for a tiny signal's sake" {
  tea = query_of("tea", [([1.0, 1.0e-20, 0.0], 0), ([0.0, 0.0, 0.0], 1)])
  report = tune([tea], [], [1.0, 1.0, -0.12345], Options { digits: 2 })
  expect report.training.after == 1 and report.weights[2] == -1.2e-6
}

// Result 1 has to be second, which takes a second weight from 1.0001 to 1.0002 times the first.
fn narrowly_pinned() -> Query {
  var query = query_of("tea", [([0.0, 0.0], 0), ([-1.0001, 1.0], 0), ([-1.0002, 1.0], 0)])
  (query.candidates[0].required, query.candidates[1].required) = (:at(2), :at(1))
  query
}

test "tuning fails if only longer weights keep a protected result in place" {
  expect tune([narrowly_pinned()], [], [1.0, 1.0003], Options { digits: 2 }) fails :displaced(
    "tea",
    _,
  )
  report = tune([narrowly_pinned()], [], [1.0, 1.0003], Options { digits: 6 })
  expect report.training.queries[0].top_ten_after == [2, 1, 3]
}

test "weights that have no room to be rounded stay as written, and the others still gain" (
  seed: Int,
) {
  var pinned = narrowly_pinned()
  for edit candidate in pinned.candidates { candidate.signals.push(0.0) }
  jam = query_of("jam", [([1.0, 0.0, 0.0], 0), ([0.0, 0.0, 1.0], 1)])
  (start, options) = ([F32(1), 1.00015, 0.75], Options { rounds: 4, seed, digits: 2 })
  report = tune([pinned, jam], [], start, options)
  expect report.training.queries[1].after == 1
  expect report.weights[..2] == start[..2] and plain_digits.count(report.weights[2]) <= 2
}
