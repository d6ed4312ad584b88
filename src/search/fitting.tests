import random
import ../core/input { Limits, Order, Range }
import ../core/limits
import /tests/models/plain_limits
import /tests/samples { Values, draw_around, draw_limits, draw_values }
import ./copies { Pair }
import ./fixtures { gauge_of, setup_of }

// The first two signals vary alike, and the third never does.
fn fitted(given: Limits, proposal: [F32], background: F64 = 0.0) -> Weights {
  start = limits.check(given, 3).nearest_zero()
  setup = Setup { ..setup_of(gauge_of([1.0, 1.0, 0.0]), start, given), background }
  Fitter.new(setup).fit(proposal)
}

fn first_within(lowest: F32, highest: F32) -> Limits {
  Limits { ranges: [Range { signal: 0, lowest, highest }] }
}

test "the others make up for a held weight, and no more than they have to" {
  expect fitted(first_within(300.0, 300.0), [3.0, -2.0, 7.0]) == [300.0, -200.0, 7.0]
  expect fitted(first_within(-8.0, -6.0), [-3.0, 2.0, 7.0]) == [-6.0, 4.0, 7.0]
  expect fitted(first_within(0.0, 1.5), [3.0, 2.0, 7.0]) == [1.5, 1.0, 7.0]
}

test "nothing can make up for a sign" {
  expect fitted(first_within(0.0, 9.0), [-3.0, 2.0, 7.0]) == [0.0, 2.0, 7.0]
}

test "a weight that's held on the wrong side of 0 is outgrown until it's faint" {
  expect fitted(first_within(1.0, 1.0), [-3.0, 4.0, 7.0]) == [1.0, 8000.0, 7.0]
}

test "a signal that never varies keeps its weight until an order pushes it" {
  under_first = Limits { ..first_within(9.0, 9.0), orders: [Order { higher: 0, lower: 2 }] }
  expect fitted(under_first, [3.0, 2.0, 2.0]) == [9.0, 6.0, 2.0]
  expect fitted(under_first, [3.0, 2.0, 7.0]) == [9.0, 6.0, 7.0]
  under_second = Limits { ..under_first, orders: [Order { higher: 1, lower: 2 }] }
  expect fitted(under_second, [3.0, 2.0, 7.0]) == [9.0, 6.0, 6.0]
}

test "weights don't shrink so far that a constant signal rounds their scores away" {
  expect fitted(first_within(0.0, 1.0e-20), [1.0, 1.0, 7.0]) == [1.0e-20, 1.0e-20, 7.0]
  expect 0.001 < fitted(first_within(0.0, 1.0e-20), [1.0, 1.0, 7.0], background: 7.0)[1] < 0.01
}

test "where a near copy's weight is stopped, the other's makes up what they have in common" {
  pair = Pair { first: 0, second: 1, slope: 2.0, own_share: 1.0e-4, common_spread: 1.0 }
  positive = Limits { ranges: [Range { signal: 0, lowest: 0.0 }, Range { signal: 1, lowest: 0.0 }] }
  setup = setup_of(gauge_of([1.0, 2.0], [pair]), [1.0, 1.0], positive)
  fitter = Fitter.new(setup)
  expect fitter.fit([106.0, -50.0]) == [6.0, 0.0] and fitter.fit([-2.0, 4.0]) == [0.0, 3.0]
}

test "any proposal is fitted to the limits, and the start isn't changed" (
  seed: Int,
  kind: Values,
  other: Values,
) {
  var rng = random.new(seed)
  hidden = draw_values(edit rng, kind, 6)
  drawn = draw_limits(edit rng, hidden)
  spreads = draw_values(edit rng, other, 6).map(value => F64(value.abs()))
  background = F64(10).powi(rng.between(-40, 30))
  setup = Setup { ..setup_of(gauge_of(spreads), hidden, drawn), background }
  fitter = Fitter.new(setup)
  expect fitter.fit(hidden).map(F32.bits) == hidden.map(F32.bits)

  weights = fitter.fit(draw_values(edit rng, other, 6))
  expect plain_limits.are_met(drawn, weights) and weights.all(input.is_in_range)
}

fn fitted_to_two_digits(given: Limits, start: [F32], proposal: [F32]) -> Weights {
  Fitter.new(setup_of(gauge_of([1.0, 1.0, 0.0]), start, given), 2).fit(proposal)
}

test "rounding stops at an end of a range, and doesn't leave one" {
  narrow = first_within(0.123, 0.124)
  start: Weights = [0.1235, 1.0, 0.777]
  expect fitted_to_two_digits(narrow, start, [0.1236, 2.345, 0.777]) == [0.123, 2.3, 0.777]
  expect fitted_to_two_digits(narrow, start, [0.124, 2.345, 0.777]) == [0.124, 2.3, 0.777]
}

test "a signal that never varies is only pushed as far as the rounded weights" {
  under_first = Limits { orders: [Order { higher: 0, lower: 2 }] }
  start: Weights = [1.0, 1.0, 0.777]
  expect fitted_to_two_digits(under_first, start, [0.456, 2.0, 0.777]) == [0.46, 2.0, 0.46]
  expect fitted_to_two_digits(under_first, start, [0.779, 2.0, 0.777]) == [0.78, 2.0, 0.777]
}

test "in any proposal, a signal that never varies is only pushed as far as the fitted weights" (
  seed: Int,
  digits: Digits,
) {
  var rng = random.new(seed)
  start = draw_values(edit rng, :smooth, 4)
  drawn = draw_limits(edit rng, start)
  setup = setup_of(gauge_of([1.0, 1.0, 1.0, 0.0]), start, drawn)
  fitter = Fitter.new(setup, digits)
  for _ in 0..20 {
    weights = fitter.fit(draw_around(edit rng, start, 1)[0][..3] + [start[3]])
    expect weights[3] == plain_limits.pushed(drawn, weights, [0, 1, 2], 3, start[3])
  }
}
