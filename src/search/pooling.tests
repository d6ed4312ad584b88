import random
import /tests/models/plain_limits
import /tests/samples { Values, draw_limits, draw_values }
import ./fixtures { gauge_of }

fn at_least(pairs: [(Int, Int)]) -> List<Order> {
  pairs.map(((higher, lower)) => Order { higher, lower })
}

test "the weight that matters less to the scores moves more" {
  expect meet_orders([0.0, 10.0], at_least([(0, 1)]), gauge_of([1.0, 1.0])) == [5.0, 5.0]
  expect meet_orders([0.0, 10.0], at_least([(0, 1)]), gauge_of([3.0, 1.0])) == [1.0, 1.0]
  expect meet_orders([0.0, 10.0], at_least([(0, 1)]), gauge_of([0.0, 1.0])) == [10.0, 10.0]
}

test "a pool can break another order, and grow" {
  expect meet_orders([2.0, 1.0, 9.0], at_least([(0, 1), (1, 2)]), gauge_of([1.0, 1.0, 1.0]))
    == [4.0, 4.0, 4.0]
}

test "a small signal's weight rises above two others without dragging them together" {
  orders = at_least([(0, 1), (0, 2)])
  expect meet_orders([-1000.0, 1.0, 5.0], orders, gauge_of([1.0e-9, 1.0, 1.0])) == [5.0, 1.0, 5.0]
}

test "signals that never vary link no others that their orders don't" {
  orders = at_least([(0, 2), (2, 3), (1, 3)])
  expect meet_orders([1.0, 5.0, 99.0, 99.0], orders, gauge_of([1.0, 1.0, 0.0, 0.0]))
    == [1.0, 5.0, 1.0, 1.0]
}

test "every order is met, in any units" (seed: Int, kind: Values, other: Values) {
  var rng = random.new(seed)
  orders = draw_limits(edit rng, draw_values(edit rng, :often_tied, 8)).orders
  spreads = draw_values(edit rng, other, 8).map(value => F64(value.abs()))
  weights = meet_orders(draw_values(edit rng, kind, 8), orders, gauge_of(spreads))
  expect plain_limits.are_met(input.Limits { orders }, weights)
}
