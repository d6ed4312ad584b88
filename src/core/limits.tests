import random
import /tests/models/plain_limits
import /tests/samples { Values, draw_limits, draw_values }
import ./input { Range }

fn with_ranges(ranges: List<Range>) -> Limits { Limits { ranges } }

// Each of three weights is at least the next.
fn chain(ranges: List<Range>) -> Limits {
  Limits { ranges, orders: [Order { higher: 0, lower: 1 }, Order { higher: 1, lower: 2 }] }
}

test "a stray weight goes to the nearer end of its range" {
  limits = with_ranges([Range { signal: 0, highest: 0.5 }, Range { signal: 2, lowest: 1.0 }])
  expect check(limits, 3).move_inside([2.0, 7.0, -4.0]) == [0.5, 7.0, 1.0]
}

test "a broken order raises weights as far as the ranges allow, and lowers them for the rest" {
  expect check(chain([]), 3).move_inside([1.0, 2.0, 5.0]) == [5.0, 5.0, 5.0]
  capped = chain([Range { signal: 0, highest: 3.0 }])
  expect check(capped, 3).move_inside([1.0, 5.0, 2.0]) == [3.0, 3.0, 2.0]
}

test "limits that some weights meet are accepted, and any weights can be moved inside" (
  seed: Int,
  kind: Values,
) {
  var rng = random.new(seed)
  (hidden, start) = (draw_values(edit rng, kind, 6), draw_values(edit rng, kind, 6))
  limits = draw_limits(edit rng, hidden)
  region = check(limits, 6)
  expect region.move_inside(hidden).map(F32.bits) == hidden.map(F32.bits)
  expect plain_limits.are_met(limits, region.move_inside(start))
  expect region.move_inside(start) == plain_limits.moved_inside(limits, start)
}

test "limits are impossible just when no weights meet them" (seed: Int) {
  var rng = random.new(seed)
  limits = Limits {
    ranges: draw_limits(edit rng, draw_values(edit rng, :often_tied, 3)).ranges,
    orders: draw_limits(edit rng, draw_values(edit rng, :often_tied, 3)).orders,
  }

  // The ends are all whole numbers, so if any weights meet the limits, some of these do.
  grid = List.filled_by(125, at => [at % 5, at / 5 % 5, at / 25].map(step => F32(step - 2)))
  if grid.any(weights => plain_limits.are_met(limits, weights)) {
    expect check(limits, 3) succeeds
  } else {
    expect check(limits, 3) fails :bad_limit(_, :impossible)
  }
}

test "impossible limits name a signal whose highest weight is too low" {
  backward = Range { signal: 1, lowest: 2.0, highest: 1.0 }
  expect check(chain([backward]), 3) fails :bad_limit(1, :impossible)
  apart = chain([Range { signal: 0, highest: 1.0 }, Range { signal: 2, lowest: 2.0 }])
  expect check(apart, 3) fails :bad_limit(0, :impossible)
}

test "a signal has to exist" {
  signal = each(-1, 3, Int.min_value(), Int.max_value())
  limits = each(
    with_ranges([Range { signal }]),
    Limits { orders: [Order { higher: signal, lower: 0 }] },
    Limits { orders: [Order { higher: 0, lower: signal }] },
  )
  _ = check(limits, 3) catch problem {
    expect problem == :bad_limit(signal, :no_such_signal)
    return
  }

  expect false
}

test "a signal can't have two ranges, even if they agree" {
  twice = with_ranges([Range { signal: 1 }, Range { signal: 0 }, Range { signal: 1 }])
  expect check(twice, 3) fails :bad_limit(1, :repeated_range)
}

test "an end has to be a number from -1e15 to 1e15" {
  end = each(F32(2.0e15), -2.0e15, F32.infinity(), -F32.infinity(), F32.from_bits(0x7fc0_0000))
  range = each(Range { signal: 2, lowest: end }, Range { signal: 2, highest: end })
  expect check(with_ranges([range]), 3) fails :bad_limit(2, :end_out_of_range)
  expect check(with_ranges([Range { signal: 2, lowest: -1.0e15, highest: 1.0e15 }]), 3) succeeds
}

expect "{Problem.bad_limit(4, :repeated_range)}" == "limits on signal 4: it has two ranges"

test "only the ends that the caller gave are met, and not a frozen weight's" {
  limits = with_ranges([
    Range { signal: 4, lowest: 0.0 },
    Range { signal: 3, lowest: 0.0, highest: -0.0 },
    Range { signal: 2, lowest: 0.0, highest: 1.0 },
    Range { signal: 1, highest: 2.0 },
    Range { signal: 0, lowest: 0.0 },
  ])
  expect met_exactly(limits, [1.0e15, 2.0, 0.99999994, 0.0, -0.0]).ends
    == [EndMet { signal: 1, end: :highest }, EndMet { signal: 4, end: :lowest }]
}

test "orders whose weights are equal are met, as they were listed" {
  (first, second) = (Order { higher: 2, lower: 1 }, Order { higher: 0, lower: 0 })
  limits = Limits { orders: [first, Order { higher: 0, lower: 1 }, second, first] }
  expect met_exactly(limits, [1.0000001, 1.0, 1.0]).orders == [first, second, first]
}
