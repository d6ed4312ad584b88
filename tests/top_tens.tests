import random
import ranksweep { top_tens }
import ./models/plain
import ./samples { Values, draw_query, draw_values, query_of }

fn expect_plain_order(seed: Int, kind: Values, size: Size, signal_count: Size, set_count: Size) {
  var rng = random.new(seed)
  query = draw_query(edit rng, "tea", kind, size, signal_count)
  weight_sets = List.filled_by(set_count, _ => draw_values(edit rng, kind, signal_count))
  expect top_tens(query, weight_sets) == weight_sets.map(weights => plain.top_ten(query, weights))
}

test "every top ten is a plain stable sort's" (seed: Int, kind: Values, size: u8, shape: u8) {
  expect_plain_order(seed, kind, size, shape % 7, shape / 7)
}

test "a top ten is a plain sort's at every size around a block, a top ten and a batch" {
  expect_plain_order(1, each(Values.all), each(0..=21), 3, each(1, 15, 16, 17, 33))
}

test "a new leader pushes tied results down in their order" {
  query = query_of("tea", List.filled_by(12, at => ([if at == 11 { 2.0 } else { 1.0 }], 0)))
  expect top_tens(query, [[1.0]]) == [[12, 1, 2, 3, 4, 5, 6, 7, 8, 9]]
}

test "lanes keep their own top tens, in a list too long for 16-bit indexes" {
  query = query_of("tea", List.filled_by(70_000, at => ([F32(at)], 0)))
  highest = List.filled_by(10, place => 70_000 - place)
  lowest = List.filled_by(10, place => place + 1)
  expect top_tens(query, [[1.0], [-1.0], [0.0]]) == [highest, lowest, lowest]
}

test "padding doesn't outrank negative scores" {
  query = query_of("tea", [([-2.0], 0), ([-1.0e15], 0), ([-1.0], 0)])
  expect top_tens(query, [[1.0e15]]) == [[3, 1, 2]]
}

test "every set of weights is checked" {
  query = query_of("tea", [([1.0], 0)])
  expect top_tens(query, [[1.0], [1.0, 2.0]]) fails :uneven_weight_sets
  expect top_tens(query, [[1.0], [F32.nan()]]) fails :weight_out_of_range(0)
}
