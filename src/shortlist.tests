import random
import /src/bench/web
import /src/input { Query }
import /src/judged
import /src/spreads
import /tests/plain
import /tests/samples { Values, draw_around, draw_query, draw_values, query_of }

// Returns the shortlist as result numbers.
fn shortlist_of(
  query: Query,
  start: Weights,
  weights: Weights,
  weight_sets: [Weights],
) -> List<Int> {
  checked = judged.check(query, weights.size)
  frame = Frame.new(spreads.survey([checked], weights.size), start)
  rough = Sketch.new(checked, frame)
  anchor = Anchor.new(weights, weight_sets, frame)
  var estimates = Estimates.new(), indexes = List<u32>(), ahead = Lookahead.new()
  estimates.update(rough, anchor, edit indexes, edit ahead)
  estimates.extend(rough, Offsets.new(anchor, weight_sets), edit indexes, edit ahead)
  indexes.map(index => checked.number(index))
}

test "a shortlist has every lane's top ten" (seed: Int, kind: Values, weight_kind: Values) {
  var rng = random.new(seed)
  (size, signal_count, set_count) = (rng.between(10, 90), rng.between(1, 9), rng.between(1, 16))
  query = draw_query(edit rng, "tea", kind, size, signal_count)
  anchor = draw_values(edit rng, weight_kind, signal_count)
  weight_sets = draw_around(edit rng, anchor, set_count)
  listed = shortlist_of(query, draw_around(edit rng, anchor, 1)[0], anchor, weight_sets)
  expect Set.of(listed).size == listed.size
  for weights in weight_sets {
    expect plain.top_ten(query, weights).all(top => listed.has(top))
  }
}

test "it has few others, if the sets are near the anchor" {
  var rng = random.new(1)
  start = web.start()
  weight_sets =
    List.filled_by(16, _ => start.map(weight => weight * F32(1.0 + 0.05 * rng.normal())))
  for query in web.queries(1, 6, none, 0.0) {
    expect shortlist_of(query, start, start, weight_sets).size <= 18
  }
}

test "it allows for the rounding of the weights, when the codes are exact" {
  // The weights round to 127, 1, 0 and 0, which put the first two kinds in the wrong order.
  kinds: List<Weights> = [[1, 1, -1, -1], [1, -1, 1, 1], [-1, -1, 1, 1], [-1, 1, -1, -1]]
  query = query_of("tea", List.filled_by(40, at => (kinds[at / 10], 0)))
  (zeros, weights) = (List.filled(4, F32(0)), [F32(127), 0.6, 0.4, 0.4])
  listed = shortlist_of(query, zeros, zeros, [weights])
  expect plain.top_ten(query, weights).all(top => listed.has(top))
}
