import random
import ../bench/web
import ../core/input { Query }
import ../core/judged
import ../search/profiles
import /tests/models/plain
import /tests/samples { Trap, Values, draw_around, draw_query, draw_values, query_of, trap_query }

// Returns the shortlist as result numbers.
fn shortlist_of(
  query: Query,
  start: Weights,
  weights: Weights,
  weight_sets: [Weights],
) -> List<Int> {
  checked = judged.check(query, weights.size)
  frame = Frame.new(profiles.survey([checked], weights.size), start)
  rough = Sketch.new(checked, frame)
  anchor = Anchor.new(weights, weight_sets, frame)
  var estimates = Estimates.new(), indexes = List<u32>(), ahead = Lookahead.new()
  estimates.update(rough, anchor, edit indexes, edit ahead)
  estimates.extend(rough, Offsets.new(anchor, weight_sets), edit indexes, edit ahead)
  indexes.map(index => checked.number(index))
}

test "a shortlist has every lane's top ten" (seed: Int, kind: Values, weight_kind: Values) {
  var rng = random.new(seed)
  (size, signal_count, set_count) = (rng.between(10, 90), rng.between(1, 9), rng.between(1, 16))
  query = draw_query(edit rng, "tea", kind, size, signal_count)
  anchor = draw_values(edit rng, weight_kind, signal_count)
  weight_sets = draw_around(edit rng, anchor, set_count)
  listed = shortlist_of(query, draw_around(edit rng, anchor, 1)[0], anchor, weight_sets)
  expect Set.of(listed).size == listed.size
  for weights in weight_sets {
    expect plain.top_ten(query, weights).all(top => listed.has(top))
  }
}

test "a shortlist has few others, if the sets are near the anchor" {
  var rng = random.new(1)
  start = web.start()
  weight_sets =
    List.filled_by(16, _ => start.map(weight => weight * F32(1.0 + 0.05 * rng.normal())))
  for query in web.queries(1, 6, none, 0.0) {
    expect shortlist_of(query, start, start, weight_sets).size <= 18
  }
}

test "a shortlist allows for the rounding of the weights, when the codes are exact" {
  // The weights round to 127, 1, 0 and 0, which put the first two kinds in the wrong order.
  kinds: List<Weights> = [[1, 1, -1, -1], [1, -1, 1, 1], [-1, -1, 1, 1], [-1, 1, -1, -1]]
  query = query_of("tea", List.filled_by(40, at => (kinds[at / 10], 0)))
  (zeros, weights) = (List.filled(4, F32(0)), [F32(127), 0.6, 0.4, 0.4])
  listed = shortlist_of(query, zeros, zeros, [weights])
  expect plain.top_ten(query, weights).all(top => listed.has(top))
}

// A bound can be wrong without spoiling a top ten, so this tries each one. The bounds are on scores
// less a constant, so in every lane some constant has to fit all of the results.
fn expect_true_bounds(query: Query, start: Weights, weights: Weights, weight_sets: [Weights]) {
  checked = judged.check(query, weights.size)
  frame = Frame.new(profiles.survey([checked], weights.size), start)
  (rough, anchor) = (Sketch.new(checked, frame), Anchor.new(weights, weight_sets, frame))
  offsets = Offsets.new(anchor, weight_sets)
  var estimates = Estimates.new(), leaders = List<u32>(), ahead = Lookahead.new()
  estimates.update(rough, anchor, edit leaders, edit ahead)
  varied = frame.factors.find_where(factor => factor > 0.0) else return
  unit = sketch.scale_for(frame.factors[varied]) / anchor.scales[varied]

  var least = [-F64.infinity(); lane_count], most = [F64.infinity(); lane_count]
  for index in checked.order {
    sums = sums_of(rough, offsets, [index], edit ahead)[0]
    lows = shifted(estimates.lows[index], sums, rough, index, offsets, -1.0)
    highs = shifted(estimates.highs[index], sums, rough, index, offsets, 1.0)
    for lane, set in weight_sets {
      score = F64(plain.score(query.candidates[index], set)) / unit
      most[lane] = min(most[lane], score - lows[lane])
      if not leaders.has(index) { least[lane] = max(least[lane], score - highs[lane]) }
    }
  }

  for lane in 0..weight_sets.size { expect least[lane] <= most[lane] }
}

test "every score is within its bounds" (seed: Int, kind: Values, weight_kind: Values) {
  var rng = random.new(seed)
  (size, signal_count) = (rng.between(11, 50), rng.between(1, 6))
  query = draw_query(edit rng, "tea", kind, size, signal_count)
  anchor = draw_values(edit rng, weight_kind, signal_count)
  start = if rng.chance(0.5) {
    copy anchor
  } else {
    draw_values(edit rng, weight_kind, signal_count)
  }

  expect_true_bounds(query, start, anchor, [anchor] + draw_around(edit rng, anchor, 4))
  expect_true_bounds(query, start, List.filled(signal_count, 0.0), [anchor])
}

test "a score is within its bounds when every rounding goes the same way" {
  (trap, signal_count) = (each(Trap.all), each(3, 40, 300))
  weights = List.filled(signal_count, trap.weight)
  expect_true_bounds(trap_query(trap, signal_count, 12), weights, weights, [weights])
}

test "a score is within its bounds when many weights are too small for even the second rounding" {
  // These signals' codes are exact, so their blur covers nothing else.
  query = query_of("tea", List.filled_by(24, at => (List.filled(100, F32(at % 2 * 2 - 1)), 0)))
  var weights = List.filled(100, F32(0.0019))
  (weights[0], weights[1]) = (127.0, 0.49)
  expect_true_bounds(query, List.filled(100, 0.0), weights, [weights])
}

test "a sum of products with codes fits in an i32, with very many signals" {
  rounded = round(List.filled(each(66_311, 66_312, 140_000), each(1.0, -1.0)))
  total = rounded.multiples.sum(multiple => Int(multiple))
  expect total != 0 and 255 * total.abs() <= i32.max_value()
  expect rounded.start() == -zero_code * total
}
