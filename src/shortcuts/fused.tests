import random
import ../bench/web
import ../core/input { Grade, Query }
import /tests/samples { Trap, Values, draw_around, draw_query, draw_values, query_of, trap_query }

// Ranks all of the query's results, expects any answer to be the exact lanes', and says whether
// there was one.
fn is_answered(query: Query, anchor: Weights, weight_sets: [Weights]) -> Bool {
  checked = judged.check(query, anchor.size)
  (all, batch) = (List.filled_by(checked.size(), index => u32(index)), Batch.new(weight_sets))
  var finals = Finals.new(anchor), ahead = Lookahead.new()
  finals.enter(checked, all)
  gains =
    finals.gains(checked, all, Shifts.new(anchor, weight_sets), batch, edit ahead) else return false
  tops = lanes.rank(checked, batch)
  for lane in 0..batch.size { expect gains[lane] == quality.gain(checked, tops, lane) }
  true
}

test "any gains that fused ranking gives are exact" (seed: Int, kind: Values, weight_kind: Values) {
  var rng = random.new(seed)
  (size, signal_count, set_count) = (rng.between(1, 20), rng.between(1, 40), rng.between(1, 16))
  anchor = draw_values(edit rng, weight_kind, signal_count)
  query = draw_query(edit rng, "tea", kind, size, signal_count)
  _ = is_answered(query, anchor, draw_around(edit rng, anchor, set_count))
}

test "fused ranking settles one close pair at any place, whichever way rounding takes it" (
  seed: Int,
) {
  var rng = random.new(seed)
  var results: List<(Weights, Grade)> =
    List.filled_by(13, at => ([F32(at), 0.0, 0.0], u8(rng.below(256))))
  at = rng.below(12)
  for edit result in results[at..at + 2] {
    part = F32(rng.float())
    result.0 = [F32(at), part, 1.0 - part]
  }

  rng.shuffle(edit results)
  expect is_answered(query_of("tea", results), [0.25, 0.2, 0.1], [[0.3, 0.1, 0.1], [0.7, 0.3, 0.3]])
}

test "fused ranking answers ordinary queries itself" {
  var rng = random.new(1)
  start = web.start()
  weight_sets =
    List.filled_by(16, _ => start.map(weight => weight * F32(1.0 + 0.05 * rng.normal())))
  expect web.queries(1, 6, none, 0.0).all(query => is_answered(query, start, weight_sets))
}

test "fused ranking gives up if its error is too large for an F32" {
  weights = List.filled(40_000, F32(1.0e15))
  expect not is_answered(query_of("tea", [(weights, 1)]), weights, [weights])
}

test "fused ranking settles a pair that every rounding helps to reorder" {
  (trap, signal_count) = (each(Trap.all), each(3, 40, 1000, 3000))
  var query = trap_query(trap, signal_count, 1)
  query.candidates[1].number = 0

  // The rounding that matters is in the real score, or if that's 0, in the offset's.
  (anchor_share, share) = each((F32(1), F32(1)), (0.5, 1.0), (0.0, 1.0), (1.0, 0.0), (-1.0, 0.0))
  anchor = List.filled(signal_count, anchor_share * trap.weight)
  expect is_answered(query, anchor, [List.filled(signal_count, share * trap.weight)])
}

test "a grade in a key's last bits doesn't outweigh a tiny score" {
  tiny = F32.from_bits(u32(each(1, 2, 100, 255, 256, 511)))
  var results: List<(Weights, Grade)> = [([tiny], 0), ([0.0], 255), ([-1.0e-41], 0)]
  if each(false, true) { results = [([tiny], 255), ([0.0], 0), ([1.0e-41], 0)] }
  expect is_answered(query_of("tea", results), [1.0], [[1.0]])
}

test "a grade in a key's last bits doesn't outweigh a small lead in a large score" {
  lead = F32(each(1, 2, 30, 100, 255)) * F32.epsilon()
  query = query_of("tea", [([1.0 + lead], 0), ([1.0], 255), ([each(F32(-2.1), -3.3, -4.7)], 0)])
  expect is_answered(query, [1.0], [[1.0]])
}
