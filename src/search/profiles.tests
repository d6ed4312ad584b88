import random
import /tests/models/plain_statistics
import /tests/samples { Values, draw_query, query_of }

test "differences between queries don't count" {
  queries = [
    query_of("tea", [([0.0, 0.0, 0.1], 0), ([2.0e6, 2.0, 0.1], 0)]),
    query_of("empty", []),
    query_of("jam", [([4.0e6, 4.0, 7.0], 0), ([6.0e6, 6.0, 7.0], 0)]),
  ]
  expect survey(judged.check_all(queries, 3), 3).map(each => each.deviation) == [1.0e6, 1.0, 0.0]
}

test "every deviation and gap is the plain one" (seed: Int, kind: Values, shape: u8) {
  var rng = random.new(seed)
  signal_count = shape % 45
  queries = List.filled_by(3, at => draw_query(edit rng, "q{at}", kind, at * 11, signal_count))
  found = survey(judged.check_all(queries, signal_count), signal_count)
  expect found.size == signal_count
  for signal, profile in found {
    expect profile.deviation == plain_statistics.deviation_of(queries, signal)
    expect profile.usual_gap == plain_statistics.usual_gap(queries, signal)
    expect profile.narrow_gap == plain_statistics.narrow_gap(queries, signal)
  }
}

test "a signal's usual size leaves out its largest tenth, rounded up, but not all of it" {
  (count, expected) = each((0, 0.0), (1, 1.0), (2, 1.0), (10, 9.0), (11, 9.0))
  queries = List.filled_by(count, at => query_of("q{at}", [([F32(at - count)], 0)]))
  expect survey(judged.check_all(queries, 1), 1)[0].usual_size == F32(expected)
}
