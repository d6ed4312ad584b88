import ../core/input { Query }
import /tests/edits { set_signal }
import /tests/formula

// The last signal becomes `slope` times the first, with `share` of itself added.
fn with_copy(query_count: Size, signal_count: Size, slope: F32, share: F32) -> List<Query> {
  var queries = formula.queries(query_count, signal_count)
  last = signal_count - 1
  set_signal(edit queries, last, signals => slope * (signals[0] + share * signals[last]))
  queries
}

fn found_in(queries: [Query]) -> List<Pair> {
  signal_count = queries[0].candidates[0].signals.size
  checked = judged.check_all(queries, signal_count)
  find(checked, profiles.survey(checked, signal_count))
}

test "a near copy is measured in any units, even beside wild values" {
  slope = each(F32(1), -1.0e-20, 1.0e9)
  var queries = with_copy(40, 3, slope, 0.01)
  for at in 0..10 { queries[at].candidates[at].signals[at % 2 * 2] = 1.0e15 }
  [pair] = found_in(queries) else panic("there's one pair")
  expect pair.first == 0 and pair.second == 2
  expect 0.999 < pair.slope / slope < 1.001 and 0.009 < pair.own_share < 0.011
}

test "a copy is near if from a 50,000th to an eighth of it is its own" {
  (share, count) = each((0.0, 0), (1.5e-5, 0), (3.0e-5, 1), (0.1, 1), (0.15, 0))
  expect found_in(with_copy(20, 3, 0.7, F32(share))).size == count
}

test "finding a near copy takes 16 pairs of results, and signals at most 256 apart" {
  (result_count, signal_count, count) = each((32, 257, 1), (32, 258, 0), (31, 2, 0))
  var queries = with_copy(1, signal_count, 1.0, 0.01)
  queries[0].candidates.truncate(result_count)
  expect found_in(queries).size == count
}

test "of three that are alike, only the closest two are paired" {
  var queries = with_copy(20, 3, 1.0, 0.001)
  set_signal(edit queries, 1, signals => signals[0] + 0.05 * signals[1])
  expect found_in(queries).map(pair => (pair.first, pair.second)) == [(0, 2)]
}
