// `runs` has how many gaps there are of each width.
fn usual_of(runs: [(Int, F32)]) -> F64 {
  var gaps = Gaps.new()
  for (count, width) in runs {
    for _ in 0..count { gaps.add(size_of(width)) }
  }

  gaps.usual()
}

test "up to a tenth of the gaps can be wild, rounded up" {
  expect usual_of([(18, 1.0), (2, 2.0e15)]) == 1.0
  expect usual_of([(17, 1.0), (3, 2.0e15)]) > 1.0e14
  expect usual_of([(18, 1.0), (3, 2.0e15)]) == 1.0
  expect usual_of([(1, 1.0), (1, 2.0e15)]) == 1.0
}

test "a rare flag isn't wild, though it can have a wild value" {
  expect usual_of([(198, 0.0), (2, 8.0)]).powi(2).to_fixed(6) == "0.640000"
  expect usual_of([(198, 0.0), (1, 8.0), (1, 1.0e9)]) == usual_of([(198, 0.0), (2, 8.0)])
}

test "one gap can't say what's wild" {
  expect usual_of([(each(0, 9), 0.0), (each(0, 1), 1.0)]) == F64.infinity()
}
