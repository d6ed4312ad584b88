import /src/judged
import /tests/samples { Values, draw_query, draw_values }
import ./fixtures { gauge_of }
import ./profiles

// The first signal is a million times the second, and the third never varies.
fn sample_proposer() -> Proposer {
  Proposer.new(gauge_of([1.0e6, 1.0, 0.0]), [0.0, 2.0, 5.0], no_limits(3), 1)
}

fn no_limits(signal_count: Size) -> Region { limits.check(input.Limits {}, signal_count) }

expect sample_proposer().rescaled([0.0, -8.0, 5.0]) == [0.0, -2.0, 5.0]
expect average([[1.0, 0.1], [2.0, 0.1], [6.0, 0.1]]) == [3.0, 0.1]
expect along_line([1.0, 0.1], [3.0, 0.1])[..3] == [[2.0, 0.1], [3.0, 0.1], [4.0, 0.1]]

test "a step suits its signal's units, and leaves a signal that never varies alone" {
  var proposer = sample_proposer()
  for _ in 0..100 {
    moved = proposer.move_all([0.0, 0.0, 5.0])
    expect 0.0 < moved[0].abs() < 1.0e-5 and moved[1] != 0.0 and moved[2] == 5.0
    expect proposer.move_one([0.0, 0.0, 0.0]).count(weight => weight != 0.0) <= 1
  }
}

test "proposals stay in range, so that scores stay finite" (seed: Int, kind: Values) {
  var rng = random.new(seed)
  query = draw_query(edit rng, "tea", kind, 2, 4)
  var weights = draw_values(edit rng, :extreme, 4)
  gauge = Gauge.new(profiles.survey([judged.check(query, 4)], 4), [])
  var proposer = Proposer.new(gauge, weights, no_limits(4), seed)
  for _ in 0..20 {
    moved = [proposer.move_all(weights), proposer.move_one(weights)]
    ahead = along_line(weights, average(moved))
    expect input.check_weight_sets([moved[0], moved[1], average(moved)]) succeeds
    expect input.check_weight_sets(ahead + [proposer.rescaled(weights)]) succeeds
    weights = ahead[rng.below(ahead.size)]
  }
}
