import ../core/judged
import /tests/samples { Values, draw_query, draw_values }
import ./fixtures { gauge_of, setup_of }
import ./gauge { Gauge }
import ./profiles

// The first signal is a million times the second, and the third never varies.
fn sample_setup() -> Setup { setup_of(gauge_of([1.0e6, 1.0, 0.0]), [0.0, 2.0, 5.0]) }

test "a proposal is put on the start's scale" {
  setup = sample_setup()
  expect Proposer.new(setup, Fitter.new(setup), 1).rescaled([0.0, -8.0, 5.0]) == [0.0, -2.0, 5.0]
}

expect average([[1.0, 0.1], [2.0, 0.1], [6.0, 0.1]]) == [3.0, 0.1]
expect along_line([1.0, 0.1], [3.0, 0.1])[..3] == [[2.0, 0.1], [3.0, 0.1], [4.0, 0.1]]

test "a step suits its signal's units, and leaves a signal that never varies alone" {
  setup = sample_setup()
  fitter = Fitter.new(setup)
  var proposer = Proposer.new(setup, fitter, 1)
  for _ in 0..100 {
    moved = proposer.move_all([0.0, 0.0, 5.0])
    expect 0.0 < moved[0].abs() < 1.0e-5 and moved[1] != 0.0 and moved[2] == 5.0
    expect proposer.move_one([0.0, 0.0, 0.0]).count(weight => weight != 0.0) <= 1
  }
}

test "proposals stay in range, so that scores stay finite" (seed: Int, kind: Values) {
  var rng = random.new(seed)
  query = draw_query(edit rng, "tea", kind, 2, 4)
  var weights = draw_values(edit rng, :extreme, 4)
  setup = setup_of(Gauge.new(profiles.survey([judged.check(query, 4)], 4), []), weights)
  fitter = Fitter.new(setup)
  var proposer = Proposer.new(setup, fitter, seed)
  for _ in 0..20 {
    moved = [proposer.move_all(weights), proposer.move_one(weights)]
    ahead = along_line(weights, average(moved))
    expect input.check_weight_sets([moved[0], moved[1], average(moved)]) succeeds
    expect input.check_weight_sets(ahead + [proposer.rescaled(weights)]) succeeds
    weights = ahead[rng.below(ahead.size)]
  }
}
