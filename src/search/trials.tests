import ../core/judged
import ../shortcuts/sketch { Frame }
import /tests/samples { query_of }
import ./fixtures { gauge_of, setup_of }
import ./profiles

test "sets that displace a result fill up the best, fewest displaced and then highest NDCG first" {
  // Each query is ranked by one signal. Two want its weight positive, and the third negative.
  var queries = [
    query_of("tea", [([0.0, 0.0, 0.0], 0), ([1.0, 0.0, 0.0], 0)]),
    query_of("jam", [([0.0, 0.0, 0.0], 0), ([0.0, 1.0, 0.0], 0)]),
    query_of("milk", [([0.0, 0.0, 1.0], 0), ([0.0, 0.0, 0.0], 1)]),
  ]
  for edit query in queries[..2] { query.candidates[1].required = :at(1) }
  ranked: List<Weights> = [
    [1.0, 1.0, 1.0],
    [1.0, -1.0, -1.0],
    [-1.0, 1.0, 1.0],
    [1.0, -1.0, 1.0],
    [-1.0, -1.0, -1.0],
  ]
  checked = judged.check_all(queries, 3)
  count = each(1..=5)
  frame = Frame.new(profiles.survey(checked, 3), ranked[0])
  sweeper = Sweeper.new(checked, frame)
  setup = setup_of(gauge_of([1.0, 1.0, 1.0]), ranked[0])
  fitter = Fitter.new(setup)
  var judge = Judge.new(setup, sweeper, fitter)

  // It makes no difference which sets were measured before.
  judge.prepare(ranked[4], ranked[each(0..=5)..])
  found = judge.best(ranked[0], [4, 2, 3, 1, 0].map(at => ranked[at]), count)
  expect found.map(trial => trial.weights) == ranked[..count]
}

test "a barred set loses to any other, and barred sets go by their NDCG" {
  (low, high) = (Outcome { standing: :barred, total: 0 }, Outcome { standing: :barred, total: 1 })
  worst = Outcome { standing: :displaces(Int.max_value()), total: 0 }
  expect worst.beats(high) and not high.beats(worst)
  expect high.beats(low) and not low.beats(high) and not high.is_acceptable()
}
