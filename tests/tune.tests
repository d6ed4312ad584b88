import ranksweep { Options, Query, compare, tune }
import /src/bench/synthetic
import ./edits { scale_signal }
import ./samples { query_of }

// Ranks perfectly exactly when its one weight is negative.
fn backward(name: Str) -> Query { query_of(name, [([1.0], 0), ([0.0], 1)]) }

test "tuning comes close to the judges' own weights, on queries that it never saw" {
  (training, held_back) = (synthetic.queries(1, 60, 20, 7), synthetic.queries(2, 60, 20, 7))
  start = each(synthetic.even_weights(7), List.filled(7, F32(0)), List.filled(7, F32(-1)))
  report = tune(training, held_back, start, Options { sets_per_round: 48 })

  expect report.held_back.gain() > 0.1
  expect compare(held_back, report.weights, synthetic.true_weights(7)).gain() < 0.01
  expect report.held_back == compare(held_back, start, report.weights)
  expect report.training == compare(training, start, report.weights)
  expect report.progress.size == 20 and report.progress.is_sorted()
  expect report.progress[0] < report.progress[19] and report.progress[19] == report.training.after
}

test "tuning comes close to the judges when a signal is too small for the starting scale" {
  var training = synthetic.queries(1, 20, 20, 4)
  known = compare(training, synthetic.true_weights(4), synthetic.true_weights(4)).after
  scale_signal(edit training, 0, 1.0e-25)
  start = List.filled(4, F32(each(0, 1)))
  expect tune(training, [], start, Options { sets_per_round: 32 }).training.after > known - 0.01
}

test "a held-back query that disagrees with training is reported as worse" {
  contrary = query_of("jam", [([1.0], 1), ([0.0], 0)])
  report = tune([backward("tea")], [backward("milk"), contrary], [1.0])
  expect report.weights[0] < 0.0
  expect report.held_back.worse.map(change => change.name) == ["jam"]
}

test "weights that can't be beaten are returned unchanged" {
  expect tune([backward("tea")], [], [-0.3]).weights == [-0.3]
  expect tune([query_of("empty", [])], [], [0.3]).weights == [0.3]
}

test "weights that get no trials are returned unchanged" {
  expect tune([backward("tea")], [], [1.0], Options { rounds: 0 }).weights == [1.0]
}

test "weights keep their scale over many rounds" {
  options = Options { rounds: 500, sets_per_round: 1 }
  start = synthetic.even_weights(7)
  tuned = tune(synthetic.queries(1, 5, 20, 7), [], start, options).weights
  for signal, weight in tuned { expect weight.abs() < 50.0 * start[signal] }
}

test "the seed decides the weights" {
  (queries, start) = (synthetic.queries(1, 5, 20, 7), synthetic.even_weights(7))
  found = [1, 1, 2].map(seed => tune(queries, [], start, Options { rounds: 2, seed }).weights)
  expect found[0] == found[1] and found[0] != found[2]
}

test "input that can't be tuned is refused" {
  (tea, jam) = (backward("tea"), backward("jam"))
  expect tune([tea], [], []) fails :no_weights
  expect tune([], [tea], [1.0]) fails :no_training_queries
  expect tune([tea], [], [F32.infinity()]) fails :weight_out_of_range(0)
  expect tune([tea, jam], [tea], [1.0]) fails :repeated_query("tea")
  expect tune([tea], [jam, jam], [1.0]) fails :repeated_query("jam")
  expect tune([tea], [query_of("jam", [([], 0)])], [1.0]) fails :bad_query(
    "jam",
    :wrong_signal_count(1),
  )
}
