// Tests tuning from starting weights that displace protected results.

import random { Rng }
import ranksweep { Options, Query, Weights, tune }
import ./edits { scale_signal }
import ./models/plain
import ./samples { Values, draw_query, draw_values, protect_one, query_of }

// Queries with random grades, and up to three pins each that some hidden weights keep.
fn draw_pinned(edit rng: Rng, signal_count: Size) -> List<Query> {
  hidden = draw_values(edit rng, :smooth, signal_count)
  List.filled_by(rng.between(1, 6), at => {
    size = rng.between(2, 25)
    var query = draw_query(edit rng, "q{at}", :smooth, size, signal_count)
    for _ in 0..3 { protect_one(edit rng, edit query, hidden) }
    query
  })
}

fn keeps_pins(queries: [Query], weights: Weights) -> Bool {
  queries.all(query => plain.displaced(query, weights).is_empty())
}

test "pins that some weights keep are kept, from any start and in any units" (seed: Int) {
  var rng = random.new(seed)
  signal_count = rng.between(1, 24)
  var training = draw_pinned(edit rng, signal_count)
  units = List.filled_by(signal_count, _ => F32(F64(2).powi(rng.between(-10, 10))))
  for signal, unit in units { scale_signal(edit training, signal, unit) }

  start = draw_values(edit rng, if rng.chance(0.5) { :smooth } else { :often_tied }, signal_count)
  report = tune(training, [], start, Options { sets_per_round: 32, seed })
  expect keeps_pins(training, report.weights)
  expect 20 <= report.progress.size <= if keeps_pins(training, start) { 20 } else { 200 }
  expect report.progress.last() == report.training.after
}

test "held-back queries don't influence the extra rounds either" (seed: Int, kind: Values) {
  var rng = random.new(seed)
  (training, start) = (draw_pinned(edit rng, 8), draw_values(edit rng, :smooth, 8))
  options = Options { rounds: 10, sets_per_round: 32, seed }
  alone = tune(training, [], start, options)

  var held_back = draw_query(edit rng, "held back", kind, 20, 8)
  protect_one(edit rng, edit held_back, alone.weights)
  report = tune(training, [held_back], start, options)
  expect report.weights == alone.weights and report.progress == alone.progress
}

test "a held-back pin that the start breaks earns no extra rounds" {
  tea = query_of("tea", [([1.0], 0), ([0.0], 1)])
  var recall = Query { ..tea, name: "recall" }
  recall.candidates[1].required = :at(1)
  expect tune([tea], [recall], [1.0]).progress.size == 20
}

test "pins that need a weight to stay exactly 0 are kept" (seed: Int) {
  // Only a tie has the first three in order, though the grades want a positive first weight.
  var query = query_of("tea", [([0.0, 0.0], 0), ([1.0, 0.0], 3), ([-1.0, 0.0], 0), ([0.0, 1.0], 0)])
  for edit candidate in query.candidates { candidate.required = :at(candidate.number % 4 + 1) }
  report = tune([query], [], [0.0, 0.0], Options { rounds: 2, seed })
  expect report.training.queries[0].top_ten_after == [4, 1, 2, 3]
}

test "two results can't both be first" {
  var query = query_of("a", [([1.0], 0), ([1.0], 1)])
  for edit candidate in query.candidates { candidate.required = :at(1) }
  expect tune([query], [], [1.0]) fails :displaced("a", 2)
}
