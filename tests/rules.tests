// Tests the rules in NOTES.md through `tune`, and judges its answers by the plain model.

import random
import ranksweep { Options, Placement, Query, compare, tune }
import /src/bench/synthetic
import ./edits { scale_signal }
import ./models/plain
import ./models/plain_ndcg { billionths }
import ./samples {
  Shape, Values, brief, draw_queries, draw_query, draw_values, hold_constant, protect_one, query_of,
}

const shape = Shape { size_limit: 25, signal_count: 3 }

test "held-back queries don't influence the weights" (seed: Int, kind: Values, other: Values) {
  var rng = random.new(seed)
  (training, start) =
    (draw_queries(edit rng, "training", kind, 4, shape), draw_values(edit rng, kind, 3))
  held_back = draw_queries(edit rng, "held back", other, 6, shape)
  alone = tune(training, [], start, brief(seed))
  expect tune(training, held_back, start, brief(seed)).weights == alone.weights
}

test "protected results stay in place, and training gets no worse" (seed: Int, kind: Values) {
  var rng = random.new(seed)
  var training = draw_queries(edit rng, "training", kind, 4, shape)
  start = draw_values(edit rng, kind, 3)
  for edit query in training { protect_one(edit rng, edit query, start) }

  report = tune(training, [], start, brief(seed))
  expect training.all(query => plain.displaced(query, report.weights).is_empty())
  expect report.training.gain() >= 0
}

// Result 1 is irrelevant, and leads on the first signal. The grades want it last.
fn with_notice(name: Str, required: Placement?) -> Query {
  var query = query_of(name, [([1.0, 0.0], 0), ([0.0, 2.0], 2), ([0.0, 1.0], 1)])
  query.candidates[0].required = required
  query
}

fn tuned_order(required: Placement?, start: List<F32>) -> List<Int> {
  query = with_notice("recall", required)
  plain.top_ten(query, tune([query], [], start).weights)
}

test "tuning takes all the gain that a protected result allows, and no more" {
  expect tuned_order(none, [1.0, 0.1]) == [2, 3, 1]
  expect tuned_order(:in_top(2), [1.0, 0.1]) == [2, 1, 3]
  expect tuned_order(:at(1), [1.0, 0.1]) == [1, 2, 3]
}

test "starting weights that displace a result are rejected, even if their NDCG is perfect" {
  expect tuned_order(:at(1), [0.0, 1.0]) == [1, 2, 3]
  expect tuned_order(:at(2), [0.0, 1.0]) == [2, 1, 3]
  expect tune([with_notice("recall", :at(1))], [], [0.0, 1.0], Options {
    rounds: 0,
  }) fails :displaced("recall", 1)
}

test "requirements that no weights can meet make tuning fail" {
  expect tuned_order(:at(4), [1.0, 0.1]) fails :displaced("recall", 1)

  var crowded = with_notice("recall", :at(1))
  crowded.candidates[1].required = :at(1)
  expect tune([crowded], [], [1.0, 0.1]) fails :displaced("recall", 1)
}

test "a held-back protected result can reject the weights, but can't steer them" {
  training = [with_notice("tea", none)]
  alone = tune(training, [], [1.0, 0.1])
  expect tune(training, [with_notice("recall", :in_top(3))], [1.0, 0.1]).weights == alone.weights
  expect tune(training, [with_notice("recall", :at(1))], [1.0, 0.1]) fails :displaced("recall", 1)
}

test "each of a query's many protected results can reject the weights" {
  // These all tie, so any weights leave them in order of their numbers.
  var query = query_of("recall", List.filled_by(10, _ => ([1.0], 0)))
  for edit candidate in query.candidates { candidate.required = :at(candidate.number) }
  expect tune([query], [], [1.0], brief(0)) succeeds

  number = each(1..=10)
  query.candidates[number - 1].required = :at(number % 10 + 1)
  query.candidates.reverse()
  expect tune([query], [], [1.0], brief(0)) fails :displaced("recall", number)
  expect tune([query_of("tea", [])], [query], [1.0], brief(0)) fails :displaced("recall", number)
}

test "the search keeps all of a query's protected results in place" (seed: Int, kind: Values) {
  var rng = random.new(seed)
  var training = draw_queries(edit rng, "training", kind, 3, shape)
  start = draw_values(edit rng, kind, 3)
  for _ in 0..8 { protect_one(edit rng, edit training[0], start) }

  expect plain.displaced(training[0], tune(training, [], start, brief(seed)).weights).is_empty()
}

test "just the held-back queries that got worse are listed" (seed: Int, kind: Values) {
  var rng = random.new(seed)
  (training, start) =
    (draw_queries(edit rng, "training", kind, 2, shape), draw_values(edit rng, kind, 3))
  held_back = draw_queries(edit rng, "held back", kind, 8, shape)
  report = tune(training, held_back, start, brief(seed))
  fallen = held_back.filter(query => billionths(query, report.weights) < billionths(query, start))
  expect report.held_back.worse.map(change => change.name).sorted()
    == fallen.map(query => query.name)
  expect report.held_back == compare(held_back, start, report.weights)
}

test "the search and the report agree, and the weights only change for a gain" (
  seed: Int,
  kind: Values,
  weight_kind: Values,
) {
  var rng = random.new(seed)
  training = draw_queries(edit rng, "training", kind, 3, shape)
  start = draw_values(edit rng, weight_kind, 3)
  report = tune(training, [], start, brief(seed))
  gain = training.sum(query => billionths(query, report.weights) - billionths(query, start))
  expect gain > 0 or report.weights.map(F32.bits) == start.map(F32.bits)
  expect report.progress.last() == report.training.after
}

test "a signal that only varies between queries keeps its weight" (seed: Int) {
  var rng = random.new(seed)
  var training = draw_queries(edit rng, "training", :smooth, 3, shape)
  for at, edit query in training {
    for edit candidate in query.candidates { candidate.signals[1] = F32(at) + 0.1 }
  }

  start = draw_values(edit rng, :smooth, 3)
  expect tune(training, [], start, brief(seed)).weights[1] == start[1]
}

test "a query with nothing relevant doesn't turn a spam penalty into a bonus" {
  tea = query_of("tea", [([1.0, 0.0], 0), ([0.0, 0.0], 1)])
  spam = query_of("spam", [([0.0, 1.0], 0), ([0.0, 0.0], 0)])
  expect tune([tea, spam], [], [1.0, -1.0], Options { seed: 2 }).weights[1] == -1.0
}

test "queries whose results all have one grade don't influence the weights" (
  seed: Int,
  kind: Values,
  other: Values,
) {
  var rng = random.new(seed)
  var training = draw_queries(edit rng, "training", kind, 3, shape)
  start = draw_values(edit rng, kind, 3)
  protect_one(edit rng, edit training[0], start)
  alone = tune(training, [], start, brief(seed))

  var added = draw_queries(edit rng, "added", other, 4, shape)
  for edit query in added {
    grade = u8(rng.below(3))
    for edit candidate in query.candidates { candidate.grade = grade }
    training.insert(rng.between(0, training.size), query)
  }

  report = tune(training, [], start, brief(seed))
  expect report.weights == alone.weights

  // They still count toward the means.
  total = training.sum(query => billionths(query, report.weights))
  expect report.training.after.units == total / training.size
  expect report.progress.last() == report.training.after
}

test "a spam penalty that training never sees survives, when all the weights have to shrink" {
  // The second signal is as small as a likelihood, so it wants a weight above 1e15.
  var training = synthetic.queries(1, 5, 20, 4)
  scale_signal(edit training, 1, 1.0e-20)
  hold_constant(edit training, 3, 0.0)
  tuned = tune(training, [], [100.0, 1.0, 1.0, -100.0], Options { sets_per_round: 20 }).weights
  pages = query_of("tea", [([0.005, 0.0, 0.0, 1.0], 0), ([0.0, 0.0, 0.0, 0.0], 1)])
  expect plain.top_ten(pages, tuned) == [2, 1]
}

test "in any units, a signal that never varies keeps its say against the others" (seed: Int) {
  var rng = random.new(seed)
  units = List.filled_by(6, _ => F32(F64(10).powi(rng.between(-30, 5))))
  start = List.filled_by(6, _ => F32(rng.normal() * F64(10).powi(rng.between(0, 14))))
  var training = List.filled_by(2, at => draw_query(edit rng, "q{at}", :smooth, 15, 6))
  unvaried = rng.below(6)
  for signal, unit in units { scale_signal(edit training, signal, unit) }
  hold_constant(edit training, unvaried, 0.0)

  tuned = tune(training, [], start, brief(seed)).weights
  share = F64(tuned[unvaried]) / start[unvaried]
  expect 0.0 < share <= 1.0

  // A round can lengthen or shorten the other weights, though not by this much.
  (before, after) = (score_size(start, units, unvaried), score_size(tuned, units, unvaried))
  expect 0.01 < after / before / share < 100.0
}

// How large a typical score is, without one of the signals.
fn score_size(weights: [F32], units: [F32], left_out: Int) -> F64 {
  var size = 0.0
  for signal, weight in weights {
    if signal != left_out { size += (F64(weight) * units[signal]).abs() }
  }

  size
}
