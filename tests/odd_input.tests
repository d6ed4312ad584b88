// The search has guards that aren't proved. This looks for valid input that reaches one, or that
// makes a shortcut change an answer.

import random { Rng }
import ranksweep { Digits, Limits, Options, Query }
import ./expectations { expect_plain_report, expect_plain_report_or_refusal }
import ./models/plain_limits
import ./samples { Values, draw_limits, draw_query, draw_values, protect_one, query_of }

// How one signal varies among a query's results.
type Pattern = free | constant | one_outlier | last_bits | copies_another

fn draw_value(edit rng: Rng) -> F32 {
  kind = Values.all[rng.below(Values.all.size)]
  draw_values(edit rng, kind, 1)[0]
}

// Each signal has its own pattern, and some results have the same signals.
fn draw_odd_query(edit rng: Rng, name: Str, kind: Values, signal_count: Size) -> Query {
  // These are around the sizes of a top ten, a vector and a pass over a sketch.
  sizes = [0, 1, 2, 9, 10, 11, 12, 15, 16, 17, 33, 47, 48, 49, 65]
  size = sizes[rng.below(sizes.size)]
  var query = draw_query(edit rng, name, kind, size, signal_count)
  for signal in 0..signal_count {
    (pattern, usual) = (Pattern.all[rng.below(Pattern.all.size)], draw_value(edit rng))
    for at, edit candidate in query.candidates {
      candidate.signals[signal] = match pattern {
        :free => candidate.signals[signal]
        :constant => usual
        :one_outlier => if at == signal % size { draw_value(edit rng) } else { usual }
        :last_bits => usual * (1.0 - F32(rng.below(3)) * F32.epsilon())
        :copies_another => -candidate.signals[signal / 2]
      }
    }
  }

  for at in 1..size {
    if rng.chance(0.1) {
      query.candidates[at].signals = query.candidates[rng.below(at)].signals
    }
  }

  query
}

test "odd input gets the plain search's report" (seed: Int, kind: Values, weight_kind: Values?) {
  var rng = random.new(seed)
  signal_count = [1, 2, 3, 4, 5, 15, 16, 17, 33][rng.below(9)]
  start = if weight_kind is some(only) {
    draw_values(edit rng, only, signal_count)
  } else {
    List.filled_by(signal_count, _ => draw_value(edit rng))
  }

  var training = List.filled_by(2, at => draw_odd_query(edit rng, "q{at}", kind, signal_count))
  for _ in 0..rng.below(3) { protect_one(edit rng, edit training[0], start) }
  expect_plain_report(training, start, Options {
    rounds: 2,
    sets_per_round: rng.between(1, 18),
    seed,
  })
}

test "odd input gets the plain search's report within odd limits" (seed: Int, kind: Values) {
  var rng = random.new(seed)
  signal_count = rng.between(1, 5)
  start = List.filled_by(signal_count, _ => draw_value(edit rng))
  hidden = List.filled_by(signal_count, _ => draw_value(edit rng))
  (query, limits) =
    (draw_odd_query(edit rng, "tea", kind, signal_count), draw_limits(edit rng, hidden))
  expect_plain_report([query], start, Options { rounds: 2, sets_per_round: 8, seed }, limits)
}

test "odd input gets the plain search's report with digits" (
  seed: Int,
  kind: Values,
  digits: Digits,
) {
  var rng = random.new(seed)
  signal_count = rng.between(1, 5)
  start = List.filled_by(signal_count, _ => draw_value(edit rng))
  hidden = List.filled_by(signal_count, _ => draw_value(edit rng))
  var query = draw_odd_query(edit rng, "tea", kind, signal_count)
  limits = if rng.chance(0.5) { draw_limits(edit rng, hidden) } else { Limits {} }
  moved = plain_limits.moved_inside(limits, start)
  for _ in 0..rng.below(4) { protect_one(edit rng, edit query, moved) }
  options = Options { rounds: 2, sets_per_round: 8, seed, digits }
  expect_plain_report([query], start, options, limits)
}

test "every mix of the largest and smallest numbers gets the plain search's report" {
  values: [F32; 5] = [1.0e15, -1.0e15, 1.0, F32.from_bits(1), -0.0]
  (usual, rare, weight) = (each(values), each(values), each(values))
  query = query_of(
    "tea",
    List.filled_by(12, at => ([if at < 2 { rare } else { usual }, rare], u8(at * 23))),
  )
  expect_plain_report([query], [weight, usual], Options { rounds: 2, sets_per_round: 4 })
}

test "the largest and smallest result numbers and seeds get the plain search's report" {
  var query = query_of("tea", List.filled_by(12, at => ([F32(at % 3)], u8(at))))
  (query.candidates[0].number, query.candidates[9].number) = (Int.max_value(), Int.min_value())
  seed = each(Int.min_value(), Int.max_value())
  expect_plain_report([query], [-1.0], Options { rounds: 2, sets_per_round: 4, seed })
}

test "odd input whose start displaces results is mended or refused" (seed: Int, kind: Values) {
  var rng = random.new(seed)
  signal_count = [1, 2, 3, 5, 17][rng.below(5)]
  (start, hidden) = (
    draw_values(edit rng, kind, signal_count),
    List.filled_by(signal_count, _ => draw_value(edit rng)),
  )
  var query = draw_odd_query(edit rng, "tea", kind, signal_count)
  for _ in 0..3 { protect_one(edit rng, edit query, hidden) }
  options = Options { rounds: 1, sets_per_round: rng.between(1, 50), seed }
  expect_plain_report_or_refusal([query], start, options)
}
