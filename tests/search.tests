// Tests that no shortcut changes which weights are chosen.

import random
import ranksweep { Digits, Limits, Options, Range }
import /src/bench/web
import ./edits { set_signal }
import ./expectations { expect_plain_report_or_refusal }
import ./samples {
  Shape, Values, brief, draw_limits, draw_queries, draw_query, draw_values, hold_constant,
  protect_one,
}

test "tuning chooses what the plain search does" (seed: Int, kind: Values, protected_count: u8) {
  var rng = random.new(seed)
  signal_count = rng.between(1, 5)
  var training = draw_queries(edit rng, "q", kind, 4, Shape { size_limit: 30, signal_count })

  // Some of the requirements suit other weights, so the search may have to mend them.
  (start, other) =
    (draw_values(edit rng, kind, signal_count), draw_values(edit rng, kind, signal_count))
  for at in 0..protected_count % 5 {
    protect_one(edit rng, edit training[at], if at == 2 { other } else { start })
  }

  expect_plain_report_or_refusal(training, start, brief(seed))
}

test "tuning chooses what the plain search does when the start displaces many results" (
  seed: Int,
  kind: Values,
  can_clash: Bool,
) {
  var rng = random.new(seed)
  signal_count = rng.between(1, 8)
  var hidden = draw_values(edit rng, :smooth, signal_count)
  training = List.filled_by(3, at => {
    size = rng.below(15)
    var query = draw_query(edit rng, "q{at}", kind, size, signal_count)
    for _ in 0..3 { protect_one(edit rng, edit query, hidden) }
    if can_clash { hidden = draw_values(edit rng, kind, signal_count) }
    query
  })

  start = draw_values(edit rng, kind, signal_count)
  expect_plain_report_or_refusal(training, start, brief(seed))
}

test "tuning chooses what the plain search does within limits" (
  seed: Int,
  kind: Values,
  weight_kind: Values,
) {
  var rng = random.new(seed)
  signal_count = rng.between(1, 5)
  (start, hidden) =
    (draw_values(edit rng, kind, signal_count), draw_values(edit rng, weight_kind, signal_count))
  var training = draw_queries(edit rng, "q", kind, 2, Shape { size_limit: 20, signal_count })

  for signal in 0..signal_count {
    if rng.chance(0.3) { hold_constant(edit training, signal, F32(rng.below(2))) }
  }

  for _ in 0..rng.below(3) { protect_one(edit rng, edit training[0], hidden) }
  limits = draw_limits(edit rng, hidden)
  expect_plain_report_or_refusal(
    training,
    start,
    Options { rounds: 2, sets_per_round: 12, seed },
    limits,
  )
}

test "tuning chooses what the plain search does beside penalties" (
  seed: Int,
  kind: Values,
  digits: Digits?,
) {
  var rng = random.new(seed)
  var training = List.filled_by(2, at => draw_query(edit rng, "q{at}", kind, 14, 2))
  for edit query in training {
    for edit candidate in query.candidates {
      candidate.signals += draw_values(edit rng, :often_tied, 2)
    }
  }

  hidden = draw_values(edit rng, :smooth, 2) + draw_values(edit rng, :uneven, 2)
  var limits = draw_limits(edit rng, hidden)
  limits.ranges.retain(range => range.signal < 2)
  for signal in 2..4 {
    limits.ranges.push(Range { signal, lowest: hidden[signal], highest: hidden[signal] })
  }

  for _ in 0..rng.below(3) { protect_one(edit rng, edit training[0], hidden) }
  options = Options { rounds: 2, sets_per_round: 12, seed, digits }
  expect_plain_report_or_refusal(training, draw_values(edit rng, kind, 4), options, limits)
}

test "tuning chooses what the plain search does with near copies" (
  seed: Int,
  kind: Values,
  weight_kind: Values,
  digits: Digits?,
) {
  var rng = random.new(seed)
  var training = List.filled_by(2, at => draw_query(edit rng, "q{at}", kind, 20, 4))
  for _ in 0..2 {
    (original, other) = (rng.below(4), rng.below(4))
    (share, unit) =
      (F32(F64(10).powi(rng.between(-5, -1))), F32(F64(-10).powi(rng.between(-9, -1))))
    set_signal(edit training, other, signals => unit * (signals[original] + share * signals[other]))
  }

  hidden = draw_values(edit rng, weight_kind, 4)
  for _ in 0..rng.below(3) { protect_one(edit rng, edit training[0], hidden) }
  limits = if rng.chance(0.7) { draw_limits(edit rng, hidden) } else { Limits {} }
  options = Options { rounds: 2, sets_per_round: 12, seed, digits }
  expect_plain_report_or_refusal(training, draw_values(edit rng, kind, 4), options, limits)
}

test "tuning chooses what the plain search does with digits" (
  seed: Int,
  kind: Values,
  weight_kind: Values,
  digits: Digits,
) {
  var rng = random.new(seed)
  signal_count = rng.between(1, 5)
  (start, hidden) =
    (draw_values(edit rng, kind, signal_count), draw_values(edit rng, weight_kind, signal_count))
  var training = draw_queries(edit rng, "q", kind, 2, Shape { size_limit: 15, signal_count })

  if rng.chance(0.3) { hold_constant(edit training, 0, 1.0) }
  pinned_by = if rng.chance(0.5) { start } else { hidden }
  for _ in 0..rng.below(8) { protect_one(edit rng, edit training[0], pinned_by) }
  limits = if rng.chance(0.5) { draw_limits(edit rng, hidden) } else { Limits {} }
  options = Options { rounds: 2, sets_per_round: 12, seed, digits }
  expect_plain_report_or_refusal(training, start, options, limits)
}

test "tuning chooses what the plain search does on a web search engine's queries" {
  training = web.queries(1, 5, :at(1), each(0.0, 0.2))
  expect_plain_report_or_refusal(training, web.start(), Options { rounds: 2, sets_per_round: 40 })
}
