// Tests that tuning doesn't gain by tying every score, which leaves the ranking to the numbers.

import random
import ranksweep { Digits, Limits, Query, Range, Report, tune }
import ./formula { number_by_grade }
import ./models/plain_statistics
import ./samples {
  Values, brief, draw_limits, draw_query, draw_values, hold_constant, is_near, protect_one,
  query_of,
}

// The relevant result is only first if the two tie.
fn best_if_tied() -> Query { query_of("tea", [([0.0], 1), ([1.0], 0)]) }

fn tune_from(start: F32, query: Query) -> Report {
  tune([query], [], [start], limits: Limits { ranges: [Range { signal: 0, lowest: 0.0 }] })
}

test "a weight of 0 isn't chosen for the sake of a tie" {
  report = tune_from(1.0, best_if_tied())
  expect report.weights == [1.0] and is_near(report.training.after, 0.63092975)
}

test "a weight of 0 comes back if it's the moved start" {
  expect tune_from(each(0.0, -1.0), best_if_tied()).weights == [0.0]
}

test "a weight of 0 isn't chosen to put a protected result in place" {
  var pinned = best_if_tied()
  pinned.candidates[0].required = :at(1)
  expect tune_from(1.0, pinned) fails :displaced("tea", 1)
  expect tune_from(0.0, pinned).weights == [0.0]
}

test "however well ties do, a signal that varies has a weight, unless the start is kept" (
  seed: Int,
  kind: Values,
  digits: Digits?,
) {
  var rng = random.new(seed)
  signal_count = rng.between(1, 4)
  var training = List.filled_by(2, at => draw_query(edit rng, "q{at}", kind, 12, signal_count))
  for edit query in training { number_by_grade(edit query) }
  if rng.chance(0.3) { hold_constant(edit training, 0, 5.0) }

  // Zeros are allowed, and keep any pin.
  zeros = List.filled(signal_count, F32(0))
  if rng.chance(0.3) { protect_one(edit rng, edit training[0], zeros) }
  (start, limits) = (draw_values(edit rng, kind, signal_count), draw_limits(edit rng, zeros))
  report = tune(training, [], start, brief(seed, digits), limits) catch :displaced(_, _) { return }

  varying = plain_statistics.varying(training, signal_count)
  expect report.weights == report.moved_start or varying.any(at => report.weights[at] != 0.0)
}
