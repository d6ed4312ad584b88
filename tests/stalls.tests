// Tests that tuning does about as well as known weights, on awkward signals and within any limits
// that those weights meet.

import random { Rng }
import ranksweep { Limits, Range }
import ./edits { add_flag, scale_signal, set_signal }
import ./expectations { expect_near_known }
import ./formula
import ./samples { draw_limits, draw_values }

// A number from 10^low to 10^high, with either sign.
fn draw_size(edit rng: Rng, low: F64, high: F64) -> F32 {
  size = F32(F64(10).pow(low + (high - low) * rng.float()))
  if rng.chance(0.5) { size } else { -size }
}

test "a placeholder in any one of a query's signals doesn't stall the search" (seed: Int) {
  set_time_limit(120s)
  var rng = random.new(seed)
  var queries = formula.queries(12, 4)
  for edit query in queries {
    about_query = F32(rng.below(3))
    for edit candidate in query.candidates { candidate.signals.push(about_query) }
  }

  // Beside a weight of 1, a placeholder this large ties its query's scores.
  (signal, placeholder) = (min(rng.below(8), 4), draw_size(edit rng, 9.0, 14.9))
  for edit candidate in queries[rng.below(12)].candidates {
    candidate.signals[signal] = placeholder
  }

  known = formula.judges_weights(4) + [F32(1)]
  expect_near_known(queries, List.filled(5, F32(1)), known, seed, draw_limits(edit rng, known))
}

test "no decisive penalty stalls the search, in any units, for few results or many" (seed: Int) {
  set_time_limit(120s)
  var rng = random.new(seed)
  var queries = formula.queries(12, 4)
  (share, level_count) = ([0.005, 0.1, 0.4][rng.below(3)], rng.between(1, 3))
  unit = draw_size(edit rng, -3.0, 3.0)
  add_flag(edit queries, (_, _) => {
    if rng.chance(share) { unit * F32(rng.between(1, level_count)) } else { 0.0 }
  })

  penalty = -draw_size(edit rng, 1.5, 11.0).abs() / unit
  known = formula.judges_weights(4) + [penalty]
  var limits = draw_limits(edit rng, known)
  limits.ranges.retain(range => range.signal != 4)
  limits.ranges.push(Range {
    signal: 4,
    lowest: if penalty > 0.0 or rng.chance(0.5) { penalty } else { none },
    highest: if penalty < 0.0 or rng.chance(0.5) { penalty } else { none },
  })

  expect_near_known(queries, draw_values(edit rng, :smooth, 4) + [penalty], known, seed, limits)
}

test "two near copies don't stall the search, in any units and any places" (seed: Int) {
  set_time_limit(120s)
  var rng = random.new(seed)
  var queries = formula.queries(12, 5), known = formula.judges_weights(5)

  // The judges ignore the last signal. It's added to another, so only their difference matters.
  (other, factor) = (rng.below(4), draw_size(edit rng, 1.0, 3.5))
  unit = if rng.chance(0.5) { F32(1) } else { draw_size(edit rng, -6.0, 6.0) }
  place = rng.below(5)
  set_signal(edit queries, other, signals => signals[other] + signals[4] * factor)
  scale_signal(edit queries, 4, factor * unit)
  for edit query in queries {
    for edit candidate in query.candidates { candidate.signals.swap(place, 4) }
  }

  known[4] = -known[other] / unit
  known.swap(place, 4)
  limits = if rng.chance(0.8) { draw_limits(edit rng, known) } else { Limits {} }
  expect_near_known(queries, draw_values(edit rng, :smooth, 5), known, seed, limits)
}
