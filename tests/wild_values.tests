// Tests that tuning does about as well as known weights, whatever a few of the values are.

import random { Rng }
import ranksweep { Query, Weights }
import ./expectations { expect_near_known }
import ./formula
import ./models/plain

fn draw_unit(edit rng: Rng) -> F32 { F32(F64(10).powi(rng.between(-6, 4))) }

// Replaces one value with another that's from a thousand to 1e11 times the signal's unit.
fn spoil(edit rng: Rng, edit queries: [Query], signal: Int, unit: F32) {
  wild = F32((2.0 * rng.float() - 1.0).sign() * F64(10).pow(3.0 + 7.9 * rng.float())) * unit
  edit candidates = queries[rng.below(queries.size)].candidates
  candidates[rng.below(candidates.size)].signals[signal] = wild
}

test "a few wild values don't stall the search" (seed: Int, is_sorted: Bool) {
  var rng = random.new(seed)
  var queries = formula.queries(12, 4)
  units = List.filled_by(4, _ => draw_unit(edit rng))

  // Like a timestamp, a signal may vary by far less than its size.
  offsets = List.filled_by(4, _ => F32(rng.below(2) * 1000))
  for edit query in queries {
    if is_sorted { query.candidates.sort_by(each => each.signals[0]) }
    for at, edit candidate in query.candidates {
      candidate.number = at
      for signal, edit value in candidate.signals {
        value = (value + offsets[signal]) * units[signal]
      }
    }
  }

  for _ in 0..rng.between(1, 4) {
    signal = rng.below(4)
    spoil(edit rng, edit queries, signal, units[signal])
  }

  judges = formula.judges_weights(4)
  known: Weights = List.filled_by(4, signal => judges[signal] / units[signal])
  expect_near_known(queries, units.map(unit => 1.0 / unit), known, seed)
}

test "a rare flag is tuned in any units, even if it has a wild value" (
  seed: Int,
  is_spoiled: Bool,
) {
  var rng = random.new(seed)
  var queries = formula.queries(12, 4)
  unit = draw_unit(edit rng)
  usual = F32(rng.below(3)) * unit
  for at, edit query in queries {
    leader = plain.top_ten(query, formula.judges_weights(4))[0]
    for edit candidate in query.candidates {
      is_spam = at % 3 == 0 and candidate.number == leader
      candidate.signals.push(if is_spam { usual + unit } else { usual })
      if is_spam { candidate.grade = 0 }
    }
  }

  if is_spoiled { spoil(edit rng, edit queries, 4, unit) }
  known = formula.judges_weights(4) + [-10.0 / unit]
  expect_near_known(queries, [1.0, 1.0, 1.0, 1.0, 0.0], known, seed)
}
