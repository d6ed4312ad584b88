// Tests that tuning doesn't gain by tying every score, which leaves the ranking to the numbers.

import ranksweep { Limits, Query, Range, Report, tune }
import ./samples { is_near, query_of }

// The relevant result is only first if the two tie.
fn best_if_tied() -> Query { query_of("tea", [([0.0], 1), ([1.0], 0)]) }

fn tune_from(start: F32, query: Query) -> Report {
  tune([query], [], [start], limits: Limits { ranges: [Range { signal: 0, lowest: 0.0 }] })
}

test "a weight of 0 isn't chosen for the sake of a tie" {
  report = tune_from(1.0, best_if_tied())
  expect report.weights == [1.0] and is_near(report.training.after, 0.63092975)
}

test "it comes back if it's the moved start" {
  expect tune_from(each(0.0, -1.0), best_if_tied()).weights == [0.0]
}

test "nor is it chosen to put a protected result in place" {
  var pinned = best_if_tied()
  pinned.candidates[0].required = :at(1)
  expect tune_from(1.0, pinned) fails :displaced("tea", 1)
  expect tune_from(0.0, pinned).weights == [0.0]
}
