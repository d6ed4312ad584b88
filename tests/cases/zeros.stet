// Cases in which weights that tie every score would seem to do best.

import ranksweep { Digits, Limits, Query, compare }
import /tests/formula
import ./checks { ensure, training_count, tune_to }
import ./inputs { formula_set, from_zero, ones, with_constant }

fn main() { numbers_that_follow_the_grades() }

// Weights that are all 0 would get an NDCG of 1 here, and 0.23 as the results were first numbered.
fn numbers_that_follow_the_grades() {
  plain_six = formula_set()
  ensure_real_gain("a sorted sheet", plain_six, none)
  ensure_real_gain("a sorted sheet and two digits", plain_six, 2)
  ensure_real_gain("a sorted sheet and a constant", with_constant(), none)
}

fn ensure_real_gain(title: Str, queries: [Query], digits: Digits?) {
  var sorted = copy queries
  for edit query in sorted { formula.number_by_grade(edit query) }
  start = ones(queries[0].candidates[0].signals.size)
  limits = Limits { ranges: from_zero(start.size) }
  for report in tune_to(title, 0.94, sorted, start, limits, digits) {
    ensure(report.weights[..6].any(weight => weight > 0.0), "a weight above 0 with {title}")
    as_first_numbered = compare(queries[training_count..], start, report.weights)
    ensure(as_first_numbered.after >= 0.94, "as good a ranking with other numbers")
  }
}
