// Tunes the whole formula set with the default options and ten seeds, and checks the reports.
// That's too slow for a test that isn't optimized, so each topic in this folder is a program, which
// run.sh builds and runs.

import ranksweep { Digits, Limits, Ndcg, Options, Query, Report, Weights, compare, tune }
import /tests/models/plain
import /tests/models/plain_digits
import /tests/models/plain_limits

// The rest of the queries are held back.
pub const training_count = 300

pub data Unmet { what: Text }

pub Unmet is Shown {
  fn text(self) -> Text { "expected {@what}" }
}

// Returns each seed's report, if they all keep the pins, the limits and the digits, and reach the
// `goal` on the held-back queries.
pub fn tune_to(
  title: Str,
  goal: Ndcg,
  queries: [Query],
  start: Weights,
  limits: Limits = Limits {},
  digits: Digits? = none,
) -> List<Report> {
  (training, held_back) = (queries[..training_count], queries[training_count..])
  reports =
    List.filled_by(10, seed => tune(training, held_back, start, Options { seed, digits }, limits))

  for report in reports {
    ensure(queries.all(query => plain.displaced(query, report.weights).is_empty()), "every pin")
    ensure(plain_limits.are_met(limits, report.weights), "every limit to be met with {title}")
    if digits is some(most) {
      ensure(plain_digits.are_short(report.weights, most, start, limits), "{most} digits at most")
    }

    ensure(
      report.training == compare(training, start, report.weights)
        and report.held_back == compare(held_back, start, report.weights),
      "the comparisons of the returned weights",
    )
  }

  reached = reports.map(report => report.held_back.after)
  ensure(reached.all(ndcg => ndcg >= goal), "{goal} with {title}, but reached {reached}")
  Console.print("{title} reached {reached}: {reports.map(report => report.weights)}")
  reports
}

// This is the held-back NDCG of six weights of 1 on the formula set.
pub fn ensure_usual_start(report: Report) { ensure_start(report, 0.5126) }

pub fn ensure_start(report: Report, ndcg: Ndcg) {
  ensure(ndcg - 0.00005 <= report.held_back.before < ndcg + 0.00005, "to start from {ndcg}")
}

pub fn ensure_no_limit_met(report: Report) {
  ensure(report.limits_met.ends.is_empty() and report.limits_met.orders.is_empty(), "no limit met")
}

pub fn ensure(is_met: Bool, what: Str) {
  if not is_met { fail Unmet { what } }
}
