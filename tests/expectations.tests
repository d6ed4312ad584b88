// What several files' tests expect of `tune`.

import ranksweep { Limits, Options, Query, Weights, compare, tune }
import ./models/plain
import ./models/plain_search { Choice }

// Tuning succeeds, and reports what the plain search chooses.
pub fn expect_plain_report(
  training: [Query],
  start: Weights,
  options: Options,
  limits: Limits = Limits {},
) {
  expected = plain_search.choose(training, start, options, limits)
  expect_report_of(expected, training, start, options, limits)
}

// The same, unless the plain search's weights displace a result. Tuning then names its query.
pub fn expect_plain_report_or_refusal(
  training: [Query],
  start: Weights,
  options: Options,
  limits: Limits = Limits {},
) {
  expected = plain_search.choose(training, start, options, limits)
  if training.first_where(each => not plain.displaced(each, expected.weights).is_empty())
      is some(query) {
    number = plain.displaced(query, expected.weights).sorted()[0]
    expect tune(training, [], start, options, limits) fails :displaced(query.name, number)
  } else {
    expect_report_of(expected, training, start, options, limits)
  }
}

fn expect_report_of(
  expected: Choice,
  training: [Query],
  start: Weights,
  options: Options,
  limits: Limits,
) {
  report = tune(training, [], start, options, limits)
  expect report.weights == expected.weights and report.progress == expected.progress
  for at, change in report.training.queries {
    expect change.top_ten_before == plain.top_ten(training[at], start)
    expect change.top_ten_after == plain.top_ten(training[at], report.weights)
  }
}

// Tuning does about as well as the `known` weights.
pub fn expect_near_known(
  queries: [Query],
  start: Weights,
  known: Weights,
  seed: Int,
  limits: Limits = Limits {},
) {
  report = tune(queries, [], start, Options { sets_per_round: 64, seed }, limits)
  expect compare(queries, report.weights, known).gain() < 0.02
}
