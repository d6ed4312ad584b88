// The easiest case and the hardest.

import ranksweep { Limits, Order }
import ./checks { ensure, ensure_no_limit_met, ensure_usual_start, tune_to }
import ./inputs {
  add_placeholder, beside_text_match, formula_set, mix_fifth_into_first, ones, pin_top_threes,
  with_stock_flag,
}

fn main() {
  plain_set()
  every_awkward_signal()
}

fn plain_set() {
  queries = formula_set()
  results = queries[0].candidates
  ensure(
    results[0].signals.map(value => value * 1024.0) == [-753, -463, 512, 756, -774, -893]
      and results[..6].map(each => each.grade) == [0, 2, 1, 0, 0, 1],
    "q1's known signals and grades",
  )
  for report in tune_to("the plain set", 0.99, queries, ones(6)) { ensure_usual_start(report) }
}

// Near copies, a large penalty, a placeholder, pins and limits, all at once.
fn every_awkward_signal() {
  var queries = with_stock_flag()
  add_placeholder(edit queries)
  mix_fifth_into_first(edit queries, 100.0)
  pin_top_threes(edit queries[1..6], [3.0, 2.0, -1.0, 1.0, -3.0, 0.0, -1.0e6, 1.0])
  start = ones(6) + [F32(-1.0e6), 1.0]
  limits = Limits { ..beside_text_match(-1.0e6), orders: [Order { higher: 1, lower: 3 }] }
  long = tune_to("every awkward signal", 0.999, queries, start, limits)
  short = tune_to("every awkward signal and three digits", 0.999, queries, start, limits, 3)
  for report in long + short {
    ensure(report.held_back.before == 0.234421934, "to start from 0.234421934")
    ensure(report.weights[7] == 1.0, "the eighth weight to stay at 1")
    ensure_no_limit_met(report)
  }

  ensure(long[0].progress.size == 60 and short[0].progress.size == 60, "60 rounds with seed 0")
  ensure(
    short[0].weights == [3.0, 2.0, -1.02, 0.995, -3.0, 0.00149, -1.0e6, 1.0],
    "the known short weights with seed 0",
  )
}
