// Cases in which a limit holds one weight far above the others.

import ranksweep { Limits, Range }
import /tests/formula
import ./checks { ensure_start, tune_to }
import ./inputs { beside_text_match, freezing, ones, pin_top_threes, with_stock_flag, within_ten }

fn main() {
  large_fixed_penalty()
  pins_beside_a_large_penalty()
}

fn large_fixed_penalty() {
  queries = with_stock_flag()
  start = ones(6) + [F32(-1.0e6)]
  at_most = Limits { ranges: freezing(0, 3.0).ranges + [Range { signal: 6, highest: -1.0e6 }] }
  in_ranges = Limits { ranges: freezing(6, -1.0e6).ranges + within_ten(6) }
  reports = tune_to("a large penalty", 0.99, queries, start, beside_text_match(-1.0e6))
    + tune_to("a large penalty and two digits", 0.99, queries, start, beside_text_match(-1.0e6), 2)
    + tune_to(
      "a smaller penalty",
      0.99,
      queries,
      ones(6) + [F32(-1.0e4)],
      beside_text_match(-1.0e4),
    )
    + tune_to("a penalty with one end", 0.99, queries, start, at_most)
    + tune_to("a penalty and six ranges", 0.99, queries, start, in_ranges)
  for report in reports { ensure_start(report, 0.5259) }
}

fn pins_beside_a_large_penalty() {
  for penalty in [F32(-1.0e4), -1.0e6] {
    var queries = with_stock_flag()
    pin_top_threes(edit queries[..5], formula.judges_weights(6) + [penalty])
    _ = tune_to(
      "15 pins and {penalty}",
      0.99,
      queries,
      ones(6) + [penalty],
      beside_text_match(penalty),
    )
  }
}
