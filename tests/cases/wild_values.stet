// Cases with a few values that are far larger than the rest.

import ranksweep { Limits, Range }
import /tests/edits { add_flag }
import /tests/formula
import /tests/models/plain
import ./checks { ensure, ensure_usual_start, tune_to }
import ./inputs {
  add_placeholder, formula_set, freezing, from_zero, ones, pin_top_threes, within_ten,
}

fn main() {
  for value in [F32(1.0e9), 1.0e6] { one_wild_value(value) }
  rare_spam_flag()
  placeholder_for_a_query()
}

fn one_wild_value(value: F32) {
  var queries = formula_set()
  queries[0].candidates[0].signals[0] = value
  _ = tune_to("one value of {value}", 0.99, queries, ones(6))
}

// In every twentieth query, the result that the judges' weights rank first is spam.
fn rare_spam_flag() {
  var queries = formula_set()
  leaders = queries.map(query => plain.top_ten(query, formula.judges_weights(6))[0])
  add_flag(edit queries, (at, result) => {
    if at % 20 == 19 and result.number == leaders[at] { 1.0e6 } else { 0.0 }
  })

  for report in tune_to("a rare spam flag", 0.99, queries, ones(6) + [F32(0)]) {
    ensure(report.weights[6] < 0.0, "a negative weight for spam")
  }
}

fn placeholder_for_a_query() {
  var queries = formula_set()
  add_placeholder(edit queries)
  var pinned = copy queries
  pin_top_threes(edit pinned[1..6], formula.judges_weights(6) + [F32(1)])
  at_most_ten = Limits { ranges: [Range { signal: 0, highest: 10.0 }] }
  reports = tune_to("a placeholder and a frozen weight", 0.99, queries, ones(7), freezing(0, 3.0))
    + tune_to("a placeholder and pins", 0.99, pinned, ones(7), freezing(0, 3.0))
    + tune_to("a placeholder and a loose end", 0.99, queries, ones(7), at_most_ten)
    + tune_to("a placeholder and six ranges", 0.99, queries, ones(7), Limits {
      ranges: within_ten(6),
    })
    + tune_to("a placeholder and a sign", 0.99, queries, ones(7), Limits { ranges: from_zero(1) })
  for report in reports {
    ensure_usual_start(report)
    ensure(report.weights[6] == 1.0, "the seventh weight to stay at 1")
    ensure(report.weights.all(weight => weight.abs() < 100.0), "weights on the start's scale")
  }
}
