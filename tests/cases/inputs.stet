// The queries, weights and limits that several topics use.

import ranksweep { Limits, Query, Range, Weights }
import /tests/edits { add_flag, add_signal, scale_signal, set_signal }
import /tests/formula
import /tests/models/plain

pub fn formula_set(signal_count: Size = 6) -> List<Query> { formula.queries(400, signal_count) }

// The seventh signal is always 5.
pub fn with_constant() -> List<Query> {
  var queries = formula_set()
  add_signal(edit queries, (_, _) => 5.0)
  queries
}

// Every tenth result is out of stock, which makes it irrelevant.
pub fn with_stock_flag() -> List<Query> {
  var queries = formula_set()
  add_flag(edit queries, (_, result) => if result.number % 10 == 0 { 1.0 } else { 0.0 })
  queries
}

// Adds a signal that describes the query. It's 1, but q1's is a placeholder.
pub fn add_placeholder(edit queries: [Query]) {
  add_signal(edit queries, (at, _) => if at == 0 { 1.0e9 } else { 1.0 })
}

// The fifth signal grows by the `factor` and is added to the first, which makes them near copies.
pub fn mix_fifth_into_first(edit queries: [Query], factor: F32) {
  scale_signal(edit queries, 4, factor)
  set_signal(edit queries, 0, signals => signals[0] + signals[4])
}

pub fn pin_top_threes(edit queries: [Query], weights: [F32]) {
  for edit query in queries {
    top = plain.top_ten(query, weights)
    for place in 0..3 { query.candidates[top[place] - 1].required = :at(place + 1) }
  }
}

pub fn ones(count: Size) -> Weights { List.filled(count, F32(1)) }

pub fn freezing(signal: Int, weight: F32) -> Limits {
  Limits { ranges: [Range { signal, lowest: weight, highest: weight }] }
}

// Freezes the first weight at 3, and the seventh at the penalty.
pub fn beside_text_match(penalty: F32) -> Limits {
  Limits { ranges: freezing(0, 3.0).ranges + freezing(6, penalty).ranges }
}

pub fn from_zero(signal_count: Size) -> List<Range> {
  List.filled_by(signal_count, signal => Range { signal, lowest: 0.0 })
}

pub fn within_ten(signal_count: Size) -> List<Range> {
  List.filled_by(signal_count, signal => Range { signal, lowest: -10.0, highest: 10.0 })
}
