// Cases that ask for short weights.

import ranksweep { Digits, EndMet, Limits, Ndcg, Weights }
import /tests/edits { add_signal, scale_signal, set_signal }
import /tests/formula
import /tests/models/plain_digits
import ./checks { ensure, ensure_start, ensure_usual_start, tune_to }
import ./inputs { formula_set, freezing, from_zero, ones, pin_top_threes, with_constant }

fn main() {
  few_digits()
  two_digits_in_far_units()
  two_digits_within_limits()
  two_digits_beside_a_constant()
  two_digits_for_near_copies()
  two_digits_and_many_pins()
  two_digits_for_a_new_signal()
}

fn few_digits() {
  queries = formula_set()
  goals: [(Digits, Ndcg); 4] = [(1, 0.98), (2, 0.995), (3, 0.995), (6, 0.995)]
  for (digits, goal) in goals {
    for report in tune_to("{digits} digits", goal, queries, ones(6), digits: digits) {
      ensure_usual_start(report)
    }
  }

  wide = formula_set(64)
  for report in tune_to("64 short weights", 0.99, wide, ones(64), digits: 2) {
    ensure_start(report, 0.6919)
  }
}

fn two_digits_in_far_units() {
  var queries = formula_set()
  scale_signal(edit queries, 0, 1_048_576.0)
  scale_signal(edit queries, 1, 1.0 / 1_048_576.0)
  for report in tune_to("far units", 0.995, queries, ones(6), digits: 2) {
    ensure_start(report, 0.6899)
  }
}

fn two_digits_within_limits() {
  limits = Limits { ranges: freezing(0, 300.0).ranges + from_zero(6)[1..] }
  queries = formula_set()
  for report in tune_to("short weights within limits", 0.94, queries, ones(6), limits, 2) {
    ensure(report.weights[0] == 300.0, "the first to stay at 300")
    zeros = [1, 2, 3, 4, 5].filter(signal => report.weights[signal] == 0.0)
    ensure(
      report.limits_met.ends == zeros.map(signal => EndMet { signal, end: :lowest }),
      "just the weights of 0 to be at their lowest",
    )
  }
}

fn two_digits_beside_a_constant() {
  queries = with_constant()
  for report in tune_to("a long constant", 0.995, queries, ones(6) + [F32(0.12345)], digits: 2) {
    ensure(report.weights[6] == 0.12345, "the seventh as it was written")
    ensure(report.weights[..6].all(weight => plain_digits.count(weight) <= 2), "six short weights")
  }
}

// The first two weights have to nearly cancel, so the nearest two digits only reach about 0.99.
fn two_digits_for_near_copies() {
  var queries = formula_set()
  set_signal(edit queries, 1, signals => signals[0] + signals[1] / 30.0)
  _ = tune_to("near copies", 0.995, queries, [-50.0, 52.0, 0.0, 0.0, 0.0, 0.0], digits: 2)
}

// The pins pull away from the judges, so the best weights only just keep them, and hardly any
// rounding does until it's mended. Long weights reach about 0.955.
fn two_digits_and_many_pins() {
  var queries = formula_set(64)
  pin_top_threes(edit queries[..100], off_the_judges(64))
  _ = tune_to("300 pins and two digits", 0.95, queries, ones(64), digits: 2)
}

// The start's pins leave its weights too little room for two digits. A new signal is 0 in their
// queries, and gives the grade away in the rest. The start gets 0.94.
fn two_digits_for_a_new_signal() {
  var queries = formula_set(16)
  pin_top_threes(edit queries[..250], off_the_judges(16))
  add_signal(edit queries, (at, result) => if at < 250 { 0.0 } else { F32(result.grade) })
  _ = tune_to("a new signal", 0.995, queries, off_the_judges(16) + [F32(0)], digits: 2)
}

// Weights that are each up to 1 away from the judges'.
fn off_the_judges(signal_count: Size) -> Weights {
  judges = formula.judges_weights(signal_count)
  List.filled_by(signal_count, signal => judges[signal] + F32((F64(signal) * 2.3).sin()))
}
