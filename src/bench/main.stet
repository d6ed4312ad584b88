// Times the lanes against a plain sort, and then a whole tuning run, on made-up queries.

import random
import ranksweep { Candidate, Query, Weights }
import /tests/plain
import ./synthetic

const usage = "usage: bench QUERIES RESULTS SIGNALS, each a whole number from 1 up"

fn main() -> u8 {
  counts = Env.args().map(arg => count_in(arg.to_int()))
  [some(query_count), some(result_count), some(signal_count)] = counts else {
    Log.line(usage)
    return 2
  }

  training = synthetic.queries(1, query_count, result_count, signal_count)
  held_back = synthetic.queries(2, query_count.ceil_div(4), result_count, signal_count)
  check_ties(training.first_items(200), signal_count)
  time_top_tens(training.first_items(200), synthetic.true_weights(signal_count))
  time_tuning(training, held_back, signal_count)
  0
}

fn count_in(number: Int?) -> Size? {
  count = try Size.of(try number)
  if count >= 1 { count } else { none }
}

// Tests run the lanes one at a time, so this tries ties on the real vector instructions.
fn check_ties(queries: [Query], signal_count: Size) {
  var rng = random.new(4)
  weight_sets =
    List.filled_by(20, _ => List.filled_by(signal_count, _ => F32(rng.between(-2, 2)) / 10.0))
  for query in queries {
    candidates =
      query.candidates.map(each => Candidate { ..each, signals: each.signals.map(F32.sign) })
    coarse = Query { name: query.name, candidates }
    by_sorting = weight_sets.map(weights => plain.top_ten(coarse, weights))
    if ranksweep.top_tens(coarse, weight_sets) != by_sorting {
      panic("the lanes broke a tie wrongly")
    }
  }
}

// Ranks each query under 256 sets of weights near `center`, as a round does.
fn time_top_tens(queries: [Query], center: Weights) {
  var rng = random.new(3)
  weight_sets = List.filled_by(256, _ => center.map(weight => weight * F32(0.5 + rng.float())))

  began = Clock.monotonic()
  by_lanes = queries.map(query => ranksweep.top_tens(query, weight_sets))
  lanes_ended = Clock.monotonic()
  by_sorting = queries.map(query => weight_sets.map(weights => plain.top_ten(query, weights)))
  sorting_time = Clock.monotonic() - lanes_ended

  if by_lanes != by_sorting { panic("the lanes and the plain sort disagree") }
  Console.print("{queries.size * weight_sets.size} top tens on one core:")
  Console.print("  {lanes_ended - began} in lanes, and {sorting_time} by sorting")
}

fn time_tuning(training: [Query], held_back: [Query], signal_count: Size) {
  start = synthetic.even_weights(signal_count)
  began = Clock.monotonic()
  report = ranksweep.tune(training, held_back, start)
  Console.print("Tuning took {Clock.monotonic() - began}:")

  target = ranksweep.compare(held_back, start, synthetic.true_weights(signal_count)).after
  Console.print("  held-back NDCG went from {report.held_back.before} to {report.held_back.after}")
  Console.print("  the judges' own weights get {target}")
  Console.print("  the tuned weights begin {report.weights.first_items(6)}")
}
