// Times the lanes against a plain sort, and then a whole tuning run, on made-up queries.

import random
import ranksweep { Candidate, Digits, Limits, Options, Placement, Query, Range, Weights }
import /tests/models/plain
import ./synthetic
import ./web

const usage =
  "usage: bench QUERIES RESULTS SIGNALS, or bench web QUERIES TOP OVERLAP [LOWEST] [digits DIGITS]"

// The web load's protected results have to stay in the TOP 1 to 10, and with 0 there are none. Its
// signals have OVERLAP percent of their variance in common. Every weight has to be at least LOWEST.
fn main() -> u8 {
  var args = Env.args(), options = Options {}
  if args is [mode, _, _, _, .., word, count]
      and mode == "web"
      and word == "digits"
      and Digits.of(count.to_int() else 0) is some(digits) {
    options.digits = digits
    args.truncate(args.size - 2)
  }

  if args is [mode, queries, top, overlap, ..]
      and mode == "web"
      and count_in(queries.to_int()) is some(count)
      and top.to_int() is some(lowest)
      and 0 <= lowest <= 10
      and overlap.to_int() is some(percent)
      and 0 <= percent <= 100
      and web_limits(args[4..].map(arg => arg.to_f32())) is some(limits) {
    required: Placement? = if lowest == 0 { none } else { :in_top(lowest) }
    time_web(count, required, F64(percent) / 100.0, options, limits)
    return 0
  }

  counts = args.map(arg => count_in(arg.to_int()))
  [some(query_count), some(result_count), some(signal_count)] = counts else {
    Log.line(usage)
    return 2
  }

  training = synthetic.queries(1, query_count, result_count, signal_count)
  held_back = synthetic.queries(2, query_count.ceil_div(4), result_count, signal_count)
  check_ties(training.first_items(200), signal_count)
  time_top_tens(training.first_items(200), synthetic.true_weights(signal_count))
  time_tuning(training, held_back, signal_count)
  0
}

fn count_in(number: Int?) -> Size? {
  count = try Size.of(try number)
  if count >= 1 { count } else { none }
}

fn web_limits(last_args: [F32?]) -> Limits? {
  if last_args.is_empty() { return Limits {} }
  [some(lowest)] = last_args else return none
  Limits { ranges: List.filled_by(web.signal_count, signal => Range { signal, lowest }) }
}

// Tests run the lanes one at a time, so this tries ties on the real vector instructions.
fn check_ties(queries: [Query], signal_count: Size) {
  var rng = random.new(4)
  weight_sets =
    List.filled_by(20, _ => List.filled_by(signal_count, _ => F32(rng.between(-2, 2)) / 10.0))
  for query in queries {
    candidates =
      query.candidates.map(each => Candidate { ..each, signals: each.signals.map(F32.sign) })
    coarse = Query { name: query.name, candidates }
    by_sorting = weight_sets.map(weights => plain.top_ten(coarse, weights))
    if ranksweep.top_tens(coarse, weight_sets) != by_sorting {
      panic("the lanes broke a tie wrongly")
    }
  }
}

// Ranks each query under 256 sets of weights near `center`, as a round does.
fn time_top_tens(queries: [Query], center: Weights) {
  var rng = random.new(3)
  weight_sets = List.filled_by(256, _ => center.map(weight => weight * F32(0.5 + rng.float())))

  began = Clock.monotonic()
  by_lanes = queries.map(query => ranksweep.top_tens(query, weight_sets))
  lanes_ended = Clock.monotonic()
  by_sorting = queries.map(query => weight_sets.map(weights => plain.top_ten(query, weights)))
  sorting_time = Clock.monotonic() - lanes_ended

  if by_lanes != by_sorting { panic("the lanes and the plain sort disagree") }
  Console.print("{queries.size * weight_sets.size} top tens on one core:")
  Console.print("  {lanes_ended - began} in lanes, and {sorting_time} by sorting")
}

fn time_tuning(training: [Query], held_back: [Query], signal_count: Size) {
  start = synthetic.even_weights(signal_count)
  began = Clock.monotonic()
  report = ranksweep.tune(training, held_back, start)
  Console.print("Tuning took {Clock.monotonic() - began}:")

  target = ranksweep.compare(held_back, start, synthetic.true_weights(signal_count)).after
  Console.print("  held-back NDCG went from {report.held_back.before} to {report.held_back.after}")
  Console.print("  the judges' own weights get {target}")
  Console.print("  the tuned weights begin {report.weights.first_items(6)}")
}

fn time_web(
  query_count: Size,
  required: Placement?,
  overlap: F64,
  options: Options,
  limits: Limits,
) {
  training = web.queries(1, query_count, required, overlap)
  held_back = web.queries(2, query_count.ceil_div(4), none, overlap)
  began = Clock.monotonic()
  report = ranksweep.tune(training, held_back, web.start(), options, limits)
  time = Clock.monotonic() - began

  // Using the queries here keeps the time that it takes to free them out of the measurement.
  Console.print("Tuning took {time} for {training.size} and {held_back.size} queries:")
  Console.print("  held-back NDCG went from {report.held_back.before} to {report.held_back.after}")
  Console.print("  {report.held_back.worse.size} held-back queries got worse")
  Console.print("  the training NDCG rose through {report.progress}")
  Console.print("  the tuned weights are {report.weights}")
}
