// Tunes the whole formula set with the default options and ten seeds, which is too slow for a test
// that isn't optimized. test/formula.sh builds and runs this. test/digits.sh does so for the cases
// with digits, and test/stalls.sh for those that could stall the search.

import ranksweep {
  Candidate, Digits, EndMet, Limits, Ndcg, Options, Order, Query, Range, Report, Weights, compare,
  tune,
}
import ./edits { add_flag, add_signal, scale_signal, set_signal }
import ./formula { number_by_grade }
import ./plain
import ./plain_digits
import ./plain_limits
import ./plain_search

const query_count = 400
const training_count = 300

type Unmet { what: Text }

Unmet is Shown {
  fn text(self) -> Text { "expected {@what}" }
}

fn main() {
  match Env.args() {
    [part] if part == "digits" => cases_with_digits()
    [part] if part == "stalls" => cases_that_could_stall()
    else => other_cases()
  }
}

fn other_cases() {
  plain_set()
  for value in [F32(1.0e9), 1.0e6] { one_wild_value(value) }
  rare_spam_flag()
  pins_that_the_start_breaks(16, [49, 46, 43])
  pins_that_the_start_breaks(64, [33, 38, 30])
  pins_that_clash()
  no_negative_weights()
  numbers_that_follow_the_grades()
  second_at_least_first()
  one_frozen_weight()
  copy_of_a_retired_signal()
  tiny_and_constant_signals()
  pins_and_limits()
  shortcuts_at_many_scales()
}

fn cases_with_digits() {
  few_digits()
  two_digits_in_far_units()
  two_digits_within_limits()
  two_digits_beside_a_constant()
  two_digits_for_near_copies()
  two_digits_and_many_pins()
  two_digits_for_a_new_signal()
}

fn cases_that_could_stall() {
  placeholder_for_a_query()
  large_fixed_penalty()
  pins_beside_a_large_penalty()
  near_copies()
  useless_difference()
  every_awkward_signal()
}

fn plain_set() {
  queries = formula.queries(query_count, 6)
  results = queries[0].candidates
  ensure(
    results[0].signals.map(value => value * 1024.0) == [-753, -463, 512, 756, -774, -893]
      and results[..6].map(each => each.grade) == [0, 2, 1, 0, 0, 1],
    "q1's known signals and grades",
  )
  for report in tune_to("the plain set", 0.99, queries, ones(6)) { ensure_usual_start(report) }
}

fn ensure_usual_start(report: Report) { ensure_start(report, 0.5126) }

fn ensure_start(report: Report, ndcg: Ndcg) {
  ensure(ndcg - 0.00005 <= report.held_back.before < ndcg + 0.00005, "to start from {ndcg}")
}

fn one_wild_value(value: F32) {
  var queries = formula.queries(query_count, 6)
  queries[0].candidates[0].signals[0] = value
  _ = tune_to("one value of {value}", 0.99, queries, ones(6))
}

// In every twentieth query, the result that the judges' weights rank first is spam.
fn rare_spam_flag() {
  var queries = formula.queries(query_count, 6)
  leaders = queries.map(query => plain.top_ten(query, formula.judges_weights(6))[0])
  add_flag(edit queries, (at, result) => {
    if at % 20 == 19 and result.number == leaders[at] { 1.0e6 } else { 0.0 }
  })

  for report in tune_to("a rare spam flag", 0.99, queries, ones(6) + [F32(0)]) {
    ensure(report.weights[6] < 0.0, "a negative weight for spam")
  }
}

fn pins_that_the_start_breaks(signal_count: Size, first_pins: [Int]) {
  queries = with_pins(signal_count, first_pins)
  _ = tune_to("15 pins and {signal_count} signals", 0.95, queries, ones(signal_count))
}

// In the first five queries, the judges' top three are required where they are.
fn with_pins(signal_count: Size, first_pins: [Int]) -> List<Query> {
  var queries = formula.queries(query_count, signal_count)
  judges = formula.judges_weights(signal_count)
  ensure(plain.top_ten(queries[0], judges)[..3] == first_pins, "q1's known top three")
  pin_top_threes(edit queries[..5], judges)
  queries
}

fn pin_top_threes(edit queries: [Query], weights: [F32]) {
  for edit query in queries {
    top = plain.top_ten(query, weights)
    for place in 0..3 { query.candidates[top[place] - 1].required = :at(place + 1) }
  }
}

fn pins_that_clash() {
  first = Candidate { number: 1, signals: [1.0], grade: 0, required: :at(1) }
  query = Query { name: "a", candidates: [first, Candidate { ..first, number: 2, grade: 1 }] }
  began = Clock.monotonic()
  _ = tune([query], [], [1.0]) catch problem {
    ensure(problem == :displaced("a", 2), "result 2 to be displaced")
    ensure(Clock.monotonic() - began < 1s, "to give up within a second")
    return
  }

  fail Unmet { what: "two results not to share first place" }
}

fn no_negative_weights() {
  limits = Limits { ranges: from_zero(6) }
  for report in tune_to(
    "no negative weights",
    0.94,
    formula.queries(query_count, 6),
    ones(6),
    limits,
  ) {
    ensure_usual_start(report)
  }
}

// Weights that are all 0 would get an NDCG of 1 here, and 0.23 as the results were first numbered.
fn numbers_that_follow_the_grades() {
  plain_six = formula.queries(query_count, 6)
  ensure_real_gain("a sorted sheet", plain_six, none)
  ensure_real_gain("a sorted sheet and two digits", plain_six, 2)
  ensure_real_gain("a sorted sheet and a constant", with_constant(), none)
}

fn ensure_real_gain(title: Str, queries: [Query], digits: Digits?) {
  var sorted = copy queries
  for edit query in sorted { number_by_grade(edit query) }
  start = ones(queries[0].candidates[0].signals.size)
  limits = Limits { ranges: from_zero(start.size) }
  for report in tune_to(title, 0.94, sorted, start, limits, digits) {
    ensure(report.weights[..6].any(weight => weight > 0.0), "a weight above 0 with {title}")
    as_first_numbered = compare(queries[training_count..], start, report.weights)
    ensure(as_first_numbered.after >= 0.94, "as good a ranking with other numbers")
  }
}

// The seventh signal is always 5.
fn with_constant() -> List<Query> {
  var queries = formula.queries(query_count, 6)
  add_signal(edit queries, (_, _) => 5.0)
  queries
}

// Adds a signal that describes the query. It's 1, but q1's is a placeholder.
fn add_placeholder(edit queries: [Query]) {
  add_signal(edit queries, (at, _) => if at == 0 { 1.0e9 } else { 1.0 })
}

fn from_zero(signal_count: Size) -> List<Range> {
  List.filled_by(signal_count, signal => Range { signal, lowest: 0.0 })
}

fn second_at_least_first() {
  queries = formula.queries(query_count, 6)
  order = Order { higher: 1, lower: 0 }
  _ = tune_to("one order", 0.975, queries, ones(6), Limits { orders: [order] })

  both_ways = Limits { orders: [order, Order { higher: 0, lower: 1 }] }
  for report in tune_to("opposite orders", 0.975, queries, ones(6), both_ways) {
    ensure(report.weights[0] == report.weights[1], "two equal weights")
    ensure(report.limits_met.orders == both_ways.orders, "both orders to be reported")
  }

  with_ranges = Limits { ranges: from_zero(6), orders: [order] }
  _ = tune_to("an order and no negative weights", 0.925, queries, ones(6), with_ranges)
}

fn one_frozen_weight() {
  queries = formula.queries(query_count, 6)
  for report in tune_to("the first at 300", 0.99, queries, ones(6), freezing(0, 300.0)) {
    ensure(report.moved_start == [300.0, 1.0, 1.0, 1.0, 1.0, 1.0], "only the first to be moved")
    ensure(
      report.limits_met.ends.is_empty() and report.limits_met.orders.is_empty(),
      "no limit met",
    )
    ensure_usual_start(report)
  }

  _ = tune_to("the first at 0.003", 0.99, queries, ones(6), freezing(0, 0.003))
  _ = tune_to("the fifth at 1", 0.99, queries, ones(6), freezing(4, 1.0))
}

fn copy_of_a_retired_signal() {
  var queries = formula.queries(query_count, 6)
  add_signal(edit queries, (_, result) => result.signals[0])
  _ = tune_to("a copy of a retired signal", 0.99, queries, ones(7), freezing(0, 0.0))
}

// The sixth signal is small enough to make weights shrink, and the seventh is always 5.
fn tiny_and_constant_signals() {
  var queries = with_constant()
  scale_signal(edit queries, 5, 1.0e-20)
  from_two = Range { signal: 6, lowest: 2.0 }
  limits = Limits { ranges: freezing(0, 3.0).ranges + [from_two] }
  for report in tune_to("a tiny signal", 0.99, queries, ones(7), limits) {
    ensure(report.weights[0] == 3.0 and report.weights[6] == 2.0, "weights of exactly 3 and 2")
  }

  // Shrinking far enough to give the sixth a say would round every score to the seventh's 10.
  capped = Limits { ranges: [Range { signal: 5, lowest: -9.0, highest: 9.0 }, from_two] }
  _ = tune_to("a tiny signal with a range", 0.99, queries, ones(7), capped)
  _ = tune_to("a constant that's held high", 0.99, queries, ones(7), freezing(6, 1.0e7))
}

// The first weight is frozen, and the others have the judges' signs.
fn pins_and_limits() {
  var limits = freezing(0, 3.0)
  for signal in 1..64 {
    is_penalty = formula.judges_weights(64)[signal] < 0.0
    limits.ranges.push(
      if is_penalty { Range { signal, highest: 0.0 } } else { Range { signal, lowest: 0.0 } }
    )
  }

  _ = tune_to("15 pins and 64 limits", 0.95, with_pins(64, [33, 38, 30]), ones(64), limits)
}

// Making up for a weight that's held near 0 puts one round's sets on very different scales. The
// shortcuts still mustn't change the choice, on real vector instructions.
fn shortcuts_at_many_scales() {
  training = formula.queries(20, 6)
  limits = Limits { ..freezing(4, 1.0), orders: [Order { higher: 1, lower: 0 }] }
  expected = plain_search.choose(training, ones(6), Options {}, limits)
  report = tune(training, [], ones(6), Options {}, limits)
  ensure(
    report.weights == expected.weights and report.progress == expected.progress,
    "the plain search's choice",
  )
}

fn few_digits() {
  queries = formula.queries(query_count, 6)
  goals: [(Digits, Ndcg); 4] = [(1, 0.98), (2, 0.995), (3, 0.995), (6, 0.995)]
  for (digits, goal) in goals {
    for report in tune_to("{digits} digits", goal, queries, ones(6), digits: digits) {
      ensure_usual_start(report)
    }
  }

  wide = formula.queries(query_count, 64)
  for report in tune_to("64 short weights", 0.99, wide, ones(64), digits: 2) {
    ensure_start(report, 0.6919)
  }
}

fn two_digits_in_far_units() {
  var queries = formula.queries(query_count, 6)
  scale_signal(edit queries, 0, 1_048_576.0)
  scale_signal(edit queries, 1, 1.0 / 1_048_576.0)
  for report in tune_to("far units", 0.995, queries, ones(6), digits: 2) {
    ensure_start(report, 0.6899)
  }
}

fn two_digits_within_limits() {
  limits = Limits { ranges: freezing(0, 300.0).ranges + from_zero(6)[1..] }
  queries = formula.queries(query_count, 6)
  for report in tune_to("short weights within limits", 0.94, queries, ones(6), limits, 2) {
    ensure(report.weights[0] == 300.0, "the first to stay at 300")
    zeros = [1, 2, 3, 4, 5].filter(signal => report.weights[signal] == 0.0)
    ensure(
      report.limits_met.ends == zeros.map(signal => EndMet { signal, end: :lowest }),
      "just the weights of 0 to be at their lowest",
    )
  }
}

fn two_digits_beside_a_constant() {
  queries = with_constant()
  for report in tune_to("a long constant", 0.995, queries, ones(6) + [F32(0.12345)], digits: 2) {
    ensure(report.weights[6] == 0.12345, "the seventh as it was written")
    ensure(report.weights[..6].all(weight => plain_digits.count(weight) <= 2), "six short weights")
  }
}

// The first two weights have to nearly cancel, so the nearest two digits only reach about 0.99.
fn two_digits_for_near_copies() {
  var queries = formula.queries(query_count, 6)
  set_signal(edit queries, 1, signals => signals[0] + signals[1] / 30.0)
  _ = tune_to("near copies", 0.995, queries, [-50.0, 52.0, 0.0, 0.0, 0.0, 0.0], digits: 2)
}

// The pins pull away from the judges, so the best weights only just keep them, and hardly any
// rounding does until it's mended. Long weights reach about 0.955.
fn two_digits_and_many_pins() {
  var queries = formula.queries(query_count, 64)
  pin_top_threes(edit queries[..100], off_the_judges(64))
  _ = tune_to("300 pins and two digits", 0.95, queries, ones(64), digits: 2)
}

// The start's pins leave its weights too little room for two digits. A new signal is 0 in their
// queries, and gives the grade away in the rest. The start gets 0.94.
fn two_digits_for_a_new_signal() {
  var queries = formula.queries(query_count, 16)
  pin_top_threes(edit queries[..250], off_the_judges(16))
  add_signal(edit queries, (at, result) => if at < 250 { 0.0 } else { F32(result.grade) })
  _ = tune_to("a new signal", 0.995, queries, off_the_judges(16) + [F32(0)], digits: 2)
}

fn placeholder_for_a_query() {
  var queries = formula.queries(query_count, 6)
  add_placeholder(edit queries)
  var pinned = copy queries
  pin_top_threes(edit pinned[1..6], formula.judges_weights(6) + [F32(1)])
  at_most_ten = Limits { ranges: [Range { signal: 0, highest: 10.0 }] }
  reports = tune_to("a placeholder and a frozen weight", 0.99, queries, ones(7), freezing(0, 3.0))
    + tune_to("a placeholder and pins", 0.99, pinned, ones(7), freezing(0, 3.0))
    + tune_to("a placeholder and a loose end", 0.99, queries, ones(7), at_most_ten)
    + tune_to("a placeholder and six ranges", 0.99, queries, ones(7), Limits {
      ranges: within_ten(6),
    })
    + tune_to("a placeholder and a sign", 0.99, queries, ones(7), Limits { ranges: from_zero(1) })
  for report in reports {
    ensure_usual_start(report)
    ensure(report.weights[6] == 1.0, "the seventh weight to stay at 1")
    ensure(report.weights.all(weight => weight.abs() < 100.0), "weights on the start's scale")
  }
}

fn large_fixed_penalty() {
  queries = with_stock_flag()
  start = ones(6) + [F32(-1.0e6)]
  at_most = Limits { ranges: freezing(0, 3.0).ranges + [Range { signal: 6, highest: -1.0e6 }] }
  in_ranges = Limits { ranges: freezing(6, -1.0e6).ranges + within_ten(6) }
  reports = tune_to("a large penalty", 0.99, queries, start, beside_text_match(-1.0e6))
    + tune_to("a large penalty and two digits", 0.99, queries, start, beside_text_match(-1.0e6), 2)
    + tune_to(
      "a smaller penalty",
      0.99,
      queries,
      ones(6) + [F32(-1.0e4)],
      beside_text_match(-1.0e4),
    )
    + tune_to("a penalty with one end", 0.99, queries, start, at_most)
    + tune_to("a penalty and six ranges", 0.99, queries, start, in_ranges)
  for report in reports { ensure_start(report, 0.5259) }
}

fn pins_beside_a_large_penalty() {
  for penalty in [F32(-1.0e4), -1.0e6] {
    var queries = with_stock_flag()
    pin_top_threes(edit queries[..5], formula.judges_weights(6) + [penalty])
    _ = tune_to(
      "15 pins and {penalty}",
      0.99,
      queries,
      ones(6) + [penalty],
      beside_text_match(penalty),
    )
  }
}

// Every tenth result is out of stock, which makes it irrelevant.
fn with_stock_flag() -> List<Query> {
  var queries = formula.queries(query_count, 6)
  add_flag(edit queries, (_, result) => if result.number % 10 == 0 { 1.0 } else { 0.0 })
  queries
}

fn beside_text_match(penalty: F32) -> Limits {
  Limits { ranges: freezing(0, 3.0).ranges + freezing(6, penalty).ranges }
}

fn near_copies() {
  _ = tune_to("near copies", 0.98, with_near_copies(100.0), ones(6))
  _ = tune_to("a frozen near copy", 0.98, with_near_copies(100.0), ones(6), freezing(0, 3.0))
  _ = tune_to("less near copies", 0.98, with_near_copies(30.0), ones(6))
  _ = tune_to("near copies in far units", 0.98, with_near_copies(100.0, -1024.0), ones(6))
}

// The fifth signal all but repeats the first, and the judges don't care how they differ.
fn useless_difference() {
  var queries = formula.queries(query_count, 6)
  set_signal(edit queries, 4, signals => signals[0] + signals[4] / 5000.0)
  _ = tune_to("a useless difference and one digit", 0.99, queries, ones(6), digits: 1)
  _ = tune_to("a useless difference and signs", 0.94, queries, ones(6), Limits {
    ranges: from_zero(6),
  })
}

// Near copies, a large penalty, a placeholder, pins and limits, all at once.
fn every_awkward_signal() {
  var queries = with_stock_flag()
  add_placeholder(edit queries)
  mix_fifth_into_first(edit queries, 100.0)
  pin_top_threes(edit queries[1..6], [3.0, 2.0, -1.0, 1.0, -3.0, 0.0, -1.0e6, 1.0])
  start = ones(6) + [F32(-1.0e6), 1.0]
  limits = Limits { ..beside_text_match(-1.0e6), orders: [Order { higher: 1, lower: 3 }] }
  long = tune_to("every awkward signal", 0.999, queries, start, limits)
  short = tune_to("every awkward signal and three digits", 0.999, queries, start, limits, 3)
  for report in long + short {
    ensure(report.held_back.before == 0.234421934, "to start from 0.234421934")
    ensure(report.weights[7] == 1.0, "the eighth weight to stay at 1")
    ensure(
      report.limits_met.ends.is_empty() and report.limits_met.orders.is_empty(),
      "no limit met",
    )
  }

  ensure(long[0].progress.size == 60 and short[0].progress.size == 60, "60 rounds with seed 0")
  ensure(
    short[0].weights == [3.0, 2.0, -1.02, 0.995, -3.0, 0.00149, -1.0e6, 1.0],
    "the known short weights with seed 0",
  )
}

fn with_near_copies(factor: F32, unit: F32 = 1.0) -> List<Query> {
  var queries = formula.queries(query_count, 6)
  mix_fifth_into_first(edit queries, factor)
  scale_signal(edit queries, 4, unit)
  queries
}

// The fifth signal grows by the `factor` and is added to the first, which makes them near copies.
fn mix_fifth_into_first(edit queries: [Query], factor: F32) {
  scale_signal(edit queries, 4, factor)
  set_signal(edit queries, 0, signals => signals[0] + signals[4])
}

fn within_ten(signal_count: Size) -> List<Range> {
  List.filled_by(signal_count, signal => Range { signal, lowest: -10.0, highest: 10.0 })
}

fn off_the_judges(signal_count: Size) -> Weights {
  judges = formula.judges_weights(signal_count)
  List.filled_by(signal_count, signal => judges[signal] + F32((F64(signal) * 2.3).sin()))
}

fn freezing(signal: Int, weight: F32) -> Limits {
  Limits { ranges: [Range { signal, lowest: weight, highest: weight }] }
}

// Returns each seed's report, if they all keep the pins, the limits and the digits, and reach the
// `goal` on the held-back queries.
fn tune_to(
  title: Str,
  goal: Ndcg,
  queries: [Query],
  start: Weights,
  limits: Limits = Limits {},
  digits: Digits? = none,
) -> List<Report> {
  (training, held_back) = (queries[..training_count], queries[training_count..])
  reports =
    List.filled_by(10, seed => tune(training, held_back, start, Options { seed, digits }, limits))

  for report in reports {
    ensure(queries.all(query => plain.displaced(query, report.weights).is_empty()), "every pin")
    ensure(plain_limits.are_met(limits, report.weights), "every limit to be met with {title}")
    if digits is some(most) {
      ensure(plain_digits.are_short(report.weights, most, start, limits), "{most} digits at most")
    }

    ensure(
      report.training == compare(training, start, report.weights)
        and report.held_back == compare(held_back, start, report.weights),
      "the comparisons of the returned weights",
    )
  }

  reached = reports.map(report => report.held_back.after)
  ensure(reached.all(ndcg => ndcg >= goal), "{goal} with {title}, but reached {reached}")
  Console.print("{title} reached {reached}: {reports.map(report => report.weights)}")
  reports
}

fn ones(count: Size) -> Weights { List.filled(count, F32(1)) }

fn ensure(is_met: Bool, what: Str) {
  if not is_met { fail Unmet { what } }
}
