// Tunes the whole formula set with the default options and ten seeds, which is too slow for a test
// that isn't optimized. test/formula.sh builds and runs this.

import ranksweep { Candidate, Ndcg, Options, Query, Report, Weights, tune }
import ./formula
import ./plain

const query_count = 400
const training_count = 300

type Unmet { what: Text }

Unmet is Shown {
  fn text(self) -> Text { "expected {@what}" }
}

fn main() {
  plain_set()
  for value in [F32(1.0e9), 1.0e6] { one_wild_value(value) }
  rare_spam_flag()
  pins_that_the_start_breaks(16, [49, 46, 43])
  pins_that_the_start_breaks(64, [33, 38, 30])
  pins_that_clash()
}

fn plain_set() {
  queries = formula.queries(query_count, 6)
  results = queries[0].candidates
  ensure(
    results[0].signals.map(value => value * 1024.0) == [-753, -463, 512, 756, -774, -893]
      and results[..6].map(each => each.grade) == [0, 2, 1, 0, 0, 1],
    "q1's known signals and grades",
  )
  for report in tune_to("the plain set", 0.99, queries, ones(6)) {
    ensure(0.51255 <= report.held_back.before < 0.51265, "to start from 0.5126")
  }
}

fn one_wild_value(value: F32) {
  var queries = formula.queries(query_count, 6)
  queries[0].candidates[0].signals[0] = value
  _ = tune_to("one value of {value}", 0.99, queries, ones(6))
}

// In every twentieth query, the result that the judges' weights rank first is spam.
fn rare_spam_flag() {
  var queries = formula.queries(query_count, 6)
  for at, edit query in queries {
    leader = plain.top_ten(query, formula.judges_weights(6))[0]
    for edit candidate in query.candidates {
      is_spam = at % 20 == 19 and candidate.number == leader
      candidate.signals.push(if is_spam { 1.0e6 } else { 0.0 })
      if is_spam { candidate.grade = 0 }
    }
  }

  for report in tune_to("a rare spam flag", 0.99, queries, ones(6) + [F32(0)]) {
    ensure(report.weights[6] < 0.0, "a negative weight for spam")
  }
}

// In the first five queries, the judges' top three are required where they are.
fn pins_that_the_start_breaks(signal_count: Size, first_pins: [Int]) {
  var queries = formula.queries(query_count, signal_count)
  judges = formula.judges_weights(signal_count)
  ensure(plain.top_ten(queries[0], judges)[..3] == first_pins, "q1's known top three")
  for edit query in queries[..5] {
    top = plain.top_ten(query, judges)
    for place in 0..3 { query.candidates[top[place] - 1].required = :at(place + 1) }
  }

  for report in tune_to("15 pins and {signal_count} signals", 0.95, queries, ones(signal_count)) {
    ensure(queries.all(query => plain.displaced(query, report.weights).is_empty()), "every pin")
  }
}

fn pins_that_clash() {
  first = Candidate { number: 1, signals: [1.0], grade: 0, required: :at(1) }
  query = Query { name: "a", candidates: [first, Candidate { ..first, number: 2, grade: 1 }] }
  began = Clock.monotonic()
  _ = tune([query], [], [1.0]) catch problem {
    ensure(problem == :displaced("a", 2), "result 2 to be displaced")
    ensure(Clock.monotonic() - began < 1s, "to give up within a second")
    return
  }

  fail Unmet { what: "two results not to share first place" }
}

// Returns each seed's report, if they all reach the `goal` on the held-back queries.
fn tune_to(title: Str, goal: Ndcg, queries: [Query], start: Weights) -> List<Report> {
  reports = List.filled_by(10, seed => {
    tune(queries[..training_count], queries[training_count..], start, Options { seed })
  })

  reached = reports.map(report => report.held_back.after)
  ensure(reached.all(ndcg => ndcg >= goal), "{goal} with {title}, but reached {reached}")
  Console.print("{title}: {reports.map(report => report.weights)}")
  reports
}

fn ones(count: Size) -> Weights { List.filled(count, F32(1)) }

fn ensure(is_met: Bool, what: Str) {
  if not is_met { fail Unmet { what } }
}
