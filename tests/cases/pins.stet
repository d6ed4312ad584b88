// Cases whose starting weights displace protected results.

import ranksweep { Candidate, Query, Range, tune }
import /tests/formula
import /tests/models/plain
import ./checks { Unmet, ensure, tune_to }
import ./inputs { formula_set, freezing, ones, pin_top_threes }

fn main() {
  pins_that_the_start_breaks(16, [49, 46, 43])
  pins_that_the_start_breaks(64, [33, 38, 30])
  pins_that_clash()
  pins_and_limits()
}

fn pins_that_the_start_breaks(signal_count: Size, first_pins: [Int]) {
  queries = with_pins(signal_count, first_pins)
  _ = tune_to("15 pins and {signal_count} signals", 0.95, queries, ones(signal_count))
}

fn pins_that_clash() {
  first = Candidate { number: 1, signals: [1.0], grade: 0, required: :at(1) }
  query = Query { name: "a", candidates: [first, Candidate { ..first, number: 2, grade: 1 }] }
  began = Clock.monotonic()
  _ = tune([query], [], [1.0]) catch problem {
    ensure(problem == :displaced("a", 2), "result 2 to be displaced")
    ensure(Clock.monotonic() - began < 1s, "to give up within a second")
    return
  }

  fail Unmet { what: "two results not to share first place" }
}

// The first weight is frozen, and the others have the judges' signs.
fn pins_and_limits() {
  var limits = freezing(0, 3.0)
  for signal in 1..64 {
    is_penalty = formula.judges_weights(64)[signal] < 0.0
    limits.ranges.push(
      if is_penalty { Range { signal, highest: 0.0 } } else { Range { signal, lowest: 0.0 } }
    )
  }

  _ = tune_to("15 pins and 64 limits", 0.95, with_pins(64, [33, 38, 30]), ones(64), limits)
}

// In the first five queries, the judges' top three are required where they are.
fn with_pins(signal_count: Size, first_pins: [Int]) -> List<Query> {
  var queries = formula_set(signal_count)
  judges = formula.judges_weights(signal_count)
  ensure(plain.top_ten(queries[0], judges)[..3] == first_pins, "q1's known top three")
  pin_top_threes(edit queries[..5], judges)
  queries
}
