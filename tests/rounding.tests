// Random roundings mostly cancel, so they never come near the shortcuts' bounds. These don't.

import ranksweep { Candidate, Options, compare, tune }
import ./models/plain
import ./samples { Trap, trap_query }

test "a comparison finds a leader that only rounding puts first" {
  (trap, signal_count) = (each(Trap.all), each(3, 17, 136, 5000))
  var query = trap_query(trap, signal_count, 12)
  query.candidates.push(Candidate { number: 14, signals: List.filled(signal_count, 0.0), grade: 0 })
  weights = List.filled(signal_count, trap.weight)
  top = plain.top_ten(query, weights)
  expect top[0] == 13

  // The other weights put that result below its rivals, so it isn't ranked for their sake.
  other = List.filled_by(signal_count, signal => if signal == 0 { trap.weight.sign() } else { 0.0 })
  expect compare([query], weights, other).queries[0].top_ten_before == top
  expect compare([query], other, weights).queries[0].top_ten_after == top
}

test "the search finds a leader that only rounding puts first" {
  trap = each(Trap.all)
  var query = trap_query(trap, 40, 12)
  query.candidates[12].required = each(none, some(:at(1)))
  (start, options) = (List.filled(40, trap.weight), Options { rounds: 1, sets_per_round: 8 })
  report = tune([query], [], start, options)
  expect report.weights == start and report.progress == [1]
}
