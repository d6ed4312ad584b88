// Builds queries, weights and options for the tests.

import random { Rng }
import ranksweep {
  Candidate, Digits, Grade, Limits, Ndcg, Options, Order, Placement, Query, Range, Weights,
}
import ./edits { set_signal }
import ./models/plain

// The kinds of number that ranking could get wrong.
pub type Values =
  | often_tied
  | smooth
  | rounded
  | extreme
  | crowded
  | underflowing
  | uneven
  | any_size

const extremes: [F32; 8] = [1.0e15, -1.0e15, 0.0, -0.0, 1.0e-30, -1.0e-30, 1.0e-44, 1.0]

pub fn draw_values(edit rng: Rng, kind: Values, count: Size) -> Weights {
  List.filled_by(count, _ => match kind {
    :often_tied => F32(rng.between(-1, 1))
    :smooth => F32(rng.normal())
    :rounded => F32(rng.between(1, 3)) / 10.0  // Whether sums of these tie depends on rounding.
    :extreme => extremes[rng.below(extremes.size)]
    :crowded => F32(1.0 + 1.0e-6 * rng.normal())  // These differ by about as much as sums round.
    :underflowing => F32(4.0e-23 * rng.normal())  // Their products have only a bit or two.
    :uneven => F32(rng.normal() * F64(10).powi(rng.between(-4, 4)))
    :any_size => F32((2.0 * rng.float() - 1.0) * F64(10).powi(rng.between(-45, 15)))
  })
}

// Sets of weights from far off to a few bits away. Some move one weight, and some all of them.
pub fn draw_around(edit rng: Rng, anchor: [F32], count: Size) -> List<Weights> {
  List.filled_by(count, _ => {
    share = F64(10).powi(rng.between(-7, 0))
    only = rng.below(2 * anchor.size)
    List.filled_by(anchor.size, signal => {
      moves = only >= anchor.size or only == signal
      F32(anchor[signal] * (if moves { 1.0 - 2.0 * share * rng.float() } else { 1.0 }))
    })
  })
}

// The results' numbers are shuffled, have gaps, and may be negative.
pub fn draw_query(edit rng: Rng, name: Str, kind: Values, size: Size, signal_count: Size) -> Query {
  grade_count = if rng.chance(0.5) { 4 } else { 256 }
  var candidates = List.filled_by(size, at => Candidate {
    number: at * 3 - 10,
    signals: draw_values(edit rng, kind, signal_count),
    grade: u8(rng.below(grade_count)),
  })

  rng.shuffle(edit candidates)
  Query { name, candidates }
}

// A query of this shape has fewer results than `size_limit`.
pub data Shape { size_limit: Size, signal_count: Size }

// Their names begin with the `prefix`.
pub fn draw_queries(
  edit rng: Rng,
  prefix: Str,
  kind: Values,
  count: Size,
  shape: Shape,
) -> List<Query> {
  List.filled_by(count, at => {
    size = rng.below(shape.size_limit)
    draw_query(edit rng, "{prefix} {at}", kind, size, shape.signal_count)
  })
}

pub fn hold_constant(edit queries: [Query], signal: Int, value: F32) {
  set_signal(edit queries, signal, _ => value)
}

// A search that's short enough to run on many drawn inputs.
pub fn brief(seed: Int, digits: Digits? = none) -> Options {
  Options { rounds: 3, sets_per_round: 20, seed, digits }
}

// Numbers the results from 1.
pub fn query_of(name: Str, results: [(List<F32>, Grade)]) -> Query {
  candidates = List.filled_by(results.size, at => {
    (signals, grade) = results[at]
    Candidate { number: at + 1, signals, grade }
  })

  Query { name, candidates }
}

// The first signal finds the relevant result.
pub fn pair(name: Str) -> Query { query_of(name, [([1.0, 0.0], 1), ([0.0, 1.0], 0)]) }

// With every weight at `weight`, a sum that begins with the signal `first` rounds each later signal
// to a whole `step`. The fractions are 2^-23, 2^-75 and 2^-74.
pub table Trap | weight: F32  | first: F32 | step: F32 {
  long_sum     | 1.0          | 1.0        | 1.1920929e-7
  negative     | -1.0         | -1.0       | -1.1920929e-7
  underflow    | 2.646978e-23 | 0.0        | 5.293956e-23
}

// Every rounding goes against the rivals, and in favor of the last result. That one wins by a step,
// though with exact sums it would lose by nearly a step for each signal. Only it is relevant.
pub fn trap_query(trap: Trap, signal_count: Size, rival_count: Size) -> Query {
  var rival = List.filled(signal_count, 0.49 * trap.step)
  var winner = List.filled(signal_count, 0.51 * trap.step)
  (rival[0], winner[0]) = (trap.first + F32(signal_count - 2) * trap.step, trap.first)
  query_of("trap", List.filled(rival_count, (rival, u8(0))) + [(winner, u8(1))])
}

// Protects a result in a way that the weights satisfy, unless the query is empty.
pub fn protect_one(edit rng: Rng, edit query: Query, weights: [F32]) {
  top = plain.top_ten(query, weights)
  if top.is_empty() { return }
  position = rng.between(1, top.size)
  required: Placement = if rng.chance(0.5) {
    :at(position)
  } else {
    :in_top(rng.between(position, 10))
  }

  for edit candidate in query.candidates {
    if candidate.number == top[position - 1] { candidate.required = required }
  }
}

// Limits that the weights meet, many of them exactly. The orders can repeat, or form cycles.
pub fn draw_limits(edit rng: Rng, weights: [F32]) -> Limits {
  var limits = Limits {}
  for signal, weight in weights {
    if rng.chance(0.4) { continue }
    ends = [weight, weight, 0.0, weights[rng.below(weights.size)], min(2.0 * weight.abs(), 1.0e15)]
    (lowest, highest) = (ends[rng.below(ends.size)], ends[rng.below(ends.size)])
    limits.ranges.push(Range {
      signal,
      lowest: if lowest <= weight and rng.chance(0.7) { lowest } else { none },
      highest: if highest >= weight and rng.chance(0.7) { highest } else { none },
    })
  }

  rng.shuffle(edit limits.ranges)
  for _ in 0..rng.below(3) * weights.size {
    (higher, lower) = (rng.below(weights.size), rng.below(weights.size))
    if weights[higher] >= weights[lower] { limits.orders.push(Order { higher, lower }) }
  }

  limits
}

// The package rounds each discount, and promises an NDCG within a millionth of the textbook's.
pub fn is_near(ndcg: Ndcg, textbook: F64) -> Bool {
  (F64(ndcg.units) / 1.0e9 - textbook).abs() < 1.0e-6
}
