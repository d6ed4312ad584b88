// Makes up a web search engine's judged set: long and short lists, in no order, with 136 signals.

import parallel
import random { Rng }
import ranksweep { Candidate, Placement, Query, Weights }
import /tests/models/plain

pub const signal_count = 136

// How a signal's values are spread. The mean and deviation are in the signal's own unit.
table Shape | mean: F64 | deviation: F64 {
  flag      | 0.2       | 0.4
  count     | 2.0       | 2.1
  share     | 0.5       | 0.3
  long_tail | 1.4       | 1.3
  bell      | 3.0       | 1.0
}

fn shape_of(signal: Int) -> Shape { Shape.all[signal % Shape.all.size] }

// Flags and counts are whole numbers, and the rest come in units from 0.001 to 1,000.
fn unit_of(signal: Int) -> F64 {
  if shape_of(signal) is :flag | :count { 1.0 } else { F64(10).powi(signal % 7 - 3) }
}

// `level` is a standard normal number.
fn value_at(shape: Shape, level: F64) -> F64 {
  match shape {
    :flag => if level > 0.84 { 1.0 } else { 0.0 }
    :count => (0.6 + 0.7 * level).exp().floor()
    :share => 0.5 + 0.5 * (level / 1.414).erf()
    :long_tail => (0.8 * level).exp()
    :bell => 3.0 + level
  }
}

// How much the judges care about a signal. Some help, some hurt and some mean nothing.
fn importance_of(signal: Int) -> F64 { F64(signal * 7 % 11 - 3) / 45.0 }

// A first guess, which trusts every signal equally.
pub fn start() -> Weights {
  List.filled_by(signal_count, signal => F32(1.0 / (unit_of(signal) * shape_of(signal).deviation)))
}

// One query in every 200 has its leading result protected by `required`, unless that's none.
// `overlap` is the share of each signal's variance that it has in common with the others.
pub fn queries(seed: Int, count: Size, required: Placement?, overlap: F64) -> List<Query> {
  parallel.filled_by(count, at => {
    var rng = random.stream(seed, at)
    size = (4.48 + 0.8 * rng.normal()).exp().to_int_clamped(5, 900)
    var numbers = List.filled_by(size, index => index * 1000 + rng.below(1000))
    rng.shuffle(edit numbers)
    var candidates = numbers.map(number => judged_result(edit rng, number, overlap))
    if at % 200 == 0 {
      leader = plain.top_ten(Query { name: "", candidates }, start())[0]
      for edit candidate in candidates {
        if candidate.number == leader { candidate.required = required }
      }
    }

    Query { name: "{seed}-{at}", candidates }
  })
}

// About half of the grades are 0.
fn judged_result(edit rng: Rng, number: Int, overlap: F64) -> Candidate {
  common = overlap.sqrt() * rng.normal()
  var opinion = 0.6 * rng.normal() + common, signals = List.filled(signal_count, F32(0))
  for signal in 0..signal_count {
    own = (1.0 - overlap).sqrt() * rng.normal()
    signals[signal] = F32(value_at(shape_of(signal), common + own) * unit_of(signal))
    opinion += importance_of(signal) * own
  }

  Candidate { number, signals, grade: u8((1.0 + 1.4 * opinion).to_int_clamped(0, 4)) }
}
