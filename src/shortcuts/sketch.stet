// Keeps a rough copy of a query's signals, at one byte each. It's enough to show that most results
// are too far down to reach a top ten, so that their real signals needn't be read.
//
// A result's *position* is its signals less the query's means, in units of each signal's standard
// deviation. Weights in the same units give scores that differ from the real ones by one constant
// for the whole query, and so rank alike.

import cpu/simd512
import ../core/input { Candidate }
import ../core/judged { JudgedQuery, lead }
import ../core/vectors { larger, row_at, width }
import ../search/profiles { Profile }

// Four signals of one result, which one instruction multiplies and adds up.
pub const group_size = 4
pub type Codes = [u8; group_size]

// A code stands for `code - zero_code` steps, which is at most `most_steps` either way.
pub const zero_code = 128
pub const most_steps = 127

// The anchor's scores are estimated this many at a time, which may read past the last result.
pub const overrun = 3 * width

// What all the queries' sketches have in common.
pub type Frame {
  // What each signal is multiplied by, to put it in units of its deviation.
  pub readonly factors: List<F32>,

  // The direction of the starting weights in those units. It has a length of 1, or else is zero.
  pub readonly guide: List<F32>,

  // Each signal's largest magnitude.
  pub readonly peaks: List<F32>,
}

pub fn Frame.new(signals: [Profile], start: [F32]) -> Frame {
  // Any factor would give true bounds, so a tiny deviation's can be cut to what an F32 holds.
  factors =
    signals.map(each => if each.varies() { F32(min(1.0 / each.deviation, 1.0e30)) } else { 0.0 })
  scaled = List.filled_by(start.size, signal => start[signal] * scale_for(factors[signal]))
  length = scaled.sum(weight => weight * weight).sqrt()
  guide = scaled.map(weight => if length == 0.0 { 0.0 } else { F32(weight / length) })
  Frame { factors, guide, peaks: signals.map(each => each.peak) }
}

// What a weight is multiplied by, if its signal is multiplied by `factor`.
pub fn scale_for(factor: F32) -> F64 {
  if factor == 0.0 { 0.0 } else { 1.0 / F64(factor) }
}

pub type Sketch {
  pub readonly size: Size,

  // A column of `size` items for each group of signals, and then `overrun` more.
  pub readonly codes: List<Codes>,

  // The size of each result's steps, at least the length of its position, and how far that goes
  // along the guide. Tuned weights mostly point that way, so only the rest of a score needs codes.
  // These are padded with zeros to whole vectors.
  pub readonly steps: List<F32>,
  pub readonly lengths: List<F32>,
  pub readonly leans: List<F32>,

  // No result's codes are more than this many of its steps away from its position.
  pub readonly blur: F32,
} where lengths.size == steps.size and leans.size == steps.size

// `upcoming` is the next query's results, whose signals are fetched meanwhile.
pub simd fn Sketch.new(query: JudgedQuery, frame: Frame, upcoming: [Candidate] = []) -> Sketch {
  require query.size() > 0

  simd512.enable()
  (size, signal_count) = (query.size(), frame.factors.size)
  group_count = signal_count.ceil_div(group_size)
  means = means_of(query.candidates)
  var codes = List.filled(group_count * size + overrun, [u8(zero_code); group_size])
  var steps = List.filled(size.round_up(width), F32(0)), lengths = copy steps, leans = copy steps
  var position = List.filled(signal_count.round_up(width), F32(0))
  guide = frame.guide + List.filled(position.size - signal_count, F32(0))
  var row_codes = List.filled(position.size, u8(0)), errors = F32(0)

  // These cover the rounding of the F32s below.
  margin = F32(0.001 * F64(signal_count).sqrt())
  growth = F32(1.001 + F64(signal_count) * 1.0e-7)
  for index in 0..size {
    upcoming.prefetch(index + lead)
    if upcoming.get(index) is some(later) { judged.prefetch(later.signals) }
    locate(edit position[..signal_count], query.signals(index), means, frame.factors)
    (peak, lean) = peak_and_lean(position, guide)
    step = larger(peak, 1.0e-6) / most_steps
    (squares, row_errors) = encode(edit row_codes, position, 1.0 / step)
    (steps[index], leans[index]) = (step, lean)
    lengths[index] = (squares.sqrt() * growth + margin) * step
    errors = larger(errors, row_errors)
    edit column = codes[index..]
    for group in 0..group_count {
      column[group * size] = row_codes.load_le32(group * group_size).le_bytes()
    }
  }

  Sketch { size, codes, steps, lengths, leans, blur: errors.sqrt() * growth + margin }
}

// Measuring from the first result keeps a large value that never varies from blurring the mean.
inline fn means_of(candidates: [Candidate]) -> List<F32> {
  first = candidates[0].signals[..]
  var sums = List.filled(first.size, F32(0))
  for at, candidate in candidates {
    if candidates.get(at + lead) is some(later) { judged.prefetch(later.signals) }
    signals = candidate.signals[..first.size]
    for signal in 0..first.size { sums[signal] += signals[signal] - first[signal] }
  }

  for signal, edit sum in sums { sum = first[signal] + sum / F32(candidates.size) }
  sums
}

inline fn locate(edit position: [F32], signals: [F32], means: [F32], factors: [F32]) {
  require signals.size == position.size, means.size == position.size, factors.size == position.size

  for signal in 0..position.size {
    position[signal] = (signals[signal] - means[signal]) * factors[signal]
  }
}

inline fn peak_and_lean(position: [F32], guide: [F32]) -> (F32, F32) {
  require guide.size == position.size

  var peaks = [F32(0); width], sums = [F32(0); width]
  for part in 0..position.size / width {
    (values, weights) = (row_at(position, part * width), row_at(guide, part * width))
    for lane in 0..width {
      peaks[lane] = larger(peaks[lane], values[lane].abs())
      sums[lane] = values[lane].mul_add(weights[lane], sums[lane])
    }
  }

  (vectors.highest(peaks), vectors.total(sums))
}

// Returns the sums of the squares of the position and of its codes' errors, both in steps.
inline fn encode(edit codes: [u8], position: [F32], steps_per_unit: F32) -> (F32, F32) {
  require codes.size == position.size

  var squares = [F32(0); width], errors = [F32(0); width]
  for part in 0..position.size / width {
    values = row_at(position, part * width)
    var bytes = [u8(0); width]
    for lane in 0..width {
      exact = values[lane] * steps_per_unit
      rounded = exact.round_half_even()
      bytes[lane] = u8(
        (rounded.to_int(-most_steps, most_steps) else panic("no value is above the peak"))
          + zero_code
      )
      squares[lane] = exact.mul_add(exact, squares[lane])
      errors[lane] = (exact - rounded).mul_add(exact - rounded, errors[lane])
    }

    codes[part * width..][..width].copy_from(bytes)
  }

  (vectors.total(squares), vectors.total(errors))
}
