// Ranks a shortlist with fused multiply-adds, which take half the instructions but round
// differently. So each lane also checks that its top ten's scores are too far apart for any
// rounding to reorder them, and scores a pair exactly if it isn't.
//
// A score here is the anchor's, plus the lane's offset from the anchor times the signals. That
// leaves little to do for sets that move only a few weights.

import arrays
import hint
import masks
import cpu/simd512
import ./input { Grade, Weights }
import ./judged { JudgedQuery }
import ./lanes { Batch, lane_count, top_size }
import ./lookahead { Lookahead }
import ./quality { Gains }
import ./vectors { Row, at_least, larger, smaller, width }

// The lanes score this many results together, so that their sums don't wait for each other.
const block_size = 8

// A lane keeps *keys*, which are scores whose last eight bits have been replaced by the grade. That
// can close a gap between two by up to 2^-14 of their size.
const grade_mask: u32 = 0xff
const key_share: F32 = 1.01 / 16_384.0

// With more close pairs than this, ranking the whole shortlist exactly is faster.
const most_doubts = 8

// A batch's offsets from the anchor. Unused lanes repeat the first.
pub type Shifts {
  // The signals whose weight differs from the anchor's in some lane, and a row for each.
  signals: List<u32>,
  rows: List<Row>,

  // A score's error is at most `error_floor`, plus `error_share` of the sum of each signal's
  // magnitude times its `exposure`.
  exposures: List<F32>,
  error_share: F32,
  error_floor: F32,
} where signals.size == rows.size

pub fn Shifts.new(anchor: [F32], weight_sets: [Weights]) -> Shifts {
  require 1 <= weight_sets.size <= lane_count

  count = anchor.size
  var signals = List<u32>(), rows = List<Row>(), exposures = List<F32>()
  for signal, base in anchor {
    var row = [weight_sets[0][signal] - base; lane_count], weight = F32(0), offset = F32(0)
    for lane, weights in weight_sets {
      row[lane] = weights[signal] - base
      (weight, offset) = (larger(weight, weights[signal].abs()), larger(offset, row[lane].abs()))
    }

    if offset > 0.0 {
      signals.push(u32(signal))
      rows.push(row)
    }

    // Each term counts the roundings that the signal's product goes through: in the real score, in
    // the anchor's score, and in the offset's.
    exposures.push(
      F32(count - signal + 1) * weight
        + F32(count / width + 9) * base.abs()
        + F32(count - signal + 4) * offset
    )
  }

  // Errors compound, and the bound itself is rounded, so one rounding's share is taken generously.
  error_share = F32(lanes.rounding_share(4 * count + 16) / F64(4 * count + 16))
  error_floor = F32(lanes.underflow(4 * count + 256))
  Shifts { signals, rows, exposures, error_share, error_floor }
}

// A result on a shortlist. `base` is its score under the anchor, less a constant for the query.
data Finalist { signals: [F32], base: F32, grade: Grade }

// The results that are on any of one query's shortlists. It's reused from query to query.
pub type Finals {
  // This is indexed like the query's results, and only the finalists' items mean anything.
  finalists: List<Finalist>,

  // Each signal's largest magnitude among the finalists.
  peaks: List<F32>,

  // The keys of the shortlist that was last ranked, in its order.
  keys: List<Row>,
}

pub fn Finals.new(signal_count: Size) -> Finals {
  Finals { finalists: [], peaks: List.filled(signal_count, F32(0)), keys: [] }
}

// Scores the results at `indexes` under the anchor.
pub simd fn Finals.enter(
  edit self,
  query: JudgedQuery,
  indexes: [u32],
  anchor: [F32],
  edit ahead: Lookahead,
) {
  from query

  hint.no_inline()
  simd512.enable()
  @finalists.grow_to(query.size(), Finalist { signals: [], base: 0, grade: 0 })
  @peaks.fill(0.0)
  var sum = F32(0)
  for index in indexes {
    signals = query.signals(index)
    ahead.fetch_codes(4)
    vectors.raise(edit @peaks, signals)
    base = vectors.dot(signals, anchor)
    @finalists[index] = Finalist { signals, base, grade: query.grades[index] }
    sum += base
  }

  // Keys near zero keep more of what tells them apart.
  mean = sum / F32(indexes.size)
  for index in indexes { @finalists[index].base -= mean }
}

// Ranks the listed finalists, and returns each lane's gain, or none if too much is in doubt.
// `shifts` and `batch` are of the same sets.
pub simd fn Finals.gains(
  edit self,
  listed: [u32],
  shifts: Shifts,
  batch: Batch,
  edit ahead: Lookahead,
) -> Gains? {
  hint.no_inline()
  simd512.enable()
  @keys.grow_to(listed.size.round_up(block_size), [0; lane_count])
  var origin = [F32(0); lane_count]
  for first in 0..listed.size by block_size {
    // The last block is filled up by repeating the last result.
    block = arrays.map(
      [0, 1, 2, 3, 4, 5, 6, 7],
      slot => @finalists[listed[min(first + slot, listed.size - 1)]],
    )
    results = arrays.map(block, finalist => finalist.signals[..@peaks.size])
    ahead.fetch()
    ahead.fetch()
    sums = if shifts.rows.size == @peaks.size {
      sums_of(results, shifts.rows, at => at)
    } else {
      sums_of(results, shifts.rows, at => shifts.signals[at])
    }

    if first == 0 { origin = sums[0] }
    edit keys = @keys[first..][..block_size]
    for slot in 0..block_size {
      for lane in 0..lane_count {
        score = (sums[slot][lane] - origin[lane]) + block[slot].base
        keys[slot][lane] = F32.from_bits((score.bits() & ~grade_mask) | block[slot].grade)
      }
    }
  }

  // The extra place shows whether the tenth is clear of the rest.
  var top = [[-F32.infinity(); lane_count]; top_size + 1]
  for keys in @keys[..listed.size] { insert(edit top, keys) }

  error = vectors.dot(@peaks, shifts.exposures) * shifts.error_share + shifts.error_floor
  used = u16((1 << batch.size) - 1)
  var gains = [u32(0); lane_count], doubts = [u16(0); top_size], any_doubts: u16 = 0
  for place in 0..top_size {
    var clear = [F32(0); lane_count]
    for lane in 0..lane_count {
      clear[lane] = clear_of(top[place][lane], error)
      gains[lane] += quality.discounts[place] * grade_in(top[place][lane])
    }

    doubts[place] = used & ~at_least(clear, top[place + 1])
    any_doubts |= doubts[place]
  }

  if any_doubts == 0 { gains } else { @settle(listed, batch, top, doubts, error, gains) }
}

// A result whose key is at most this is sure to score less than the one with `key`.
inline fn clear_of(key: F32, error: F32) -> F32 { key - key.abs().mul_add(key_share, 2.0 * error) }

inline fn grade_in(key: F32) -> u32 { key.bits() & grade_mask }

inline fn sums_of(
  results: [[F32]; block_size],
  rows: [Row],
  signal_at: fn(Int) -> Int,
) -> [Row; block_size] {
  var sums = [[F32(0); lane_count]; block_size]
  for at, row in rows {
    signal = signal_at(at)
    for slot in 0..block_size {
      value = results[slot][signal]
      for lane in 0..lane_count {
        sums[slot][lane] = row[lane].mul_add(value, sums[slot][lane])
      }
    }
  }

  sums
}

// `doubts` has a bit for each lane in which a place is too close to the next. Puts each such pair
// in its true order, and returns the mended gains. Returns none if a third result is close to a
// pair.
fn Finals.settle(
  self,
  listed: [u32],
  batch: Batch,
  top: [Row; top_size + 1],
  doubts: [u16; top_size],
  error: F32,
  take gains: Gains,
) -> Gains? {
  if doubts.sum(mask => mask.count_ones()) > most_doubts { return none }
  for place, mask in doubts {
    var unsettled = u64(mask)
    while unsettled != 0 {
      lane = masks.first_set_bit(unsettled)
      unsettled = masks.clear_first_set_bit(unsettled)
      (upper, lower) = (top[place][lane], top[place + 1][lane])
      clear = clear_of(lower, error)
      var close_count = 0, upper_index: u32 = 0, lower_index: u32 = 0
      for at, index in listed {
        key = @keys[at][lane]
        close_count += Int(not (key <= clear))
        upper_index = if key == upper { index } else { upper_index }
        lower_index = if key == lower { index } else { lower_index }
      }

      if close_count != place + 2 { return none }
      if grade_in(upper) == grade_in(lower) { continue }
      (upper_score, lower_score) =
        batch.score_pair(lane, @finalists[upper_index].signals, @finalists[lower_index].signals)
      if lower_score > upper_score or (lower_score == upper_score and lower_index < upper_index) {
        drop = quality.discounts[place] - (quality.discounts.get(place + 1) else 0)
        gains[lane] = gains[lane] + drop * grade_in(lower) - drop * grade_in(upper)
      }
    }
  }

  gains
}

// Carries the keys down every lane's places, swapping with each one that they beat.
inline fn insert(edit top: [Row; top_size + 1], keys: Row) {
  var carried = copy keys
  for place in 0..=top_size {
    for lane in 0..lane_count {
      (held, key) = (top[place][lane], carried[lane])
      (top[place][lane], carried[lane]) = (larger(key, held), smaller(held, key))
    }
  }
}
