// Ranks a shortlist with fused multiply-adds, which take half the instructions but round
// differently. So each lane also checks that its top ten's scores are too far apart for any
// rounding to reorder them, and scores a pair exactly if it isn't.
//
// A score here is the anchor's, plus the lane's offset from the anchor times the signals. That
// leaves little to do for sets that move only a few weights.

import masks
import cpu/simd512
import ../core/input { Weights }
import ../core/judged { JudgedQuery }
import ../core/lanes { Batch, lane_count, top_size }
import ../core/quality { Gains }
import ../core/vectors { Row, at_least, larger, smaller, width }
import ./float_error
import ./lookahead { Lookahead }

// The finalists' signals are copied into *pages* of this many results. The lanes score a page at a
// time, and find all its values for a signal at fixed distances from the first.
const page_size = 16

// If most weights differ from the anchor's, the lanes take this many signals in each pass.
const long_run = 4

// A lane keeps *keys*, which are scores whose last eight bits have been replaced by the grade. That
// can close a gap between two by up to 2^-14 of their size.
const grade_mask: u32 = 0xff
const key_share: F32 = 1.01 / 16_384.0

// With more close pairs than this, ranking the whole shortlist exactly is faster.
const most_doubts = 8

// A batch's offsets from the anchor. Unused lanes repeat the first.
pub type Shifts {
  // The signals whose weight differs from the anchor's in some lane are in *runs* of `run_length`.
  // For each run, this has where it starts in a page, and a row of offsets for each of its signals.
  run_length: Size,
  places: List<u32>,
  rows: List<Row>,

  // A score's error is at most `error_floor`, plus `error_share` of the sum of each signal's
  // magnitude times its `exposure`.
  exposures: List<Row>,
  error_share: F32,
  error_floor: F32,
}

pub fn Shifts.new(anchor: [F32], weight_sets: [Weights]) -> Shifts {
  require 1 <= weight_sets.size <= lane_count

  count = anchor.size
  var offsets = List.filled(count.round_up(width), [F32(0); lane_count]), exposures = List<F32>()
  for signal, base in anchor {
    var row = [weight_sets[0][signal] - base; lane_count], weight = F32(0), offset = F32(0)
    for lane, weights in weight_sets {
      row[lane] = weights[signal] - base
      (weight, offset) = (larger(weight, weights[signal].abs()), larger(offset, row[lane].abs()))
    }

    offsets[vectors.place_in_rows(signal, count)] = row

    // Each term counts the roundings that the signal's product goes through: in the real score, in
    // the anchor's score, and in the offset's.
    exposures.push(
      F32(count - signal + 1) * weight
        + F32(count / width + 9) * base.abs()
        + F32(count - signal + 4) * offset
    )
  }

  run_length = if 2 * offsets.count(moves) > count { long_run } else { 1 }
  var places = List<u32>(), rows = List<Row>()
  for first in 0..offsets.size by run_length {
    run = offsets[first..][..run_length]
    if run.any(moves) {
      places.push(u32(first / width * page_size * width + first % width))
      rows.extend(run)
    }
  }

  // Errors compound, and the bound itself is rounded, so one rounding's share is taken generously.
  error_share = F32(float_error.rounding_share(4 * count + 16) / F64(4 * count + 16))
  error_floor = F32(float_error.underflow(4 * count + 256))
  Shifts {
    run_length,
    places,
    rows,
    exposures: vectors.rows_of(exposures),
    error_share,
    error_floor,
  }
}

fn moves(offsets: Row) -> Bool { offsets.any(offset => offset != 0.0) }

// The results on one query's shortlist, in its order. It's reused from query to query.
pub type Finals {
  anchor: List<Row>,
  pages: List<F32> = [],

  // Each result's score under the anchor, less a constant for the query.
  bases: List<F32> = [],
  grades: List<u32> = [],

  // Each signal's largest magnitude among the results.
  peaks: List<Row>,

  // The results' keys for the batch that was last ranked.
  keys: List<Row> = [],
}

pub fn Finals.new(anchor: [F32]) -> Finals {
  rows = vectors.rows_of(anchor)
  Finals { anchor: rows, peaks: rows }
}

fn Finals.page_length(self) -> Size { @anchor.size * page_size * width }

// Copies in the listed results, and scores them under the anchor.
pub simd fn Finals.enter(edit self, query: JudgedQuery, listed: [u32]) {
  simd512.enable()
  (padded_size, page_length) = (listed.size.round_up(page_size), @page_length())
  @pages.grow_to(padded_size / page_size * page_length, 0)
  @bases.grow_to(padded_size, 0)
  @grades.grow_to(padded_size, 0)
  @keys.grow_to(padded_size, [0; lane_count])
  edit peaks = @peaks[..@anchor.size]
  peaks.fill([0; width])
  var sum = F32(0)
  for at, index in listed {
    edit page = @pages[at / page_size * page_length + at % page_size * width..]
    var sums = [F32(0); width]
    vectors.for_rows(query.signals(index), (part, row) => {
      page[part * page_size * width..][..width].copy_from(row)
      weights = @anchor[part]
      edit part_peaks = peaks[part]
      for lane in 0..width {
        sums[lane] = row[lane].mul_add(weights[lane], sums[lane])
        part_peaks[lane] = larger(part_peaks[lane], row[lane].abs())
      }
    })

    (@bases[at], @grades[at]) = (vectors.total(sums), query.grade(index))
    sum += @bases[at]
  }

  // Keys near zero keep more of what tells them apart.
  mean = sum / F32(listed.size)
  for edit base in @bases[..padded_size] { base -= mean }
}

// Ranks the first of the entered results, which `listed` has, and returns each lane's gain. Returns
// none if too much is in doubt. `shifts` and `batch` are of the same sets.
pub simd fn Finals.gains(
  edit self,
  query: JudgedQuery,
  listed: [u32],
  shifts: Shifts,
  batch: Batch,
  edit ahead: Lookahead,
) -> Gains? {
  simd512.enable()
  var origin = [F32(0); lane_count]
  for first in 0..listed.size by page_size {
    match listed.size - first {
      1..=4 => @make_keys<4>(first, shifts, edit origin, edit ahead)
      5..=8 => @make_keys<8>(first, shifts, edit origin, edit ahead)
      9..=12 => @make_keys<12>(first, shifts, edit origin, edit ahead)
      13..=14 => @make_keys<14>(first, shifts, edit origin, edit ahead)
      else => @make_keys<page_size>(first, shifts, edit origin, edit ahead)
    }
  }

  // The extra place shows whether the tenth is clear of the rest.
  var top = [[-F32.infinity(); lane_count]; top_size + 1]
  for keys in @keys[..listed.size] { insert(edit top, keys) }

  error = vectors.dot(@peaks, shifts.exposures) * shifts.error_share + shifts.error_floor
  if not error.is_finite() { return none }

  used = u16((1 << batch.size) - 1)
  var gains = [u32(0); lane_count], doubts = [u16(0); top_size], any_doubts: u16 = 0
  for place in 0..top_size {
    var clear = [F32(0); lane_count]
    for lane in 0..lane_count {
      clear[lane] = clear_of(top[place][lane], error)
      gains[lane] += quality.discounts[place] * grade_in(top[place][lane])
    }

    doubts[place] = used & ~at_least(clear, top[place + 1])
    any_doubts |= doubts[place]
  }

  if any_doubts == 0 { gains } else { @settle(query, listed, batch, top, doubts, error, gains) }
}

// A result whose key is at most this is sure to score less than the one with `key`.
inline fn clear_of(key: F32, error: F32) -> F32 { key - key.abs().mul_add(key_share, 2.0 * error) }

inline fn grade_in(key: F32) -> u32 { key.bits() & grade_mask }

// Works out the keys of `count` results, from the start of a page. The query's first result sets
// the `origin` that each lane's keys are measured from.
inline fn Finals.make_keys<count>(
  edit self,
  first: Size,
  shifts: Shifts,
  edit origin: Row,
  edit ahead: Lookahead,
) {
  page = @pages[first / page_size * @page_length()..][..@page_length()]
  sums = if shifts.run_length == long_run {
    upcoming = ahead.next_codes(2 * shifts.places.size)
    sums_of<count, long_run>(page, shifts, at => {
      lookahead.fetch_line(upcoming, 2 * at)
      lookahead.fetch_line(upcoming, 2 * at + 1)
    })
  } else {
    sums_of<count, 1>(page, shifts, _ => {})
  }

  if first == 0 { origin = sums[0] }
  (bases, grades) = (@bases[first..][..count], @grades[first..][..count])
  edit keys = @keys[first..][..count]
  for slot in 0..count {
    for lane in 0..lane_count {
      score = (sums[slot][lane] - origin[lane]) + bases[slot]
      keys[slot][lane] = F32.from_bits((score.bits() & ~grade_mask) | grades[slot])
    }
  }
}

inline fn sums_of<count, run_length>(
  page: [F32],
  shifts: Shifts,
  each_pass: fn(Int),
) -> [Row; count] {
  rows = shifts.rows[..shifts.places.size * run_length]
  var sums = [[F32(0); lane_count]; count]
  for at, place in shifts.places {
    each_pass(at)
    values = page[place..][..(count - 1) * width + run_length]
    for step in 0..run_length {
      row = rows[at * run_length + step]
      for slot in 0..count {
        value = values[slot * width + step]
        for lane in 0..lane_count {
          sums[slot][lane] = value.mul_add(row[lane], sums[slot][lane])
        }
      }
    }
  }

  sums
}

// `doubts` has a bit for each lane in which a place is too close to the next. Puts each such pair
// in its true order, and returns the mended gains. Returns none if a third result is close to a
// pair.
fn Finals.settle(
  self,
  query: JudgedQuery,
  listed: [u32],
  batch: Batch,
  top: [Row; top_size + 1],
  doubts: [u16; top_size],
  error: F32,
  take gains: Gains,
) -> Gains? {
  if doubts.sum(mask => mask.count_ones()) > most_doubts { return none }
  for place, mask in doubts {
    var unsettled = u64(mask)
    while unsettled != 0 {
      lane = masks.first_set_bit(unsettled)
      unsettled = masks.clear_first_set_bit(unsettled)
      (upper, lower) = (top[place][lane], top[place + 1][lane])
      clear = clear_of(lower, error)
      var close_count = 0, upper_index: u32 = 0, lower_index: u32 = 0
      for at, index in listed {
        key = @keys[at][lane]
        close_count += Int(not (key <= clear))
        upper_index = if key == upper { index } else { upper_index }
        lower_index = if key == lower { index } else { lower_index }
      }

      if close_count != place + 2 { return none }
      if grade_in(upper) == grade_in(lower) { continue }
      (upper_score, lower_score) =
        batch.score_pair(lane, query.signals(upper_index), query.signals(lower_index))
      if lower_score > upper_score
          or (lower_score == upper_score
            and query.number(lower_index) < query.number(upper_index)) {
        drop = quality.discounts[place] - (quality.discounts.get(place + 1) else 0)
        gains[lane] = gains[lane] + drop * grade_in(lower) - drop * grade_in(upper)
      }
    }
  }

  gains
}

// Carries the keys down every lane's places, swapping with each one that they beat.
inline fn insert(edit top: [Row; top_size + 1], keys: Row) {
  var carried = copy keys
  for place in 0..=top_size {
    for lane in 0..lane_count {
      (held, key) = (top[place][lane], carried[lane])
      (top[place][lane], carried[lane]) = (larger(key, held), smaller(held, key))
    }
  }
}
