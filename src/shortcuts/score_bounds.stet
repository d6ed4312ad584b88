// Works out from a query's sketch which of its results could reach a top ten.
//
// The sets of weights in a sweep lie around one *anchor*. Each result's score under the anchor is
// estimated once, and each lane then estimates how far its own set moves that score. Every estimate
// comes with a bound on its error, since a dot product is at most the product of the two lengths. A
// result is only left out if, in every lane, ten others are sure to score strictly more.

import cpu/simd512
import ../core/input { Weights }
import ../core/lanes { lane_count, top_size }
import ../core/vectors { Row, at_least, larger, row_at, smaller, width }
import ./cutoff { select, tenth_best }
import ./float_error
import ./lookahead { Lookahead }
import ./sketch { Codes, Frame, Sketch, group_size, most_steps, overrun, zero_code }

// The lanes estimate this many results together, so that their sums don't wait for each other.
const block_size = 8

// Covers the rounding of all the F32s that an estimate is worked out in, many times over.
const spare_share = 1.0e-5

// Weights in the sketch's units, rounded to whole multiples of `step`. `length` is at least the
// length of the real weights and of the rounded ones, and `blur` at least the distance between
// them.
data Rounded { multiples: List<i8>, step: F64, length: F64, blur: F64 }

fn round(weights: [F64]) -> Rounded {
  // A sum of products with codes has to fit in an i32. So the `+%` that adds one up, which is what
  // the processor's instruction does, never wraps.
  claim every multiple in result.multiples {
    255 * Int(multiple).abs() * weights.size <= i32.max_value()
  }

  limit = min(127, Int(i32.max_value()) / (255 * weights.size))
  peak = weights.map(F64.abs).max() else 0.0
  step = if peak == 0.0 { 1.0 } else { peak / F64(max(limit, 1)) }
  var multiples = List.filled(weights.size.round_up(group_size), i8(0))
  var squares = 0.0, errors = 0.0
  for signal, weight in weights {
    multiple = if limit == 0 {
      0
    } else {
      (weight / step).round_half_even().to_int(-limit, limit)
        else panic("no weight is above the peak")
    }

    multiples[signal] = i8(multiple)
    squares += weight.powi(2)
    errors += (weight - step * F64(multiples[signal])).powi(2)
  }

  length = squares.sqrt() + errors.sqrt()
  Rounded { multiples, step, length, blur: errors.sqrt() + spare_share * length }
}

// A sum of products with codes starts from this, to cancel their `zero_code`.
fn Rounded.start(self) -> i32 { i32(-zero_code * @multiples.sum(multiple => Int(multiple))) }

pub type Anchor {
  // How far the anchor goes along the frame's guide.
  lean: F32,

  // The rest of it is rounded twice, the second time for what the first left over.
  coarse: List<[i8; group_size]>,
  fine: List<[i8; group_size]>,
  starts: (i32, i32),
  steps: (F32, F32),
  length: F32,
  blur: F32,

  // How far rounding can move a real score, under any of the sweep's sets.
  rounding: F32,

  // The anchor itself, and what puts each weight in the sketch's units.
  pub readonly weights: Weights,
  scales: List<F64>,
} where fine.size == coarse.size

pub fn Anchor.new(weights: [F32], weight_sets: [Weights], frame: Frame) -> Anchor {
  count = weights.size
  var reach = weights.map(F32.abs)
  for set in weight_sets { vectors.raise(edit reach, set) }

  // Dividing by the largest weight keeps every estimate well inside an F32's range.
  var scales = frame.factors.map(sketch.scale_for)
  largest = List.filled_by(count, signal => reach[signal] * scales[signal]).max() else 0.0
  unit = if largest == 0.0 { 1.0 } else { largest }
  for edit scale in scales { scale /= unit }

  var rest = List.filled_by(count, signal => weights[signal] * scales[signal])
  lean = List.filled_by(count, signal => rest[signal] * frame.guide[signal]).sum()
  for signal, edit weight in rest { weight -= lean * frame.guide[signal] }
  coarse = round(rest)
  for signal, edit weight in rest { weight -= coarse.step * F64(coarse.multiples[signal]) }
  fine = round(rest)

  magnitude = List.filled_by(count, signal => F64(reach[signal]) * frame.peaks[signal]).sum()
  rounding =
    (float_error.rounding_share(count + 1) * magnitude + float_error.underflow(count)) / unit
  lean_blur = (float_error.rounding_share(count + 8) + spare_share) * lean.abs()
  Anchor {
    lean: F32(lean),
    coarse: groups_of(coarse.multiples),
    fine: groups_of(fine.multiples),
    starts: (coarse.start(), fine.start()),
    steps: (F32(coarse.step), F32(fine.step)),
    length: F32(coarse.length + fine.length),
    blur: F32(fine.blur + spare_share * coarse.length + lean_blur),

    // 1e30 already outweighs any estimate, and 1e-25 covers those that underflow.
    rounding: F32(min(rounding, 1.0e30) + 1.0e-25),
    weights,
    scales,
  }
}

fn groups_of(multiples: [i8]) -> List<[i8; group_size]> {
  multiples.chunks(group_size).map(group => [group[0], group[1], group[2], group[3]])
}

// How far a set is from the anchor, in the sketch's units.
pub fn Anchor.offset(self, weights: [F32]) -> List<F64> {
  List.filled_by(
    weights.size,
    signal => (F64(weights[signal]) - @weights[signal]) * @scales[signal],
  )
}

// Every lane's offset for one group of signals.
type Term = [i8; lane_count * group_size]

// A batch's offsets from the anchor. Unused lanes repeat the first.
pub type Offsets {
  // The groups in which some lane differs from the anchor, and a term for each.
  groups: List<u32>,
  terms: List<Term>,

  // Whether a pass over the terms lasts long enough to fetch a result's signals meanwhile.
  is_dense: Bool,

  starts: [i32; lane_count],
  steps: Row,
  lengths: Row,
  blurs: Row,

  // The longest offset, measured straight and as the sum of its parts.
  pub readonly longest: F32,
  longest_path: F32,
} where groups.size == terms.size

pub fn Offsets.new(anchor: Anchor, weight_sets: [Weights]) -> Offsets {
  require 1 <= weight_sets.size <= lane_count

  var terms = List.filled(anchor.coarse.size, [i8(0); lane_count * group_size])
  var starts = [i32(0); lane_count]
  var steps = [F32(0); lane_count]
  var lengths = copy steps
  var blurs = copy steps
  var longest_path = 0.0
  for lane in 0..lane_count {
    offset = anchor.offset(weight_sets[if lane < weight_sets.size { lane } else { 0 }])
    rounded = round(offset)
    for signal, multiple in rounded.multiples {
      terms[signal / group_size][lane * group_size + signal % group_size] = multiple
    }

    (starts[lane], steps[lane]) = (rounded.start(), F32(rounded.step))
    (lengths[lane], blurs[lane]) = (F32(rounded.length), F32(rounded.blur))
    longest_path = max(longest_path, offset.sum(F64.abs))
  }

  groups = List
    .filled_by(terms.size, group => u32(group))
    .filter(group => terms[group].any(multiple => multiple != 0))
  longest = 1.001 * vectors.highest(lengths)
  Offsets {
    groups,
    is_dense: 2 * groups.size > terms.size,
    terms: groups.map(group => terms[group]),
    starts,
    steps,
    lengths,
    blurs,
    longest,
    longest_path: F32(1.001 * longest_path),
  }
}

// What one query's results score under the anchor. It's reused from query to query.
pub type Estimates {
  lows: List<F32> = [],

  // A result that's on the shortlist has minus infinity here, so that it's never tried again.
  highs: List<F32> = [],

  // Ten results that are about the best.
  leaders: [u32; top_size] = [0; top_size],
  rivals: List<u32> = [],
}

pub fn Estimates.new() -> Estimates { Estimates {} }

// Estimates another query, and starts its shortlist with the leaders.
pub simd fn Estimates.update(
  edit self,
  sketch: Sketch,
  anchor: Anchor,
  edit shortlist: List<u32>,
  edit ahead: Lookahead,
) {
  require sketch.size >= top_size

  simd512.enable()
  padded_size = sketch.steps.size
  @lows.grow_to(padded_size, 0)
  @highs.grow_to(padded_size, 0)
  @rivals.grow_to(padded_size + block_size, 0)
  var floors = [F32.infinity(); width], ceilings = [-F32.infinity(); width]
  for start in 0..padded_size by overrun {
    rests = rests_from(start, sketch, anchor, edit ahead)
    for part in 0..overrun / width {
      first = start + part * width
      if first >= padded_size { break }
      (steps, lengths, leans) =
        (row_at(sketch.steps, first), row_at(sketch.lengths, first), row_at(sketch.leans, first))
      var lows = [F32(0); width], highs = [F32(0); width]
      for lane in 0..width {
        estimate = anchor.lean * leans[lane] + rests[part][lane] * steps[lane]
        error =
          anchor.length * sketch.blur * steps[lane] + anchor.blur * lengths[lane] + anchor.rounding
        is_padding = steps[lane] == 0.0
        lows[lane] = if is_padding { -F32.infinity() } else { estimate - error }
        highs[lane] = if is_padding { -F32.infinity() } else { estimate + error }
        floors[lane] = smaller(floors[lane], if is_padding { F32.infinity() } else { lows[lane] })
        ceilings[lane] = larger(ceilings[lane], lows[lane])
      }

      @lows[first..][..width].copy_from(lows)
      @highs[first..][..width].copy_from(highs)
    }
  }

  lows = @lows[..padded_size]
  cut = [tenth_best(lows, vectors.lowest(floors), vectors.highest(ceilings)); width]
  _ = select(edit @rivals, padded_size, first => at_least(row_at(lows, first), cut))
  @leaders.copy_from(@rivals[..top_size])
  for leader in @leaders { @highs[leader] = -F32.infinity() }
  shortlist.clear()
  shortlist.extend(@leaders)
}

// Multiplies the codes of the results from `start` on by the part of the anchor that's off the
// guide.
inline fn rests_from(
  start: Size,
  sketch: Sketch,
  anchor: Anchor,
  edit ahead: Lookahead,
) -> [Row; overrun / width] {
  var coarse = [[anchor.starts.0; width]; overrun / width]
  var fine = [[anchor.starts.1; width]; overrun / width]
  upcoming = ahead.next_row(sketch.steps)
  var column = copy start
  for group in 0..anchor.coarse.size {
    upcoming.prefetch(group * group_size)
    codes = sketch.codes[column..][..overrun]
    column += sketch.size
    (coarse_group, fine_group) = (anchor.coarse[group], anchor.fine[group])
    for part in 0..overrun / width {
      for lane in 0..width {
        coarse[part][lane] = coarse[part][lane] +% dot(codes[part * width + lane], coarse_group)
        fine[part][lane] = fine[part][lane] +% dot(codes[part * width + lane], fine_group)
      }
    }
  }

  var rests = [[F32(0); width]; overrun / width]
  for part in 0..overrun / width {
    for lane in 0..width {
      rests[part][lane] =
        F32(coarse[part][lane]) * anchor.steps.0 + F32(fine[part][lane]) * anchor.steps.1
    }
  }

  rests
}

inline fn dot(codes: Codes, multiples: [i8; group_size]) -> i32 {
  i32(codes[0]) * i32(multiples[0])
    + i32(codes[1]) * i32(multiples[1])
    + i32(codes[2]) * i32(multiples[2])
    + i32(codes[3]) * i32(multiples[3])
}

// Adds to the shortlist any other results that could be in some lane's top ten.
pub simd fn Estimates.extend(
  edit self,
  sketch: Sketch,
  offsets: Offsets,
  edit shortlist: List<u32>,
  edit ahead: Lookahead,
) {
  simd512.enable()

  padded_size = sketch.steps.size
  (lows, highs) = (@lows[..padded_size], @highs[..padded_size])

  // In each lane, all ten leaders score at least this much.
  var bar = [F32.infinity(); lane_count]
  leader_sums = sums_of(sketch, offsets, @leaders, edit ahead)
  for slot in 0..top_size {
    index = @leaders[slot]
    scores = shifted(lows[index], leader_sums[slot], sketch, index, offsets, -1.0)
    for lane in 0..lane_count { bar[lane] = smaller(bar[lane], scores[lane]) }
  }

  // Most results would fall short even if an offset pointed straight at them.
  lowest_bar = [vectors.lowest(bar); width]
  rival_count = select(edit @rivals, padded_size, first => {
    (lengths, steps) = (row_at(sketch.lengths, first), row_at(sketch.steps, first))
    var bounds = row_at(highs, first)
    for lane in 0..width {
      bounds[lane] += smaller(
        offsets.longest * lengths[lane],
        offsets.longest_path * most_steps * steps[lane],
      )
    }

    at_least(bounds, lowest_bar)
  })

  // A leader fills up the last block, since it's never kept.
  var kept = 0
  edit rivals = @rivals[..]
  rivals[rival_count..][..block_size].fill(@leaders[0])
  for first in 0..rival_count by block_size {
    var block = [u32(0); block_size]
    block.copy_from(rivals[first..][..block_size])
    sums = sums_of(sketch, offsets, block, edit ahead)
    for slot in 0..block_size {
      index = block[slot]
      scores = shifted(highs[index], sums[slot], sketch, index, offsets, 1.0)
      rivals[kept] = index
      kept += Int(at_least(scores, bar) != 0)
    }
  }

  for index in rivals[..kept] {
    shortlist.push(index)
    @highs[index] = -F32.infinity()
  }
}

// Multiplies some results' codes by every lane's offset.
inline fn sums_of<count>(
  sketch: Sketch,
  offsets: Offsets,
  indexes: [u32; count],
  edit ahead: Lookahead,
) -> [[i32; lane_count]; count] {
  // Slices of one size share one guard.
  reach = sketch.codes.size - overrun - sketch.size + 1
  var results = [sketch.codes[..reach]; count]
  for slot in 0..count { results[slot] = sketch.codes[indexes[slot]..][..reach] }
  upcoming = if offsets.is_dense { ahead.next_row(sketch.steps) } else { sketch.steps }
  var sums = [offsets.starts; count]
  for at, term in offsets.terms {
    upcoming.prefetch(at * group_size)
    column = Int(offsets.groups[at]) * sketch.size
    for slot in 0..count {
      codes = results[slot][column]
      for lane in 0..lane_count {
        first = lane * group_size
        sums[slot][lane] = sums[slot][lane]
          +% dot(codes, [term[first], term[first + 1], term[first + 2], term[first + 3]])
      }
    }
  }

  sums
}

// Moves a bound on a result's score from the anchor to each lane. `side` is 1 for an upper bound,
// and -1 for a lower one.
inline fn shifted(
  bound: F32,
  sums: [i32; lane_count],
  sketch: Sketch,
  index: u32,
  offsets: Offsets,
  side: F32,
) -> Row {
  (step, length) = (sketch.steps[index], sketch.lengths[index])
  var bounds = [F32(0); lane_count]
  for lane in 0..lane_count {
    steps = F32(sums[lane]).mul_add(offsets.steps[lane], side * sketch.blur * offsets.lengths[lane])
    bounds[lane] = steps.mul_add(step, (side * offsets.blurs[lane]).mul_add(length, bound))
  }

  bounds
}
