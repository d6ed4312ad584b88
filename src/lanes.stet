// The vector code. Each lane has one set of weights, and keeps its own top ten while a query's
// results stream past.

import ./input { Weights }
import ./judged { JudgedQuery }
import ./vectors { Row }

pub const lane_count = vectors.width
pub const top_size = 10

// The lanes score this many results together, so that their sums don't wait for each other. Eight
// would no longer fit in AVX2's registers.
const block_size = 4

// Up to `lane_count` sets of weights, as a row for each signal. Lanes from `size` on are unused.
pub type Batch { rows: List<Row>, pub readonly size: Size } where size <= lane_count

// Each lane's best `size` results, as their indexes in a JudgedQuery.
pub type TopTens { indexes: [[u32; lane_count]; top_size], pub readonly size: Size }
  where size <= top_size

// Gives each set of weights a lane, in order.
pub fn batches(weight_sets: [Weights]) -> List<Batch> {
  weight_sets.chunks(lane_count).map(Batch.new)
}

pub fn Batch.new(weight_sets: [Weights]) -> Batch {
  require 1 <= weight_sets.size <= lane_count

  var rows = List.filled(weight_sets[0].size, [F32(0); lane_count])
  for lane, weights in weight_sets {
    if weights.size != rows.size { panic("every set has one weight for each signal") }
    for signal, weight in weights { rows[signal][lane] = weight }
  }

  Batch { rows, size: weight_sets.size }
}

// Two results' scores in one lane.
pub fn Batch.score_pair(self, lane: Int, first: [F32], second: [F32]) -> (F32, F32) {
  require 0 <= lane < lane_count, first.size == @rows.size, second.size == @rows.size

  var first_score = F32(0), second_score = F32(0)
  for signal, weights in @rows {
    first_score += weights[lane] * first[signal]
    second_score += weights[lane] * second[signal]
  }

  (first_score, second_score)
}

// The index of the result that a lane has in a place, where place 0 is the best.
pub fn TopTens.index_at(self, lane: Int, place: Int) -> Size {
  require 0 <= lane < lane_count, 0 <= place < @size

  @indexes[place][lane]
}

// A lane's top ten as result numbers, best first.
pub fn TopTens.numbers(self, lane: Int, query: JudgedQuery) -> List<Int> {
  List.filled_by(@size, place => query.number(@index_at(lane, place)))
}

// The most that `count` roundings in a row can change a number, as a share of it.
pub fn rounding_share(count: Size) -> F64 { 1.01 * (F64(count) * F64(F32.epsilon()) / 2.0).expm1() }

// The most that `count` products can lose by being too small for an F32.
pub fn underflow(count: Size) -> F64 { F64(count) * 2.0e-45 }

pub fn rank(query: JudgedQuery, batch: Batch) -> TopTens { rank_among(query, query.order, batch) }

// Ranks just the results that are listed, which have to be in order of their numbers.
pub simd fn rank_among(query: JudgedQuery, listed: [u32], batch: Batch) -> TopTens {
  require batch.rows.size == query.signal_count

  result_count = listed.size

  // Scores are finite, so any result beats an empty place.
  var top_scores = [[-F32.infinity(); lane_count]; top_size]
  var indexes = [[u32(0); lane_count]; top_size]
  for block in 0..result_count.ceil_div(block_size) {
    for at in (block + 1) * block_size..min((block + 2) * block_size, result_count) {
      judged.prefetch(query.signals(listed[at]))
    }

    // The last block is filled up by repeating the last result.
    var results = [query.signals(listed[0])[..batch.rows.size]; block_size]
    for slot in 0..block_size {
      index = listed[min(block * block_size + slot, result_count - 1)]
      results[slot] = query.signals(index)[..batch.rows.size]
    }

    scores = score_block(results, batch.rows)
    for slot in 0..block_size {
      at = block * block_size + slot

      // In a long list, most results enter no lane's top ten.
      if at < result_count and any_greater(scores[slot], top_scores[top_size - 1]) {
        insert(edit top_scores, edit indexes, scores[slot], listed[at])
      }
    }
  }

  TopTens { indexes, size: min(result_count, top_size) }
}

// Adds the products in order, and doesn't fuse them, since any other rounding would make and break
// ties that a plain loop doesn't.
inline fn score_block(results: [[F32]; block_size], weights: [Row]) -> [Row; block_size] {
  var scores = [[F32(0); lane_count]; block_size]
  for signal in 0..weights.size {
    for slot in 0..block_size {
      for lane in 0..lane_count {
        scores[slot][lane] += weights[signal][lane] * results[slot][signal]
      }
    }
  }

  scores
}

inline fn any_greater(left: Row, right: Row) -> Bool {
  var mask: u32 = 0
  for lane in 0..lane_count {
    mask |= if left[lane] > right[lane] { u32(1) << lane } else { 0 }
  }

  mask != 0
}

// Carries a result down every lane's top ten. It swaps with the first entry that it beats, and each
// displaced entry then swaps with the next. Results arrive in order of their numbers, so one that
// only ties stays below.
inline fn insert(
  edit top_scores: [Row; top_size],
  edit indexes: [[u32; lane_count]; top_size],
  scores: Row,
  index: u32,
) {
  var carried_scores = copy scores, carried_indexes = [index; lane_count]
  for place in 0..top_size {
    for lane in 0..lane_count {
      (score, carried) = (scores[lane], carried_scores[lane])
      (held, held_index) = (top_scores[place][lane], indexes[place][lane])

      // Written this way, the scores' swap is a vector maximum and a minimum.
      top_scores[place][lane] = if carried > held { carried } else { held }
      carried_scores[lane] = if held < score { held } else { score }

      // This compares the new score and not the carried one, since a displaced entry has to stay
      // ahead of those that it ties with.
      swaps = score > held
      indexes[place][lane] = if swaps { carried_indexes[lane] } else { held_index }
      carried_indexes[lane] = if swaps { held_index } else { index }
    }
  }
}
