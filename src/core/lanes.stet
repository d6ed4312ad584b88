// The vector code. Each lane has one set of weights, and keeps its own top ten while a query's
// results stream past.

part proofs/lanes

import ./input { Candidate, Weights }
import ./judged { JudgedQuery }
import ./rules
import ./vectors { Row }

pub const lane_count = vectors.width
pub const top_size = 10

// The lanes score this many results together, so that their sums don't wait for each other. Eight
// would no longer fit in AVX2's registers.
const block_size = 4

// Up to `lane_count` sets of weights, as a row for each signal. Lanes from `size` on are unused.
pub type Batch { rows: List<Row>, pub readonly size: Size } where size <= lane_count

// What every lane has in each place.
type TopScores = [Row; top_size]
type TopIndexes = [[u32; lane_count]; top_size]

// Each lane's best `size` results, as their indexes in a JudgedQuery.
pub type TopTens { indexes: TopIndexes, pub readonly size: Size } where size <= top_size

// The set of weights that a lane has.
pub spec fn Batch.weights(self, lane: Int) -> [F32] {
  require 0 <= lane < lane_count

  column(@rows, lane)
}

// The indexes that a lane has, best first.
pub spec fn TopTens.of(self, lane: Int) -> [u32] {
  require 0 <= lane < lane_count

  column(@indexes, lane)[..@size]
}

// Whether each index that a lane has is one of the query's.
pub spec fn TopTens.are_from(self, query: JudgedQuery) -> Bool {
  @size == 0 or are_below(@indexes, query.candidates.size)
}

spec fn column<T: Exact>(rows: [[T; lane_count]], lane: Int) -> [T] {
  require 0 <= lane < lane_count

  rows.map(row => row[lane])
}

pub fn Batch.new(weight_sets: [Weights]) -> Batch {
  require 1 <= weight_sets.size <= lane_count
  require weight_sets.all(weights => weights.size == weight_sets[0].size)
  claim result.size == weight_sets.size and result.signal_count() == weight_sets[0].size
  claim every lane, weights in weight_sets { identical(result.weights(lane), weights) }

  var rows = List.filled(weight_sets[0].size, [F32(0); lane_count])
  for lane, weights in weight_sets {
    for signal, weight in weights { rows[signal][lane] = weight }
  }

  Batch { rows, size: weight_sets.size }
}

pub fn Batch.signal_count(self) -> Size { @rows.size }

// Two results' scores in one lane.
pub fn Batch.score_pair(self, lane: Int, first: [F32], second: [F32]) -> (F32, F32) {
  require 0 <= lane < lane_count, first.size == @rows.size, second.size == @rows.size

  var first_score = F32(0), second_score = F32(0)
  for signal, weights in @rows {
    first_score += weights[lane] * first[signal]
    second_score += weights[lane] * second[signal]
  }

  (first_score, second_score)
}

// The index of the result that a lane has in a place, where place 0 is the best.
pub fn TopTens.index_at(self, lane: Int, place: Int) -> Size {
  require 0 <= lane < lane_count, 0 <= place < @size

  @indexes[place][lane]
}

// A lane's top ten as result numbers, best first.
pub fn TopTens.numbers(self, lane: Int, query: JudgedQuery) -> List<Int> {
  require 0 <= lane < lane_count
  proved require @are_from(query)
  claim every weights: Weights {
    if rules.is_top_ten(@of(lane), query.candidates, weights) {
      result == rules.top_numbers(query.candidates, weights)
    }
  }

  List.filled_by(@size, place => query.number(@index_at(lane, place)))
}

// Gives each set of weights a lane, and returns its top ten as result numbers.
pub fn top_tens(query: JudgedQuery, weight_sets: [Weights]) -> List<List<Int>> {
  proved require rules.are_valid_sets(weight_sets, query.signal_count)
  claim result.size == weight_sets.size
  claim every at, top in result { top == rules.top_numbers(query.candidates, weight_sets[at]) }

  var found = List<List<Int>>()
  while found.size < weight_sets.size {
    sets = weight_sets[found.size..].first_items(lane_count)
    found.append(top_tens_in_one_pass(query, sets))
  }

  found
}

fn top_tens_in_one_pass(query: JudgedQuery, weight_sets: [Weights]) -> List<List<Int>> {
  require 1 <= weight_sets.size <= lane_count
  proved require rules.are_valid_sets(weight_sets, query.signal_count)
  claim result.size == weight_sets.size
  claim every at, top in result { top == rules.top_numbers(query.candidates, weight_sets[at]) }

  tops = rank(query, Batch.new(weight_sets))

  List.filled_by(weight_sets.size, lane => tops.numbers(lane, query))
}

pub fn rank(query: JudgedQuery, batch: Batch) -> TopTens {
  require batch.signal_count() == query.signal_count
  claim result.are_from(query)
  claim every lane in 0..lane_count {
    if rules.are_in_range(batch.weights(lane)) {
      rules.is_top_ten(result.of(lane), query.candidates, batch.weights(lane))
    }
  }

  prove every lane in 0..lane_count {
    is_shortlist(query.order, query.candidates, batch.weights(lane))
  } by {
    rules.every_index_lists_top_ten(query.order, query.candidates, batch.weights(lane))
  }

  rank_among(query, query.order, batch)
}

// Whether it's enough to rank just the listed results.
pub spec fn is_shortlist(listed: [u32], candidates: [Candidate], weights: [F32]) -> Bool {
  judged.is_by_number(candidates, listed) and rules.lists_top_ten(listed, candidates, weights)
}

// Ranks just the results that are listed, which have to be in order of their numbers.
pub simd fn rank_among(query: JudgedQuery, listed: [u32], batch: Batch) -> TopTens {
  require batch.signal_count() == query.signal_count
  proved require every index in listed { index < query.candidates.size }
  claim result.are_from(query)
  claim every lane in 0..lane_count {
    weights = batch.weights(lane)
    if rules.are_in_range(weights) and is_shortlist(listed, query.candidates, weights) {
      rules.is_top_ten(result.of(lane), query.candidates, weights)
    }
  }

  result_count = listed.size
  spec stream = Stream { candidates: query.candidates, listed, rows: batch.rows }

  // Scores are finite, so any result beats an empty place.
  var top_scores = [[-F32.infinity(); lane_count]; top_size]
  var indexes = [[u32(0); lane_count]; top_size]
  for block in 0..result_count.ceil_div(block_size) {
    // Each lane has the best ten of the results so far.
    invariant lanes_hold((top_scores, indexes), stream, min(block * block_size, result_count))
    invariant result_count == 0 or are_below(indexes, query.candidates.size)

    for at in (block + 1) * block_size..min((block + 2) * block_size, result_count) {
      judged.prefetch(query.signals(listed[at]))
    }

    // The last block is filled up by repeating the last result.
    var results = [query.signals(listed[0])[..batch.rows.size]; block_size]
    for slot in 0..block_size {
      invariant every done in 0..slot {
        identical(
          results[done],
          query.candidates[listed[min(block * block_size + done, result_count - 1)]].signals,
        )
      }

      index = listed[min(block * block_size + slot, result_count - 1)]
      results[slot] = query.signals(index)[..batch.rows.size]
    }

    scores = score_block(results, batch.rows)
    for slot in 0..block_size {
      invariant lanes_hold(
        (top_scores, indexes),
        stream,
        min(block * block_size + slot, result_count),
      )

      invariant are_below(indexes, query.candidates.size)

      at = block * block_size + slot

      // In a long list, most results enter no lane's top ten.
      spec held = (top_scores, indexes)
      if at < result_count and any_greater(scores[slot], top_scores[top_size - 1]) {
        insert(edit top_scores, edit indexes, scores[slot], listed[at])
        proof lanes_take_one(held, (top_scores, indexes), scores[slot], stream, at)
      } else {
        proof lanes_pass_over_one(held, scores[slot], stream, at)
      }
    }
  }

  proof lanes_end_with_top_tens((top_scores, indexes), stream)
  TopTens { indexes, size: min(result_count, top_size) }
}

// Adds the products in order, and doesn't fuse them, since any other rounding would make and break
// ties that a plain loop doesn't.
inline fn score_block(results: [[F32]; block_size], weights: [Row]) -> [Row; block_size] {
  proved require every signals in results { signals.size == weights.size }
  claim every slot in 0..block_size {
    are_scores(result[slot], results[slot], weights, weights.size)
  }

  var scores = [[F32(0); lane_count]; block_size]
  for signal in 0..weights.size {
    for slot in 0..block_size {
      invariant every other in 0..block_size {
        are_scores(
          scores[other],
          results[other],
          weights,
          if other < slot { signal + 1 } else { signal },
        )
      }

      add_products(edit scores[slot], weights[signal], results[slot][signal])
    }
  }

  scores
}

inline fn add_products(edit sums: Row, weights: Row, value: F32) {
  claim every lane in 0..lane_count {
    identical(sums[lane], (old sums)[lane] + weights[lane] * value)
  }

  for lane in 0..lane_count { sums[lane] += weights[lane] * value }
}

inline fn any_greater(left: Row, right: Row) -> Bool {
  claim result or every lane in 0..lane_count { not (left[lane] > right[lane]) }

  var mask: u32 = 0
  for lane in 0..lane_count {
    mask |= if left[lane] > right[lane] { u32(1) << lane } else { 0 }
  }

  mask != 0
}

// Carries a result down every lane's top ten. It swaps with the first entry that it beats, and each
// displaced entry then swaps with the next. Results arrive in order of their numbers, so one that
// only ties stays below.
inline fn insert(edit top_scores: TopScores, edit indexes: TopIndexes, scores: Row, index: u32) {
  spec was = (old top_scores, old indexes)

  claim every place in 0..top_size {
    every lane in 0..lane_count {
      is_swapped(place, lane, was, (top_scores, indexes), scores, index)
    }
  }

  var carried_scores = copy scores, carried_indexes = [index; lane_count]
  for place in 0..top_size {
    invariant every done in 0..place {
      every lane in 0..lane_count {
        is_swapped(done, lane, was, (top_scores, indexes), scores, index)
      }
    }

    invariant every lane in 0..lane_count {
      identical(
        (carried_scores[lane], carried_indexes[lane]),
        carried_to(place, lane, was, scores, index),
      )
    }

    for lane in 0..lane_count {
      (score, carried) = (scores[lane], carried_scores[lane])
      (held, held_index) = (top_scores[place][lane], indexes[place][lane])

      // Written this way, the scores' swap is a vector maximum and a minimum.
      top_scores[place][lane] = if carried > held { carried } else { held }
      carried_scores[lane] = if held < score { held } else { score }

      // This compares the new score and not the carried one, since a displaced entry has to stay
      // ahead of those that it ties with.
      swaps = score > held
      indexes[place][lane] = if swaps { carried_indexes[lane] } else { held_index }
      carried_indexes[lane] = if swaps { held_index } else { index }
    }
  }
}
