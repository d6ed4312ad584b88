// Measures a top ten by its normalized discounted cumulative gain (NDCG). The arithmetic is in
// integers, so that a total doesn't depend on how its queries were divided among cores.

import ./input { Grade, Weights }
import ./judged { JudgedQuery }
import ./lanes { TopTens, lane_count, top_size }
import ./rules

// A top ten's is 1 if it has the best grades in the best order, and 0 if it has nothing relevant.
pub type Ndcg = Decimal(9)

const perfect: Ndcg = 1

// 1,628,064 / log2(position + 1), rounded. With that factor the first is exactly twice the third
// and three times the seventh, and the second twice the eighth, as in the textbook, so its ties are
// ties here. Of the factors that do so and keep a gain within 31 bits, it rounds most evenly.
pub const discounts: [u32; top_size] = [
  1_628_064, 1_027_194, 814_032, 701_169, 629_821, 579_928, 542_688, 513_597, 490_096, 470_616,
]

// The discounted gain of each lane's top ten.
pub type Gains = [u32; lane_count]

// The discounted gain of the best possible top ten.
pub fn ideal_gain(grades: [Grade]) -> Int {
  claim result == rules.ideal_gain(grades)

  rising = grades.sorted()
  var gain = 0
  for place in 0..min(rising.size, top_size) {
    gain += discounts[place] * rising[rising.size - 1 - place]
  }

  gain
}

pub fn gain(query: JudgedQuery, tops: TopTens, lane: Int) -> u32 {
  require 0 <= lane < lane_count
  proved require tops.are_from(query)
  claim every weights: Weights {
    if rules.is_top_ten(tops.of(lane), query.candidates, weights) {
      result
        == rules.discounted_gain(rules.top_ten(query.candidates, weights).map(each => each.grade))
    }
  }

  var sum: u32 = 0
  spec grades = tops.of(lane).map(index => query.candidates.get(index)?.grade else 0)
  for place in 0..tops.size {
    invariant sum == rules.discounted_gain(grades[..place])

    sum += discounts[place] * query.grade(tops.index_at(lane, place))
  }

  prove every weights: Weights {
    if rules.is_top_ten(tops.of(lane), query.candidates, weights) {
      grades == rules.top_ten(query.candidates, weights).map(each => each.grade)
    }
  }

  sum
}

pub fn ndcg(query: JudgedQuery, tops: TopTens, lane: Int) -> Ndcg {
  require 0 <= lane < lane_count
  proved require tops.are_from(query)
  claim result >= 0
  claim every weights: Weights {
    if rules.is_top_ten(tops.of(lane), query.candidates, weights) {
      result.units == rules.ndcg(query.candidates, weights)
    }
  }

  ideal = query.ideal_gain
  if ideal == 0 {
    0
  } else {
    Ndcg.units(Int(gain(query, tops, lane)) * perfect.units / ideal)
  }
}

// Adds each lane's `ndcg`, in units, to its total. Vectors can't divide integers, so this takes the
// nearest quotient in F64s, and then rounds it down by the sign of its remainder. That's exact,
// since a gain has 31 bits, a billion is 21 bits and a power of two, and the remainder is fused.
pub inline fn add_ndcgs(edit totals: [Int; lane_count], gains: Gains, ideal: Int) {
  require ideal > 0

  inverse = 1.0 / F64(ideal)
  for lane in 0..lane_count {
    scaled = F64(gains[lane]) * F64(perfect.units)
    nearest = (scaled * inverse).round_half_even()
    is_over = nearest.mul_add(-F64(ideal), scaled) < 0.0
    totals[lane] += (if is_over { nearest - 1.0 } else { nearest }).to_int(0, perfect.units)
      else panic("no gain is above the ideal")
  }
}

// The mean of no queries is 0.
pub fn mean(total: Ndcg, query_count: Size) -> Ndcg {
  if query_count == 0 { 0 } else { total.div(query_count, :down) }
}
