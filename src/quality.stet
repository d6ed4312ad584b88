// Measures a top ten by its normalized discounted cumulative gain (NDCG). The arithmetic is in
// integers, so that a total doesn't depend on how its queries were divided among cores.

import ./input { Grade }
import ./lanes { TopTens, top_size }
import ./judged { JudgedQuery }

// A top ten's is 1 if it has the best grades in the best order, and 0 if it has nothing relevant.
pub type Ndcg = Decimal(9)

const perfect: Ndcg = 1

// A million times 1 / log2(position + 1).
const discounts: [Int; top_size] = [
  1_000_000, 630_930, 500_000, 430_677, 386_853, 356_207, 333_333, 315_465, 301_030, 289_065,
]

// The discounted gain of the best possible top ten.
pub fn ideal_gain(grades: [Grade]) -> Int {
  rising = grades.sorted()
  var gain = 0
  for place in 0..min(rising.size, top_size) {
    gain += discounts[place] * rising[rising.size - 1 - place]
  }

  gain
}

// `ideal` is the query's `ideal_gain`, which all lanes share.
pub fn ndcg(query: JudgedQuery, ideal: Int, tops: TopTens, lane: Int) -> Ndcg {
  if ideal == 0 { return 0 }

  var gain = 0
  for place in 0..tops.size {
    gain += discounts[place] * query.grades[tops.index_at(lane, place)]
  }

  Ndcg.units(gain * perfect.units / ideal)
}

// The mean of no queries is 0.
pub fn mean(total: Ndcg, query_count: Size) -> Ndcg {
  if query_count == 0 { 0 } else { total.div(query_count, :down) }
}
