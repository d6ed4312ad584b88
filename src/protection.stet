// Decides whether a lane's top ten has the protected results where they're required.

import ./input { Problem, Weights }
import ./lanes { Batch, TopTens }
import ./packing { PackedQuery, Protected }

pub fn is_in_place(protected: Protected, tops: TopTens, lane: Int) -> Bool {
  for place in 0..tops.size {
    if tops.index_at(lane, place) == protected.index { return protected.required.allows(place + 1) }
  }

  false
}

// Fails with the first protected result that the weights put out of its place.
pub fn check(queries: [PackedQuery], weights: Weights) {
  batch = Batch.new([weights])
  for query in queries {
    if query.protected.is_empty() { continue }
    tops = lanes.rank(query, batch)
    if query.protected.first_where(each => not is_in_place(each, tops, 0)) is some(protected) {
      fail Problem.displaced(query.name, query.numbers[protected.index])
    }
  }
}
