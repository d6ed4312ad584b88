// Decides whether a lane's top ten has the protected results where they're required.

import ./input { Problem, Weights }
import ./lanes { Batch, TopTens }
import ./judged { JudgedQuery, Protected }

pub fn is_in_place(protected: Protected, tops: TopTens, lane: Int) -> Bool {
  claim if result {
    match protected.required {
      :at(position) =>
        position <= tops.size and tops.index_at(lane, position - 1) == protected.index
      :in_top(count) => any place in 0..min(count, tops.size) {
        tops.index_at(lane, place) == protected.index
      }
    }
  }

  for place in 0..tops.size {
    if tops.index_at(lane, place) == protected.index { return protected.required.allows(place + 1) }
  }

  false
}

// The number of the query's first protected result that the weights put out of its place.
pub fn first_displaced(query: JudgedQuery, weights: Weights) -> Int? {
  claim (result is none) == every protected in query.protected {
    is_in_place(protected, lanes.rank(query, Batch.new([weights])), 0)
  }

  if query.protected.is_empty() { return none }
  tops = lanes.rank(query, Batch.new([weights]))
  displaced = try query.protected.first_where(each => not is_in_place(each, tops, 0))
  query.number(displaced.index)
}

pub fn check(queries: [JudgedQuery], weights: Weights) {
  claim succeeds == every query in queries { first_displaced(query, weights) is none }

  for query in queries {
    if first_displaced(query, weights) is some(number) {
      fail Problem.displaced(query.name, number)
    }
  }
}
