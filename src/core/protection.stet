// Decides whether a lane's top ten has the protected results where they're required.

import ./input { Problem, Weights }
import ./judged { JudgedQuery, Protected }
import ./lanes { Batch, TopTens }
import ./rules

spec fn is_index_in_place(protected: Protected, top: [u32]) -> Bool {
  match protected.required {
    :at(position) => position <= top.size and top[position - 1] == protected.index
    :in_top(count) => any place in 0..min(count, top.size) { top[place] == protected.index }
  }
}

pub fn is_in_place(protected: Protected, tops: TopTens, lane: Int) -> Bool {
  require 0 <= lane < lanes.lane_count
  spec top = tops.of(lane)
  claim if result { is_index_in_place(protected, top) }
  claim if top.all_distinct(index => index) and is_index_in_place(protected, top) { result }

  for place in 0..tops.size {
    if tops.index_at(lane, place) == protected.index { return protected.required.allows(place + 1) }
  }

  false
}

// The number of the query's first protected result that the weights put out of its place.
pub fn first_displaced(query: JudgedQuery, weights: Weights) -> Int? {
  proved require rules.are_in_range(weights)
  claim (result is none) == rules.are_in_place(query.candidates, weights)

  if query.protected.is_empty() { return none }
  tops = lanes.rank(query, Batch.new([weights]))
  prove tops.of(0).all_distinct(index => index) by {
    rules.top_ten_has_no_repeats(tops.of(0), query.candidates, weights)
  }

  spec top = rules.top_numbers(query.candidates, weights)
  prove top.size == tops.size and every place in 0..tops.size {
    every index, candidate in query.candidates {
      (top[place] == candidate.number) == (tops.of(0)[place] == index)
    }
  }

  prove every each in query.protected {
    is_index_in_place(each, tops.of(0)) == rules.is_in_place(query.candidates[each.index], top)
  }

  displaced = try query.protected.first_where(each => not is_in_place(each, tops, 0))
  query.number(displaced.index)
}

pub fn check(queries: [JudgedQuery], weights: Weights) {
  proved require rules.are_in_range(weights)
  claim succeeds == every query in queries { rules.are_in_place(query.candidates, weights) }
  claim succeeds or fails :displaced(_, _)

  for query in queries {
    if first_displaced(query, weights) is some(number) {
      fail Problem.displaced(query.name, number)
    }
  }
}
