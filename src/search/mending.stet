// Moves weights so as to put protected results in place. With many signals, random steps seldom do.
// But a score is linear in the weights, so the way to swap two results can be worked out.

import ../core/input { Weights }
import ../core/judged { JudgedQuery }
import ../core/lanes { Batch }
import ./fitting { Fitter }
import ./proposals { Proposer }

// The result at the index `rising` has to pass the one at `falling`.
data Swap { rising: Size, falling: Size }

// Goes through the queries `pass_count` times, with a lane for each set. Wherever a set displaces a
// result, it moves to make one swap. That may undo others, which a later pass makes again.
//
// The sets are ranked as the fitter fits them, but aren't rounded themselves. So if it's rounding
// that displaces a result, small moves add up until the result has room for it.
pub fn mend(
  edit weight_sets: [Weights],
  queries: [JudgedQuery],
  proposer: Proposer,
  fitter: Fitter,
  pass_count: Size,
) {
  for _ in 0..pass_count {
    for query in queries {
      tops = lanes.rank(query, fitter.with_fitted(weight_sets, Batch.new))
      for lane, edit weights in weight_sets {
        top = List.filled_by(tops.size, place => tops.index_at(lane, place))
        Swap { rising, falling } = next_swap(query, top) else continue
        weights = proposer.swapping(weights, query.signals(rising), query.signals(falling))
      }
    }
  }
}

// A displaced result swaps with the nearest rival that's allowed on the other side of it. Those
// that are too low go first, since their rise often puts right those that are too high.
fn next_swap(query: JudgedQuery, top: [Size]) -> Swap? {
  for each in query.protected {
    limit = lowest_position(query, each.index)
    above = top.first_items(limit)
    if above.has(each.index) { continue }
    rival = above.last_where(
      index => lowest_position(query, index) > limit and can_swap(query, index, each.index)
    ) else continue
    return Swap { rising: each.index, falling: rival }
  }

  for each in query.protected {
    limit = highest_position(query, each.index)
    place = top.first_items(limit - 1).find(each.index) else continue
    rival = top[place..].first_where(
      index => highest_position(query, index) < limit and can_swap(query, index, each.index)
    ) else continue
    return Swap { rising: rival, falling: each.index }
  }

  none
}

// Results with the same signals tie under any weights.
fn can_swap(query: JudgedQuery, index: Size, other: Size) -> Bool {
  query.signals(index) != query.signals(other)
}

// How far down a result is allowed to be.
fn lowest_position(query: JudgedQuery, index: Size) -> Int {
  match query.candidates[index].required {
    some(:at(position)) | some(:in_top(position)) => position
    none => Int.max_value()
  }
}

fn highest_position(query: JudgedQuery, index: Size) -> Int {
  if query.candidates[index].required is some(:at(position)) { position } else { 1 }
}
