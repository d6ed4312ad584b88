part of lanes

// What every lane has in each place.
type Tops = (TopScores, TopIndexes)

// The results that stream past, and the lanes' weights.
spec data Stream { candidates: List<Candidate>, listed: List<u32>, rows: List<Row> }

// Whether each lane has the sum of a result's first `count` products.
spec fn are_scores(sums: Row, signals: [F32], rows: [Row], count: Int) -> Bool {
  every lane in 0..lane_count {
    identical(sums[lane], rules.partial_score(signals, column(rows, lane), count))
  }
}

// The score and index that `insert` carries into a place: the entry above, if the new result beat
// it, and otherwise the new result.
spec fn carried_to(place: Int, lane: Int, was: Tops, scores: Row, index: u32) -> (F32, u32) {
  require 0 <= place <= top_size, 0 <= lane < lane_count

  if place > 0 and scores[lane] > was.0[place - 1][lane] {
    (was.0[place - 1][lane], was.1[place - 1][lane])
  } else {
    (scores[lane], index)
  }
}

// Whether one place of one lane is as `insert` leaves it.
spec fn is_swapped(place: Int, lane: Int, was: Tops, tops: Tops, scores: Row, index: u32) -> Bool {
  require 0 <= place < top_size, 0 <= lane < lane_count

  (carried_score, carried) = carried_to(place, lane, was, scores, index)
  held_score = was.0[place][lane]
  identical(
    tops.0[place][lane],
    if carried_score > held_score { carried_score } else { held_score },
  ) and tops.1[place][lane] == if scores[lane] > held_score { carried } else { was.1[place][lane] }
}

// Whether a lane has the best of the results that it has seen, their scores, and then empty places.
spec fn lane_holds(
  scores: [F32],
  top: [u32],
  candidates: [Candidate],
  seen: [u32],
  weights: [F32],
) -> Bool {
  opaque

  size = min(seen.size, top_size)
  scores.size == top_size
    and top.size == top_size
    and rules.are_best(top[..size], seen, candidates, weights)
    and (every place in 0..size {
      top[place] < candidates.size
        and scores[place] == rules.score(candidates[top[place]].signals, weights)
    })
    and every place in size..top_size { scores[place] == -F32.infinity() }
}

// The same for each lane whose weights are valid, after `count` of the listed results.
spec fn lanes_hold(tops: Tops, stream: Stream, count: Int) -> Bool {
  opaque

  0 <= count <= stream.listed.size and every lane in 0..lane_count {
    if can_rank(stream.candidates, stream.listed, column(stream.rows, lane)) {
      lane_holds(
        column(tops.0, lane),
        column(tops.1, lane),
        stream.candidates,
        stream.listed[..count],
        column(stream.rows, lane),
      )
    }
  }
}

spec fn can_rank(candidates: [Candidate], listed: [u32], weights: [F32]) -> Bool {
  judged.is_by_number(candidates, listed)
    and rules.are_in_range(weights)
    and every candidate in candidates { rules.are_in_range(candidate.signals) }
}

// `insert` leaves each lane with the best ten of one more result.
proof fn lanes_take_one(was: Tops, tops: Tops, scores: Row, stream: Stream, at: Int) {
  require 0 <= at < stream.listed.size, stream.listed[at] < stream.candidates.size
  require lanes_hold(was, stream, at)
  require are_scores(
    scores,
    stream.candidates[stream.listed[at]].signals,
    stream.rows,
    stream.rows.size,
  )
  require every place in 0..top_size {
    every lane in 0..lane_count {
      is_swapped(place, lane, was, tops, scores, stream.listed[at])
    }
  }

  claim lanes_hold(tops, stream, at + 1)

  prove every lane in 0..lane_count {
    if can_rank(stream.candidates, stream.listed, column(stream.rows, lane)) {
      lane_holds(
        column(tops.0, lane),
        column(tops.1, lane),
        stream.candidates,
        stream.listed[..at + 1],
        column(stream.rows, lane),
      )
    }
  } by {
    lane_takes_one(
      column(was.0, lane),
      column(was.1, lane),
      column(tops.0, lane),
      column(tops.1, lane),
      scores[lane],
      stream.candidates,
      stream.listed,
      at,
      column(stream.rows, lane),
    )
  }
}

proof fn lane_takes_one(
  held_scores: [F32],
  held: [u32],
  scores: [F32],
  top: [u32],
  score: F32,
  candidates: [Candidate],
  listed: [u32],
  at: Int,
  weights: [F32],
) {
  require 0 <= at < listed.size, can_rank(candidates, listed, weights)
  require held_scores.size == top_size,
    held.size == top_size,
    scores.size == top_size,
    top.size == top_size
  require lane_holds(held_scores, held, candidates, listed[..at], weights)
  require identical(score, rules.score(candidates[listed[at]].signals, weights))
  require every place in 0..top_size {
    is_pushed = place > 0 and score > held_scores[place - 1]
    carried = if is_pushed { held_scores[place - 1] } else { score }
    identical(
      scores[place],
      if carried > held_scores[place] { carried } else { held_scores[place] },
    )
      and top[place]
        == if not (score > held_scores[place]) {
          held[place]
        } else if is_pushed {
          held[place - 1]
        } else {
          listed[at]
        }
  }

  claim lane_holds(scores, top, candidates, listed[..at + 1], weights)

  (size, new_size) = (min(at, top_size), min(at + 1, top_size))
  prove score.abs() <= 1.0e38
  prove rules.are_best(held[..size], listed[..at], candidates, weights)
  prove every place in 0..size {
    held[place] < candidates.size
      and held_scores[place] == rules.score(candidates[held[place]].signals, weights)
  }

  prove every place in size..top_size { held_scores[place] == -F32.infinity() }

  prove every place in 0..top_size {
    every above in 0..place { held_scores[above] >= held_scores[place] }
  }

  // The new result goes in the first place whose score it beats.
  entry = held_scores.find_where(each => score > each) else top_size
  prove every place in 0..top_size { (score > held_scores[place]) == (place >= entry) }

  best_with_one_more(held[..size], top[..new_size], entry, candidates, listed, at, weights)
}

// Putting the next result in at `entry`, and dropping any eleventh, gives the new best ten.
proof fn best_with_one_more(
  held: [u32],
  top: [u32],
  entry: Int,
  candidates: [Candidate],
  listed: [u32],
  at: Int,
  weights: [F32],
) {
  require 0 <= at < listed.size, listed[at] < candidates.size, 0 <= entry <= held.size
  require rules.are_best(held, listed[..at], candidates, weights), top.size == min(at + 1, top_size)
  require every place in 0..entry {
    rules.outranks(candidates[held[place]], candidates[listed[at]], weights)
  }

  require every place in entry..held.size {
    rules.outranks(candidates[listed[at]], candidates[held[place]], weights)
  }

  require every place in 0..top.size {
    top[place]
      == if place < entry {
        held[place]
      } else if place == entry {
        listed[at]
      } else {
        held[place - 1]
      }
  }

  claim rules.are_best(top, listed[..at + 1], candidates, weights)

  prove if entry < top_size { top[entry] == listed[at] and top.has(listed[at]) }
  prove if entry < top_size and held.size == top_size {
    rules.outranks(candidates[top[9]], candidates[held[9]], weights)
  }
}

// A result that beats no lane's tenth score is in no lane's best ten.
proof fn lanes_pass_over_one(tops: Tops, scores: Row, stream: Stream, at: Int) {
  require if at < stream.listed.size {
    lanes_hold(tops, stream, at)
      and at >= 0
      and stream.listed[at] < stream.candidates.size
      and are_scores(
        scores,
        stream.candidates[stream.listed[at]].signals,
        stream.rows,
        stream.rows.size,
      )
      and every lane in 0..lane_count { not (scores[lane] > tops.0[top_size - 1][lane]) }
  }

  claim if at < stream.listed.size { lanes_hold(tops, stream, at + 1) }

  if at >= stream.listed.size { return }
  prove every lane in 0..lane_count {
    if can_rank(stream.candidates, stream.listed, column(stream.rows, lane)) {
      lane_holds(
        column(tops.0, lane),
        column(tops.1, lane),
        stream.candidates,
        stream.listed[..at + 1],
        column(stream.rows, lane),
      )
    }
  } by {
    lane_passes_over_one(
      column(tops.0, lane),
      column(tops.1, lane),
      stream.candidates,
      stream.listed,
      at,
      column(stream.rows, lane),
    )
  }
}

proof fn lane_passes_over_one(
  scores: [F32],
  top: [u32],
  candidates: [Candidate],
  listed: [u32],
  at: Int,
  weights: [F32],
) {
  require 0 <= at < listed.size, can_rank(candidates, listed, weights)
  require scores.size == top_size, lane_holds(scores, top, candidates, listed[..at], weights)
  require not (rules.score(candidates[listed[at]].signals, weights) > scores[top_size - 1])
  claim lane_holds(scores, top, candidates, listed[..at + 1], weights)
}

proof fn lanes_end_with_top_tens(tops: Tops, stream: Stream) {
  require lanes_hold(tops, stream, stream.listed.size)
  require rules.are_valid(stream.candidates, stream.rows.size)
  claim every lane in 0..lane_count {
    weights = column(stream.rows, lane)
    if rules.are_in_range(weights) and is_shortlist(stream.listed, stream.candidates, weights) {
      rules.is_top_ten(
        column(tops.1, lane)[..min(stream.listed.size, top_size)],
        stream.candidates,
        weights,
      )
    }
  } by {
    weights = column(stream.rows, lane)
    if rules.are_in_range(weights) and is_shortlist(stream.listed, stream.candidates, weights) {
      top = column(tops.1, lane)[..min(stream.listed.size, top_size)]
      rules.best_are_the_top_ten(top, stream.listed, stream.candidates, weights)
    }
  }
}

spec fn are_below(indexes: TopIndexes, limit: Int) -> Bool {
  every place in 0..top_size {
    every lane in 0..lane_count { indexes[place][lane] < limit }
  }
}
