part of rules

pub spec fn can_rank(candidates: [Candidate], weights: [F32]) -> Bool {
  are_valid(candidates, weights.size) and are_in_range(weights)
}

// Whether all of the top ten's indexes are listed.
pub spec fn lists_top_ten(listed: [u32], candidates: [Candidate], weights: [F32]) -> Bool {
  every leader in top_ten(candidates, weights) {
    any index in listed {
      index < candidates.size and identical(candidates[index], leader)
    }
  }
}

// Whether these are just the top ten's indexes, in order.
pub spec fn is_top_ten(top: [u32], candidates: [Candidate], weights: [F32]) -> Bool {
  top.size == min(candidates.size, 10) and every place, index in top {
    index < candidates.size and identical(candidates[index], ranking(candidates, weights)[place])
  }
}

// Whether `top` is the best ten of the `listed` results, in order. Both hold indexes.
pub spec fn are_best(top: [u32], listed: [u32], candidates: [Candidate], weights: [F32]) -> Bool {
  top.size == min(listed.size, 10)
    and (every index in listed { index < candidates.size })
    and (every index in top { index < candidates.size and listed.has(index) })
    and (every place in 0..top.size {
      every above in 0..place {
        outranks(candidates[top[above]], candidates[top[place]], weights)
      }
    })
    and every index in listed {
      top.has(index)
        or (top.size == 10 and outranks(candidates[top[9]], candidates[index], weights))
    }
}

spec fn is_ranked(ranked: [Candidate], weights: [F32]) -> Bool {
  every place in 0..ranked.size {
    every above in 0..place { outranks(ranked[above], ranked[place], weights) }
  }
}

// In a ranking, each result outranks all of those below it.
pub proof fn ranking_is_in_order(candidates: [Candidate], weights: [F32]) {
  require can_rank(candidates, weights)
  claim is_ranked(ranking(candidates, weights), weights)

  last = candidates.last() else return
  rest = candidates[..candidates.size - 1]
  others = ranking(rest, weights)
  ranking_is_in_order(rest, weights)
  prove every other in others { other.number != last.number and are_in_range(other.signals) }
  prove every other in others {
    outranks(last, other, weights) or outranks(other, last, weights)
  }

  place = others.find_where(other => outranks(last, other, weights)) else others.size
  prove every at in place..others.size { outranks(last, others[at], weights) }
}

// The best ten of a list that has the top ten are the top ten.
pub proof fn best_are_the_top_ten(
  top: [u32],
  listed: [u32],
  candidates: [Candidate],
  weights: [F32],
) {
  require can_rank(candidates, weights), listed.all_distinct(index => index)
  require are_best(top, listed, candidates, weights), lists_top_ten(listed, candidates, weights)
  claim is_top_ten(top, candidates, weights)

  pigeonhole_in_range(listed, index => Int(index), 0, candidates.size)
  best_agree_up_to(min(candidates.size, 10), top, listed, candidates, weights)
}

proof fn best_agree_up_to(
  count: Int,
  top: [u32],
  listed: [u32],
  candidates: [Candidate],
  weights: [F32],
) {
  require can_rank(candidates, weights), 0 <= count <= min(candidates.size, 10)
  require are_best(top, listed, candidates, weights), lists_top_ten(listed, candidates, weights)
  claim count <= top.size and every place in 0..count {
    identical(candidates[top[place]], ranking(candidates, weights)[place])
  }

  if count == 0 { return }
  (place, ranked) = (count - 1, ranking(candidates, weights))
  best_agree_up_to(place, top, listed, candidates, weights)
  ranking_is_in_order(candidates, weights)
  permutation_has_same_items(ranked, candidates)

  // If the two lists first differed here, each one's result would outrank the other's.
  prove identical(top_ten(candidates, weights)[place], ranked[place])
  found = listed.first_where(
    each => each < candidates.size and identical(candidates[each], ranked[place])
  )
  index = found else return
  prove every above in 0..place { top[above] != index }
  prove top[place] == index or outranks(candidates[top[place]], ranked[place], weights) by {
    cases top.has(index)
  }

  rival = ranked.find_where(each => identical(each, candidates[top[place]]))
  rival_place = rival else return
  prove every above in 0..place { outranks(ranked[above], candidates[top[place]], weights) }
  prove rival_place >= place
}

pub proof fn every_index_lists_top_ten(order: [u32], candidates: [Candidate], weights: [F32]) {
  require every wanted in 0..candidates.size {
    any index in order { index == wanted }
  }

  claim lists_top_ten(order, candidates, weights)
}

pub proof fn top_ten_has_no_repeats(top: [u32], candidates: [Candidate], weights: [F32]) {
  require can_rank(candidates, weights), is_top_ten(top, candidates, weights)
  claim top.all_distinct(index => index)

  ranking_is_in_order(candidates, weights)
}
