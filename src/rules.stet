// What the claims mean by valid input and by a right answer. None of this is built, and none of it
// calls the code that it judges.

part proofs/rules

import ./input { Candidate, Weights }

pub spec fn are_in_range(values: [F32]) -> Bool {
  every value in values { value.abs() <= 1.0e15 }
}

pub spec fn are_valid_sets(weight_sets: [Weights], signal_count: Int) -> Bool {
  every weights in weight_sets { weights.size == signal_count and are_in_range(weights) }
}

pub spec fn has_valid_signals(candidate: Candidate, signal_count: Int) -> Bool {
  candidate.signals.size == signal_count and are_in_range(candidate.signals)
}

pub spec fn are_valid(candidates: [Candidate], signal_count: Int) -> Bool {
  candidates.all_distinct(candidate => candidate.number)
    and every candidate in candidates { has_valid_signals(candidate, signal_count) }
}

// The sum of each signal times its weight, added in order.
pub spec fn score(signals: [F32], weights: [F32]) -> F32 {
  partial_score(signals, weights, weights.size)
}

pub spec fn partial_score(signals: [F32], weights: [F32], count: Int) -> F32 {
  // However many products there are, a sum this large is too coarse to notice another.
  claim if are_in_range(signals) and are_in_range(weights) { result.abs() <= 1.0e38 }

  if not (1 <= count <= min(signals.size, weights.size)) { return 0.0 }
  partial_score(signals, weights, count - 1) + weights[count - 1] * signals[count - 1]
}

// The higher score comes first, and the lower number wins a tie.
pub spec fn outranks(one: Candidate, other: Candidate, weights: [F32]) -> Bool {
  (own, others) = (score(one.signals, weights), score(other.signals, weights))
  own > others or (own == others and one.number < other.number)
}

// An insertion sort, with the best result first.
pub spec fn ranking(candidates: [Candidate], weights: [F32]) -> [Candidate] {
  claim result.size == candidates.size and is_permutation(result, candidates)

  last = candidates.last() else return []
  others = ranking(candidates[..candidates.size - 1], weights)
  place = others.find_where(other => outranks(last, other, weights)) else others.size
  others[..place] + [last] + others[place..]
}

pub spec fn top_ten(candidates: [Candidate], weights: [F32]) -> [Candidate] {
  ranking(candidates, weights)[..min(candidates.size, 10)]
}

pub spec fn top_numbers(candidates: [Candidate], weights: [F32]) -> [Int] {
  top_ten(candidates, weights).map(candidate => candidate.number)
}

// Whether all of the top ten's indexes are listed.
pub spec fn lists_top_ten(listed: [u32], candidates: [Candidate], weights: [F32]) -> Bool {
  every leader in top_ten(candidates, weights) {
    any index in listed {
      index < candidates.size and identical(candidates[index], leader)
    }
  }
}

// Whether these are just the top ten's indexes, in order.
pub spec fn is_top_ten(top: [u32], candidates: [Candidate], weights: [F32]) -> Bool {
  top.size == min(candidates.size, 10) and every place, index in top {
    index < candidates.size and identical(candidates[index], ranking(candidates, weights)[place])
  }
}

// Whether `top` is the best ten of the `listed` results, in order. Both hold indexes.
pub spec fn are_best(top: [u32], listed: [u32], candidates: [Candidate], weights: [F32]) -> Bool {
  top.size == min(listed.size, 10)
    and (every index in listed { index < candidates.size })
    and (every index in top { index < candidates.size and listed.has(index) })
    and (every place in 0..top.size {
      every above in 0..place {
        outranks(candidates[top[above]], candidates[top[place]], weights)
      }
    })
    and every index in listed {
      top.has(index)
        or (top.size == 10 and outranks(candidates[top[9]], candidates[index], weights))
    }
}
