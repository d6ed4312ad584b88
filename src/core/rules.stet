// What the claims mean by valid input and by a right answer. None of this is built, and none of it
// calls the code that it judges.

part proofs/rules

import ./input { Candidate, Limits, Order, Query, Range, Weights }

pub spec fn are_in_range(values: [F32]) -> Bool {
  every value in values { value.abs() <= 1.0e15 }
}

pub spec fn are_valid_sets(weight_sets: [Weights], signal_count: Int) -> Bool {
  every weights in weight_sets { weights.size == signal_count and are_in_range(weights) }
}

pub spec fn has_valid_signals(candidate: Candidate, signal_count: Int) -> Bool {
  candidate.signals.size == signal_count and are_in_range(candidate.signals)
}

pub spec fn are_valid(candidates: [Candidate], signal_count: Int) -> Bool {
  candidates.size < 1 << 32
    and candidates.all_distinct(candidate => candidate.number)
    and every candidate in candidates { has_valid_signals(candidate, signal_count) }
}

pub spec fn are_valid_queries(queries: [Query], signal_count: Int) -> Bool {
  every query in queries { are_valid(query.candidates, signal_count) }
}

pub spec fn keeps_range(weights: [F32], range: Range) -> Bool {
  0 <= range.signal < weights.size
    and (if range.lowest is some(lowest) { weights[range.signal] >= lowest })
    and (if range.highest is some(highest) { weights[range.signal] <= highest })
}

pub spec fn are_signals(orders: [Order], signal_count: Int) -> Bool {
  every order in orders {
    0 <= order.higher < signal_count and 0 <= order.lower < signal_count
  }
}

pub spec fn keeps_orders(weights: [F32], orders: [Order]) -> Bool {
  are_signals(orders, weights.size)
    and every order in orders { weights[order.higher] >= weights[order.lower] }
}

pub spec fn keeps_limits(weights: [F32], limits: Limits) -> Bool {
  are_in_range(weights)
    and keeps_orders(weights, limits.orders)
    and every range in limits.ranges { keeps_range(weights, range) }
}

pub spec fn has_valid_ends(range: Range) -> Bool {
  (if range.lowest is some(lowest) { lowest.abs() <= 1.0e15 })
    and (if range.highest is some(highest) { highest.abs() <= 1.0e15 })
}

// No weights keep a limit on a signal that doesn't exist.
pub spec fn are_valid_limits(limits: Limits, signal_count: Int) -> Bool {
  opaque

  limits.ranges.all_distinct(range => range.signal)
    and (every range in limits.ranges { has_valid_ends(range) })
    and any weights: Weights {
      weights.size == signal_count and keeps_limits(weights, limits)
    }
}

// Whether typing some decimal of at most that many significant digits gives this very weight. A
// mantissa of 10^digits is a 1 and zeros.
pub spec fn has_digits(weight: F32, digits: Int) -> Bool {
  any mantissa: i32 {
    any exponent: i32 {
      1 <= digits <= 6
        and mantissa.abs() <= 10.pow(digits)
        and "{mantissa}e{exponent}".to_f32() == weight
    }
  }
}

pub spec fn is_written(weight: F32, start: [F32], limits: Limits) -> Bool {
  (any given in start { given == weight })
    or any range in limits.ranges { range.lowest == weight or range.highest == weight }
}

pub spec fn are_short(weights: [F32], digits: Int, start: [F32], limits: Limits) -> Bool {
  every weight in weights {
    has_digits(weight, digits) or is_written(weight, start, limits)
  }
}

pub spec fn can_tune(training: [Query], held_back: [Query], start: [F32], limits: Limits) -> Bool {
  start.size > 0
    and training.size > 0
    and are_in_range(start)
    and are_valid_limits(limits, start.size)
    and (training + held_back).all_distinct(query => query.name)
    and are_valid_queries(training, start.size)
    and are_valid_queries(held_back, start.size)
}

// The sum of each signal times its weight, added in order.
pub spec fn score(signals: [F32], weights: [F32]) -> F32 {
  partial_score(signals, weights, weights.size)
}

pub spec fn partial_score(signals: [F32], weights: [F32], count: Int) -> F32 {
  // However many products there are, a sum this large is too coarse to notice another.
  claim if are_in_range(signals) and are_in_range(weights) { result.abs() <= 1.0e38 }

  if not (1 <= count <= min(signals.size, weights.size)) { return 0.0 }
  partial_score(signals, weights, count - 1) + weights[count - 1] * signals[count - 1]
}

// The higher score comes first, and the lower number wins a tie.
pub spec fn outranks(one: Candidate, other: Candidate, weights: [F32]) -> Bool {
  (own, others) = (score(one.signals, weights), score(other.signals, weights))
  own > others or (own == others and one.number < other.number)
}

// An insertion sort, with the best result first.
pub spec fn ranking(candidates: [Candidate], weights: [F32]) -> [Candidate] {
  claim result.size == candidates.size and is_permutation(result, candidates)

  last = candidates.last() else return []
  others = ranking(candidates[..candidates.size - 1], weights)
  place = others.find_where(other => outranks(last, other, weights)) else others.size
  others[..place] + [last] + others[place..]
}

pub spec fn top_ten(candidates: [Candidate], weights: [F32]) -> [Candidate] {
  ranking(candidates, weights)[..min(candidates.size, 10)]
}

pub spec fn top_numbers(candidates: [Candidate], weights: [F32]) -> [Int] {
  top_ten(candidates, weights).map(candidate => candidate.number)
}

// `top` is a top ten's numbers.
pub spec fn is_in_place(candidate: Candidate, top: [Int]) -> Bool {
  match candidate.required {
    none => true
    some(:at(position)) => position <= top.size and top[position - 1] == candidate.number
    some(:in_top(count)) => any place in 0..min(count, top.size) { top[place] == candidate.number }
  }
}

pub spec fn are_in_place(candidates: [Candidate], weights: [F32]) -> Bool {
  every candidate in candidates { is_in_place(candidate, top_numbers(candidates, weights)) }
}

pub spec fn keeps_protected(weights: [F32], queries: [Query]) -> Bool {
  every query in queries { are_in_place(query.candidates, weights) }
}

pub spec fn has_protected(queries: [Query]) -> Bool {
  any query in queries {
    any candidate in query.candidates { candidate.required is not none }
  }
}

// Whether some signal has a weight other than 0, and differs between two results of one query.
pub spec fn weighs_a_difference(weights: [F32], queries: [Query]) -> Bool {
  any query in queries { weighs_a_difference_in(query.candidates, weights) }
}

pub spec fn weighs_a_difference_in(candidates: [Candidate], weights: [F32]) -> Bool {
  any signal in 0..weights.size {
    weights[signal] != 0.0 and any each in candidates {
      each.signals.get(signal) != candidates[0].signals.get(signal)
    }
  }
}

// 1,628,064 / log2(position + 1), rounded. The code has its own copy.
pub const discounts: [Int; 10] = [
  1_628_064, 1_027_194, 814_032, 701_169, 629_821, 579_928, 542_688, 513_597, 490_096, 470_616,
]

pub spec fn discounted_gain(grades: [u8]) -> Int {
  claim 0 <= result <= 255 * 1_628_064 * grades.size

  last = grades.last() else return 0
  place = grades.size - 1
  discounted_gain(grades[..place]) + if place < 10 { discounts[place] * last } else { 0 }
}

pub spec fn ideal_gain(grades: [u8]) -> Int {
  discounted_gain(grades.sorted().reversed()[..min(grades.size, 10)])
}

// NDCG at ten in billionths, rounded down.
pub spec fn ndcg(candidates: [Candidate], weights: [F32]) -> Int {
  opaque

  gain = discounted_gain(top_grades(candidates, weights))
  ideal = ideal_gain(candidates.map(candidate => candidate.grade))
  if ideal == 0 { 0 } else { gain * 1_000_000_000 / ideal }
}

// The textbook's discounted gain with no rounding, as its multiples of 1/6, of 1 / log2(9), and of
// 1 / log2(n) for n = 5, 6, 7, 10 and 11. No whole-number relation is known among those seven.
pub spec fn textbook_gain(grades: [u8]) -> [Int; 7] {
  [
    6 * grade_at(grades, 1) + 3 * grade_at(grades, 3) + 2 * grade_at(grades, 7),
    2 * grade_at(grades, 2) + grade_at(grades, 8),
    grade_at(grades, 4),
    grade_at(grades, 5),
    grade_at(grades, 6),
    grade_at(grades, 9),
    grade_at(grades, 10),
  ]
}

spec fn grade_at(grades: [u8], position: Int) -> Int { grades.get(position - 1) else 0 }

pub spec fn top_grades(candidates: [Candidate], weights: [F32]) -> [u8] {
  top_ten(candidates, weights).map(candidate => candidate.grade)
}
