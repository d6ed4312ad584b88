// Checks the search's answer on every call, since the search itself isn't proved. Only a bug in it
// can make one of these panic.

import ./comparison { QueryChange }
import ./decimals { Digits }
import ./input { Limits, Query, Weights }
import ./judged { JudgedQuery }
import ./protection
import ./rules

// The weights have no more digits than were asked for, unless the caller wrote them.
pub fn check_digits(chosen: [F32], wanted: Digits?, start: [F32], limits: Limits) {
  claim if wanted is some(digits) { rules.are_short(chosen, digits, start, limits) }

  if wanted is some(digits) and not decimals.are_short(chosen, digits, start, limits) {
    panic("every weight that the search works out is rounded")
  }
}

// Only the moved start may leave the whole ranking to the results' numbers.
pub fn check_not_all_zero(chosen: Weights, moved_start: Weights, training: [Query]) {
  claim chosen == moved_start or rules.weighs_a_difference(chosen, training)

  if chosen != moved_start and not weighs_a_difference(chosen, training) {
    panic("the search never chooses weights that are 0 for every signal that varies")
  }
}

fn weighs_a_difference(weights: [F32], queries: [Query]) -> Bool {
  claim if result { rules.weighs_a_difference(weights, queries) }

  for query in queries {
    for signal, weight in weights {
      if weight == 0.0 { continue }
      results = query.candidates
      if results.any(each => each.signals[signal] != results[0].signals[signal]) { return true }
    }
  }

  false
}

// The search measures NDCG by shortcuts that the report doesn't take. If a bug in one makes it give
// up a good moved start for nothing, this stops the caller from getting that choice. `changes` go
// from that start to the chosen weights.
pub fn check_gain(
  chosen: Weights,
  moved_start: Weights,
  training: [JudgedQuery],
  changes: [QueryChange],
) {
  proved require rules.are_in_range(moved_start)

  (before, after) = comparison.totals(changes)
  if after > before or (after == before and chosen == moved_start) { return }
  if training.all(query => protection.first_displaced(query, moved_start) is none) {
    panic("the search only gives up the starting weights for better ones")
  }
}
