// Tunes a search engine's scoring weights against human relevance grades.
//
// A result's score is the sum of its signals times their weights, added in order as F32s.

pub module

import ./src/core/comparison
import ./src/core/decimals
import ./src/core/input
import ./src/core/judged
import ./src/core/lanes
import ./src/core/limits as limiting
import ./src/core/protection
import ./src/core/quality
import ./src/core/rules
import ./src/core/safeguards
import ./src/search/search
import ./src/shortcuts/report_sieve

pub type LimitFlaw = input.LimitFlaw

pub type Candidate = input.Candidate
pub type Comparison = comparison.Comparison
pub type Digits = decimals.Digits
pub type End = limiting.End
pub type EndMet = limiting.EndMet
pub type Flaw = input.Flaw
pub type Grade = input.Grade
pub type Limits = input.Limits
pub type LimitsMet = limiting.LimitsMet
pub type Ndcg = quality.Ndcg
pub type Options = search.Options
pub type Order = input.Order
pub type Placement = input.Placement
pub type Position = input.Position
pub type Problem = input.Problem
pub type Query = input.Query
pub type QueryChange = comparison.QueryChange
pub type Range = input.Range
pub type SetCount = search.SetCount
pub type Weights = input.Weights

pub data Report {
  weights: Weights,

  // Where the search began: the starting weights, moved inside the limits.
  moved_start: Weights,

  // The limits that the tuned weights meet exactly, whether or not they cost anything.
  limits_met: LimitsMet,

  // These compare the starting weights, as they were given, with the tuned ones. Only `held_back`
  // is a fair estimate of what new queries will gain.
  held_back: Comparison,
  training: Comparison,

  // The training queries' mean NDCG after each round. That's before any rounding to `digits`.
  progress: List<Ndcg>,
}

// Improves the `start` weights on the training queries, within the limits, and then measures them
// on the held-back ones. It fails with `:displaced` rather than return weights that move a
// protected result.
pub fn tune(
  training: [Query],
  held_back: [Query],
  start: Weights,
  options: Options = Options {},
  limits: Limits = Limits {},
) -> Report fails Problem {
  // No protected result is out of its position, in any of the caller's queries.
  claim if succeeds { rules.keeps_protected(result.weights, training) }
  claim if succeeds { rules.keeps_protected(result.weights, held_back) }

  // No limit is broken, and a start that keeps them all isn't moved.
  claim if succeeds {
    result.weights.size == start.size and rules.keeps_limits(result.weights, limits)
  }

  claim if succeeds { rules.keeps_limits(result.moved_start, limits) }
  claim if succeeds and rules.keeps_limits(start, limits) { identical(result.moved_start, start) }

  // Each weight has no more digits than were asked for, unless the caller wrote it.
  claim if succeeds and options.digits is some(digits) {
    rules.are_short(result.weights, digits, start, limits)
  }

  // Only the moved start may leave the whole ranking to the results' numbers.
  claim if succeeds {
    result.weights == result.moved_start or rules.weighs_a_difference(result.weights, training)
  }

  // Invalid input is refused, and valid input only for the sake of a protected result.
  spec is_valid = rules.can_tune(training, held_back, start, limits)
  claim is_valid == (succeeds or fails :displaced(_, _))
  claim if is_valid and fails {
    rules.has_protected(training) or rules.has_protected(held_back)
  }

  // Every figure about the held-back queries is right.
  claim if succeeds {
    comparison.has_names(result.held_back, held_back)
      and comparison.has_figures(result.held_back, held_back, start, result.weights)
      and comparison.adds_up(result.held_back)
  }

  // No held-back query gets worse without being named, and none is named unfairly.
  claim if succeeds {
    every query in held_back {
      result.held_back.worse.any(change => change.name == query.name)
        == (rules.ndcg(query.candidates, result.weights) < rules.ndcg(query.candidates, start))
    }
  }

  // The figures about the training queries are right, unless the sieve drops one of a top ten.
  claim if succeeds {
    comparison.has_names(result.training, training) and comparison.adds_up(result.training)
  }

  claim if succeeds and every query in judged.check_all(training, start.size) {
    report_sieve.keeps_top_tens(query, start, result.weights)
  } {
    comparison.has_figures(result.training, training, start, result.weights)
  }

  // A moved start that keeps every protected result in place is only given up for a gain on the
  // training queries, as measured through the sieve. This is checked on every call.
  claim if succeeds and rules.keeps_protected(result.moved_start, training) {
    checked = judged.check_all(training, start.size)
    changes = comparison.changes_in(checked, result.moved_start, result.weights, :sifted)
    result.weights == result.moved_start
      or changes.sum(each => each.after.units) > changes.sum(each => each.before.units)
  }

  // If the start didn't have to move, the report shows that gain.
  claim if succeeds
      and rules.keeps_limits(start, limits)
      and rules.keeps_protected(start, training) {
    changes = result.training.queries
    result.training.after >= result.training.before
      and (result.weights == start
        or changes.sum(each => each.after.units) > changes.sum(each => each.before.units))
  }

  // 1. Check the input.
  if start.is_empty() { fail :no_weights }
  if training.is_empty() { fail :no_training_queries }
  input.check_weights(start)
  region = limiting.check(limits, start.size)
  input.check_names(training, held_back)
  checked_training = judged.check_all(training, start.size)
  checked_held_back = judged.check_all(held_back, start.size)

  // 2. Choose the weights, from the training queries alone.
  moved_start = region.move_inside(start)
  choice = search.choose(checked_training, moved_start, region, options)
  weights = choice.weights

  // 3. Check them. Trying other weights after a held-back query has refused these would let it
  // into the choice.
  safeguards.check_digits(weights, options.digits, start, limits)
  safeguards.check_not_all_zero(weights, moved_start, training)
  protection.check(checked_training, weights)
  protection.check(checked_held_back, weights)

  // 4. Measure them against the start.
  on_held_back = comparison.changes_in(checked_held_back, start, weights, :every_result)
  on_training = comparison.changes_in(checked_training, start, weights, :sifted)

  // 5. Check that they do better than the moved start.
  if region.allows(start) {
    safeguards.check_gain(weights, start, checked_training, on_training)
  } else {
    from_moved = comparison.changes_in(checked_training, moved_start, weights, :sifted)
    safeguards.check_gain(weights, moved_start, checked_training, from_moved)
  }

  Report {
    weights,
    moved_start,
    limits_met: limiting.met_exactly(limits, weights),
    held_back: comparison.summarize(on_held_back),
    training: comparison.summarize(on_training),
    progress: choice.progress,
  }
}

// Reports what changing the weights from `before` to `after` does to the queries.
pub fn compare(queries: [Query], before: Weights, after: Weights) -> Comparison fails Problem {
  // Every figure is right, unless the sieve drops one of a top ten.
  claim if succeeds {
    comparison.has_names(result, queries) and comparison.adds_up(result)
  }

  claim if succeeds and every query in judged.check_all(queries, before.size) {
    report_sieve.keeps_top_tens(query, before, after)
  } {
    comparison.has_figures(result, queries, before, after)
  }

  // Only invalid input is refused.
  claim succeeds
    == (rules.are_valid_sets([before, after], before.size)
      and rules.are_valid_queries(queries, before.size))

  // It would take nine billion queries for the sum of their NDCGs to overflow.
  claim never panics except [comparison.totals]

  input.check_weight_sets([before, after])
  checked = judged.check_all(queries, before.size)
  comparison.summarize(comparison.changes_in(checked, before, after, :sifted))
}

// Returns the query's top ten under each set of weights, as result numbers with the best first.
pub fn top_tens(query: Query, weight_sets: [Weights]) -> List<List<Int>> fails Problem {
  // Each top ten is a plain sort's.
  claim if succeeds {
    result.size == weight_sets.size and every at, weights in weight_sets {
      result[at] == rules.top_numbers(query.candidates, weights)
    }
  }

  // Only invalid input is refused.
  claim succeeds
    == if weight_sets.first() is some(first) {
      rules.are_valid_sets(weight_sets, first.size)
        and rules.are_valid(query.candidates, first.size)
    } else {
      true
    }

  claim never panics

  input.check_weight_sets(weight_sets)
  first = weight_sets.first() else return []
  lanes.top_tens(judged.check(query, first.size), weight_sets)
}
