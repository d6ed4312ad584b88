// Tunes a search engine's scoring weights against human relevance grades.
//
// A result's score is the sum of its signals times their weights, added in order as F32s.

pub module

import ./src/comparison
import ./src/input
import ./src/lanes
import ./src/packing
import ./src/quality

pub type Candidate = input.Candidate
pub type Comparison = comparison.Comparison
pub type Flaw = input.Flaw
pub type Grade = input.Grade
pub type Ndcg = quality.Ndcg
pub type Placement = input.Placement
pub type Position = input.Position
pub type Problem = input.Problem
pub type Query = input.Query
pub type QueryChange = comparison.QueryChange
pub type Weights = input.Weights

// Reports what changing the weights from `before` to `after` does to the queries.
pub fn compare(queries: [Query], before: Weights, after: Weights) -> Comparison fails Problem {
  input.check_weight_sets([before, after])
  comparison.compare(packing.pack_all(queries, before.size), before, after)
}

// Returns the query's top ten under each set of weights, as result numbers with the best first.
pub fn top_tens(query: Query, weight_sets: [Weights]) -> List<List<Int>> fails Problem {
  input.check_weight_sets(weight_sets)
  first = weight_sets.first() else return []
  packed = packing.pack(query, first.size)
  lanes.batches(weight_sets).flat_map(batch => {
    tops = lanes.rank(packed, batch)
    List.filled_by(batch.size, lane => tops.numbers(lane, packed))
  })
}
