// Tunes a search engine's scoring weights against human relevance grades.
//
// A result's score is the sum of its signals times their weights, added in order as F32s.

pub module

import ./src/input
import ./src/lanes
import ./src/packing

pub type Candidate = input.Candidate
pub type Flaw = input.Flaw
pub type Grade = input.Grade
pub type Problem = input.Problem
pub type Query = input.Query
pub type Weights = input.Weights

// Returns the query's top ten under each set of weights, as result numbers with the best first.
pub fn top_tens(query: Query, weight_sets: [Weights]) -> List<List<Int>> fails Problem {
  first = weight_sets.first() else return []
  for weights in weight_sets {
    if weights.size != first.size { fail :uneven_weight_sets }
    input.check_weights(weights)
  }

  packed = packing.pack(query, first.size)
  lanes.batches(weight_sets).flat_map(batch => {
    tops = lanes.rank(packed, batch)
    List.filled_by(batch.size, lane => tops.numbers(lane, packed))
  })
}
