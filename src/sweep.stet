// Tries many sets of weights on all the training queries.

import parallel
import ./input { Weights }
import ./lanes { Batch, lane_count }
import ./judged { JudgedQuery }
import ./protection
import ./quality { Ndcg }

// Enough parts to keep every core busy when queries differ in size.
const part_count = 256

// How one set of weights did, added up over the queries.
pub data Outcome { displaced_count: Int = 0, total: Ndcg = 0 }

// No gain in NDCG makes up for a displaced result.
pub fn Outcome.beats(self, other: Outcome) -> Bool {
  @displaced_count < other.displaced_count
    or (@displaced_count == other.displaced_count and @total > other.total)
}

// Returns an outcome for each set of weights.
pub fn sweep(queries: [JudgedQuery], weight_sets: [Weights]) -> List<Outcome> {
  batches = lanes.batches(weight_sets)
  parallel.fold(
    queries.size,
    part_count,
    List.filled(weight_sets.size, Outcome {}),
    (edit outcomes, at) => add_query(edit outcomes, queries[at], batches),
    (edit outcomes, take part) => {
      for at, outcome in part { outcomes[at].add(outcome) }
    },
  )
}

// Runs every batch while the query's signals are in the cache.
fn add_query(edit outcomes: [Outcome], query: JudgedQuery, batches: [Batch]) {
  ideal = quality.ideal_gain(query.grades)
  for at, batch in batches {
    tops = lanes.rank(query, batch)
    for lane in 0..batch.size {
      displaced_count = query.protected.count(each => not protection.is_in_place(each, tops, lane))
      total = quality.ndcg(query, ideal, tops, lane)
      outcomes[at * lane_count + lane].add(Outcome { displaced_count, total })
    }
  }
}

fn Outcome.add(edit self, other: Outcome) {
  @displaced_count += other.displaced_count
  @total += other.total
}
