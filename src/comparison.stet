// Reports what a change of weights does to some queries.

import parallel
import ./input { Weights }
import ./lanes { Batch }
import ./judged { JudgedQuery }
import ./quality { Ndcg }
import ./sifting { Sieve }

// One query's NDCG and top ten, under the old weights and the new.
pub data QueryChange {
  name: Text,
  before: Ndcg,
  after: Ndcg,
  top_ten_before: List<Int>,
  top_ten_after: List<Int>,
}

pub data Comparison {
  // The queries' mean NDCG.
  before: Ndcg,
  after: Ndcg,

  // Every query, in the order given.
  queries: List<QueryChange>,

  // The queries whose NDCG fell, with the largest fall first.
  worse: List<QueryChange>,
}

pub fn QueryChange.gain(self) -> Ndcg { @after - @before }
pub fn Comparison.gain(self) -> Ndcg { @after - @before }

pub fn compare(queries: [JudgedQuery], before: Weights, after: Weights) -> Comparison {
  claim result.queries.size == queries.size
  claim every change in result.queries {
    if change.after < change.before { result.worse.has(change) }
  }

  claim every change in result.worse { change.after < change.before and result.queries.has(change) }

  batch = Batch.new([before, after])
  sieve = Sieve.new(before, after)
  changes = parallel.map(queries, query => { change_in(query, sieve.could_lead(query), batch) })

  Comparison {
    before: quality.mean(changes.sum(change => change.before), changes.size),
    after: quality.mean(changes.sum(change => change.after), changes.size),
    worse: changes
      .filter(change => change.after < change.before)
      .sorted_by(change => change.gain()),
    queries: changes,
  }
}

// The batch has the old weights in lane 0, and the new in lane 1.
fn change_in(query: JudgedQuery, listed: [u32], batch: Batch) -> QueryChange {
  tops = lanes.rank_among(query, listed, batch)
  QueryChange {
    name: query.name,
    before: quality.ndcg(query, tops, 0),
    after: quality.ndcg(query, tops, 1),
    top_ten_before: tops.numbers(0, query),
    top_ten_after: tops.numbers(1, query),
  }
}
