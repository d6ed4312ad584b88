// Reports what a change of weights does to some queries.

import parallel
import ../shortcuts/report_sieve { Sieve }
import ./input { Candidate, Query, Weights }
import ./judged { JudgedQuery }
import ./lanes { Batch, TopTens }
import ./quality { Ndcg }
import ./rules

// One query's NDCG and top ten, under the old weights and the new.
pub data QueryChange {
  name: Text,
  before: Ndcg,
  after: Ndcg,
  top_ten_before: List<Int>,
  top_ten_after: List<Int>,
}

pub data Comparison {
  // The queries' mean NDCG.
  before: Ndcg,
  after: Ndcg,

  // Every query, in the order given.
  queries: List<QueryChange>,

  // The queries whose NDCG fell, with the largest fall first.
  worse: List<QueryChange>,
}

pub fn QueryChange.gain(self) -> Ndcg { @after - @before }
pub fn Comparison.gain(self) -> Ndcg { @after - @before }

spec fn describes(
  change: QueryChange,
  candidates: [Candidate],
  before: [F32],
  after: [F32],
) -> Bool {
  change.before.units == rules.ndcg(candidates, before)
    and change.after.units == rules.ndcg(candidates, after)
    and change.top_ten_before == rules.top_numbers(candidates, before)
    and change.top_ten_after == rules.top_numbers(candidates, after)
}

// Whether each entry has the name of the query in its place.
pub spec fn has_names(report: Comparison, queries: [Query]) -> Bool {
  report.queries.size == queries.size
    and every at, query in queries { report.queries[at].name == query.name }
}

// Whether each entry has the NDCGs and top tens of the query in its place.
pub spec fn has_figures(report: Comparison, queries: [Query], before: [F32], after: [F32]) -> Bool {
  report.queries.size == queries.size and every at, query in queries {
    describes(report.queries[at], query.candidates, before, after)
  }
}

// Whether the means and `worse` follow from the entries.
pub spec fn adds_up(report: Comparison) -> Bool {
  opaque

  changes = report.queries
  report.before.units == mean(changes.sum(change => change.before.units), changes.size)
    and report.after.units == mean(changes.sum(change => change.after.units), changes.size)
    and is_permutation(report.worse, changes.filter(change => change.after < change.before))
    and report.worse.sorted(
      (a, b) => a.after.units - a.before.units < b.after.units - b.before.units
    )
}

spec fn mean(total: Int, count: Int) -> Int {
  if count == 0 { 0 } else { total / count }
}

// Which of a query's results the lanes rank. Sifting saves a quarter of the time, but its bounds on
// rounding are only tested.
pub type Scope = every_result | sifted

pub fn changes_in(
  queries: [JudgedQuery],
  before: Weights,
  after: Weights,
  scope: Scope,
) -> List<QueryChange> {
  proved require rules.are_in_range(before), rules.are_in_range(after), after.size == before.size
  proved require every query in queries { query.signal_count == before.size }
  claim result.size == queries.size
  claim every change in result { change.before >= 0 and change.after >= 0 }
  claim every at, query in queries { result[at].name == query.name }
  claim every at, query in queries {
    if scope is :every_result or report_sieve.keeps_top_tens(query, before, after) {
      describes(result[at], query.candidates, before, after)
    }
  }

  batch = Batch.new([before, after])
  sieve = Sieve.new(before, after)
  parallel.filled_by(queries.size, at => {
    query = queries[at]
    change_in(query, match scope {
      :every_result => lanes.rank(query, batch)
      :sifted => lanes.rank_among(query, sieve.could_lead(query), batch)
    })
  })
}

pub fn summarize(take changes: List<QueryChange>) -> Comparison {
  proved require every change in changes { change.before >= 0 and change.after >= 0 }
  claim result.queries == old changes and adds_up(result)
  claim every change in result.queries {
    if change.after < change.before { result.worse.has(change) }
  }

  claim every change in result.worse { change.after < change.before and result.queries.has(change) }

  (before, after) = totals(changes)
  Comparison {
    before: quality.mean(before, changes.size),
    after: quality.mean(after, changes.size),
    worse: changes
      .filter(change => change.after < change.before)
      .sorted_by(change => change.gain()),
    queries: changes,
  }
}

// The sums of the queries' NDCGs, before and after.
pub fn totals(changes: [QueryChange]) -> (Ndcg, Ndcg) {
  claim result.0.units == changes.sum(change => change.before.units)
  claim result.1.units == changes.sum(change => change.after.units)

  var before: Ndcg = 0, after: Ndcg = 0
  for change in changes {
    (before, after) = (before + change.before, after + change.after)
  }

  (before, after)
}

// Lane 0 had the old weights, and lane 1 the new.
fn change_in(query: JudgedQuery, tops: TopTens) -> QueryChange {
  proved require tops.are_from(query)
  claim result.name == query.name and result.before >= 0 and result.after >= 0
  claim every before: Weights {
    every after: Weights {
      if rules.is_top_ten(tops.of(0), query.candidates, before)
          and rules.is_top_ten(tops.of(1), query.candidates, after) {
        describes(result, query.candidates, before, after)
      }
    }
  }

  QueryChange {
    name: query.name,
    before: quality.ndcg(query, tops, 0),
    after: quality.ndcg(query, tops, 1),
    top_ten_before: tops.numbers(0, query),
    top_ten_after: tops.numbers(1, query),
  }
}
