// Tests whole answers, to the last digit, that the package's owner relies on.

import ranksweep { Candidate, Limits, Order, Query, Range, Weights, top_tens, tune }
import ./samples { query_of }

const kettle_weights: Weights = [2.6973054, 2.0]

fn kettle() -> Query {
  var query = query_of("kettle", [([0.2, 0.9], 0), ([0.9, 0.1], 3), ([0.6, 1.0], 1)])
  query.candidates[2].required = :at(1)
  query
}

fn warranty() -> Query { query_of("warranty", [([0.1, 0.8], 0), ([0.9, 0.2], 2)]) }

test "tuning on kettle gains on warranty" {
  report = tune([kettle()], [warranty()], [1.0, 2.0])
  expect report.weights == kettle_weights

  (trained, held) = (report.training.queries[0], report.held_back.queries[0])
  expect trained.top_ten_before == [3, 1, 2] and trained.top_ten_after == [3, 2, 1]
  expect trained.before == 0.688528883 and trained.after == 0.796707574
  expect held.top_ten_before == [1, 2] and held.top_ten_after == [2, 1]
  expect report.held_back.gain() == 0.369070258
  expect report.training.worse.is_empty() and report.held_back.worse.is_empty()
}

test "with nothing held back, the weights are the same and the comparison is empty" {
  report = tune([kettle()], [], [1.0, 2.0])
  expect report.weights == kettle_weights
  expect report.held_back.queries.is_empty() and report.held_back.worse.is_empty()
  expect report.held_back.before == 0 and report.held_back.after == 0
  expect report.held_back.gain() == 0
}

test "limits that bind nothing leave the weights the same" {
  with_itself = Order { higher: 1, lower: 1 }
  limits = Limits { ranges: [Range { signal: 0 }], orders: [with_itself, with_itself] }
  report = tune([kettle()], [warranty()], [1.0, 2.0], limits: limits)
  expect report.weights == kettle_weights and report.moved_start == [1.0, 2.0]
  expect report.limits_met.ends.is_empty() and report.limits_met.orders == limits.orders
}

test "a huge constant signal rounds every score to a tie" {
  query = query_of("tea", [([0.1, 1.7e9], 0), ([0.9, 1.7e9], 0), ([0.5, 1.7e9], 0)])
  expect top_tens(query, [[1.0, 1.0], [1.0, 0.0]]) == [[1, 2, 3], [2, 3, 1]]
}

test "a query is only checked if it's ranked under some weights" {
  first = Candidate { number: 1, signals: [1.0], grade: 0 }
  tea = Query { name: "tea", candidates: [first, Candidate { ..first, signals: [2.0] }] }
  expect top_tens(tea, []).is_empty()
  expect refusal(() => top_tens(tea, [[1.0]])) == `query "tea": result 1 is listed twice`
}

test "each refusal of tuning has its exact text" {
  tea = query_of("tea", [([1.0], 0), ([0.0], 1)])
  expect refusal(() => tune([tea], [], [])) == "there are no weights to tune"
  expect refusal(() => tune([], [], [1.0])) == "there are no training queries"
  expect refusal(() => tune([tea], [], [2.0e15])) == "weight 0 isn't a number from -1e15 to 1e15"
  expect refusal(() => tune([tea], [tea], [1.0])) == `query "tea" is listed twice`
  expect refusal(() => tune([tea], [], [1.0, 1.0]))
    == `query "tea": result 1 doesn't have one signal for each weight`

  backward = Limits { ranges: [Range { signal: 0, lowest: 2.0, highest: 1.0 }] }
  expect refusal(() => tune([tea], [], [1.0], limits: backward))
    == "limits on signal 0: its own range or an order needs its weight to be above its highest"

  var pinned = copy tea
  pinned.candidates[1].required = :at(3)
  expect refusal(() => tune([pinned], [], [1.0]))
    == `query "tea": the best weights found put protected result 2 out of position`
}

// The text of the problem that the call fails with, or none if it succeeds.
fn refusal<T: Owned>(call: fn() -> T fails ranksweep.Problem) -> Text? {
  _ = call() catch problem { return "{problem}" }
  none
}
