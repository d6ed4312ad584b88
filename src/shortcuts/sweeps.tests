import random
import ../core/input { Placement, Query }
import ../search/profiles
import /tests/models/plain
import /tests/models/plain_ndcg
import /tests/samples {
  Values, draw_around, draw_query, draw_values, is_near, protect_one, query_of,
}

data Outcome { displaced_count: Int = 0, total: Ndcg = 0 }

// Tries the sets with the first as their anchor.
fn sweep(queries: [Query], weight_sets: [Weights]) -> List<Outcome> {
  anchor = weight_sets[0]
  checked = judged.check_all(queries, anchor.size)
  sweeper = Sweeper.new(checked, Frame.new(profiles.survey(checked, anchor.size), anchor))
  (counts, totals) =
    (sweeper.displaced_counts(anchor, weight_sets), sweeper.totals(anchor, weight_sets))
  List.filled_by(counts.size, at => Outcome { displaced_count: counts[at], total: totals[at] })
}

test "every total is the plain one" (seed: Int, kind: Values, weight_kind: Values) {
  var rng = random.new(seed)
  (signal_count, set_count) = (rng.between(1, 18), rng.between(1, 35))
  queries = [0, 10, 11, 17, 70].map(most => {
    size = rng.between(most * 2 / 3, most)
    draw_query(edit rng, "q{most}", kind, size, signal_count)
  })

  anchor = draw_values(edit rng, weight_kind, signal_count)
  weight_sets = draw_around(edit rng, anchor, set_count)
  checked = judged.check_all(queries, signal_count)
  frame = Frame.new(profiles.survey(checked, signal_count), draw_around(edit rng, anchor, 1)[0])
  expect Sweeper.new(checked, frame).totals(anchor, weight_sets).map(total => total.units)
    == weight_sets.map(weights => queries.sum(query => plain_ndcg.billionths(query, weights)))
}

test "a sweep agrees with the plain model" (seed: Int, kind: Values) {
  var rng = random.new(seed)
  weight_sets = List.filled_by(19, _ => draw_values(edit rng, kind, 2))
  var queries = List.filled_by(4, at => draw_query(edit rng, "q{at}", kind, at * 6, 2))
  for edit query in queries {
    for weights in weight_sets[..2] { protect_one(edit rng, edit query, weights) }
  }

  outcomes = sweep(queries, weight_sets)
  expect outcomes.size == weight_sets.size
  for at, weights in weight_sets {
    expect outcomes[at].displaced_count
      == queries.sum(query => plain.displaced(query, weights).size)
    plain_total = queries.sum(query => plain.ndcg(query, weights))
    expect is_near(quality.mean(outcomes[at].total, 4), plain_total / 4.0)
  }
}

test "every query counts once, when there are more queries than parts" {
  var query = query_of("tea", [([1.0], 1), ([0.0], 0)])
  query.candidates[0].required = :at(1)
  outcomes = sweep(List.filled(1000, query), [[1.0], [-1.0]])
  expect outcomes == [Outcome { total: 1000 }, Outcome { displaced_count: 1000, total: 630.929742 }]
}

// Whether the result that ranks at `position` of twelve is displaced.
fn is_displaced(position: Int, required: Placement) -> Bool {
  var query = query_of("tea", List.filled_by(12, _ => ([1.0], 0)))
  query.candidates[position - 1].required = required
  sweep([query], [[1.0]])[0].displaced_count == 1
}

test "every position is judged against every requirement" {
  (position, required) = (each(1..=12), each(1..=10))
  expect is_displaced(position, :at(required)) == (position != required)
  expect is_displaced(position, :in_top(required)) == (position > required)
}

test "one team's shortlist can be short while another's is too long to copy" {
  var rng = random.new(1)
  queries = [draw_query(edit rng, "tea", :smooth, 3 * most_finalists, 2)]
  weight_sets: List<Weights> = List.filled_by(32, at => if at < 16 {
    [1.0, F32(at) / 100.0]
  } else {
    draw_values(edit rng, :smooth, 2)
  })

  expect sweep(queries, weight_sets).map(outcome => outcome.total.units)
    == weight_sets.map(weights => plain_ndcg.billionths(queries[0], weights))
}

test "a shortlist that's too long to sort still has its ties broken by number" {
  var rng = random.new(1)
  var query = draw_query(edit rng, "tea", :often_tied, 4 * most_finalists, 1)
  for _ in 0..3 { protect_one(edit rng, edit query, [1.0]) }
  expect sweep([query], [[1.0]])
    == [Outcome { total: Ndcg.units(plain_ndcg.billionths(query, [1.0])) }]
}

test "a sweep is the plain one with so many signals that the weights get fewer steps" {
  set_time_limit(120s)
  query = query_of("tea", List.filled_by(12, at => (List.filled(140_000, F32(at)), u8(at))))
  weights = List.filled(140_000, F32(1))
  expect sweep([query], [weights]) == [Outcome { total: 1 }]
}
