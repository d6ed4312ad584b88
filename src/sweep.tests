import random
import /src/input { Placement }
import /tests/plain
import /tests/samples { Values, draw_query, draw_values, is_near, protect_one, query_of }

test "a sweep agrees with the plain model" (seed: Int, kind: Values) {
  var rng = random.new(seed)
  weight_sets = List.filled_by(19, _ => draw_values(edit rng, kind, 2))
  var queries = List.filled_by(4, at => draw_query(edit rng, "q{at}", kind, at * 6, 2))
  for edit query in queries {
    for weights in weight_sets[..2] { protect_one(edit rng, edit query, weights) }
  }

  outcomes = sweep(judged.check_all(queries, 2), weight_sets)
  expect outcomes.size == weight_sets.size
  for at, weights in weight_sets {
    expect outcomes[at].displaced_count
      == queries.sum(query => plain.displaced(query, weights).size)
    plain_total = queries.sum(query => plain.ndcg(query, weights))
    expect is_near(quality.mean(outcomes[at].total, 4), plain_total / 4.0)
  }
}

test "every query counts once, when there are more queries than parts" {
  var query = query_of("tea", [([1.0], 1), ([0.0], 0)])
  query.candidates[0].required = :at(1)
  outcomes = sweep(judged.check_all(List.filled(1000, query), 1), [[1.0], [-1.0]])
  expect outcomes == [Outcome { total: 1000 }, Outcome { displaced_count: 1000, total: 630.93 }]
}

// Whether the result that ranks at `position` of twelve is displaced.
fn is_displaced(position: Int, required: Placement) -> Bool {
  var query = query_of("tea", List.filled_by(12, _ => ([1.0], 0)))
  query.candidates[position - 1].required = required
  sweep([judged.check(query, 1)], [[1.0]])[0].displaced_count == 1
}

test "every position is judged against every requirement" {
  (position, required) = (each(1..=12), each(1..=10))
  expect is_displaced(position, :at(required)) == (position != required)
  expect is_displaced(position, :in_top(required)) == (position > required)
}
