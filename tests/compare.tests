import random { Rng }
import ranksweep { Grade, Options, Query, compare, tune }
import ./models/plain
import ./samples { Values, draw_query, draw_values, is_near, query_of }

test "a comparison agrees with the plain model" (seed: Int, kind: Values) {
  var rng = random.new(seed)
  queries = List.filled_by(8, at => draw_query(edit rng, "q{at}", kind, at * 4, 3))
  (before, after) = (draw_values(edit rng, kind, 3), draw_values(edit rng, kind, 3))
  report = compare(queries, before, after)

  expect report.queries.map(change => change.name) == queries.map(query => query.name)
  for at, change in report.queries {
    expect change.top_ten_before == plain.top_ten(queries[at], before)
    expect change.top_ten_after == plain.top_ten(queries[at], after)
    expect is_near(change.before, plain.ndcg(queries[at], before))
    expect is_near(change.after, plain.ndcg(queries[at], after))
    expect report.worse.has(change) == (change.gain() < 0)
  }

  expect is_near(report.before, queries.sum(query => plain.ndcg(query, before)) / 8.0)
  expect is_near(report.after, queries.sum(query => plain.ndcg(query, after)) / 8.0)
}

test "the queries that got worse are listed with the largest fall first" {
  queries = [
    query_of("slips", [([1.0], 2), ([0.0], 1)]),
    query_of("rises", [([1.0], 0), ([0.0], 1)]),
    query_of("only reorders", [([1.0], 1), ([0.0], 1)]),
    query_of("falls", [([1.0], 1), ([0.0], 0)]),
    query_of("falls as far", [([1.0], 3), ([0.0], 0)]),
  ]
  report = compare(queries, [1.0], [-1.0])
  expect report.worse.map(change => change.name) == ["falls", "falls as far", "slips"]
  expect report.worse[0].gain() == -0.369070258
  expect report.gain() == -0.101870313
}

// The first signal puts a grade 1 in first place. The second drops it, and puts `grade` in seventh.
fn trading_first_for_seventh(grade: Grade) -> Query {
  order = [2, 3, 4, 5, 6, 7, 11, 8, 9, 10, 1, 12]
  var query = query_of("tea", List.filled_by(12, at => ([-F32(at + 1), 0.0], 0)))
  for place, number in order { query.candidates[number - 1].signals[1] = -F32(place + 1) }
  (query.candidates[0].grade, query.candidates[10].grade) = (1, grade)
  query
}

test "a grade 3 in seventh place is exactly as good as a grade 1 in first" {
  first = F32(each(1, 0))
  report = compare([trading_first_for_seventh(3)], [first, 1.0 - first], [1.0 - first, first])
  expect report.before == report.after and is_near(report.before, 0.27541155)
  expect report.gain() == 0 and report.worse.is_empty()
}

test "a grade 2 in seventh place is worse" {
  report = compare([trading_first_for_seventh(2)], [1.0, 0.0], [0.0, 1.0])
  expect is_near(report.before, 0.38009377) and is_near(report.after, 0.25339584)
  expect report.worse.map(change => change.name) == ["tea"]
}

// Returns other grades for a top ten, which the textbook's formula gives the same gain.
fn draw_equally_good(edit rng: Rng, grades: [Grade]) -> List<Grade> {
  var traded = copy grades
  for _ in 0..200 {
    (from, to) = (rng.below(10), rng.below(10))
    given = rng.between(0, traded[from])
    worth = F64(given) / F64(from + 2).log2() * F64(to + 2).log2()
    received = worth.round().to_int() else panic("a grade's worth is finite")
    if (worth - F64(received)).abs() < 1.0e-10 and traded[to] + received <= 255 {
      traded[from] -= u8(given)
      traded[to] += u8(received)
    }
  }

  traded
}

test "a query that's exactly as good as before has equal figures" (seed: Int, highest: Grade) {
  var rng = random.new(seed)
  grades = List.filled_by(10, _ => u8(rng.between(0, highest)))

  // A positive weight ranks the first ten in order, and a negative one the last ten in reverse.
  both = grades + draw_equally_good(edit rng, grades).reversed()
  query = query_of("tea", List.filled_by(20, at => ([-F32(at)], both[at])))
  expect (plain.ndcg(query, [1.0]) - plain.ndcg(query, [-1.0])).abs() < 1.0e-12

  backward = query_of("jam", [([1.0], 0), ([0.0], 1)])
  report = tune([query, backward], [Query { ..query, name: "milk" }], [1.0], Options { rounds: 3 })
  expect report.weights[0] < 0.0
  for comparison in [compare([query], [-1.0], [1.0]), report.training, report.held_back] {
    expect comparison.queries[0].gain() == 0 and comparison.worse.is_empty()
  }
}

test "the highest grades don't overflow" {
  query = query_of("tea", List.filled_by(11, _ => ([1.0], 255)))
  expect compare([query], [1.0], [1.0]).after == 1
}

test "with nothing relevant, or no queries, the NDCG is 0" {
  expect compare([query_of("tea", [([1.0], 0)]), query_of("empty", [])], [1.0], [2.0]).after == 0
  expect compare([], [1.0], [2.0]).after == 0
}

expect compare([], [1.0], []) fails :uneven_weight_sets

test "the top tens are the plain ones, with any number of signals" (
  seed: Int,
  kind: Values,
  weight_kind: Values,
) {
  var rng = random.new(seed)
  (size, signal_count) = (rng.below(80), rng.below(40))
  query = draw_query(edit rng, "tea", kind, size, signal_count)
  before = draw_values(edit rng, weight_kind, signal_count)
  after = draw_values(edit rng, kind, signal_count)
  change = compare([query], before, after).queries[0]
  expect change.top_ten_before == plain.top_ten(query, before)
  expect change.top_ten_after == plain.top_ten(query, after)
}
