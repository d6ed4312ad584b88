// Each result is given by its number and its signals. Its number is also its grade.
fn with_numbers(results: [(Int, List<F32>)]) -> Query {
  candidates = results.map(((number, signals)) => Candidate { number, signals, grade: u8(number) })
  Query { name: "tea", candidates }
}

test "results are put in order of their numbers" {
  query = with_numbers([
    (9, [9.0, 0.9]),
    (2, [2.0, 0.2]),
    (5, [5.0, 0.5]),
    (1, [1.0, 0.1]),
    (7, [7.0, 0.7]),
  ])
  checked = check(query, 2)
  expect checked.order.map(index => checked.number(index)) == [1, 2, 5, 7, 9]
  expect checked.order.map(index => checked.grade(index)) == [1, 2, 5, 7, 9]
  expect checked.order.map(index => copy checked.signals(index))
    == [[1.0, 0.1], [2.0, 0.2], [5.0, 0.5], [7.0, 0.7], [9.0, 0.9]]
}

test "results are put in order however far apart their numbers are" (drawn: Set<Int>, shift: u8) {
  wanted = Set.of(drawn.map(number => number >> (shift % 64))).keys()
  query = Query {
    name: "tea",
    candidates: wanted.map(number => Candidate { number, signals: [], grade: 0 }),
  }

  checked = check(query, 0)
  expect checked.order.map(index => checked.number(index)) == wanted.sorted()
}

test "a number can't be used twice in a query" {
  query = with_numbers([(3, [1.0]), (4, [1.0]), (3, [2.0])])
  expect check(query, 1) fails :bad_query("tea", :repeated_result(3))
}

test "a result needs one signal for each weight" {
  query = with_numbers([(3, [1.0, 2.0])])
  expect check(query, each(1, 3)) fails :bad_query("tea", :wrong_signal_count(3))
}

test "a signal or a weight that could overflow a score is refused" {
  value = each(F32.nan(), F32.infinity(), F32(1.1e15), F32(-1.1e15))
  expect check(with_numbers([(3, [0.0, value])]), 2) fails :bad_query(
    "tea",
    :signal_out_of_range(3),
  )
  expect input.check_weights([0.0, value]) fails :weight_out_of_range(1)
}

expect "{Problem.bad_query("tea", :repeated_result(3))}" == `query "tea": result 3 is listed twice`
