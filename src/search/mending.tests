import ../core/input { Placement }
import /tests/samples { query_of }

// Results 1 to 12 are in that order. This returns the numbers of the rising and the falling one.
fn swap_for(pins: [(Int, Placement)], twins: [Int] = []) -> (Int, Int)? {
  var query = query_of("tea", List.filled_by(12, at => ([F32(at)], 0)))
  for (number, required) in pins { query.candidates[number - 1].required = required }
  for number in twins { query.candidates[number - 1].signals = [-1.0] }
  found = try next_swap(judged.check(query, 1), List.filled_by(10, at => at))
  (found.rising + 1, found.falling + 1)
}

test "results that are in place need no swap" {
  expect swap_for([(2, :at(2)), (4, :in_top(9)), (10, :in_top(10))]) is none
}

test "a result that's too low passes the last one that can make room" {
  expect swap_for([(12, :in_top(3))]) == (12, 3)
  expect swap_for([(12, :at(3)), (3, :in_top(3)), (2, :in_top(4))]) == (12, 2)
  expect swap_for([(4, :at(3))], twins: [3, 4]) == (4, 2)
  expect swap_for([(1, :at(1)), (2, :at(1))]) is none
}

test "a result that's too high is passed by the first that can be above it" {
  expect swap_for([(1, :at(3))]) == (2, 1)
  expect swap_for([(1, :at(3)), (2, :at(4))]) == (3, 1)
  expect swap_for([(1, :at(3))], twins: [1, 2]) == (3, 1)
}

test "results that are too low go first" { expect swap_for([(1, :at(2)), (7, :at(1))]) == (7, 1) }
