import ../bench/web
import ../core/input { Query }
import /tests/samples { Trap, query_of }

fn count_let_through(query: Query, weights: [F32]) -> Size {
  Sieve.new(weights, weights).could_lead(judged.check(query, weights.size)).size
}

test "the sieve lets few others through, on ordinary queries" {
  expect web.queries(1, 6, none, 0.0).all(query => count_let_through(query, web.start()) <= 12)
}

// No answer depends on this while the sieve rounds each product as the real sum does. It would if
// the sieve fused them.
test "the sieve lets through a result that's only behind by what could be lost to underflow" {
  trap = Trap.underflow
  var query = query_of("tea", List.filled_by(11, _ => (List.filled(40, 0.51 * trap.step), 0)))
  query.candidates[10].signals.fill(0.49 * trap.step)
  expect count_let_through(query, List.filled(40, trap.weight)) == 11
}
