import random
import /src/spreads
import /tests/plain_search
import /tests/samples { Values, draw_around, draw_query, draw_values }

test "every total is the plain one" (seed: Int, kind: Values, weight_kind: Values) {
  var rng = random.new(seed)
  (signal_count, set_count) = (rng.between(1, 18), rng.between(1, 35))
  queries = [0, 10, 11, 17, 70].map(most => {
    size = rng.between(most * 2 / 3, most)
    draw_query(edit rng, "q{most}", kind, size, signal_count)
  })

  anchor = draw_values(edit rng, weight_kind, signal_count)
  weight_sets = draw_around(edit rng, anchor, set_count)
  checked = judged.check_all(queries, signal_count)
  frame = Frame.new(spreads.survey(checked, signal_count), draw_around(edit rng, anchor, 1)[0])
  expect Screen.new(checked, frame).totals(anchor, weight_sets).map(total => total.units)
    == weight_sets.map(weights => queries.sum(query => plain_search.billionths(query, weights)))
}
