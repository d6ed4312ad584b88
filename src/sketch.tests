import random
import /tests/samples { Values, draw_query }

test "lengths and blur are true bounds" (seed: Int, kind: Values, shape: u8) {
  var rng = random.new(seed)
  (size, signal_count) = (1 + shape % 20, 1 + shape / 13)
  drawn = draw_query(edit rng, "tea", kind, size, signal_count)
  query = judged.check(drawn, signal_count)
  scales = factors(spreads.survey([query], signal_count))
  (sketch, means) = (Sketch.new(query, scales), means_of(query))
  for index in 0..size {
    step = F64(sketch.steps[index / width][index % width])
    var squares = 0.0, errors = 0.0
    for signal, value in query.signals(index) {
      position = (F64(value) - means[signal]) * scales[signal]
      code = sketch.codes[signal / group_size * size + index][signal % group_size]
      squares += position.powi(2)
      errors += (position - step * F64(Int(code) - zero_code)).powi(2)
    }

    expect squares.sqrt() <= sketch.lengths[index / width][index % width]
    expect errors.sqrt() <= sketch.blur * step
    expect sketch.blur < 0.51 * F64(signal_count).sqrt()
  }
}
