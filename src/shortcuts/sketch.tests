import random
import /tests/samples { Values, draw_query, draw_values }

test "lengths and blur are true bounds" (seed: Int, kind: Values, shape: u8) {
  var rng = random.new(seed)
  (size, signal_count) = (1 + shape % 20, 1 + shape / 13)
  drawn = draw_query(edit rng, "tea", kind, size, signal_count)
  query = judged.check(drawn, signal_count)
  frame =
    Frame.new(profiles.survey([query], signal_count), draw_values(edit rng, kind, signal_count))
  (sketch, means) = (Sketch.new(query, frame), means_of(query.candidates))
  for index in 0..size {
    step = F64(sketch.steps[index])
    var squares = 0.0, errors = 0.0, lean = 0.0
    for signal, value in query.signals(index) {
      position = (F64(value) - means[signal]) * frame.factors[signal]
      code = sketch.codes[signal / group_size * size + index][signal % group_size]
      lean += position * frame.guide[signal]
      squares += position.powi(2)
      errors += (position - step * F64(Int(code) - zero_code)).powi(2)
    }

    expect squares.sqrt() <= sketch.lengths[index]
    expect (lean - sketch.leans[index]).abs() <= 2.0e-6 * sketch.lengths[index]
    expect errors.sqrt() <= sketch.blur * step
    expect sketch.blur < 0.51 * F64(signal_count).sqrt()
  }
}
