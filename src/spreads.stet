// Measures how much each signal varies within queries. Differences between queries don't affect a
// ranking.

import parallel
import ./judged { JudgedQuery }

// A sum of floats depends on its order, so the cores divide up the signals and not the queries.
// Every part has to visit every result, so more parts would only add work.
const part_count = 4

// The F64s in a vector.
const width = 8

// How many results ahead the signals are fetched.
const lead = 16

// Returns each signal's standard deviation within queries.
pub fn within(queries: [JudgedQuery], signal_count: Size) -> List<F64> {
  result_count = queries.sum(query => query.size())
  bounds = List.filled_by(part_count + 1, part => {
    min(signal_count.ceil_div(width) * part / part_count * width, signal_count)
  })

  parallel
    .filled_by(part_count, part => squared_deviations(queries, bounds[part], bounds[part + 1]))
    .flatten()
    .map(squares => if result_count == 0 { 0.0 } else { (squares / F64(result_count)).sqrt() })
}

// Adds them up for each signal in `start..end`.
simd fn squared_deviations(queries: [JudgedQuery], start: Size, end: Size) -> List<F64> {
  if start >= end { return [] }
  var squares = List.filled(end - start, 0.0), means = List.filled(end - start, 0.0)
  var rows = List<[F32]>()
  for query in queries {
    rows.clear()
    for index in 0..query.size() { rows.push(query.signals(index)[start..end]) }
    for row in rows.first_items(lead) { judged.prefetch(row) }
    means.fill(0.0)
    for index, row in rows {
      if rows.get(index + lead) is some(later) { judged.prefetch(later) }
      add_values(edit means, row)
    }

    for edit mean in means { mean /= F64(rows.size) }
    for row in rows { add_squares(edit squares, row, means) }
  }

  squares
}

inline fn add_values(edit sums: [F64], row: [F32]) {
  require sums.size == row.size

  for signal in 0..row.size { sums[signal] += row[signal] }
}

inline fn add_squares(edit squares: [F64], row: [F32], means: [F64]) {
  require squares.size == row.size, means.size == row.size

  for signal in 0..row.size { squares[signal] += (row[signal] - means[signal]).powi(2) }
}
