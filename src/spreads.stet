// Measures how much each signal varies within queries. Differences between queries don't affect a
// ranking.

import parallel
import ./judged { JudgedQuery }
import ./vectors

// A sum of floats depends on its order, so the cores divide up the signals and not the queries.
// Every part has to visit every result, so more parts would only add work.
const part_count = 4

// The F64s in a vector.
const width = 8

// How many results ahead the signals are fetched.
const lead = 16

// Each signal's standard deviation within queries, and its largest magnitude.
pub data Survey { spreads: List<F64>, peaks: List<F32> }

pub fn survey(queries: [JudgedQuery], signal_count: Size) -> Survey {
  result_count = queries.sum(query => query.size())
  bounds = List.filled_by(part_count + 1, part => {
    min(signal_count.ceil_div(width) * part / part_count * width, signal_count)
  })

  parts = parallel.filled_by(part_count, part => measure(queries, bounds[part], bounds[part + 1]))
  Survey {
    spreads: parts
      .flat_map(part => part.squares)
      .map(squares => if result_count == 0 { 0.0 } else { (squares / F64(result_count)).sqrt() }),
    peaks: parts.flat_map(part => part.peaks),
  }
}

// `squares` has the sums of the squared deviations.
data Part { squares: List<F64>, peaks: List<F32> }

// Measures the signals in `start..end`.
simd fn measure(queries: [JudgedQuery], start: Size, end: Size) -> Part {
  if start >= end { return Part { squares: [], peaks: [] } }
  var squares = List.filled(end - start, 0.0), means = List.filled(end - start, 0.0)
  var peaks = List.filled(end - start, F32(0)), rows = List<[F32]>()
  for query in queries {
    rows.clear()
    for index in 0..query.size() { rows.push(query.signals(index)[start..end]) }
    for row in rows.first_items(lead) { judged.prefetch(row) }
    means.fill(0.0)
    for index, row in rows {
      if rows.get(index + lead) is some(later) { judged.prefetch(later) }
      add_values(edit means, edit peaks, row)
    }

    for edit mean in means { mean /= F64(rows.size) }
    for row in rows { add_squares(edit squares, row, means) }
  }

  Part { squares, peaks }
}

inline fn add_values(edit sums: [F64], edit peaks: [F32], row: [F32]) {
  require sums.size == row.size, peaks.size == row.size

  for signal in 0..row.size {
    sums[signal] += row[signal]
    peaks[signal] = vectors.larger(peaks[signal], row[signal].abs())
  }
}

inline fn add_squares(edit squares: [F64], row: [F32], means: [F64]) {
  require squares.size == row.size, means.size == row.size

  for signal in 0..row.size { squares[signal] += (row[signal] - means[signal]).powi(2) }
}
