// Measures how much each signal varies within queries. Differences between queries don't affect a
// ranking.

import parallel
import cpu/simd512
import ./gaps { Gaps }
import ./judged { JudgedQuery }
import ./vectors

// A sum of floats depends on its order, so the cores divide up the signals and not the queries.
// Every part has to visit every result, so more parts would only add work.
const part_count = 4

// The F64s in a vector.
const width = 8

// Each signal's standard deviation within queries, its usual and narrow gaps, and its largest
// magnitude.
pub data Survey {
  spreads: List<F64>,
  usual_gaps: List<F64>,
  narrow_gaps: List<F64>,
  peaks: List<F32>,
}

// One wild value can make a spread so large that steps sized by it hardly move the other results.
// Without one, a spread is seldom above the usual gap.
pub fn Survey.tame_spreads(self) -> List<F64> {
  List.filled_by(@spreads.size, signal => min(@spreads[signal], @usual_gaps[signal]))
}

// A *stride* is about the least that a signal differs by, when it does. A rare flag's counts as
// less, so that a stride is never much more than a step moves the signal's part of a score.
pub fn Survey.strides(self) -> List<F64> {
  tame = @tame_spreads()
  List.filled_by(tame.size, signal => min(@narrow_gaps[signal], 2.0 * tame[signal]))
}

// The magnitude of a signal that never varies within the queries, none of which may be empty. Its
// largest tenth could be wild, and is left out unless that's all there is.
pub fn usual_size(queries: [JudgedQuery], signal: Int) -> F32 {
  sizes = queries.map(query => query.signals(0)[signal].abs()).sorted_by(size => size)
  sizes[..sizes.size - gaps.wild_count(sizes.size)].last() else sizes.last() else 0.0
}

pub fn survey(queries: [JudgedQuery], signal_count: Size) -> Survey {
  result_count = queries.sum(query => query.size())
  bounds = List.filled_by(part_count + 1, part => {
    min(signal_count.ceil_div(width) * part / part_count * width, signal_count)
  })

  parts = parallel.filled_by(part_count, part => measure(queries, bounds[part], bounds[part + 1]))
  Survey {
    spreads: parts
      .flat_map(part => part.squares)
      .map(squares => if result_count == 0 { 0.0 } else { (squares / F64(result_count)).sqrt() }),
    usual_gaps: parts.flat_map(part => part.pair_gaps.map(Gaps.usual)),
    narrow_gaps: parts.flat_map(part => part.pair_gaps.map(Gaps.narrow)),
    peaks: parts.flat_map(part => part.peaks),
  }
}

// `squares` has the sums of the squared deviations.
data Part { squares: List<F64>, pair_gaps: List<Gaps>, peaks: List<F32> }

// Measures the signals in `start..end`. Each query's are fetched during the one before.
simd fn measure(queries: [JudgedQuery], start: Size, end: Size) -> Part {
  simd512.enable()
  var squares = List.filled(end - start, 0.0), means = List.filled(end - start, 0.0)
  var peaks = List.filled(end - start, F32(0)), rows = List<[F32]>(), next_rows = List<[F32]>()
  var pair_gaps = List.filled(end - start, Gaps.new()), sizes = List.filled(end - start, u32(0))
  if start >= end or queries.is_empty() { return Part { squares, pair_gaps, peaks } }
  for turn in -1..queries.size {
    next_rows.clear()
    if queries.get(turn + 1) is some(next) {
      for index in next.order { next_rows.push(next.signals(index)[start..end]) }
    }

    upcoming = queries[min(turn + 2, queries.size - 1)]
    for at in 0..upcoming.size() by 16 { upcoming.order.prefetch(at) }
    means.fill(0.0)
    for index, row in rows {
      if index < upcoming.size() { upcoming.candidates.prefetch(index) }
      add_values(edit means, edit peaks, row)
    }

    for edit mean in means { mean /= F64(rows.size) }
    for index, row in rows {
      if next_rows.get(index) is some(later) { judged.prefetch(later) }
      add_squares(edit squares, row, means)

      // The results pair off from the two ends, since neighbors are alike in a list that's sorted.
      // Doing that in every other pass leaves time for the fetches.
      if index % 2 == 1 {
        add_gaps(edit pair_gaps, edit sizes, rows[index / 2], rows[rows.size - 1 - index / 2])
      }
    }

    for index in rows.size..next_rows.size { judged.prefetch(next_rows[index]) }
    for index in rows.size..upcoming.size() { upcoming.candidates.prefetch(index) }
    swap(edit rows, edit next_rows)
  }

  Part { squares, pair_gaps, peaks }
}

inline fn add_values(edit sums: [F64], edit peaks: [F32], row: [F32]) {
  require sums.size == row.size, peaks.size == row.size

  for signal in 0..row.size {
    sums[signal] += row[signal]
    peaks[signal] = vectors.larger(peaks[signal], row[signal].abs())
  }
}

// Vectors can work out the `sizes`, but not count them, so each has a loop of its own.
inline fn add_gaps(edit pair_gaps: [Gaps], edit sizes: [u32], row: [F32], other_row: [F32]) {
  require pair_gaps.size == row.size, sizes.size == row.size, other_row.size == row.size

  for signal in 0..row.size {
    sizes[signal] = gaps.size_of(row[signal] - other_row[signal])
  }

  for signal in 0..row.size { pair_gaps[signal].add(sizes[signal]) }
}

inline fn add_squares(edit squares: [F64], row: [F32], means: [F64]) {
  require squares.size == row.size, means.size == row.size

  for signal in 0..row.size { squares[signal] += (row[signal] - means[signal]).powi(2) }
}
