// Measures each signal once, for the search and its shortcuts. What matters is how it varies within
// queries, since differences between them don't affect a ranking.

import parallel
import cpu/simd512
import ../core/judged { JudgedQuery }
import ../core/vectors
import ./gaps { Gaps }

// A sum of floats depends on its order, so the cores divide up the signals and not the queries.
// Every part has to visit every result, so more parts would only add work.
const part_count = 4

// The F64s in a vector.
const width = 8

// What the queries say about one signal.
pub data Profile {
  // Its standard deviation within queries.
  deviation: F64,

  // How far apart two of a query's results usually are, and about the least when they differ.
  usual_gap: F64,
  narrow_gap: F64,

  // Its largest magnitude, and its usual one. That's only measured if it never varies.
  peak: F32,
  usual_size: F32 = 0.0,
}

pub fn Profile.varies(self) -> Bool { @deviation > 0.0 }

// A *spread* is how much a signal varies, apart from any wild values. One of those can make the
// deviation so large that steps sized by it hardly move the other results. Without one, the
// deviation is seldom above the usual gap.
pub fn Profile.spread(self) -> F64 { min(@deviation, @usual_gap) }

// A *stride* is about the least that a signal differs by, when it does. A rare flag's counts as
// less, so that a stride is never much more than a step moves the signal's part of a score.
pub fn Profile.stride(self) -> F64 { min(@narrow_gap, 2.0 * @spread()) }

// Returns a profile for each signal.
pub fn survey(queries: [JudgedQuery], signal_count: Size) -> List<Profile> {
  result_count = queries.sum(query => query.size())
  bounds = List.filled_by(part_count + 1, part => {
    min(signal_count.ceil_div(width) * part / part_count * width, signal_count)
  })

  measured = parallel
    .filled_by(part_count, part => measure(queries, bounds[part], bounds[part + 1]))
    .flat_map(part => part.profiles(result_count))
  parallel.filled_by(signal_count, signal => {
    profile = measured[signal]
    if profile.varies() {
      profile
    } else {
      Profile { ..profile, usual_size: usual_size(queries, signal) }
    }
  })
}

// The magnitude of a signal that never varies within the queries. Its largest tenth could be wild,
// and is left out unless that's all there is.
fn usual_size(queries: [JudgedQuery], signal: Int) -> F32 {
  var sizes =
    queries.filter_map(query => query.candidates.first().map(each => each.signals[signal].abs()))
  sizes.sort_by(size => size)
  sizes[..sizes.size - gaps.wild_count(sizes.size)].last() else sizes.last() else 0.0
}

// `squares` has the sums of the squared deviations.
data Part { squares: List<F64>, pair_gaps: List<Gaps>, peaks: List<F32> }

fn Part.profiles(self, result_count: Int) -> List<Profile> {
  List.filled_by(@squares.size, at => Profile {
    deviation: if result_count == 0 { 0.0 } else { (@squares[at] / F64(result_count)).sqrt() },
    usual_gap: @pair_gaps[at].usual(),
    narrow_gap: @pair_gaps[at].narrow(),
    peak: @peaks[at],
  })
}

// Measures the signals in `start..end`. Each query's are fetched during the one before.
simd fn measure(queries: [JudgedQuery], start: Size, end: Size) -> Part {
  simd512.enable()
  var squares = List.filled(end - start, 0.0), means = List.filled(end - start, 0.0)
  var peaks = List.filled(end - start, F32(0)), rows = List<[F32]>(), next_rows = List<[F32]>()
  var pair_gaps = List.filled(end - start, Gaps.new()), sizes = List.filled(end - start, u32(0))
  if start >= end or queries.is_empty() { return Part { squares, pair_gaps, peaks } }
  for turn in -1..queries.size {
    next_rows.clear()
    if queries.get(turn + 1) is some(next) {
      for index in next.order { next_rows.push(next.signals(index)[start..end]) }
    }

    upcoming = queries[min(turn + 2, queries.size - 1)]
    for at in 0..upcoming.size() by 16 { upcoming.order.prefetch(at) }
    means.fill(0.0)
    for index, row in rows {
      if index < upcoming.size() { upcoming.candidates.prefetch(index) }
      add_values(edit means, edit peaks, row)
    }

    for edit mean in means { mean /= F64(rows.size) }
    for index, row in rows {
      if next_rows.get(index) is some(later) { judged.prefetch(later) }
      add_squares(edit squares, row, means)

      // The results pair off from the two ends, since neighbors are alike in a list that's sorted.
      // Doing that in every other pass leaves time for the fetches.
      if index % 2 == 1 {
        add_gaps(edit pair_gaps, edit sizes, rows[index / 2], rows[rows.size - 1 - index / 2])
      }
    }

    for index in rows.size..next_rows.size { judged.prefetch(next_rows[index]) }
    for index in rows.size..upcoming.size() { upcoming.candidates.prefetch(index) }
    swap(edit rows, edit next_rows)
  }

  Part { squares, pair_gaps, peaks }
}

inline fn add_values(edit sums: [F64], edit peaks: [F32], row: [F32]) {
  require sums.size == row.size, peaks.size == row.size

  for signal in 0..row.size {
    sums[signal] += row[signal]
    peaks[signal] = vectors.larger(peaks[signal], row[signal].abs())
  }
}

// Vectors can work out the `sizes`, but not count them, so each has a loop of its own.
inline fn add_gaps(edit pair_gaps: [Gaps], edit sizes: [u32], row: [F32], other_row: [F32]) {
  require pair_gaps.size == row.size, sizes.size == row.size, other_row.size == row.size

  for signal in 0..row.size {
    sizes[signal] = gaps.size_of(row[signal] - other_row[signal])
  }

  for signal in 0..row.size { pair_gaps[signal].add(sizes[signal]) }
}

inline fn add_squares(edit squares: [F64], row: [F32], means: [F64]) {
  require squares.size == row.size, means.size == row.size

  for signal in 0..row.size { squares[signal] += (row[signal] - means[signal]).powi(2) }
}
