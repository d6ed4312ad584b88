// Measures one signal at a time, by lists and sorts. It shares only types with the package.

import ranksweep { Query }

// A signal has levels, as a flag or a rating does, if one gap in this many is 0.
const gaps_per_tie = 20

// The package counts any smaller gap as 2 to this power, which is the least F32 with all its bits.
const least_exponent = -126

// The signals that differ within some query.
pub fn varying(queries: [Query], signal_count: Size) -> List<Int> {
  List.filled_by(signal_count, at => at).filter(at => deviation_of(queries, at) > 0.0)
}

// A signal's standard deviation within queries, added up in order of the results' numbers.
pub fn deviation_of(queries: [Query], signal: Int) -> F64 {
  var squares = 0.0, result_count = 0
  for query in queries {
    values = values_by_number(query, signal)
    var sum = 0.0
    for value in values { sum += value }
    for value in values { squares += (value - sum / F64(values.size)).powi(2) }
    result_count += values.size
  }

  if result_count == 0 { 0.0 } else { (squares / F64(result_count)).sqrt() }
}

// Pairs each query's first result with its last, and so on.
pub fn gaps_of(queries: [Query], signal: Int) -> List<F32> {
  queries.flat_map(query => {
    values = values_by_number(query, signal)
    List.filled_by(values.size / 2, at => values[at] - values[values.size - 1 - at])
  })
}

// The sizes of the gaps that aren't 0, each rounded up to a power of two.
fn rising_sizes(gaps: [F32]) -> List<F64> {
  gaps.filter(gap => gap != 0.0).map(gap => power_of_two_from(gap.abs())).sorted_by(size => size)
}

// The size a tenth of the way up, if the signal has levels.
pub fn narrow_gap(queries: [Query], signal: Int) -> F64 {
  gaps = gaps_of(queries, signal)
  if gaps_per_tie * gaps.count(gap => gap == 0.0) < gaps.size { return 0.0 }
  rising = rising_sizes(gaps)
  rising.get(rising.size / 10) else F64.infinity()
}

// The gaps' root mean square, once the largest tenth of their sizes are cut down.
pub fn usual_gap(queries: [Query], signal: Int) -> F64 {
  gaps = gaps_of(queries, signal)
  rising = rising_sizes(gaps)
  cap = rising[..tame_count(rising.size)].last() else return F64.infinity()
  var squares = 0.0
  for same in rising.chunks_by(gap => gap.bits()) {
    squares += F64(same.size) * min(same[0], cap).powi(2)
  }

  (squares / F64(gaps.size)).sqrt()
}

// The size of a signal that describes its query. The largest values may be placeholders.
pub fn usual_size(queries: [Query], signal: Int) -> F32 {
  if queries.is_empty() { return 0.0 }
  sizes = queries.map(query => query.candidates[0].signals[signal].abs()).sorted_by(size => size)
  sizes[max(tame_count(sizes.size), 1) - 1]
}

// All but a tenth of any measurements are taken not to be wild.
fn tame_count(count: Int) -> Int { count * 9 / 10 }

fn power_of_two_from(gap: F64) -> F64 {
  var power = F64(2).powi(least_exponent)
  while power < gap { power *= 2.0 }
  power
}

fn values_by_number(query: Query, signal: Int) -> List<F32> {
  pairs = query.candidates.map(each => (each.number, each.signals[signal]))
  pairs.sorted_by(pair => pair.0).map(pair => pair.1)
}
