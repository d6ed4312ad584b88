// Finds pairs of signals that nearly copy each other within queries, as a price and a list price
// do. Large weights for such a pair can cancel. So the search treats it as two *parts* that are
// independent: what the signals have in common, and their difference.

import parallel
import ../core/judged { JudgedQuery }
import ./profiles { Profile }

// Signals are compared on this many pairs of results, spread evenly over the queries.
const sample_size = 512

// With fewer pairs in which they differ, two signals could be alike by chance.
const least_evidence = 16

// A gap of more than this many spreads is a wild value's, and says nothing about likeness.
const widest_gap = 8.0

// How much of a near copy is its own. Ordinary steps are long enough for more than this, and less
// is mostly the rounding of an exact copy.
const most_own_share = 1.0 / 8.0
const least_own_share = 1.0 / 50_000.0

// A signal is only compared with this many after it, or the work would grow with their square.
const farthest_apart = 256

// The `second` signal is `slope` times the `first`, plus a difference, which is `own_share` of the
// size of that. What they have in common has the first's spread.
pub data Pair { first: Int, second: Int, slope: F64, own_share: F64, common_spread: F64 }

pub fn Pair.difference_spread(self) -> F64 { @own_share * @slope.abs() * @common_spread }

// How much of the scores two weights give to the common part, and to the difference.
pub fn Pair.parts(self, first: F64, second: F64) -> (F64, F64) {
  ((first + @slope * second) * @common_spread, second * @difference_spread())
}

// This undoes `parts`.
pub fn Pair.weights(self, common: F64, difference: F64) -> (F64, F64) {
  second = difference / @difference_spread()
  (common / @common_spread - @slope * second, second)
}

// Returns the weights within the ends that score most like these. Where one is stopped, the other
// makes up the common part if it can.
pub fn Pair.nearest(self, first: F64, second: F64, lows: [F32], highs: [F32]) -> (F64, F64) {
  (low, high) = (F64(lows[@first]), F64(highs[@first]))
  back_slope = @slope / (@slope.powi(2) + (@difference_spread() / @common_spread).powi(2))
  making_up = second + back_slope * (first - first.clamp(low, high))
  allowed = making_up.clamp(lows[@second], highs[@second])
  ((first + @slope * (second - allowed)).clamp(low, high), allowed)
}

// One signal's gaps in the sample. `squares` adds up those that aren't wild.
data Column { gaps: List<F32>, spread: F64, squares: F64 }

fn Column.new(results: [([F32], [F32])], signal: Int, spread: F64) -> Column {
  (gaps, limit) = (results.map(((one, other)) => one[signal] - other[signal]), widest_gap * spread)
  squares = gaps.sum(gap => if gap.abs() > limit { 0.0 } else { F64(gap).powi(2) })
  Column { gaps, spread, squares }
}

// No signal is in two pairs, and the closest pairs are made first.
pub fn find(queries: [JudgedQuery], signals: [Profile]) -> List<Pair> {
  results = sample(queries)
  columns = parallel.filled_by(
    signals.size,
    signal => Column.new(results, signal, signals[signal].spread()),
  )
  closest = parallel.filled_by(signals.size, first => {
    List
      .filled_by(min(signals.size - 1 - first, farthest_apart), at => first + 1 + at)
      .filter_map(second => compare(columns, first, second))
      .min_by(each => each.own_share)
  })

  var found = List<Pair>(), is_taken = List.filled(signals.size, false)
  for each in closest.filter_map(each => each).sorted_by(each => each.own_share) {
    if is_taken[each.first] or is_taken[each.second] { continue }
    (is_taken[each.first], is_taken[each.second]) = (true, true)
    found.push(each)
  }

  found
}

// Returns the signals of pairs of results, which pair off from the two ends of their query.
fn sample(queries: [JudgedQuery]) -> List<([F32], [F32])> {
  total = queries.sum(query => query.size() / 2)
  count = min(total, sample_size)
  var pairs = List<([F32], [F32])>(), passed = 0
  for query in queries {
    while pairs.size < count {
      at = pairs.size * total / count - passed
      if at >= query.size() / 2 { break }
      pairs.push(
        (query.signals(query.order[at]), query.signals(query.order[query.size() - 1 - at]))
      )
    }

    passed += query.size() / 2
  }

  pairs
}

// Fits the second signal's gaps to the first's, by least squares.
fn compare(columns: [Column], first: Int, second: Int) -> Pair? {
  (left, right) = (columns[first], columns[second])
  (left_limit, right_limit) = (widest_gap * left.spread, widest_gap * right.spread)
  var first_squares = 0.0, second_squares = 0.0, products = 0.0, evidence = 0
  for at, gap in left.gaps {
    (one, other) = (F64(gap), F64(right.gaps[at]))
    if one.abs() > left_limit or other.abs() > right_limit { continue }
    first_squares += one * one
    second_squares += other * other
    products += one * other
    if one * other != 0.0 { evidence += 1 }

    // What no slope explains can only grow, so most signals are ruled out within a few gaps.
    least_explained = second_squares - most_own_share.powi(2) * right.squares
    if products.powi(2) < least_explained * first_squares { return none }
  }

  if evidence < least_evidence or products == 0.0 { return none }
  slope = products / first_squares
  own_share = max(second_squares / (slope * products) - 1.0, 0.0).sqrt()
  if least_own_share <= own_share <= most_own_share {
    Pair { first, second, slope, own_share, common_spread: left.spread }
  } else {
    none
  }
}
