// Finds pairs of signals that nearly copy each other within queries, as a price and a list price
// do.

import parallel
import ./judged { JudgedQuery }

// Signals are compared on this many pairs of results, spread evenly over the queries.
const sample_size = 512

// With fewer pairs in which they differ, two signals could be alike by chance.
const least_evidence = 16

// A gap of more than this many spreads is a wild value's, and says nothing about likeness.
const widest_gap = 8.0

// How much of a near copy is its own. Ordinary steps are long enough for more than this, and less
// is mostly the rounding of an exact copy.
const most_own_share = 1.0 / 8.0
const least_own_share = 1.0 / 50_000.0

// A signal is only compared with this many after it, or the work would grow with their square.
const farthest_apart = 256

// The `second` signal is `slope` times the `first`, plus a part of its own, which is `own_share` of
// the size of that.
pub data Copies { first: Int, second: Int, slope: F64, own_share: F64 }

// One signal's gaps in the sample. `squares` adds up those that aren't wild.
data Column { gaps: List<F32>, limit: F64, squares: F64 }

fn Column.new(pairs: [([F32], [F32])], signal: Int, spread: F64) -> Column {
  (gaps, limit) = (pairs.map(((one, other)) => one[signal] - other[signal]), widest_gap * spread)
  squares = gaps.sum(gap => if gap.abs() > limit { 0.0 } else { F64(gap).powi(2) })
  Column { gaps, limit, squares }
}

// No signal is in two pairs, and the closest pairs are made first.
pub fn find(queries: [JudgedQuery], spreads: [F64]) -> List<Copies> {
  pairs = sample(queries)
  columns = parallel.filled_by(spreads.size, signal => Column.new(pairs, signal, spreads[signal]))
  closest = parallel.filled_by(spreads.size, first => {
    List
      .filled_by(min(spreads.size - 1 - first, farthest_apart), at => first + 1 + at)
      .filter_map(second => compare(columns, first, second))
      .min_by(each => each.own_share)
  })

  var found = List<Copies>(), is_taken = List.filled(spreads.size, false)
  for each in closest.filter_map(each => each).sorted_by(each => each.own_share) {
    if is_taken[each.first] or is_taken[each.second] { continue }
    (is_taken[each.first], is_taken[each.second]) = (true, true)
    found.push(each)
  }

  found
}

// Returns the signals of pairs of results, which pair off from the two ends of their query.
fn sample(queries: [JudgedQuery]) -> List<([F32], [F32])> {
  total = queries.sum(query => query.size() / 2)
  count = min(total, sample_size)
  var pairs = List<([F32], [F32])>(), passed = 0
  for query in queries {
    while pairs.size < count {
      at = pairs.size * total / count - passed
      if at >= query.size() / 2 { break }
      pairs.push(
        (query.signals(query.order[at]), query.signals(query.order[query.size() - 1 - at]))
      )
    }

    passed += query.size() / 2
  }

  pairs
}

// Fits the second signal's gaps to the first's, by least squares.
fn compare(columns: [Column], first: Int, second: Int) -> Copies? {
  (left, right) = (columns[first], columns[second])
  var first_squares = 0.0, second_squares = 0.0, products = 0.0, evidence = 0
  for at, gap in left.gaps {
    (one, other) = (F64(gap), F64(right.gaps[at]))
    if one.abs() > left.limit or other.abs() > right.limit { continue }
    first_squares += one * one
    second_squares += other * other
    products += one * other
    if one * other != 0.0 { evidence += 1 }

    // What no slope explains can only grow, so most signals are ruled out within a few gaps.
    least_explained = second_squares - most_own_share.powi(2) * right.squares
    if products.powi(2) < least_explained * first_squares { return none }
  }

  if evidence < least_evidence or products == 0.0 { return none }
  slope = products / first_squares
  own_share = max(second_squares / (slope * products) - 1.0, 0.0).sqrt()
  if least_own_share <= own_share <= most_own_share {
    Copies { first, second, slope, own_share }
  } else {
    none
  }
}
