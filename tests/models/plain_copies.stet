// A slow and obvious model of README.md's rule for near copies. It shares nothing with the package.

// Signals are compared on this many gaps, and have to differ in this many of those.
const sample_size = 512
const least_evidence = 16

// A gap of more than this many spreads is wild.
const widest_gap = 8.0

// How much of a near copy is its own, and how far it may be from the other in the list.
const least_share = 0.00002
const most_share = 0.125
const farthest_apart = 256

// The `second` signal is `slope` times the `first`, plus a difference that's `share` of that size.
// `spread` is the first's.
pub data Copies { first: Int, second: Int, slope: F64, share: F64, spread: F64 }

// `gaps` has each signal's gaps between all the pairs of results.
pub fn find(gaps: [List<F32>], spreads: [F64]) -> List<Copies> {
  samples = gaps.map(all => {
    count = min(all.size, sample_size)
    List.filled_by(count, at => F64(all[at * all.size / count]))
  })

  var closest = List<Copies>()
  for first in 0..gaps.size {
    var near = List<Copies>()
    for second in first + 1..min(first + farthest_apart + 1, gaps.size) {
      (xs, ys) = (samples[first][..], samples[second][..])
      tame = List
        .filled_by(xs.size, at => (xs[at], ys[at]))
        .filter(
          ((x, y)) => x.abs() <= widest_gap * spreads[first]
            and y.abs() <= widest_gap * spreads[second]
        )
      if tame.count(((x, y)) => x != 0.0 and y != 0.0) < least_evidence { continue }
      products = tame.sum(((x, y)) => x * y)
      slope = products / tame.sum(((x, _)) => x * x)
      share = (tame.sum(((_, y)) => y * y) / (slope * products) - 1.0).sqrt()
      if least_share <= share <= most_share {
        near.push(Copies { first, second, slope, share, spread: spreads[first] })
      }
    }

    closest.extend(near.sorted_by(each => each.share).first_items(1))
  }

  var found = List<Copies>()
  for each in closest.sorted_by(each => each.share) {
    if not is_paired(found, each.first) and not is_paired(found, each.second) { found.push(each) }
  }

  found
}

pub fn is_paired(found: [Copies], signal: Int) -> Bool {
  found.any(each => each.first == signal or each.second == signal)
}

pub fn Copies.own_spread(self) -> F64 { @share * @slope.abs() * @spread }

// The sizes in the scores of what the two signals have in common, and of their difference.
pub fn Copies.parts(self, weights: [F64]) -> (F64, F64) {
  ((weights[@first] + @slope * weights[@second]) * @spread, weights[@second] * @own_spread())
}

pub fn Copies.set_parts(self, edit weights: [F64], common: F64, difference: F64) {
  weights[@second] = difference / @own_spread()
  weights[@first] = common / @spread - @slope * weights[@second]
}

// The second weight makes up for the first's ends, and then the first for the second's.
pub fn Copies.bring_within(self, edit allowed: [F64], wanted: [F64], ends: [(F32, F32)]) {
  ((first_low, first_high), (second_low, second_high)) = (ends[@first], ends[@second])
  lost = wanted[@first] - wanted[@first].clamp(first_low, first_high)
  rate = @slope / (@slope.powi(2) + (@own_spread() / @spread).powi(2))
  allowed[@second] = (wanted[@second] + rate * lost).clamp(second_low, second_high)
  still_lost = @slope * (wanted[@second] - allowed[@second])
  allowed[@first] = (wanted[@first] + still_lost).clamp(first_low, first_high)
}
