// Finds the results that could be in a top ten under one or two sets of weights. With so few sets
// most lanes would be idle, so this multiplies sixteen of a result's signals at a time instead.

import cpu/simd512
import ./judged { JudgedQuery, lead }
import ./lanes { top_size }
import ./selection
import ./vectors { Row, larger, width }

// A set of weights, as `vectors.for_rows` lays out signals.
pub type Sieve { rows: List<Row>, error_share: F32, error_floor: F32 }

pub fn Sieve.new(weights: [F32]) -> Sieve {
  // Two scores are compared, and each is rounded in both the real sum and the one here.
  roundings = 4 * weights.size + 32
  Sieve {
    rows: vectors.rows_of(weights),
    error_share: F32(lanes.rounding_share(roundings)),
    error_floor: F32(lanes.underflow(roundings)),
  }
}

// Returns the indexes of at least every result in either top ten, in rising order.
pub fn could_lead(query: JudgedQuery, first: Sieve, second: Sieve) -> List<u32> {
  var listed = List.filled_by(query.size(), index => u32(index))
  if query.size() <= top_size { return listed }
  (first_scores, first_bar) = first.estimate(query)
  (second_scores, second_bar) = second.estimate(query)
  listed.retain(index => {
    at = query.order[index]
    not (first_scores[at] < first_bar and second_scores[at] < second_bar)
  })

  listed
}

// Returns rough scores in the caller's order, which is the fastest to read. A result whose score is
// below the bar that comes with them is sure to be beaten by ten others.
simd fn Sieve.estimate(self, query: JudgedQuery) -> (List<F32>, F32) {
  simd512.enable()
  var scores = List.filled(query.size().round_up(width), -F32.infinity())
  var magnitudes = [F32(0); width], lowest = F32.infinity(), highest = -F32.infinity()
  for at, candidate in query.candidates {
    if query.candidates.get(at + lead) is some(later) { judged.prefetch(later.signals) }
    var sums = [F32(0); width], sizes = [F32(0); width]
    vectors.for_rows(candidate.signals, (part, values) => {
      weights = @rows[part]
      for lane in 0..width {
        product = weights[lane] * values[lane]
        sums[lane] += product
        sizes[lane] += product.abs()
      }
    })

    for lane in 0..width { magnitudes[lane] = larger(magnitudes[lane], sizes[lane]) }
    score = vectors.total(sums)
    (scores[at], lowest, highest) = (score, vectors.smaller(lowest, score), larger(highest, score))
  }

  error = vectors.total(magnitudes) * @error_share + @error_floor
  bar = selection.tenth_best(scores, lowest, highest) - error
  (scores, bar)
}
