// Finds the results that could be in a top ten under either of two sets of weights. With so few
// sets most lanes would be idle, so this multiplies sixteen of a result's signals at a time
// instead.

import cpu/simd512
import ../core/input { Weights }
import ../core/judged { JudgedQuery, lead }
import ../core/lanes { top_size }
import ../core/rules
import ../core/vectors { Row, larger, smaller, width }
import ./cutoff
import ./float_error

// `sets` has the weights as `vectors.for_rows` lays out signals. Two scores that are further apart
// than `error_floor`, plus `error_share` of their products' magnitudes, are in their true order.
pub type Sieve { sets: [List<Row>; 2], error_share: F32, error_floor: F32 }

pub spec fn Sieve.suits(self, signal_count: Size) -> Bool {
  every rows in @sets { rows.size == signal_count.ceil_div(width) }
}

pub fn Sieve.new(first: [F32], second: [F32]) -> Sieve {
  claim if second.size == first.size { result.suits(first.size) }

  // Each of the two scores is rounded in both the real sum and the one here.
  roundings = 4 * first.size + 32
  Sieve {
    sets: [vectors.rows_of(first), vectors.rows_of(second)],
    error_share: F32(float_error.rounding_share(roundings)),
    error_floor: F32(float_error.underflow(roundings)),
  }
}

// Whether a sieve lets through all of both top tens. That it always does is only tested.
pub spec fn keeps_top_tens(query: JudgedQuery, first: Weights, second: Weights) -> Bool {
  if first.size != query.signal_count or second.size != first.size { return false }
  listed = Sieve.new(first, second).could_lead(query)
  rules.lists_top_ten(listed, query.candidates, first)
    and rules.lists_top_ten(listed, query.candidates, second)
}

// Returns the indexes of at least every result in either top ten, in order of their numbers.
pub simd fn Sieve.could_lead(self, query: JudgedQuery) -> List<u32> {
  proved require @suits(query.signal_count)
  claim judged.is_by_number(query.candidates, result)

  simd512.enable()
  if query.size() <= top_size { return query.order }

  var scores = [List.filled(query.size().round_up(width), -F32.infinity()); 2]
  var magnitudes = [[F32(0); width]; 2]
  var lowest = [F32.infinity(); 2]
  var highest = [-F32.infinity(); 2]
  for index, candidate in query.candidates {
    if query.candidates.get(index + lead) is some(later) { judged.prefetch(later.signals) }
    var sums = [[F32(0); width]; 2], sizes = [[F32(0); width]; 2]
    vectors.for_rows(candidate.signals, (part, values) => {
      for set in 0..2 {
        weights = @sets[set][part]
        for lane in 0..width {
          product = weights[lane] * values[lane]
          sums[set][lane] += product
          sizes[set][lane] += product.abs()
        }
      }
    })

    for set in 0..2 {
      for lane in 0..width {
        magnitudes[set][lane] = larger(magnitudes[set][lane], sizes[set][lane])
      }

      score = vectors.total(sums[set])
      scores[set][index] = score
      (lowest[set], highest[set]) = (smaller(lowest[set], score), larger(highest[set], score))
    }
  }

  // Ten others are sure to beat a result whose score is below the bar.
  var bars = [F32(0); 2]
  for set in 0..2 {
    error = vectors.total(magnitudes[set]) * @error_share + @error_floor
    bars[set] = cutoff.tenth_best(scores[set], lowest[set], highest[set]) - error
  }

  query.order.filter(index => not (scores[0][index] < bars[0] and scores[1][index] < bars[1]))
}
