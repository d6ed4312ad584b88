// The very NDCG that a report has to give, which is in whole numbers. It shares only types with the
// package.

import ranksweep { Query }
import ./plain

// The first position's discount. It divides by 2 and 3, so the third's and the seventh's are exact.
const first_discount = 1_628_064

// NDCG, with each discount rounded to a whole number and the quotient rounded down.
pub fn billionths(query: Query, weights: [F32]) -> Int {
  ideal = gain(query.candidates.map(candidate => candidate.grade).sorted().reversed())
  if ideal == 0 {
    0
  } else {
    gain(plain.top_grades(query, weights)) * 1_000_000_000 / ideal
  }
}

fn gain(grades: [u8]) -> Int {
  var sum = 0
  for place, grade in grades.first_items(10) {
    sum += grade
      * (F64(first_discount) / F64(place + 2).log2()).round().to_int_clamped(0, first_discount)
  }

  sum
}
