// Rounds a weight to a few significant decimal digits.

import ./input { Limits }
import ./rules

// An F32 can tell apart all decimals of up to six digits, apart from those below 1e-38.
pub type Digits = Int where 1 <= it <= 6

// A weight that's already printed with no more digits stays as it is. It has to be finite.
pub fn round(weight: F32, digits: Digits) -> F32 {
  claim rules.has_digits(result, digits)

  (mantissa, exponent) = decimal_near(weight, digits)
  if mantissa.abs() > 10.pow(digits) { panic("the exponent leaves no more digits than that") }

  // Multiplying these out could land one F32 away from what the caller would get by typing them.
  "{mantissa}e{exponent}".to_f32() else panic("a weight in range rounds to one in range")
}

// Returns a mantissa, and the power of ten to multiply it by.
fn decimal_near(weight: F32, digits: Digits) -> (i32, i32) {
  if weight == 0.0 { return (0, 0) }
  exponent = whole(F64(weight).abs().log10().floor()) + 1 - digits
  scaled = weight / F64(10).powi(exponent)
  var mantissa = whole(scaled.round())
  step = if scaled < F64(mantissa) { -1 } else { 1 }
  while is_halfway(mantissa, exponent) { mantissa += step }
  (i32(mantissa), i32(exponent))
}

// A decimal that's exactly halfway between two F32s isn't printed as it was typed. 9e9 comes out as
// 8999999000, so it's passed over. All such decimals are above 2^24, and none is a power of ten.
fn is_halfway(mantissa: Int, exponent: Int) -> Bool {
  if exponent <= 0 { return false }
  size = mantissa.abs() * 10.pow(exponent)

  // An F32 holds 24 bits, and these need just one more.
  1 << 24 < size >> u64(size).trailing_zeros() < 1 << 25
}

fn whole(number: F64) -> Int { number.to_int() else panic("every weight is finite") }

// Whether each weight has few enough digits, or is a number that the caller wrote.
pub fn are_short(weights: [F32], digits: Digits, start: [F32], limits: Limits) -> Bool {
  claim if result { rules.are_short(weights, digits, start, limits) }

  weights.all(weight => {
    round(weight, digits) == weight
      or start.has(weight)
      or limits.ranges.any(range => range.lowest == weight or range.highest == weight)
  })
}
