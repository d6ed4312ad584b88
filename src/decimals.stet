// Rounds a weight to a few significant decimal digits.

// An F32 can tell apart all decimals of up to six digits, apart from those below 1e-38.
pub type Digits = Int where 1 <= it <= 6

// Rounding a weight that has no more digits leaves it as it is. It has to be finite.
pub fn round(weight: F32, digits: Digits) -> F32 {
  if weight == 0.0 { return 0.0 }
  exponent = whole(F64(weight).abs().log10().floor()) + 1 - digits
  mantissa = whole((weight / F64(10).powi(exponent)).round())

  // Multiplying these out could land one F32 away from what the caller would get by typing them.
  "{mantissa}e{exponent}".to_f32() else panic("a weight in range rounds to one in range")
}

fn whole(number: F64) -> Int { number.to_int() else panic("every weight is finite") }
