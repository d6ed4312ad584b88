// Counts a weight's digits as a person would, by reading it. It shares only types with the package.

import ranksweep { Limits }

// The significant digits in the shortest decimal that's read as this weight.
pub fn count(weight: F32) -> Int {
  weight.abs().without_exponent().replace(".", "").trim_chars("0").size
}

// Whether each weight has at most that many digits, or is a number that the caller wrote.
pub fn are_short(weights: [F32], digits: Int, start: [F32], limits: Limits = Limits {}) -> Bool {
  weights.all(weight => {
    count(weight) <= digits
      or start.has(weight)
      or limits.ranges.any(range => range.lowest == weight or range.highest == weight)
  })
}

pub fn nearest(weight: F32, digits: Int) -> F32 { on_the_way(weight, digits, 0) }

// The nearest decimal, or else the next one in the weight's direction that's printed as short.
pub fn rounded(weight: F32, digits: Int) -> F32 {
  var passed = 0
  while count(on_the_way(weight, digits, passed)) > digits { passed += 1 }
  on_the_way(weight, digits, passed)
}

// Moves the decimal point until there are `digits` digits before it, and rounds there.
fn on_the_way(weight: F32, digits: Int, passed: Int) -> F32 {
  if weight == 0.0 { return 0.0 }
  var exponent = 15
  while (weight / F64(10).powi(exponent)).abs() < F64(10).powi(digits - 1) { exponent -= 1 }
  exact = weight / F64(10).powi(exponent)
  whole = exact.round() + F64(if exact < exact.round() { -passed } else { passed })
  "{whole}e{exponent}".to_f32() else panic("that's a number")
}
