// Counts a weight's digits as a person would, by reading it. It shares only types with the package.

// The significant digits in the shortest decimal that's read as this weight.
pub fn count(weight: F32) -> Int {
  weight.abs().without_exponent().replace(".", "").trim_chars("0").size
}
