// Bounds what F32 arithmetic can lose, so that a shortcut can allow for it.

// The most that `count` roundings in a row can change a number, as a share of it.
pub fn rounding_share(count: Size) -> F64 { 1.01 * (F64(count) * F64(F32.epsilon()) / 2.0).expm1() }

// The most that `count` products can lose by being too small for an F32.
pub fn underflow(count: Size) -> F64 { F64(count) * 2.0e-45 }
