// Small helpers for vector code.

// One AVX-512 vector of F32s, or two of AVX2's.
pub const width = 16
pub type Row = [F32; width]

// Unlike `max` and `min`, these don't look for NaNs, so each is one instruction.
pub inline fn larger(a: F32, b: F32) -> F32 {
  if a > b { a } else { b }
}

pub inline fn smaller(a: F32, b: F32) -> F32 {
  if a < b { a } else { b }
}

pub inline fn highest(row: Row) -> F32 { combine(row, larger) }
pub inline fn lowest(row: Row) -> F32 { combine(row, smaller) }

// Each value goes through four additions.
pub inline fn total(row: Row) -> F32 { combine(row, (a, b) => a + b) }

inline fn combine(row: Row, join: fn(F32, F32) -> F32) -> F32 {
  var eight = [F32(0); 8], four = [F32(0); 4]
  for lane in 0..8 { eight[lane] = join(row[lane], row[lane + 8]) }
  for lane in 0..4 { four[lane] = join(eight[lane], eight[lane + 4]) }
  join(join(four[0], four[2]), join(four[1], four[3]))
}

// Has a bit for each lane in which `left` is at least `right`.
pub inline fn at_least(left: Row, right: Row) -> u16 {
  var mask: u16 = 0
  for lane in 0..width {
    mask |= if left[lane] >= right[lane] { u16(1) << lane } else { 0 }
  }

  mask
}

// No product is rounded more than `size / width + 5` times on its way into the sum.
pub inline fn dot(left: [F32], right: [F32]) -> F32 {
  require left.size == right.size

  var sums = [F32(0); width]

  for part in 0..left.size / width {
    (lefts, rights) = (left[part * width..][..width], right[part * width..][..width])
    for lane in 0..width { sums[lane] = lefts[lane].mul_add(rights[lane], sums[lane]) }
  }

  if left.size < width {
    for at in 0..left.size { sums[at] = left[at] * right[at] }
  } else {
    // The last vector overlaps the one before it, so its first lanes are skipped.
    (lefts, rights) = (left[left.size - width..][..width], right[left.size - width..][..width])
    skipped = u32(width - left.size % width)
    for lane in 0..width {
      sums[lane] =
        (if u32(lane) < skipped { 0.0 } else { lefts[lane] }).mul_add(rights[lane], sums[lane])
    }
  }

  total(sums)
}

pub inline fn row_at(values: [F32], first: Int) -> Row {
  var row = [F32(0); width]
  row.copy_from(values[first..][..width])
  row
}

// Raises each peak to its value's magnitude.
pub inline fn raise(edit peaks: [F32], values: [F32]) {
  require peaks.size == values.size

  for at in 0..values.size { peaks[at] = larger(peaks[at], values[at].abs()) }
}
