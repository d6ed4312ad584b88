// Small helpers for vector code.

// One AVX-512 vector of F32s, or two of AVX2's.
pub const width = 16
pub type Row = [F32; width]

// Unlike `max` and `min`, these don't look for NaNs, so each is one instruction.
pub inline fn larger(a: F32, b: F32) -> F32 {
  if a > b { a } else { b }
}

pub inline fn smaller(a: F32, b: F32) -> F32 {
  if a < b { a } else { b }
}

pub inline fn highest(row: Row) -> F32 { combine(row, larger) }
pub inline fn lowest(row: Row) -> F32 { combine(row, smaller) }

// Each value goes through four additions.
pub inline fn total(row: Row) -> F32 { combine(row, (a, b) => a + b) }

inline fn combine(row: Row, join: fn(F32, F32) -> F32) -> F32 {
  var eight = [F32(0); 8], four = [F32(0); 4]
  for lane in 0..8 { eight[lane] = join(row[lane], row[lane + 8]) }
  for lane in 0..4 { four[lane] = join(eight[lane], eight[lane + 4]) }
  join(join(four[0], four[2]), join(four[1], four[3]))
}

// Has a bit for each lane in which `left` is at least `right`.
pub inline fn at_least(left: Row, right: Row) -> u16 {
  var mask: u16 = 0
  for lane in 0..width {
    mask |= if left[lane] >= right[lane] { u16(1) << lane } else { 0 }
  }

  mask
}

// Reads values as `size.ceil_div(width)` rows. The last row ends with the last value, and has zeros
// where it overlaps the one before.
pub inline fn for_rows(values: [F32], visit: fn(Int, Row)) {
  whole_count = values.size / width
  for part in 0..whole_count { visit(part, row_at(values, part * width)) }
  if values.size % width == 0 { return }

  var last = [F32(0); width]
  if whole_count > 0 {
    (ending, overlap) = (row_at(values, values.size - width), u32(width - values.size % width))
    for lane in 0..width {
      last[lane] = if u32(lane) < overlap { 0.0 } else { ending[lane] }
    }
  } else {
    for lane in 0..width {
      if lane + values.size >= width { last[lane] = values[lane + values.size - width] }
    }
  }

  visit(whole_count, last)
}

// Where `for_rows` puts a value, counting through all the rows' lanes.
pub fn place_in_rows(at: Size, size: Size) -> Int {
  if at / width < size / width { at } else { at + size.round_up(width) - size }
}

pub fn rows_of(values: [F32]) -> List<Row> {
  claim result.size == values.size.ceil_div(width)

  var rows = List<Row>()
  for_rows(values, (_, row) => rows.push(row))
  rows
}

// No product is rounded more than `rows.size + 4` times on its way into the sum.
pub inline fn dot(left: [Row], right: [Row]) -> F32 {
  require left.size == right.size

  var sums = [F32(0); width]
  for part, row in left {
    for lane in 0..width {
      sums[lane] = row[lane].mul_add(right[part][lane], sums[lane])
    }
  }

  total(sums)
}

pub inline fn row_at(values: [F32], first: Int) -> Row {
  var row = [F32(0); width]
  row.copy_from(values[first..][..width])
  row
}

// Raises each peak to its value's magnitude.
pub inline fn raise(edit peaks: [F32], values: [F32]) {
  require peaks.size == values.size

  for at in 0..values.size { peaks[at] = larger(peaks[at], values[at].abs()) }
}
