// Measures how far apart a signal's values are, in a way that a few wild ones can't change much.

// A signal whose values are equal in one pair of this many has levels, as a flag or a rating does.
const pairs_per_tie = 20

// Signals are at most 1e15 either way, so no gap is above 2^51.
const largest_size = 127 + 51

// How many of this many measurements may be a wild value's.
pub fn wild_count(count: Int) -> Int { count.ceil_div(10) }

// How many gaps there are of each size. Size 0 is for equal values, and any other gap has the first
// size n for which it's at most 2^(n - 127).
pub type Gaps { counts: [Int; largest_size + 1] }

pub fn Gaps.new() -> Gaps { Gaps { counts: [0; largest_size + 1] } }

// This rounds the gap up to a power of two, and takes its exponent.
pub inline fn size_of(gap: F32) -> u32 { (gap.abs().bits() + 0x7f_ffff) >> 23 }

pub inline fn Gaps.add(edit self, size: u32) { @counts[size] += 1 }

// The gaps' root mean square, with the largest tenth cut down to the size of the next. It's
// infinite if too few values differ to tell what's wild.
pub fn Gaps.usual(self) -> F64 {
  cap = @largest_tame_size() else return F64.infinity()
  var squares = 0.0
  for size in 1..=largest_size {
    squares += F64(@counts[size]) * F64(4).powi(min(size, cap) - 127)
  }

  (squares / F64(@counts.sum())).sqrt()
}

// Of the gaps between unequal values, at most a tenth are below this. It's infinite if there are
// none, and 0 if values are so seldom equal that no gap is too narrow for them.
pub fn Gaps.narrow(self) -> F64 {
  if @counts[0] * pairs_per_tie < @counts.sum() { return 0.0 }
  var to_skip = @counts[1..].sum() / 10
  for size in 1..=largest_size {
    if @counts[size] > to_skip { return F64(2).powi(size - 127) }
    to_skip -= @counts[size]
  }

  F64.infinity()
}

// Equal values don't count toward the tenth, or all of a rare flag's gaps would be in it.
fn Gaps.largest_tame_size(self) -> Int? {
  var to_skip = wild_count(@counts[1..].sum())
  for size in reverse 1..=largest_size {
    if @counts[size] > to_skip { return size }
    to_skip -= @counts[size]
  }

  none
}
