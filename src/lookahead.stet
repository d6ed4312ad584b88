// Loads the next queries' data into the cache while the lanes work on this one. A core can only
// wait for a few lines of memory at once, so the hot loops ask for a little at a time.

import ./judged
import ./sketch { Codes }

// A cache line has 64 bytes.
const codes_per_line = 16

// What hasn't been asked for yet: the rest of a sketch, and some results' signals.
pub type Lookahead { codes: [Codes] = [], rows: List<[F32]> = [] }

pub fn Lookahead.new() -> Lookahead { Lookahead {} }

// The sketch before is about to be read, so whatever is left of it is asked for now.
pub fn Lookahead.want_codes(edit self, codes: [Codes]) {
  from codes

  while not @codes.is_empty() { @fetch_codes(8) }
  @codes = codes
}

pub fn Lookahead.want_row(edit self, row: [F32]) {
  from row

  @rows.push(row)
}

// Asks for one row, or if there are none, for about as much of the sketch.
pub inline fn Lookahead.fetch(edit self) {
  if @rows.pop() is some(row) { judged.prefetch(row) } else { @fetch_codes(8) }
}

pub inline fn Lookahead.fetch_codes(edit self, lines: Size) {
  if @codes.is_empty() { return }
  for line in 0..lines { @codes.prefetch(line * codes_per_line) }
  @codes = @codes[min(lines * codes_per_line, @codes.size)..]
}

pub fn Lookahead.fetch_all_rows(edit self) {
  while not @rows.is_empty() { @fetch() }
}
