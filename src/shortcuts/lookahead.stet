// Loads the next queries' data into the cache while the lanes work on this one. A core can only
// wait for a few lines of memory at once, so each pass of a hot loop asks for a part of one.

import ../core/judged
import ./sketch { Codes }

// A cache line has 64 bytes.
const codes_per_line = 16

// What hasn't been asked for yet: the rest of a sketch, and some results' signals.
pub type Lookahead { codes: [Codes] = [], codes_done: Size = 0, rows: List<[F32]> = [] }

pub fn Lookahead.new() -> Lookahead { Lookahead {} }

// The sketch before is about to be read, so whatever is left of it is asked for now.
pub fn Lookahead.want_codes(edit self, codes: [Codes]) {
  from codes

  for at in @codes_done..@codes.size by codes_per_line { @codes.prefetch(at) }
  (@codes, @codes_done) = (codes, 0)
}

// Returns some lines of codes for a loop to ask for. Once they've all been asked for, it returns
// the first ones again, which saves the loop a test.
pub inline fn Lookahead.next_codes(edit self, line_count: Size) -> [Codes] {
  if @codes_done >= @codes.size { return @codes }

  // The last lines overlap the ones before, so as not to load what lies beyond them.
  wanted = line_count * codes_per_line
  start = max(min(@codes_done, @codes.size - wanted), 0)
  @codes_done += wanted
  @codes[start..]
}

pub inline fn fetch_line(codes: [Codes], line: Int) { codes.prefetch(line * codes_per_line) }

pub fn Lookahead.want_row(edit self, row: [F32]) {
  from row

  @rows.push(row)
}

// Returns a result's signals for a loop to ask for, a group at a time, or else `spare`.
pub inline fn Lookahead.next_row(edit self, spare: [F32]) -> [F32] { @rows.pop() else spare }

pub fn Lookahead.fetch_all_rows(edit self) {
  for row in @rows { judged.prefetch(row) }
  @rows.clear()
}
