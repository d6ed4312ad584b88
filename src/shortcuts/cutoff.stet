// Picks results out of a list of estimates that's padded with minus infinity to whole vectors.

import masks
import ../core/lanes { top_size }
import ../core/vectors { at_least, row_at, width }

// The search for the tenth best estimate halves its range at most this often. Stopping short only
// makes a shortlist longer.
const most_halvings = 12

// Returns a value that ten of the values reach, and usually no more.
pub inline fn tenth_best(values: [F32], lowest: F32, highest: F32) -> F32 {
  var low = copy lowest, high = copy highest
  for _ in 0..most_halvings {
    middle = 0.5 * (low + high)
    var count = 0
    for part in 0..values.size / width {
      count += at_least(row_at(values, part * width), [middle; width]).count_ones()
    }

    (low, high) =
      (if count >= top_size { middle } else { low }, if count >= top_size { high } else { middle })
    if count == top_size { break }
  }

  low
}

// Lists the results whose bits are set, and returns how many there are. `mask_from` gives the bits
// for a vector of results.
pub inline fn select(edit indexes: [u32], padded_size: Size, mask_from: fn(Int) -> u16) -> Size {
  var count = 0
  for start in 0..padded_size by 64 {
    var mask: u64 = 0
    for part in 0..64 / width {
      first = start + part * width
      if first < padded_size { mask |= u64(mask_from(first)) << (part * width) }
    }

    while mask != 0 {
      indexes[count] = u32(start + masks.first_set_bit(mask))
      count += 1
      mask = masks.clear_first_set_bit(mask)
    }
  }

  count
}
