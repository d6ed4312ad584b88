// Decides whether a lane's top ten has the protected results where they're required.

import ./lanes { TopTens }
import ./packing { Protected }

pub fn is_in_place(protected: Protected, tops: TopTens, lane: Int) -> Bool {
  for place in 0..tops.size {
    if tops.index_at(lane, place) == protected.index { return protected.required.allows(place + 1) }
  }

  false
}
