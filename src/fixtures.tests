// Builds the search's setup for unit tests, with no queries to measure.

import ./copies { Pair }
import ./gauge { Gauge }
import ./profiles { Profile }

// The signals have these spreads. None has levels, so none can be a penalty.
pub fn gauge_of(spreads: [F64], pairs: [Pair] = []) -> Gauge {
  signals = spreads.map(spread => Profile {
    deviation: spread,
    usual_gap: spread,
    narrow_gap: 0.0,
    peak: 0.0,
  })

  Gauge.new(signals, pairs)
}
