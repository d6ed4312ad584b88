// Builds the search's setup for unit tests, with no queries to measure.

import ../core/input { Limits }
import ../core/limits
import ./copies { Pair }
import ./gauge { Gauge }
import ./profiles { Profile }
import ./setup { Setup }

// The signals have these spreads. None has levels, so none can be a penalty.
pub fn gauge_of(spreads: [F64], pairs: [Pair] = []) -> Gauge {
  signals = spreads.map(spread => Profile {
    deviation: spread,
    usual_gap: spread,
    narrow_gap: 0.0,
    peak: 0.0,
  })

  Gauge.new(signals, pairs)
}

pub fn setup_of(gauge: Gauge, moved_start: [F32], given: Limits = Limits {}) -> Setup {
  Setup.new(gauge, limits.check(given, moved_start.size), moved_start)
}
