// The search proposes weights as if there were no limits or digits. Each proposal stands for the
// weights that it's *fitted* to, which keep the caller's limits, and have few digits if that's
// wanted.
//
// It's the proposals that are averaged. Fitted weights pile up at a limit and never pass it, so
// their average would keep pushing a weight off the limit where it belongs.

import parallel
import ../core/decimals { Digits }
import ../core/input { Weights }
import ./pooling
import ./scaling { Ends, Scaler }
import ./setup { Setup }

pub type Fitter { setup: read Setup, scaler: Scaler, has_limits: Bool, digits: Digits? }

pub fn Fitter.new(setup: Setup, digits: Digits? = none) -> Fitter {
  has_limits = not setup.region.allows_everything()
  Fitter { setup, scaler: Scaler.new(setup), has_limits, digits }
}

// Returns allowed weights that rank results much as the proposal does. The moved start isn't
// changed.
pub fn Fitter.fit(self, proposal: [F32]) -> Weights {
  if not @has_limits or proposal == @setup.moved_start { return @all_rounded(proposal) }

  // 1. Penalties are judged on the proposal, since the next two steps change the weights' ratios.
  are_decisive = @setup.penalties.are_decisive(proposal)

  // 2. Orders come before ranges, since weights that meet an order still do once they're scaled.
  ordered = @ordered(proposal, are_decisive)

  // 3. Scaling brings the weights within their ranges. It would undo any rounding.
  scaled = @scaler.scaled_within(ordered, @ends_for(are_decisive))

  // 4. The weights of signals that vary get their final values.
  var weights = @settled(scaled)

  // 5. The rest come last, or a weight that later fell back could push them for nothing.
  @place_unvaried(edit weights, proposal)
  weights
}

// A decisive penalty is about to grow, so its size in the proposal mustn't drag other weights.
fn Fitter.ordered(self, proposal: [F32], are_decisive: [Bool]) -> Weights {
  orders = @setup.region.orders
  others = orders.filter(order => not are_decisive[order.higher] and not are_decisive[order.lower])
  pooling.meet_orders(proposal, others, @setup.gauge)
}

// Nothing is lost by adding to a penalty that's already decisive, so here it may be nearer to 0.
fn Fitter.ends_for(self, are_decisive: [Bool]) -> Ends {
  var ends = Ends { lows: @setup.region.lows, highs: @setup.region.highs }
  for signal, is_decisive in are_decisive {
    if is_decisive {
      (ends.lows[signal], ends.highs[signal]) =
        (min(ends.lows[signal], 0.0), max(ends.highs[signal], 0.0))
    }
  }

  ends
}

// Rounds the weights, and then moves them inside the limits, which rounding could have broken. That
// also gives the penalties their full size. A signal that never varies waits at its lowest weight,
// where it raises no other.
fn Fitter.settled(self, take weights: Weights) -> Weights {
  for signal in @setup.gauge.unvaried { weights[signal] = @setup.region.lows[signal] }
  @setup.region.move_inside(@all_rounded(weights))
}

// A signal that never varies has no say in a ranking, so it isn't scaled, and only an order moves
// its weight. That only gives it the value of another, or of an end, so it needs no more digits.
fn Fitter.place_unvaried(self, edit weights: [F32], proposal: [F32]) {
  region = @setup.region
  for signal in @setup.gauge.unvaried {
    wanted = @rounded(signal, proposal[signal])
    weights[signal] = wanted.clamp(region.lows[signal], region.highs[signal])
  }

  pooling.give_way(edit weights, region.orders, @setup.gauge)
}

fn Fitter.all_rounded(self, take weights: Weights) -> Weights {
  for signal, edit weight in weights { weight = @rounded(signal, weight) }
  weights
}

// A weight that's still as the caller wrote it isn't rounded, and nor is one at an end of its
// range.
fn Fitter.rounded(self, signal: Int, weight: F32) -> F32 {
  digits = @digits else return weight
  written = [@setup.moved_start[signal], @setup.region.lows[signal], @setup.region.highs[signal]]
  if written.has(weight) { weight } else { decimals.round(weight, digits) }
}

// Has `measure` work on the fitted weights. With no limits or digits, nothing is copied.
pub fn Fitter.with_fitted<T: Owned>(self, proposals: [Weights], measure: fn([Weights]) -> T) -> T {
  if not @has_limits and @digits is none { return measure(proposals) }
  measure(parallel.map(proposals, proposal => @fit(proposal)))
}
