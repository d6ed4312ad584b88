// Keeps the search within the caller's limits. The search proposes weights as if there were none,
// and each proposal stands for the allowed weights that it's *fitted* to.
//
// It's the proposals that are averaged. Fitted weights pile up at a limit and never pass it, so
// their average would keep pushing a weight off the limit where it belongs.

import parallel
import ./decimals { Digits }
import ./input { Weights }
import ./pooling
import ./setup { Setup }

// A part of the scores that's this small hardly changes a ranking.
const faint_share = 1.0e-4

// This takes any weight to 0.
const least_factor = 1.0e-61

// This many find a factor more finely than an F32 can show.
const halving_count = 36

// Scores below this lose their precision, and are slow to work out.
const least_score = 1.0e-38

pub type Fence {
  setup: read Setup,
  is_open: Bool,

  // How far scores are rounded by the signals that never vary, whose weights aren't scaled.
  rounding: F64,

  // Weights only grow until that and the weights that can't be 0 are faint, at this score spread.
  most_spread: F64,

  digits: Digits? = none,
}

data Ends { lows: Weights, highs: Weights }

pub fn Fence.new(setup: Setup) -> Fence {
  rounding = F32.epsilon() * setup.background + least_score
  held_spread = setup.gauge.score_spread(setup.region.nearest_zero()) else 0.0
  most_spread = (held_spread + rounding) / faint_share
  Fence { setup, is_open: setup.region.allows_everything(), rounding, most_spread }
}

// This fence also rounds the weights that it fits.
pub fn Fence.with_digits(self, digits: Digits) -> Fence { Fence { ..self, digits } }

// Returns allowed weights that rank results much as the proposal does. Only the weights' ratios
// matter, so where one is held, the others grow or shrink instead. The start isn't changed.
pub fn Fence.fit(self, proposal: [F32]) -> Weights {
  if @is_open or proposal == @setup.moved_start {
    return List.filled_by(proposal.size, signal => @shortened(signal, proposal[signal]))
  }

  // A decisive penalty is about to grow, so its size in the proposal mustn't drag other weights.
  are_decisive = @setup.penalties.are_decisive(proposal)
  orders = @setup.region.orders.filter(
    order => not are_decisive[order.higher] and not are_decisive[order.lower]
  )
  ordered = pooling.meet_orders(proposal, orders, @setup.gauge)
  ends = @ends_for(are_decisive)
  factor = @best_factor(ordered, ends)

  // The signals that vary are settled first. The rest wait at their lowest, where they raise none.
  scaled = @scaled_within(ordered, ends, factor)
  var weights = @setup.region.move_inside(List.filled_by(proposal.size, signal => {
    if @setup.gauge.varies(signal) {
      @shortened(signal, scaled[signal])
    } else {
      @setup.region.lows[signal]
    }
  }))

  // A signal that never varies has no say in a ranking, so only an order moves its weight. That
  // only gives it the value of another, or of an end, so it lengthens none.
  for signal, edit weight in weights {
    if @setup.gauge.varies(signal) { continue }
    weight = @shortened(signal, proposal[signal])
      .clamp(@setup.region.lows[signal], @setup.region.highs[signal])
  }

  pooling.give_way(edit weights, @setup.region.orders, @setup.gauge)
  weights
}

// A weight that's still as the caller wrote it isn't rounded, and nor is one at an end of its
// range.
fn Fence.shortened(self, signal: Int, weight: F32) -> F32 {
  digits = @digits else return weight
  written = [@setup.moved_start[signal], @setup.region.lows[signal], @setup.region.highs[signal]]
  if written.has(weight) { weight } else { decimals.round(weight, digits) }
}

// Nothing is lost by adding to a penalty that's already decisive, so here it may be nearer to 0.
fn Fence.ends_for(self, are_decisive: [Bool]) -> Ends {
  var ends = Ends { lows: @setup.region.lows, highs: @setup.region.highs }
  for signal, is_decisive in are_decisive {
    if is_decisive {
      (ends.lows[signal], ends.highs[signal]) =
        (min(ends.lows[signal], 0.0), max(ends.highs[signal], 0.0))
    }
  }

  ends
}

fn Fence.scaled_within(self, weights: [F32], ends: Ends, factor: F64) -> Weights {
  var scaled = List.filled_by(
    weights.size,
    at => F32((weights[at] * factor).clamp(ends.lows[at], ends.highs[at])),
  )
  for pair in @setup.gauge.pairs {
    (first, second) = pair.nearest(
      weights[pair.first] * factor,
      weights[pair.second] * factor,
      ends.lows,
      ends.highs,
    )
    (scaled[pair.first], scaled[pair.second]) = (F32(first), F32(second))
  }

  scaled
}

// Of the factors that lose the smallest share of the scores, to the ranges' ends or to rounding,
// this is the nearest to 1.
fn Fence.best_factor(self, weights: [F32], ends: Ends) -> F64 {
  spread = @setup.gauge.score_spread(weights) else return 1.0
  first_pull = @pull(weights, ends, spread, 1.0)
  if first_pull == 0.0 { return 1.0 }

  var near = 1.0
  var far = if first_pull > 0.0 { max(@most_spread / spread, 1.0) } else { least_factor }
  for _ in 0..halving_count {
    middle = (near * far).sqrt()
    if @pull(weights, ends, spread, middle) * first_pull.sign() > 0.0 {
      near = middle
    } else {
      far = middle
    }
  }

  far
}

// This is positive if a larger factor would lose less, and negative if a smaller one would.
// It changes sign only once, since the share's square is convex in 1 / factor.
fn Fence.pull(self, weights: [F32], ends: Ends, spread: F64, factor: F64) -> F64 {
  var pull = @rounding * max(@rounding - faint_share * factor * spread, 0.0)
  for signal, weight in weights {
    allowed = (weight * factor).clamp(ends.lows[signal], ends.highs[signal])
    pull += @setup.gauge.lone_spreads[signal].powi(2) * allowed * (allowed - weight * factor)
  }

  for pair in @setup.gauge.pairs {
    wanted = (weights[pair.first] * factor, weights[pair.second] * factor)
    allowed = pair.nearest(wanted.0, wanted.1, ends.lows, ends.highs)
    (parts, losses) =
      (pair.parts(allowed.0, allowed.1), pair.parts(allowed.0 - wanted.0, allowed.1 - wanted.1))
    pull += parts.0 * losses.0 + parts.1 * losses.1
  }

  pull
}

// Weights that are 0 for every signal that varies leave the ranking to the results' numbers, which
// may give the grades away. Only the start is allowed to.
pub fn Fence.bars(self, fitted: [F32]) -> Bool {
  @setup.gauge.score_spread(fitted) is none and fitted != @setup.moved_start
}

// Has `measure` work on the fitted weights. With no limits or digits, nothing is copied.
pub fn Fence.with_fitted<T: Owned>(self, proposals: [Weights], measure: fn([Weights]) -> T) -> T {
  if @is_open and @digits is none { return measure(proposals) }
  measure(parallel.map(proposals, proposal => @fit(proposal)))
}
