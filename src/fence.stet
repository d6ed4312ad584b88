// Keeps the search within the caller's limits. The search proposes weights as if there were none,
// and each proposal stands for the allowed weights that it's *fitted* to.
//
// It's the proposals that are averaged. Fitted weights pile up at a limit and never pass it, so
// their average would keep pushing a weight off the limit where it belongs.

import parallel
import ./decimals { Digits }
import ./input { Weights }
import ./limits { Region }
import ./penalties { Penalties }
import ./pooling
import ./spreads { score_spread }

// A part of the scores that's this small hardly changes a ranking.
const faint_share = 1.0e-4

// This takes any weight to 0.
const least_factor = 1.0e-61

// This many find a factor more finely than an F32 can show.
const halving_count = 36

// Scores below this lose their precision, and are slow to work out.
const least_score = 1.0e-38

pub type Fence {
  region: Region,
  is_open: Bool,
  start: Weights,
  spreads: List<F64>,
  pub readonly penalties: Penalties,

  // How far scores are rounded by the signals that never vary, whose weights aren't scaled.
  rounding: F64,

  // Weights only grow until that and the weights that can't be 0 are faint, at this score spread.
  most_spread: F64,

  digits: Digits? = none,
}

// `spreads` has how much each signal varies within queries, and those that never vary add up to
// `background` to a usual score. `start` has to be inside the region.
pub fn Fence.new(
  take region: Region,
  start: [F32],
  spreads: [F64],
  background: F64,
  take penalties: Penalties = Penalties.empty(),
) -> Fence {
  rounding = F32.epsilon() * background + least_score
  held_spread = score_spread(region.nearest_zero(), spreads) else 0.0
  most_spread = (held_spread + rounding) / faint_share
  Fence {
    is_open: region.allows_everything(),
    region,
    start,
    spreads,
    penalties,
    rounding,
    most_spread,
  }
}

// This fence also rounds the weights that it fits.
pub fn Fence.with_digits(self, digits: Digits) -> Fence { Fence { ..self, digits } }

// Returns allowed weights that rank results much as the proposal does. Only the weights' ratios
// matter, so where one is held, the others grow or shrink instead. The start isn't changed.
pub fn Fence.fit(self, proposal: [F32]) -> Weights {
  if @is_open or proposal == @start {
    return List.filled_by(proposal.size, signal => @shortened(signal, proposal[signal]))
  }

  // A decisive penalty is about to grow, so its size in the proposal mustn't drag other weights.
  are_decisive = @penalties.are_decisive(proposal)
  orders =
    @region.orders.filter(order => not are_decisive[order.higher] and not are_decisive[order.lower])
  ordered = pooling.meet_orders(proposal, orders, @spreads)
  factor = @best_factor(ordered, are_decisive)

  // The signals that vary are settled first. The rest wait at their lowest, where they raise none.
  var weights = @region.move_inside(List.filled_by(proposal.size, signal => {
    wanted = if @spreads[signal] > 0.0 { ordered[signal] * factor } else { -F64.infinity() }
    @shortened(signal, F32(@clamped(signal, wanted)))
  }))

  // A signal that never varies has no say in a ranking, so only an order moves its weight. That
  // only gives it the value of another, or of an end, so it lengthens none.
  for signal, spread in @spreads {
    if spread == 0.0 {
      weights[signal] = F32(@clamped(signal, @shortened(signal, proposal[signal])))
    }
  }

  pooling.give_way(edit weights, @region.orders, @spreads)
  weights
}

// A weight that's still as the caller wrote it isn't rounded, and nor is one at an end of its
// range.
fn Fence.shortened(self, signal: Int, weight: F32) -> F32 {
  digits = @digits else return weight
  written = [@start[signal], @region.lows[signal], @region.highs[signal]]
  if written.has(weight) { weight } else { decimals.round(weight, digits) }
}

fn Fence.clamped(self, signal: Int, weight: F64) -> F64 {
  weight.clamp(@region.lows[signal], @region.highs[signal])
}

// Of the factors that lose the smallest share of the scores, to the ranges' ends or to rounding,
// this is the nearest to 1.
fn Fence.best_factor(self, weights: [F32], are_decisive: [Bool]) -> F64 {
  spread = score_spread(weights, @spreads) else return 1.0
  first_pull = @pull(weights, are_decisive, spread, 1.0)
  if first_pull == 0.0 { return 1.0 }

  var near = 1.0
  var far = if first_pull > 0.0 { max(@most_spread / spread, 1.0) } else { least_factor }
  for _ in 0..halving_count {
    middle = (near * far).sqrt()
    if @pull(weights, are_decisive, spread, middle) * first_pull.sign() > 0.0 {
      near = middle
    } else {
      far = middle
    }
  }

  far
}

// This is positive if a larger factor would lose less, and negative if a smaller one would.
// It changes sign only once, since the share's square is convex in 1 / factor.
fn Fence.pull(self, weights: [F32], are_decisive: [Bool], spread: F64, factor: F64) -> F64 {
  var pull = @rounding * max(@rounding - faint_share * factor * spread, 0.0)
  for signal, weight in weights {
    allowed = @clamped(signal, weight * factor)

    // Nothing is lost by adding to a penalty that's already decisive.
    if are_decisive[signal] and allowed.abs() > (weight * factor).abs() { continue }
    pull += @spreads[signal].powi(2) * allowed * (allowed - weight * factor)
  }

  pull
}

// Weights that are 0 for every signal that varies leave the ranking to the results' numbers, which
// may give the grades away. Only the start is allowed to.
pub fn Fence.bars(self, fitted: [F32]) -> Bool {
  score_spread(fitted, @spreads) is none and fitted != @start
}

// Has `measure` work on the fitted weights. With no limits or digits, nothing is copied.
pub fn Fence.with_fitted<T: Owned>(self, proposals: [Weights], measure: fn([Weights]) -> T) -> T {
  if @is_open and @digits is none { return measure(proposals) }
  measure(parallel.map(proposals, proposal => @fit(proposal)))
}
