// A slow and obvious model of how a proposal is fitted to the limits and the digits. It shares only
// types with the package.

import ranksweep { Digits, Limits, Order, Weights }
import ./plain_copies
import ./plain_digits
import ./plain_limits { largest }
import ./plain_penalties { Penalties }
import ./plain_signals { Signals }

// An F32 has 23 bits after its first, so its last is one part in this many.
const f32_steps = 8_388_608.0

// An F32 below this has fewer bits.
const least_score = 1.0e-38

// This share of the scores is too little to matter.
const faint_share = 1.0e-4

// This takes even the largest weight below the least F32, which is near 1e-45.
const vanishing_factor = 1.0e-61

// Halving the factors' range this often leaves less of it than an F32 can show.
const halving_count = 36

// `noise` is how much of a score is lost beside the signals that never vary.
pub type Fitter {
  start: Weights,
  signals: Signals,
  penalties: Penalties,
  limits: Limits,
  ends: List<(F32, F32)>,
  noise: F64,
}

// The signals that never vary add `background` to a usual score.
pub fn Fitter.new(
  start: [F32],
  signals: Signals,
  penalties: Penalties,
  limits: Limits,
  background: F64,
) -> Fitter {
  ends = List.filled_by(start.size, signal => plain_limits.ends(limits, signal))
  Fitter { start, signals, penalties, limits, ends, noise: background / f32_steps + least_score }
}

// The weights within the limits that a proposal stands for.
pub fn Fitter.fit(self, proposal: [F32], digits: Digits? = none) -> Weights {
  if proposal == @start { return proposal }
  if not @has_limits() { return @rounded(proposal, digits) }
  decisive =
    List.filled_by(proposal.size, at => at).filter(at => @penalties.is_decisive(proposal, at))
  orders =
    @limits.orders.filter(order => not decisive.has(order.higher) and not decisive.has(order.lower))
  ordered = @pooled(@give_way(proposal, orders), orders)
  var loose = copy @ends
  for signal in decisive {
    loose[signal] = (min(loose[signal].0, 0.0), max(loose[signal].1, 0.0))
  }

  factor = @factor_for(ordered, loose)
  allowed = @within(ordered.map(weight => weight * factor), loose)
  scaled = List.filled_by(proposal.size, signal => {
    if @signals.varies(signal) { F32(allowed[signal]) } else { @ends[signal].0 }
  })

  settled = plain_limits.moved_inside(@limits, @rounded(scaled, digits))
  varying = List.filled_by(proposal.size, at => at).filter(at => @signals.varies(at))
  wanted = @rounded(proposal, digits)
  List.filled_by(proposal.size, signal => {
    (low, high) = @ends[signal]
    if varying.has(signal) {
      settled[signal]
    } else {
      plain_limits.pushed(@limits, settled, varying, signal, wanted[signal].clamp(low, high))
    }
  })
}

fn Fitter.within(self, wanted: [F64], ends: [(F32, F32)]) -> List<F64> {
  var allowed = List.filled_by(wanted.size, at => wanted[at].clamp(ends[at].0, ends[at].1))
  for pair in @signals.copies { pair.bring_within(edit allowed, wanted, ends) }
  allowed
}

fn Fitter.rounded(self, weights: [F32], digits: Digits?) -> Weights {
  count = digits else return weights
  List.filled_by(weights.size, signal => {
    (weight, (low, high)) = (weights[signal], @ends[signal])
    is_written = weight == @start[signal] or weight == low or weight == high
    if is_written { weight } else { plain_digits.rounded(weight, count) }
  })
}

fn Fitter.has_limits(self) -> Bool {
  not @limits.orders.is_empty() or @ends.any(((low, high)) => low > -largest or high < largest)
}

// The weights of signals that never vary rise to meet their orders, and then fall to meet the rest.
fn Fitter.give_way(self, weights: [F32], orders: [Order]) -> Weights {
  var moved = copy weights
  for _ in weights {
    for Order { higher, lower } in orders {
      if not @signals.varies(higher) and moved[higher] < moved[lower] {
        moved[higher] = moved[lower]
      }
    }
  }

  for _ in weights {
    for Order { higher, lower } in orders {
      if not @signals.varies(lower) and moved[higher] < moved[lower] {
        moved[lower] = moved[higher]
      }
    }
  }

  moved
}

// Joins the signals of each broken order into a group with one weight, the worst broken first.
fn Fitter.pooled(self, weights: [F32], orders: [Order]) -> Weights {
  var groups = List.filled_by(weights.size, signal => signal)
  var means = weights.map(weight => F64(weight))
  var masses = @signals.spreads.map(spread => spread.powi(2))
  loop {
    broken = orders
      .filter(order => means[order.higher] < means[order.lower])
      .sorted_by(order => means[order.higher] - means[order.lower])
    if broken.is_empty() { return means.map(mean => F32(mean)) }
    for Order { higher, lower } in broken {
      if means[higher] >= means[lower] { continue }
      mass = masses[higher] + masses[lower]
      mean = (masses[higher] * means[higher] + masses[lower] * means[lower]) / mass
      joined = [groups[higher], groups[lower]]
      for signal in 0..weights.size {
        if joined.has(groups[signal]) {
          (groups[signal], means[signal], masses[signal]) = (joined[0], mean, mass)
        }
      }
    }
  }
}

// Goes from 1 in the direction that loses less of the scores, for as long as that lasts.
fn Fitter.factor_for(self, weights: [F32], ends: [(F32, F32)]) -> F64 {
  (spread, direction) = (@signals.score_spread(weights), @direction(weights, ends, 1.0))
  if spread == 0.0 or direction == 0.0 { return 1.0 }

  held = List.filled_by(weights.size, signal => F32(0).clamp(@ends[signal].0, @ends[signal].1))
  most = max((@signals.score_spread(held) + @noise) / faint_share / spread, 1.0)
  var near = 1.0, far = if direction > 0.0 { most } else { vanishing_factor }
  for _ in 0..halving_count {
    middle = (near * far).sqrt()
    if @direction(weights, ends, middle) == direction { near = middle } else { far = middle }
  }

  far
}

fn Fitter.direction(self, weights: [F32], ends: [(F32, F32)], factor: F64) -> F64 {
  faint = faint_share * factor * @signals.score_spread(weights)
  var sum = if @noise > faint { @noise * (@noise - faint) } else { 0.0 }
  wanted = weights.map(weight => weight * factor)
  allowed = @within(wanted, ends)
  losses = List.filled_by(weights.size, signal => allowed[signal] - wanted[signal])
  for signal, spread in @signals.spreads {
    if not plain_copies.is_paired(@signals.copies, signal) {
      sum += spread.powi(2) * allowed[signal] * losses[signal]
    }
  }

  for pair in @signals.copies {
    (kept, lost) = (pair.parts(allowed), pair.parts(losses))
    sum += kept.0 * lost.0 + kept.1 * lost.1
  }

  sum.sign()
}
