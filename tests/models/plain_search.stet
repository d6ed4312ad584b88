// The search with no shortcuts: every set of weights is tried on every query, by a plain sort. The
// package has to choose these very weights.
//
// The models in this folder share only types with the package. They have their own constants too,
// so that one slip can't change both.

import random { Rng }
import ranksweep { Candidate, Digits, Limits, Ndcg, Options, Query, Weights }
import ./plain
import ./plain_fitting { Fitter }
import ./plain_limits { into_range, largest }
import ./plain_ndcg { billionths }
import ./plain_penalties { Penalties }
import ./plain_signals { Signals, widened }
import ./plain_statistics { usual_size }
import ./plain_swaps { next_swap }

// A line, a round of mending and the parents of short weights each have a set for every lane.
const lane_count = 16

// One in this many of a round's sets moves just one weight.
const sets_per_single_move = 4

// One in this many of a round's trials steers the next round.
const trials_per_elite = 8

// A step is from a 64th of the scores' spread to twice that spread.
const largest_step = 2.0
const smallest_step = 1.0 / 64.0

// With the three climbs, this makes README.md's ten times the rounds.
const mending_rounds_per_round = 7

// A swap goes this many times as far as a tie, and then this share of the scale further.
const overshoot = 1.5
const clearance = 0.001

// How many roundings are tried at once, and how far they're scaled for each count of digits.
const rounding_count = 64
const widest_factors = [3.2, 1.5, 1.1, 1.1, 1.1, 1.1]

// A weight is also nudged, by up to this share of a step in its last digit.
const largest_nudge = 0.25

// The least that a random share can be, when it decides what's near or faint.
const least_share = 0.001

pub data Choice { weights: Weights, progress: List<Ndcg> }

// `total` is in billionths of an NDCG. A trial has no count of displaced results if it isn't the
// start, and is 0 for every signal that varies. It then loses to any that has one.
data Trial { weights: Weights, displaced_count: Int?, total: Int }

fn Trial.beats(self, other: Trial) -> Bool { @rank() < other.rank() }

fn Trial.rank(self) -> (Bool, Int, Int) {
  (@displaced_count is none, @displaced_count else 0, -@total)
}

pub fn choose(
  training: [Query],
  given: Weights,
  options: Options,
  limits: Limits = Limits {},
) -> Choice {
  start = plain_limits.moved_inside(limits, given)
  steering = training.filter(query => {
    Set.of(query.candidates.map(each => each.grade)).size > 1
      or query.candidates.any(each => each.required is not none)
  })

  signals = plain_signals.measure(steering, start.size)
  penalties = plain_penalties.find(steering, signals, limits)
  start_scale = signals.score_spread(penalties.cut(start), 1.0)
  scale = min(start_scale, largest_scale(signals))
  shrunk = shrink(start, scale / start_scale, limits)
  var background = 0.0
  for signal, weight in shrunk {
    if not signals.varies(signal) {
      background += F64(weight.abs()) * usual_size(steering, signal)
    }
  }

  fitter = Fitter.new(start, signals, penalties, limits, background)
  rng = random.new(options.seed)
  var search = Search { start, shrunk, signals, penalties, fitter, scale, options, rng }
  var weights = search.climb(training, start)
  if training.any(query => not plain.displaced(query, start).is_empty()) {
    unprotected = training.map(query => Query {
      ..query,
      candidates: query.candidates.map(each => Candidate { ..each, required: none }),
    })

    summit = search.climb(unprotected, start)
    mended = search.mend(training, summit)
    weights = search.climb(training, search.run_trials(training, [weights, mended])[0].weights)
  }

  if options.digits is some(digits) and weights != start {
    weights = search.shorten(training, weights, digits)
  }

  Choice { weights: search.fitter.fit(weights, options.digits), progress: search.progress }
}

// On any larger scale, some signal couldn't decide a ranking with a weight that's in range.
fn largest_scale(signals: Signals) -> F64 {
  spreads = signals.spreads.filter(spread => spread > 0.0)
    + signals.copies.map(pair => pair.own_spread() / max(pair.slope.abs(), 1.0))
  spreads.map(spread => F64(largest) * spread).min() else F64.infinity()
}

// Multiplies the weights that are in no order by one factor, which is no smaller than the ends of
// all the weights allow.
fn shrink(weights: [F32], wanted: F64, limits: Limits) -> Weights {
  var factor = copy wanted
  for signal, weight in weights {
    (low, high) = plain_limits.ends(limits, signal)
    if low > 0.0 { factor = max(factor, F64(low) / weight) }
    if high < 0.0 { factor = max(factor, F64(high) / weight) }
  }

  List.filled_by(weights.size, signal => {
    is_ordered = limits.orders.any(order => order.higher == signal or order.lower == signal)
    if is_ordered { weights[signal] } else { F32(weights[signal] * factor) }
  })
}

type Search {
  start: Weights,
  shrunk: Weights,
  signals: Signals,
  penalties: Penalties,
  fitter: Fitter,
  scale: F64,
  options: Options,
  rng: Rng,
  progress: List<Ndcg> = [],
}

fn Search.climb(edit self, training: [Query], base: Weights) -> Weights {
  var best = @run_trials(training, [base])[0], center = @on_scale(base)
  for _ in 0..@options.rounds {
    scaled_best = @on_scale(best.weights)
    weight_sets = List.filled_by(@options.sets_per_round, at => {
      if (at + 1) % sets_per_single_move == 0 {
        signal = @rng.below(base.size)
        @step(scaled_best, signal, signal + 1)
      } else {
        @step_all(center)
      }
    })

    scattered = @run_trials(training, weight_sets)
    elite = scattered.first_items(scattered.size.ceil_div(trials_per_elite))
    toward = List.filled_by(base.size, signal => {
      F32(elite.sum(trial => F64(trial.weights[signal])) / F64(elite.size))
    })

    ahead = @run_trials(
      training,
      List.filled_by(lane_count, at => along(center, toward, F64(at + 1) / 2.0)),
    )
    center = @on_scale(ahead[0].weights)
    if scattered[0].beats(best) { best = scattered[0] }
    if ahead[0].beats(best) { best = ahead[0] }
    @progress.push(Ndcg.units(best.total / training.size))
  }

  best.weights
}

fn Search.mend(edit self, training: [Query], base: Weights) -> Weights {
  var best = @run_trials(training, [base])[0], round = 0
  var weight_sets = List.filled(lane_count, @on_scale(base))
  for edit weights in weight_sets[..lane_count - 1] { weights = @step_all(weights) }
  while best.displaced_count != 0 and round < mending_rounds_per_round * @options.rounds {
    weight_sets = weight_sets.map(weights => @mended(training, weights))
    leader = @run_trials(training, weight_sets)[0]
    if leader.beats(best) { best = leader }
    @progress.push(Ndcg.units(best.total / training.size))
    weight_sets[round % lane_count] = @step_all(@on_scale(best.weights))
    round += 1
  }

  best.weights
}

fn Search.mended(self, training: [Query], base: Weights, digits: Digits? = none) -> Weights {
  guarded = training.filter(query => query.candidates.any(each => each.required is not none))
  var weights = copy base
  for _ in 0..@options.sets_per_round.ceil_div(max(guarded.size, lane_count)) {
    for query in guarded {
      (rising, falling) = next_swap(query, @fitter.fit(weights, digits)) else continue
      weights = @swap(weights, rising.signals, falling.signals)
    }
  }

  weights
}

fn Search.shorten(edit self, training: [Query], take long: Weights, digits: Digits) -> Weights {
  var best = @run_trials(training, [@start])[0], parents: List<Weights> = [long]
  for _ in 0..=@options.rounds {
    varied =
      List.filled_by(rounding_count - parents.size, at => @vary(parents[at % parents.size], digits))
    trials = @run_trials(training, parents + varied, digits)
    if trials[0].beats(best) { best = trials[0] }
    if best.displaced_count == 0 and best.weights != @start { return best.weights }
    parents = trials[..lane_count].map(trial => @mended(training, @on_scale(trial.weights), digits))
  }

  undone = List.filled_by(rounding_count, _ => @partly_undone(long, digits))
  @run_trials(training, [best.weights] + undone, digits)[0].weights
}

fn Search.partly_undone(edit self, long: [F32], digits: Digits) -> Weights {
  (pivot, share) = (@rng.below(long.size), F64(least_share).pow(@rng.float()))
  nudge = F64(10).powi(1 - digits) * (2.0 * @rng.float() - 1.0)
  ratio = F64(@start[pivot]) / long[pivot]
  factor = if ratio > 0.0 and ratio.is_finite() { ratio } else { 1.0 }
  var undone = long.map(weight => weight * factor)
  for signal, written in @start {
    if not @signals.varies(signal) or (undone[signal] - written).abs() <= share * written.abs() {
      undone[signal] = written
    } else {
      undone[signal] *= 1.0 + nudge
    }
  }

  into_range(undone)
}

fn Search.vary(edit self, weights: [F32], digits: Digits) -> Weights {
  factor = widest_factors[digits - 1].pow(2.0 * @rng.float() - 1.0)
  nudge = F64(10).powi(1 - digits) * largest_nudge * max(2.0 * @rng.float() - 1.0, 0.0)
  var varied = widened(weights)
  if not @signals.copies.is_empty() {
    faint = F64(least_share).pow(@rng.float()) * @signals.score_spread(weights)
    for pair in @signals.copies {
      (common, difference) = pair.parts(varied)
      if difference.abs() <= faint { pair.set_parts(edit varied, common, 0.0) }
    }

    varied = widened(into_range(varied))
  }

  for signal, spread in @signals.spreads {
    if spread == 0.0 { continue }
    varied[signal] = varied[signal] * factor * (1.0 + nudge * (2.0 * @rng.float() - 1.0))
  }

  into_range(varied)
}

fn Search.swap(self, weights: [F32], rising: [F32], falling: [F32]) -> Weights {
  gaps = List.filled_by(weights.size, at => F64(rising[at]) - falling[at])
  var direction = List.filled_by(weights.size, at => {
    if gaps[at] == 0.0 { 0.0 } else { gaps[at] / @signals.spreads[at].powi(2) }
  })

  for pair in @signals.copies {
    own_gap = gaps[pair.second] - pair.slope * gaps[pair.first]
    pair.set_parts(edit direction, gaps[pair.first] / pair.spread, own_gap / pair.own_spread())
  }

  var lead = 0.0, squares = 0.0
  for at, gap in gaps {
    (lead, squares) = (lead + weights[at] * gap, squares + gap * direction[at])
  }

  distance = overshoot * max(-lead, 0.0) / squares + clearance * @scale / squares.sqrt()
  @on_scale(into_range(List.filled_by(weights.size, at => weights[at] + distance * direction[at])))
}

fn Search.run_trials(
  self,
  training: [Query],
  weight_sets: [Weights],
  digits: Digits? = none,
) -> List<Trial> {
  var trials = weight_sets.map(weights => {
    fitted = @fitter.fit(weights, digits)
    is_allowed = fitted == @start
      or List.filled_by(fitted.size, at => at).any(at => fitted[at] != 0.0 and @signals.varies(at))
    displaced_count = training.sum(query => plain.displaced(query, fitted).size)
    Trial {
      weights,
      displaced_count: if is_allowed { displaced_count } else { none },
      total: training.sum(query => billionths(query, fitted)),
    }
  })

  trials.sort_with((a, b) => a.beats(b))
  trials
}

fn Search.step_all(edit self, weights: [F32]) -> Weights {
  if @penalties.strides.any(stride => stride != 0.0) and not @rng.chance(0.5) {
    moved = @step(@penalties.zeroed(weights), 0, weights.size)
    @penalties.twice_decisive(moved)
  } else {
    @step(weights, 0, weights.size)
  }
}

fn Search.step(edit self, weights: [F32], start: Int, end: Int) -> Weights {
  fraction = largest_step * (smallest_step / largest_step).pow(@rng.float())
  length = fraction * @signals.score_spread(weights, @scale) / F64(end - start).sqrt()
  var parts = List.filled(weights.size, 0.0), moves = copy parts
  for signal in start..end {
    if not @signals.varies(signal) { continue }
    parts[signal] = length * @rng.normal()
    moves[signal] = parts[signal] / @signals.spreads[signal]
  }

  for pair in @signals.copies {
    pair.set_parts(edit moves, parts[pair.first], parts[pair.second])
  }

  into_range(List.filled_by(weights.size, signal => weights[signal] + moves[signal]))
}

fn along(from: [F32], toward: [F32], distance: F64) -> Weights {
  into_range(List.filled_by(from.size, at => from[at] + distance * (F64(toward[at]) - from[at])))
}

fn Search.on_scale(self, proposal: [F32]) -> Weights {
  weights = @penalties.cut(@fitter.fit(proposal))
  into_range(List.filled_by(weights.size, signal => {
    if @signals.varies(signal) {
      F64(weights[signal]) * (@scale / @signals.score_spread(weights, @scale))
    } else {
      F64(@shrunk[signal])
    }
  }))
}
