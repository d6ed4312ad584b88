// The search with no shortcuts: every set of weights is tried on every query, by a plain sort. The
// package has to choose these very weights. It shares only types with the package.

import random { Rng }
import ranksweep { Candidate, Digits, Limits, Ndcg, Options, Order, Query, Weights }
import ./plain
import ./plain_copies { Copies }
import ./plain_digits
import ./plain_limits
import ./plain_ndcg { billionths }
import ./plain_statistics { deviation_of, gaps_of, narrow_gap, usual_gap, usual_size }

const limit = F64(F32(1.0e15))

pub data Choice { weights: Weights, progress: List<Ndcg> }

// `total` is in billionths of an NDCG. A trial has no count of displaced results if it isn't the
// start, and is 0 for every signal that varies. It then loses to any that has one.
data Trial { weights: Weights, displaced_count: Int?, total: Int }

fn Trial.beats(self, other: Trial) -> Bool { @rank() < other.rank() }

fn Trial.rank(self) -> (Bool, Int, Int) {
  (@displaced_count is none, @displaced_count else 0, -@total)
}

pub fn choose(
  training: [Query],
  given: Weights,
  options: Options,
  limits: Limits = Limits {},
) -> Choice {
  start = plain_limits.moved_inside(limits, given)
  steering = training.filter(query => {
    Set.of(query.candidates.map(each => each.grade)).size > 1
      or query.candidates.any(each => each.required is not none)
  })

  spreads = List.filled_by(
    start.size,
    signal => min(deviation_of(steering, signal), usual_gap(steering, signal)),
  )
  ends = List.filled_by(start.size, signal => plain_limits.ends(limits, signal))
  copies = plain_copies.find(List.filled_by(start.size, at => gaps_of(steering, at)), spreads)
  strides = penalty_strides(steering, spreads, ends, limits.orders)
  penalties = Penalties { strides, spreads, copies }
  start_scale = score_spread(penalties.cut(start), spreads, copies, 1.0)
  var scale = copy start_scale
  for spread in spreads {
    if spread > 0.0 { scale = min(scale, limit * spread) }
  }

  for pair in copies {
    scale = min(scale, limit * (pair.own_spread() / max(pair.slope.abs(), 1.0)))
  }

  var shrunk = shrink(start, scale / start_scale, ends)
  for signal, edit weight in shrunk {
    if limits.orders.any(order => order.higher == signal or order.lower == signal) {
      weight = start[signal]
    }
  }

  var background = 0.0
  for signal, weight in shrunk {
    if spreads[signal] == 0.0 {
      background += F64(weight.abs()) * usual_size(steering, signal)
    }
  }

  var search = Search {
    start,
    shrunk,
    rounding: background / 8_388_608.0 + 1.0e-38,
    spreads,
    copies,
    penalties,
    scale,
    options,
    limits,
    ends,
    rng: random.new(options.seed),
  }

  var weights = search.climb(training, start)
  if training.any(query => not plain.displaced(query, start).is_empty()) {
    unprotected = training.map(query => Query {
      ..query,
      candidates: query.candidates.map(each => Candidate { ..each, required: none }),
    })

    summit = search.climb(unprotected, start)
    mended = search.mend(training, summit)
    weights = search.climb(training, search.run_trials(training, [weights, mended])[0].weights)
  }

  if options.digits is some(digits) and weights != start {
    weights = search.shorten(training, weights, digits)
  }

  Choice { weights: search.fit(weights, options.digits), progress: search.progress }
}

// Multiplies the weights by one factor, which is no smaller than their ends allow.
fn shrink(weights: [F32], wanted: F64, ends: [(F32, F32)]) -> Weights {
  var factor = copy wanted
  for signal, (low, high) in ends {
    if low > 0.0 { factor = max(factor, F64(low) / weights[signal]) }
    if high < 0.0 { factor = max(factor, F64(high) / weights[signal]) }
  }

  weights.map(weight => F32(weight * factor))
}

// Each signal's stride has the sign of its weight, and is 0 unless it's a penalty.
data Penalties { strides: List<F64>, spreads: List<F64>, copies: List<Copies> }

// A penalty's stride, at its smallest weight, is worth 32 times what some limit lets a signal
// reach.
fn penalty_strides(
  queries: [Query],
  spreads: [F64],
  ends: [(F32, F32)],
  orders: [Order],
) -> List<F64> {
  smallest = ends.map(((low, high)) => F32(0).clamp(low, high))
  List.filled_by(spreads.size, signal => {
    stride = min(narrow_gap(queries, signal), 2.0 * spreads[signal])
    clashes = List.filled_by(spreads.size, at => at).any(other => {
      sizes = [ends[other].1, -ends[other].0]
        + orders.filter(order => order.lower == other).map(order => smallest[order.higher])
        + orders.filter(order => order.higher == other).map(order => -smallest[order.lower])
      sizes.any(size => 0.0 < 32.0 * (size * spreads[other]) <= smallest[signal].abs() * stride)
    })

    if clashes { stride * smallest[signal].sign() } else { 0.0 }
  })
}

fn Penalties.zeroed(self, weights: [F32]) -> Weights {
  List.filled_by(weights.size, at => if @strides[at] == 0.0 { weights[at] } else { 0.0 })
}

fn Penalties.others_spread(self, weights: [F32]) -> F64 {
  score_spread(@zeroed(weights), @spreads, @copies, 0.0)
}

fn Penalties.is_decisive(self, weights: [F32], signal: Int) -> Bool {
  weights[signal] * @strides[signal] > 4.0 * @others_spread(weights)
}

fn Penalties.twice_decisive(self, weights: [F32]) -> Weights {
  others = @others_spread(weights)
  into_range(List.filled_by(weights.size, at => {
    if @strides[at] == 0.0 or others == 0.0 {
      F64(weights[at])
    } else {
      8.0 * others / @strides[at]
    }
  }))
}

fn Penalties.cut(self, weights: [F32]) -> Weights {
  most = @twice_decisive(weights)
  List.filled_by(weights.size, at => if weights[at].abs() < most[at].abs() {
    weights[at]
  } else {
    most[at]
  })
}

type Search {
  start: Weights,
  shrunk: Weights,
  rounding: F64,
  spreads: List<F64>,
  copies: List<Copies>,
  penalties: Penalties,
  scale: F64,
  options: Options,
  limits: Limits,
  ends: List<(F32, F32)>,
  rng: Rng,
  progress: List<Ndcg> = [],
}

fn Search.climb(edit self, training: [Query], base: Weights) -> Weights {
  var best = @run_trials(training, [base])[0], center = @on_scale(base)
  for _ in 0..@options.rounds {
    scaled_best = @on_scale(best.weights)
    weight_sets = List.filled_by(@options.sets_per_round, at => {
      if at % 4 == 3 {
        signal = @rng.below(base.size)
        @step(scaled_best, signal, signal + 1)
      } else {
        @step_all(center)
      }
    })

    scattered = @run_trials(training, weight_sets)
    elite = scattered.first_items(scattered.size.ceil_div(8))
    toward = List.filled_by(base.size, signal => {
      F32(elite.sum(trial => F64(trial.weights[signal])) / F64(elite.size))
    })

    ahead =
      @run_trials(training, List.filled_by(16, at => along(center, toward, F64(at + 1) / 2.0)))
    center = @on_scale(ahead[0].weights)
    if scattered[0].beats(best) { best = scattered[0] }
    if ahead[0].beats(best) { best = ahead[0] }
    @progress.push(Ndcg.units(best.total / training.size))
  }

  best.weights
}

fn Search.mend(edit self, training: [Query], base: Weights) -> Weights {
  var best = @run_trials(training, [base])[0], round = 0
  var weight_sets = List.filled(16, @on_scale(base))
  for edit weights in weight_sets[..15] { weights = @step_all(weights) }
  while best.displaced_count != 0 and round < 7 * @options.rounds {
    weight_sets = weight_sets.map(weights => @mended(training, weights))
    leader = @run_trials(training, weight_sets)[0]
    if leader.beats(best) { best = leader }
    @progress.push(Ndcg.units(best.total / training.size))
    weight_sets[round % 16] = @step_all(@on_scale(best.weights))
    round += 1
  }

  best.weights
}

fn Search.mended(self, training: [Query], base: Weights, digits: Digits? = none) -> Weights {
  guarded = training.filter(query => query.candidates.any(each => each.required is not none))
  var weights = copy base
  for _ in 0..@options.sets_per_round.ceil_div(max(guarded.size, 16)) {
    for query in guarded {
      (rising, falling) = next_swap(query, @fit(weights, digits)) else continue
      weights = @swap(weights, rising.signals, falling.signals)
    }
  }

  weights
}

fn Search.shorten(edit self, training: [Query], take long: Weights, digits: Digits) -> Weights {
  var best = @run_trials(training, [@start])[0], parents: List<Weights> = [long]
  for _ in 0..=@options.rounds {
    varied = List.filled_by(64 - parents.size, at => @vary(parents[at % parents.size], digits))
    trials = @run_trials(training, parents + varied, digits)
    if trials[0].beats(best) { best = trials[0] }
    if best.displaced_count == 0 and best.weights != @start { return best.weights }
    parents = trials[..16].map(trial => @mended(training, @on_scale(trial.weights), digits))
  }

  undone = List.filled_by(64, _ => @partly_undone(long, digits))
  @run_trials(training, [best.weights] + undone, digits)[0].weights
}

fn Search.partly_undone(edit self, long: [F32], digits: Digits) -> Weights {
  (pivot, share) = (@rng.below(long.size), F64(0.001).pow(@rng.float()))
  nudge = F64(10).powi(1 - digits) * (2.0 * @rng.float() - 1.0)
  ratio = F64(@start[pivot]) / long[pivot]
  factor = if ratio > 0.0 and ratio.is_finite() { ratio } else { 1.0 }
  var undone = long.map(weight => weight * factor)
  for signal, written in @start {
    if @spreads[signal] == 0.0 or (undone[signal] - written).abs() <= share * written.abs() {
      undone[signal] = written
    } else {
      undone[signal] *= 1.0 + nudge
    }
  }

  into_range(undone)
}

fn Search.vary(edit self, weights: [F32], digits: Digits) -> Weights {
  factor = [3.2, 1.5, 1.1, 1.1, 1.1, 1.1][digits - 1].pow(2.0 * @rng.float() - 1.0)
  nudge = F64(10).powi(1 - digits) / 4.0 * max(2.0 * @rng.float() - 1.0, 0.0)
  var varied = widened(weights)
  if not @copies.is_empty() {
    faint = F64(0.001).pow(@rng.float()) * score_spread(weights, @spreads, @copies, 0.0)
    for pair in @copies {
      (common, difference) = pair.parts(varied)
      if difference.abs() <= faint { pair.set_parts(edit varied, common, 0.0) }
    }

    varied = widened(into_range(varied))
  }

  for signal, spread in @spreads {
    if spread == 0.0 { continue }
    varied[signal] = varied[signal] * factor * (1.0 + nudge * (2.0 * @rng.float() - 1.0))
  }

  into_range(varied)
}

// The result that has to rise, and the one that it has to pass.
fn next_swap(query: Query, weights: Weights) -> (Candidate, Candidate)? {
  top = plain.top_ten(query, weights).map(number => plain.result_of(query, number))
  displaced = plain.displaced(query, weights).sorted().map(number => plain.result_of(query, number))
  for pin in displaced {
    above = top.first_items(allowed(pin).1)
    if above.has(pin) { continue }
    for rival in reverse above {
      if allowed(rival).1 > allowed(pin).1 and rival.signals != pin.signals { return (pin, rival) }
    }
  }

  for pin in displaced {
    place = top.find(pin) else continue
    if place + 1 >= allowed(pin).0 { continue }
    for rival in top[place..] {
      if allowed(rival).0 < allowed(pin).0 and rival.signals != pin.signals { return (rival, pin) }
    }
  }

  none
}

// A result's best and worst positions, where 11 is anywhere below a top ten.
fn allowed(candidate: Candidate) -> (Int, Int) {
  match candidate.required {
    none => (1, 11)
    some(:at(position)) => (position, position)
    some(:in_top(count)) => (1, count)
  }
}

fn Search.swap(self, weights: [F32], rising: [F32], falling: [F32]) -> Weights {
  gaps = List.filled_by(weights.size, at => F64(rising[at]) - falling[at])
  var direction = List.filled_by(weights.size, at => {
    if gaps[at] == 0.0 { 0.0 } else { gaps[at] / @spreads[at].powi(2) }
  })

  for pair in @copies {
    own_gap = gaps[pair.second] - pair.slope * gaps[pair.first]
    pair.set_parts(edit direction, gaps[pair.first] / pair.spread, own_gap / pair.own_spread())
  }

  var lead = 0.0, squares = 0.0
  for at, gap in gaps {
    (lead, squares) = (lead + weights[at] * gap, squares + gap * direction[at])
  }

  distance = 1.5 * max(-lead, 0.0) / squares + 0.001 * @scale / squares.sqrt()
  @on_scale(into_range(List.filled_by(weights.size, at => weights[at] + distance * direction[at])))
}

// The weights within the limits that a proposal stands for.
fn Search.fit(self, proposal: [F32], digits: Digits? = none) -> Weights {
  if proposal == @start { return proposal }
  if not @has_limits() { return @rounded(proposal, digits) }
  decisive =
    List.filled_by(proposal.size, at => at).filter(at => @penalties.is_decisive(proposal, at))
  orders =
    @limits.orders.filter(order => not decisive.has(order.higher) and not decisive.has(order.lower))
  ordered = @pooled(@give_way(proposal, orders), orders)
  var loose = copy @ends
  for signal in decisive {
    loose[signal] = (min(loose[signal].0, 0.0), max(loose[signal].1, 0.0))
  }

  factor = @factor_for(ordered, loose)
  allowed = @within(ordered.map(weight => weight * factor), loose)
  scaled = List.filled_by(proposal.size, signal => {
    if @spreads[signal] > 0.0 { F32(allowed[signal]) } else { @ends[signal].0 }
  })

  settled = plain_limits.moved_inside(@limits, @rounded(scaled, digits))
  varying = List.filled_by(proposal.size, at => at).filter(at => @spreads[at] > 0.0)
  wanted = @rounded(proposal, digits)
  List.filled_by(proposal.size, signal => {
    (low, high) = @ends[signal]
    if varying.has(signal) {
      settled[signal]
    } else {
      plain_limits.pushed(@limits, settled, varying, signal, wanted[signal].clamp(low, high))
    }
  })
}

fn Search.within(self, wanted: [F64], ends: [(F32, F32)]) -> List<F64> {
  var allowed = List.filled_by(wanted.size, at => wanted[at].clamp(ends[at].0, ends[at].1))
  for pair in @copies { pair.bring_within(edit allowed, wanted, ends) }
  allowed
}

fn Search.rounded(self, weights: [F32], digits: Digits?) -> Weights {
  count = digits else return weights
  List.filled_by(weights.size, signal => {
    (weight, (low, high)) = (weights[signal], @ends[signal])
    is_written = weight == @start[signal] or weight == low or weight == high
    if is_written { weight } else { plain_digits.rounded(weight, count) }
  })
}

fn Search.has_limits(self) -> Bool {
  not @limits.orders.is_empty() or @ends.any(((low, high)) => low > -limit or high < limit)
}

// The weights of signals that never vary rise to meet their orders, and then fall to meet the rest.
fn Search.give_way(self, weights: [F32], orders: [Order]) -> Weights {
  var moved = copy weights
  for _ in weights {
    for Order { higher, lower } in orders {
      if @spreads[higher] == 0.0 and moved[higher] < moved[lower] { moved[higher] = moved[lower] }
    }
  }

  for _ in weights {
    for Order { higher, lower } in orders {
      if @spreads[lower] == 0.0 and moved[higher] < moved[lower] { moved[lower] = moved[higher] }
    }
  }

  moved
}

// Joins the signals of each broken order into a group with one weight, the worst broken first.
fn Search.pooled(self, weights: [F32], orders: [Order]) -> Weights {
  var groups = List.filled_by(weights.size, signal => signal)
  var means = weights.map(weight => F64(weight)), masses = @spreads.map(spread => spread.powi(2))
  loop {
    broken = orders
      .filter(order => means[order.higher] < means[order.lower])
      .sorted_by(order => means[order.higher] - means[order.lower])
    if broken.is_empty() { return means.map(mean => F32(mean)) }
    for Order { higher, lower } in broken {
      if means[higher] >= means[lower] { continue }
      mass = masses[higher] + masses[lower]
      mean = (masses[higher] * means[higher] + masses[lower] * means[lower]) / mass
      joined = [groups[higher], groups[lower]]
      for signal in 0..weights.size {
        if joined.has(groups[signal]) {
          (groups[signal], means[signal], masses[signal]) = (joined[0], mean, mass)
        }
      }
    }
  }
}

// Goes from 1 in the direction that loses less of the scores, for as long as that lasts.
fn Search.factor_for(self, weights: [F32], ends: [(F32, F32)]) -> F64 {
  (spread, direction) =
    (score_spread(weights, @spreads, @copies, 0.0), @direction(weights, ends, 1.0))
  if spread == 0.0 or direction == 0.0 { return 1.0 }

  held = List.filled_by(weights.size, signal => F32(0).clamp(@ends[signal].0, @ends[signal].1))
  most = max((score_spread(held, @spreads, @copies, 0.0) + @rounding) / 1.0e-4 / spread, 1.0)
  var near = 1.0, far = if direction > 0.0 { most } else { 1.0e-61 }
  for _ in 0..36 {
    middle = (near * far).sqrt()
    if @direction(weights, ends, middle) == direction { near = middle } else { far = middle }
  }

  far
}

fn Search.direction(self, weights: [F32], ends: [(F32, F32)], factor: F64) -> F64 {
  faint = 1.0e-4 * factor * score_spread(weights, @spreads, @copies, 0.0)
  var sum = if @rounding > faint { @rounding * (@rounding - faint) } else { 0.0 }
  wanted = weights.map(weight => weight * factor)
  allowed = @within(wanted, ends)
  losses = List.filled_by(weights.size, signal => allowed[signal] - wanted[signal])
  for signal, spread in @spreads {
    if not plain_copies.is_paired(@copies, signal) {
      sum += spread.powi(2) * allowed[signal] * losses[signal]
    }
  }

  for pair in @copies {
    (kept, lost) = (pair.parts(allowed), pair.parts(losses))
    sum += kept.0 * lost.0 + kept.1 * lost.1
  }

  sum.sign()
}

fn Search.run_trials(
  self,
  training: [Query],
  weight_sets: [Weights],
  digits: Digits? = none,
) -> List<Trial> {
  var trials = weight_sets.map(weights => {
    fitted = @fit(weights, digits)
    is_allowed = fitted == @start
      or List.filled_by(fitted.size, at => at).any(at => fitted[at] != 0.0 and @spreads[at] > 0.0)
    displaced_count = training.sum(query => plain.displaced(query, fitted).size)
    Trial {
      weights,
      displaced_count: if is_allowed { displaced_count } else { none },
      total: training.sum(query => billionths(query, fitted)),
    }
  })

  trials.sort_with((a, b) => a.beats(b))
  trials
}

fn Search.step_all(edit self, weights: [F32]) -> Weights {
  if @penalties.strides.any(stride => stride != 0.0) and not @rng.chance(0.5) {
    moved = @step(@penalties.zeroed(weights), 0, weights.size)
    @penalties.twice_decisive(moved)
  } else {
    @step(weights, 0, weights.size)
  }
}

fn Search.step(edit self, weights: [F32], start: Int, end: Int) -> Weights {
  fraction = 2.0 * (1.0 / 128.0).pow(@rng.float())
  length = fraction * score_spread(weights, @spreads, @copies, @scale) / F64(end - start).sqrt()
  var parts = List.filled(weights.size, 0.0), moves = copy parts
  for signal in start..end {
    if @spreads[signal] == 0.0 { continue }
    parts[signal] = length * @rng.normal()
    moves[signal] = parts[signal] / @spreads[signal]
  }

  for pair in @copies {
    pair.set_parts(edit moves, parts[pair.first], parts[pair.second])
  }

  into_range(List.filled_by(weights.size, signal => weights[signal] + moves[signal]))
}

fn along(from: [F32], toward: [F32], distance: F64) -> Weights {
  into_range(List.filled_by(from.size, at => from[at] + distance * (F64(toward[at]) - from[at])))
}

fn Search.on_scale(self, proposal: [F32]) -> Weights {
  weights = @penalties.cut(@fit(proposal))
  into_range(List.filled_by(weights.size, signal => {
    if @spreads[signal] > 0.0 {
      F64(weights[signal]) * (@scale / score_spread(weights, @spreads, @copies, @scale))
    } else {
      F64(@shrunk[signal])
    }
  }))
}

fn score_spread(weights: [F32], spreads: [F64], copies: [Copies], if_tied: F64) -> F64 {
  var squares = 0.0
  for signal, weight in weights {
    if not plain_copies.is_paired(copies, signal) {
      squares += (F64(weight) * spreads[signal]).powi(2)
    }
  }

  for pair in copies {
    (common, difference) = pair.parts(widened(weights))
    squares += common.powi(2) + difference.powi(2)
  }

  if squares == 0.0 { if_tied } else { squares.sqrt() }
}

fn widened(weights: [F32]) -> List<F64> { weights.map(weight => F64(weight)) }

fn into_range(weights: [F64]) -> Weights {
  weights.map(weight => F32(max(-limit, min(weight, limit))))
}
