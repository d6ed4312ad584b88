// Improves weights over several rounds. Nothing here is given a held-back query.

import ../core/decimals { Digits }
import ../core/input { Weights }
import ../core/judged { JudgedQuery }
import ../core/lanes { lane_count }
import ../core/limits { Region }
import ../core/quality { Ndcg }
import ../shortcuts/sketch { Frame }
import ../shortcuts/sweeps { Sweeper }
import ./copies
import ./fitting { Fitter }
import ./gauge { Gauge }
import ./mending
import ./profiles
import ./proposals { Proposer }
import ./setup { Setup }
import ./trials { Judge, Trial }

// With the three climbs, this makes at most ten times the options' rounds.
const mending_rounds_per_round = 7

// How many roundings are tried at once. More than this gained next to nothing.
const rounding_count = 64

pub type SetCount = Size where it >= 1

pub data Options {
  rounds: Size = 20,

  // How many random sets of weights a round tries. A multiple of 16 fills every lane.
  sets_per_round: SetCount = 256,

  seed: Int = 0,

  // The most significant decimal digits that a weight may have, unless the caller wrote it.
  digits: Digits? = none,
}

// `progress` has the best trial's mean NDCG after each round.
pub data Choice { weights: Weights, progress: List<Ndcg> }

pub fn choose(
  training: [JudgedQuery],
  moved_start: Weights,
  region: Region,
  options: Options,
) -> Choice {
  claim region.contains(result.weights)

  // The other queries say nothing about the weights, so their signals mustn't size the steps. Each
  // has an NDCG of 1 if its results are relevant, and otherwise 0.
  steering = training.filter(can_steer)
  fixed_total = Ndcg(training.count(query => not can_steer(query) and query.ideal_gain > 0))

  signals = profiles.survey(steering, moved_start.size)
  setup = Setup.new(Gauge.new(signals, copies.find(steering, signals)), region, moved_start)
  fitter = Fitter.new(setup)
  sweeper = Sweeper.new(steering, Frame.new(signals, moved_start))
  var search = Search {
    setup,
    fitter,
    sweeper,
    guarded: steering.filter(query => not query.protected.is_empty()),
    options,
    proposer: Proposer.new(setup, fitter, options.seed),
  }

  weights = search.run()

  // What's proved about the chosen weights rests on this, and on nothing else in the search.
  if not region.allows(weights) {
    panic("every proposal is fitted to one allowed weight for each signal")
  }

  Choice {
    weights,
    progress: search.totals.map(total => quality.mean(total + fixed_total, training.size)),
  }
}

type Search {
  setup: read Setup,
  fitter: read Fitter,
  sweeper: read Sweeper,

  // The queries that have a protected result.
  guarded: List<JudgedQuery>,
  options: Options,
  proposer: Proposer,

  // The best trial's total NDCG after each round so far.
  totals: List<Ndcg> = [],
}

fn Search.run(edit self) -> Weights {
  start = @setup.moved_start
  var best = @climb(Judge.new(@setup, @sweeper, @fitter), start)

  // That climb may have left results displaced, and any that it put in place left it little room to
  // move. So the search climbs without them too, and looks near the summit for weights that keep
  // them.
  if @sweeper.displaced_counts(start, [start])[0] > 0 {
    summit = @climb(Judge.of_ndcg(@setup, @sweeper, @fitter), start)
    mended = @mend(summit.weights)
    leader = if mended.outcome.beats(best.outcome) { mended } else { best }
    best = @climb(Judge.new(@setup, @sweeper, @fitter), leader.weights)
  }

  if @options.digits is some(digits) and best.weights != start {
    @shorten(best.weights, digits)
  } else {
    @fitter.fit(best.weights)
  }
}

// Runs the options' rounds, and returns the best trial. That's `start` unless another beats it.
fn Search.climb(edit self, take judge: Judge, start: Weights) -> Trial {
  if @options.rounds > 0 {
    try_with_next_round(edit judge, @proposer, [start], @options)
  }

  var best = judge.best(start, [start], 1)[0]
  var center = @proposer.rescaled(start)
  var is_climbing = true
  for round in 0..@options.rounds {
    // The trials are averaged below, so they all have to be on one scale.
    scaled_best = @proposer.rescaled(best.weights)
    weight_sets = propose_round(edit @proposer, center, scaled_best, @options.sets_per_round)
    elite = judge.best(center, weight_sets, elite_count(@options))
    judge.forget()

    // The best trials' random errors largely cancel, so with many signals their average points
    // uphill better than any one of them does.
    line = proposals.along_line(center, proposals.average(elite.map(trial => trial.weights)))
    contenders = judge.contenders(center, line, 1)
    if is_climbing and round + 1 < @options.rounds {
      try_with_next_round(edit judge, @proposer, contenders, @options)
    }

    ahead = judge.best(center, line, 1)[0]

    // The center moves even if nothing improved, so that the search can cross a plateau. Steps tend
    // to lengthen it, so without scaling it would grow in every round.
    center = @proposer.rescaled(ahead.weights)
    if elite[0].outcome.beats(best.outcome) { best = elite[0] }
    if ahead.outcome.beats(best.outcome) { best = ahead }
    @totals.push(best.outcome.total)
    is_climbing = best.weights == contenders.last()
  }

  best
}

// Runs rounds until a trial displaces nothing, or it's time to give up, and returns the best one.
fn Search.mend(edit self, start: Weights) -> Trial {
  var judge = Judge.new(@setup, @sweeper, @fitter)
  var best = judge.best(start, [start], 1)[0]
  center = @proposer.rescaled(start)
  var weight_sets = List.filled_by(lane_count - 1, _ => @proposer.move_all(center)) + [center]
  for round in 0..mending_rounds_per_round * @options.rounds {
    if best.outcome.is_acceptable() { break }
    mending.mend(edit weight_sets, @guarded, @proposer, @fitter, @pass_count())
    leader = judge.best(center, weight_sets, 1)[0]
    judge.forget()
    if leader.outcome.beats(best.outcome) { best = leader }
    @totals.push(best.outcome.total)

    // A set can get caught among swaps that undo each other, so the lanes take turns to start
    // again.
    weight_sets[round % lane_count] = @proposer.move_all(@proposer.rescaled(best.weights))
  }

  best
}

// A round of mending ranks no query more often than a round of climbing does. It runs on one core,
// so it makes fewer passes if there are many queries.
fn Search.pass_count(self) -> Size {
  @options.sets_per_round.ceil_div(max(@guarded.size, lane_count))
}

// Returns short weights that do much as the proposal `long` does, or the moved start unless they
// beat it. The first try is usually enough. Each later one varies the best sets so far, once
// they're mended.
fn Search.shorten(edit self, long: Weights, digits: Digits) -> Weights {
  start = @setup.moved_start
  fitter = Fitter.new(@setup, digits)
  var judge = Judge.new(@setup, @sweeper, fitter)
  var best = judge.best(start, [start], 1)[0]
  var weight_sets: List<Weights> = [long]
  for _ in 0..=@options.rounds {
    varied = List.filled_by(rounding_count - weight_sets.size, at => {
      @proposer.vary(weight_sets[at % weight_sets.size], digits)
    })

    leaders = judge.best(weight_sets[0], weight_sets + varied, lane_count)
    judge.forget()
    if leaders[0].outcome.beats(best.outcome) {
      best = leaders[0]
      if best.outcome.is_acceptable() { return fitter.fit(best.weights) }
    }

    weight_sets = leaders.map(trial => @proposer.rescaled(trial.weights))
    mending.mend(edit weight_sets, @guarded, @proposer, fitter, @pass_count())
  }

  // The protected results may leave some weights no room to be rounded. The others can still gain.
  undone = List.filled_by(rounding_count, _ => @proposer.partly_undone(long, digits))
  leader = judge.best(start, undone, 1)[0]
  fitter.fit(if leader.outcome.beats(best.outcome) { leader.weights } else { best.weights })
}

// With nothing protected and only one grade, all weights do equally well.
fn can_steer(query: JudgedQuery) -> Bool {
  not query.protected.is_empty() or query.candidates.any(each => each.grade != query.grade(0))
}

// One in eight of a round's trials steers the next round.
fn elite_count(options: Options) -> Size { options.sets_per_round.ceil_div(8) }

// While the search is climbing, the farthest of a line's contenders usually turns out best of all.
// This guesses that it will, and measures the next round's sets along with the contenders, which
// saves a pass over the queries. A wrong guess only wastes time.
fn try_with_next_round(
  edit judge: Judge,
  proposer: Proposer,
  contenders: [Weights],
  options: Options,
) {
  var preview = copy proposer
  center = preview.rescaled(contenders[contenders.size - 1])
  weight_sets = propose_round(edit preview, center, center, options.sets_per_round)
  judge.prepare(center, contenders + judge.contenders(center, weight_sets, elite_count(options)))
}

// Most sets scatter around the center. The rest change just one of the best weights, which seldom
// displaces a protected result.
fn propose_round(
  edit proposer: Proposer,
  center: [F32],
  best: [F32],
  count: Size,
) -> List<Weights> {
  List.filled_by(count, at => {
    if at % 4 == 3 { proposer.move_one(best) } else { proposer.move_all(center) }
  })
}
