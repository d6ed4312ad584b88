// Finds the best few of many sets of weights.

import ../core/input { Weights }
import ../core/quality { Ndcg }
import ../shortcuts/sweeps { Sweeper }
import ./fitting { Fitter }
import ./setup { Setup }

// What counts before a set's NDCG: how many protected results it displaces, unless it's barred.
pub type Standing = displaces(Int) | barred

table is_ahead(one: Standing, other: Standing) -> Bool {
  :displaces(count) | :displaces(other_count) => count < other_count
  :displaces(_)     | :barred                 => true
  :barred           | _                       => false
}

// How one set of weights did, added up over the training queries.
pub data Outcome { standing: Standing, total: Ndcg }

// No gain in NDCG makes up for a worse standing.
pub fn Outcome.beats(self, other: Outcome) -> Bool {
  is_ahead(@standing, other.standing) or (@standing == other.standing and @total > other.total)
}

pub fn Outcome.is_acceptable(self) -> Bool { @standing == :displaces(0) }

// `weights` is a proposal, and the outcome is that of the weights that it's fitted to.
pub data Trial { weights: Weights, outcome: Outcome }

// Remembers what it has measured, so that the sets for two decisions can share one pass over the
// queries. Each call is fastest if most of its sets are near its `center`.
pub type Judge {
  setup: read Setup,
  sweeper: read Sweeper,
  fitter: read Fitter,
  heeds_protected: Bool = true,
  standings: Memo<Standing> = Memo {},
  totals: Memo<Ndcg> = Memo {},
}

pub fn Judge.new(setup: Setup, sweeper: Sweeper, fitter: Fitter) -> Judge {
  Judge { setup, sweeper, fitter }
}

// This judge goes by NDCG alone, as if no result were protected.
pub fn Judge.of_ndcg(setup: Setup, sweeper: Sweeper, fitter: Fitter) -> Judge {
  Judge { setup, sweeper, fitter, heeds_protected: false }
}

// Returns the sets that could be among the `count` best, in their order. A set with a worse
// standing than `count` others can't be, whatever its NDCG. Few queries have a protected result,
// and they often rule out most of the sets.
pub fn Judge.contenders(
  edit self,
  center: [F32],
  weight_sets: [Weights],
  count: Size,
) -> List<Weights> {
  require 1 <= count <= weight_sets.size

  standings = @standings_of(center, weight_sets)
  if standings.all(each => each == standings[0]) { return weight_sets }
  var best_first = copy standings
  best_first.sort_with(is_ahead)
  List
    .filled_by(standings.size, at => at)
    .filter(at => not is_ahead(best_first[count - 1], standings[at]))
    .map(at => weight_sets[at])
}

// Measures sets that `best` is likely to need.
pub fn Judge.prepare(edit self, center: [F32], weight_sets: [Weights]) {
  _ = @add_up(center, weight_sets)
}

// Returns the `count` best trials, with the best first. Of two that tie, the earlier set wins.
pub fn Judge.best(edit self, center: [F32], weight_sets: [Weights], count: Size) -> List<Trial> {
  contenders = @contenders(center, weight_sets, count)
  (standings, totals) = (@standings_of(center, contenders), @add_up(center, contenders))
  var trials = List.filled_by(contenders.size, at => Trial {
    weights: contenders[at],
    outcome: Outcome { standing: standings[at], total: totals[at] },
  })

  trials.sort_with((a, b) => a.outcome.beats(b.outcome))
  trials.truncate(count)
  trials
}

pub fn Judge.forget(edit self) { (@standings, @totals) = (Memo {}, Memo {}) }

fn Judge.standings_of(edit self, center: [F32], weight_sets: [Weights]) -> List<Standing> {
  setup = @setup
  sweeper = @sweeper
  fitter = @fitter
  heeds_protected = @heeds_protected
  @standings.look_up(weight_sets, new_sets => fitter.with_fitted(new_sets, fitted => {
    counts = if heeds_protected {
      sweeper.displaced_counts(fitter.fit(center), fitted)
    } else {
      List.filled(fitted.size, 0)
    }

    List.filled_by(fitted.size, at => {
      if is_barred(fitted[at], setup) { Standing.barred } else { Standing.displaces(counts[at]) }
    })
  }))
}

// Weights that are 0 for every signal that varies leave the ranking to the results' numbers, which
// may give the grades away. Only the moved start is allowed to.
fn is_barred(fitted: [F32], setup: Setup) -> Bool {
  setup.gauge.score_spread(fitted) is none and fitted != setup.moved_start
}

fn Judge.add_up(edit self, center: [F32], weight_sets: [Weights]) -> List<Ndcg> {
  sweeper = @sweeper
  fitter = @fitter
  @totals.look_up(weight_sets, new_sets => {
    fitter.with_fitted(new_sets, fitted => sweeper.totals(fitter.fit(center), fitted))
  })
}

// A value for each set of weights, by the weights' bits.
type Memo<T> { values: Map<List<u32>, T> = Map() }

// Returns each set's value, and has `measure` work out those that aren't known yet.
fn Memo.look_up<T: Copy + Owned>(
  edit self,
  weight_sets: [Weights],
  measure: fn([Weights]) -> List<T>,
) -> List<T> {
  keys = weight_sets.map(weights => weights.map(F32.bits))
  unknown = List.filled_by(keys.size, at => at).filter(at => not @values.has(keys[at]))
  if not unknown.is_empty() {
    for place, value in measure(unknown.map(at => weight_sets[at])) {
      @values[keys[unknown[place]]] = value
    }
  }

  keys.map(key => @values.get(key) else panic("every set has been measured"))
}
