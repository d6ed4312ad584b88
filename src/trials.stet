// Finds the best few of many sets of weights.

import ./fitting { Fitter }
import ./input { Weights }
import ./quality { Ndcg }
import ./screening { Screen }
import ./setup { Setup }

// A set that's barred counts as displacing this many results, so any other set beats it.
const barred_count = Int.max_value()

// How one set of weights did, added up over the training queries.
pub data Outcome { displaced_count: Int = 0, total: Ndcg = 0 }

// No gain in NDCG makes up for a displaced result.
pub fn Outcome.beats(self, other: Outcome) -> Bool {
  @displaced_count < other.displaced_count
    or (@displaced_count == other.displaced_count and @total > other.total)
}

// `weights` is a proposal, and the outcome is that of the weights that it's fitted to.
pub data Trial { weights: Weights, outcome: Outcome }

// Remembers what it has measured, so that the sets for two decisions can share one pass over the
// queries. Each call is fastest if most of its sets are near its `center`.
pub type Judge {
  setup: read Setup,
  screen: read Screen,
  fitter: read Fitter,
  heeds_protected: Bool = true,
  displaced_counts: Memo<Int> = Memo {},
  totals: Memo<Ndcg> = Memo {},
}

pub fn Judge.new(setup: Setup, screen: Screen, fitter: Fitter) -> Judge {
  Judge { setup, screen, fitter }
}

// This judge goes by NDCG alone, as if no result were protected.
pub fn Judge.of_ndcg(setup: Setup, screen: Screen, fitter: Fitter) -> Judge {
  Judge { setup, screen, fitter, heeds_protected: false }
}

// Returns the sets that could be among the `count` best, in their order. A set that displaces more
// results than `count` others do can't be, whatever its NDCG. Few queries have a protected result,
// and they often rule out most of the sets.
pub fn Judge.contenders(
  edit self,
  center: [F32],
  weight_sets: [Weights],
  count: Size,
) -> List<Weights> {
  require 1 <= count <= weight_sets.size

  counts = @count_displaced(center, weight_sets)
  most = counts.sorted()[count - 1]
  List.filled_by(counts.size, at => at).filter(at => counts[at] <= most).map(at => weight_sets[at])
}

// Measures sets that `best` is likely to need.
pub fn Judge.prepare(edit self, center: [F32], weight_sets: [Weights]) {
  _ = @add_up(center, weight_sets)
}

// Returns the `count` best trials, with the best first. Of two that tie, the earlier set wins.
pub fn Judge.best(edit self, center: [F32], weight_sets: [Weights], count: Size) -> List<Trial> {
  contenders = @contenders(center, weight_sets, count)
  (counts, totals) = (@count_displaced(center, contenders), @add_up(center, contenders))
  var trials = List.filled_by(contenders.size, at => Trial {
    weights: contenders[at],
    outcome: Outcome { displaced_count: counts[at], total: totals[at] },
  })

  trials.sort_with((a, b) => a.outcome.beats(b.outcome))
  trials.truncate(count)
  trials
}

pub fn Judge.forget(edit self) { (@displaced_counts, @totals) = (Memo {}, Memo {}) }

fn Judge.count_displaced(edit self, center: [F32], weight_sets: [Weights]) -> List<Int> {
  setup = @setup
  screen = @screen
  fitter = @fitter
  heeds_protected = @heeds_protected
  @displaced_counts.look_up(weight_sets, new_sets => fitter.with_fitted(new_sets, fitted => {
    var counts = if heeds_protected {
      screen.displaced_counts(fitter.fit(center), fitted)
    } else {
      List.filled(fitted.size, 0)
    }

    for at, weights in fitted {
      if is_barred(weights, setup) { counts[at] = barred_count }
    }

    counts
  }))
}

// Weights that are 0 for every signal that varies leave the ranking to the results' numbers, which
// may give the grades away. Only the moved start is allowed to.
fn is_barred(fitted: [F32], setup: Setup) -> Bool {
  setup.gauge.score_spread(fitted) is none and fitted != setup.moved_start
}

fn Judge.add_up(edit self, center: [F32], weight_sets: [Weights]) -> List<Ndcg> {
  screen = @screen
  fitter = @fitter
  @totals.look_up(weight_sets, new_sets => {
    fitter.with_fitted(new_sets, fitted => screen.totals(fitter.fit(center), fitted))
  })
}

// A value for each set of weights, by the weights' bits.
type Memo<T> { values: Map<List<u32>, T> = Map() }

// Returns each set's value, and has `measure` work out those that aren't known yet.
fn Memo.look_up<T: Copy + Owned>(
  edit self,
  weight_sets: [Weights],
  measure: fn([Weights]) -> List<T>,
) -> List<T> {
  keys = weight_sets.map(weights => weights.map(F32.bits))
  unknown = List.filled_by(keys.size, at => at).filter(at => not @values.has(keys[at]))
  if not unknown.is_empty() {
    for place, value in measure(unknown.map(at => weight_sets[at])) {
      @values[keys[unknown[place]]] = value
    }
  }

  keys.map(key => @values.get(key) else panic("every set has been measured"))
}
