// Says how much some weights move the scores. It shares only types with the package.

import ranksweep { Query }
import ./plain_copies { Copies }
import ./plain_statistics { deviation_of, gaps_of, usual_gap }

// A spread is 0 for a signal that never varies.
pub data Signals { spreads: List<F64>, copies: List<Copies> }

pub fn measure(queries: [Query], count: Size) -> Signals {
  spreads = List.filled_by(count, at => min(deviation_of(queries, at), usual_gap(queries, at)))
  copies = plain_copies.find(List.filled_by(count, at => gaps_of(queries, at)), spreads)
  Signals { spreads, copies }
}

pub fn Signals.varies(self, signal: Int) -> Bool { @spreads[signal] > 0.0 }

pub fn Signals.score_spread(self, weights: [F32], if_tied: F64 = 0.0) -> F64 {
  var squares = 0.0
  for signal, weight in weights {
    if not plain_copies.is_paired(@copies, signal) {
      squares += (F64(weight) * @spreads[signal]).powi(2)
    }
  }

  for pair in @copies {
    (common, difference) = pair.parts(widened(weights))
    squares += common.powi(2) + difference.powi(2)
  }

  if squares == 0.0 { if_tied } else { squares.sqrt() }
}

pub fn widened(weights: [F32]) -> List<F64> { weights.map(weight => F64(weight)) }
