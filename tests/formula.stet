// The *formula set*: queries of 50 results, whose grades follow exactly from known weights.

import ranksweep { Candidate, Query, Weights }

pub fn judges_weights(signal_count: Size) -> Weights {
  List.filled_by(signal_count, signal => F32([3, 2, -1, 1, 0, 0][signal % 6]))
}

pub fn queries(query_count: Size, signal_count: Size) -> List<Query> {
  weights = judges_weights(signal_count)
  var state = 1
  List.filled_by(query_count, at => Query {
    name: "q{at + 1}",
    candidates: List.filled_by(50, index => {
      var signals = List<F32>(), score = 0.0
      for weight in weights {
        state = state * 48_271 % 2_147_483_647
        value = F32(state % 2001 - 1000) / 1024.0
        signals.push(value)
        score += weight * value
      }

      Candidate { number: index + 1, signals, grade: u8(score.floor().to_int_clamped(0, 4)) }
    }),
  })
}

// Numbers the results again from 1, with the best grade first, as a sorted sheet of judgments does.
pub fn number_by_grade(edit query: Query) {
  query.candidates.sort_by(candidate => -Int(candidate.grade))
  for at, edit candidate in query.candidates { candidate.number = at + 1 }
}
