// Adds or alters one signal in all of some queries' results.

import ranksweep { Candidate, Query }

// `value_of` is given the index of a result's query, and the result.
pub fn add_signal(edit queries: [Query], value_of: fn(Int, Candidate) -> F32) {
  for at, edit query in queries {
    for edit candidate in query.candidates { candidate.signals.push(value_of(at, candidate)) }
  }
}

// Adds a signal such as "spam" or "out of stock". A result is irrelevant unless it's 0.
pub fn add_flag(edit queries: [Query], value_of: fn(Int, Candidate) -> F32) {
  add_signal(edit queries, value_of)
  for edit query in queries {
    for edit candidate in query.candidates {
      if candidate.signals.last() != 0.0 { candidate.grade = 0 }
    }
  }
}

// `value_of` is given a result's signals.
pub fn set_signal(edit queries: [Query], signal: Int, value_of: fn([F32]) -> F32) {
  for edit query in queries {
    for edit candidate in query.candidates {
      candidate.signals[signal] = value_of(candidate.signals)
    }
  }
}

pub fn scale_signal(edit queries: [Query], signal: Int, factor: F32) {
  set_signal(edit queries, signal, signals => signals[signal] * factor)
}
