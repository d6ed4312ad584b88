// What the claims mean by valid input and by a right answer. None of this is built, and none of it
// calls the code that it judges.

import ./input { Candidate }

pub spec fn are_in_range(values: [F32]) -> Bool {
  every value in values { value.abs() <= 1.0e15 }
}

pub spec fn has_valid_signals(candidate: Candidate, signal_count: Int) -> Bool {
  candidate.signals.size == signal_count and are_in_range(candidate.signals)
}

pub spec fn are_valid(candidates: [Candidate], signal_count: Int) -> Bool {
  candidates.all_distinct(candidate => candidate.number)
    and every candidate in candidates { has_valid_signals(candidate, signal_count) }
}
