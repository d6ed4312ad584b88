// Checks a query once, and lays it out in the order that the lanes read it.

import parallel
import ./input { Candidate, Flaw, Grade, Placement, Problem, Query }

// The lanes score this many results together, so that their sums don't wait for each other. Eight
// would no longer fit in AVX2's registers.
pub const block_size = 4

// One signal's values for the results of a block.
pub type Column = [F32; block_size]

pub data Protected { index: Size, required: Placement }

// A result's *index* is its place among its query's results, in order of their numbers.
pub type PackedQuery {
  pub readonly name: Text,
  pub readonly numbers: List<Int>,
  pub readonly grades: List<Grade>,
  pub readonly protected: List<Protected>,
  pub readonly signal_count: Size,

  // Each block has `signal_count` columns. The last block is padded with zeros.
  pub readonly columns: List<Column>,
}

pub fn PackedQuery.value(self, index: Size, signal: Size) -> F32 {
  @columns[index / block_size * @signal_count + signal][index % block_size]
}

pub fn pack_all(queries: [Query], signal_count: Size) -> List<PackedQuery> {
  parallel.map(queries, query => pack(query, signal_count))
}

pub fn pack(query: Query, signal_count: Size) -> PackedQuery {
  pack_results(query, signal_count) catch flaw { fail Problem.bad_query(query.name, flaw) }
}

fn pack_results(query: Query, signal_count: Size) -> PackedQuery {
  candidates = query.candidates
  for candidate in candidates { check_signals(candidate, signal_count) }

  var order = List.filled_by(candidates.size, at => at)
  order.sort_by(at => candidates[at].number)
  numbers = order.map(at => candidates[at].number)
  for index in 1..numbers.size {
    if numbers[index - 1] == numbers[index] { fail Flaw.repeated_result(numbers[index]) }
  }

  var columns = List.filled(order.size.ceil_div(block_size) * signal_count, [F32(0); block_size])
  for index, at in order {
    start = index / block_size * signal_count
    for signal, value in candidates[at].signals {
      columns[start + signal][index % block_size] = value
    }
  }

  var protected = List<Protected>()
  for index, at in order {
    if candidates[at].required is some(required) { protected.push(Protected { index, required }) }
  }

  grades = order.map(at => candidates[at].grade)
  PackedQuery { name: query.name, numbers, grades, protected, signal_count, columns }
}

fn check_signals(candidate: Candidate, signal_count: Size) {
  if candidate.signals.size != signal_count { fail Flaw.wrong_signal_count(candidate.number) }
  if not candidate.signals.all(input.is_in_range) {
    fail Flaw.signal_out_of_range(candidate.number)
  }
}
