// Checks a query once, and puts its results in order of their numbers. The signals stay in the
// caller's lists, since they're nearly all of the input.

import parallel
import sorted/numbers
import ./input { Candidate, Flaw, Grade, Placement, Problem, Query }

// How many results ahead a pass over all of them fetches their signals.
pub const lead = 8

pub data Protected { index: Size, required: Placement }

// A result's *index* is its place among its query's results, in order of their numbers.
pub type JudgedQuery {
  pub readonly name: Str,
  pub readonly grades: List<Grade>,
  pub readonly protected: List<Protected>,
  pub readonly signal_count: Size,
  pub readonly candidates: [Candidate],

  // Where each index is in `candidates`.
  pub readonly order: List<u32>,
}

pub fn JudgedQuery.size(self) -> Size { @order.size }
pub fn JudgedQuery.number(self, index: Int) -> Int { @candidates[@order[index]].number }
pub fn JudgedQuery.signals(self, index: Int) -> [F32] { @candidates[@order[index]].signals }

pub fn JudgedQuery.prefetch_tables(self) {
  for at in 0..@order.size by 16 { @order.prefetch(at) }
  for at in 0..@grades.size by 64 { @grades.prefetch(at) }
}

// Starts loading the record that says where a result's signals are.
pub fn JudgedQuery.prefetch_result(self, index: Int) { @candidates.prefetch(@order[index]) }

// Starts loading each of the 64-byte lines that the values are in.
pub inline fn prefetch(values: [F32]) {
  for at in 0..values.size by 16 { values.prefetch(at) }
  values.prefetch(values.size - 1)
}

pub fn check_all(queries: [Query], signal_count: Size) -> List<JudgedQuery> {
  parallel.filled_by(queries.size, at => check(queries[at], signal_count))
}

pub fn check(query: Query, signal_count: Size) -> JudgedQuery {
  check_results(query, signal_count) catch flaw { fail Problem.bad_query(query.name, flaw) }
}

fn check_results(query: Query, signal_count: Size) -> JudgedQuery {
  candidates = query.candidates[..]
  check_signals(candidates, signal_count)
  order = order_by_number(candidates)
  var protected = List<Protected>()
  for index, at in order {
    candidate = candidates[at]
    if index > 0 and candidates[order[index - 1]].number == candidate.number {
      fail Flaw.repeated_result(candidate.number)
    }

    if candidate.required is some(required) { protected.push(Protected { index, required }) }
  }

  grades = order.map(at => candidates[at].grade)
  JudgedQuery { name: query.name, grades, protected, signal_count, candidates, order }
}

simd fn check_signals(candidates: [Candidate], signal_count: Size) {
  for at, candidate in candidates {
    if candidates.get(at + lead) is some(later) { prefetch(later.signals) }
    if candidate.signals.size != signal_count { fail Flaw.wrong_signal_count(candidate.number) }
    var strays: u32 = 0
    for value in candidate.signals {
      strays |= if input.is_in_range(value) { 0 } else { 1 }
    }

    if strays != 0 { fail Flaw.signal_out_of_range(candidate.number) }
  }
}

fn order_by_number(candidates: [Candidate]) -> List<u32> {
  var lowest = Int.max_value(), highest = Int.min_value()
  for candidate in candidates {
    (lowest, highest) = (min(lowest, candidate.number), max(highest, candidate.number))
  }

  // Plain numbers sort fastest, so if there's room, each one carries its position.
  size = candidates.size
  position_bits = u64(size).bit_width()
  if size > 0 and i128(highest) - lowest < 1 << (62 - position_bits) {
    var keys = List.filled_by(size, at => ((candidates[at].number - lowest) << position_bits) | at)
    numbers.sort_ints(edit keys)
    return keys.map(key => u32(key & ((1 << position_bits) - 1)))
  }

  var order = List.filled_by(size, at => u32(at))
  order.sort_by_int(at => candidates[at].number)
  order
}
