// Checks a query once, and works out the order of its results' numbers. The results stay in the
// caller's lists, since they're nearly all of the input.

import parallel
import sorted/numbers
import ./input { Candidate, Flaw, Grade, Placement, Problem, Query }
import ./quality

// How many results ahead a pass over all of them fetches their signals.
pub const lead = 8

pub data Protected { index: Size, required: Placement }

// A result's *index* is its place in the caller's list.
pub type JudgedQuery {
  pub readonly name: Str,
  pub readonly candidates: [Candidate],
  pub readonly signal_count: Size,

  // These two are in order of the results' numbers, and `order` has every index.
  pub readonly order: List<u32>,
  pub readonly protected: List<Protected>,

  // The discounted gain of the best possible top ten.
  pub readonly ideal_gain: Int,
}

pub fn JudgedQuery.size(self) -> Size { @candidates.size }
pub fn JudgedQuery.number(self, index: Int) -> Int { @candidates[index].number }
pub fn JudgedQuery.grade(self, index: Int) -> Grade { @candidates[index].grade }
pub fn JudgedQuery.signals(self, index: Int) -> [F32] { @candidates[index].signals }

// Starts loading each of the 64-byte lines that the values are in.
pub inline fn prefetch(values: [F32]) {
  for at in 0..values.size by 16 { values.prefetch(at) }
  values.prefetch(values.size - 1)
}

pub fn check_all(queries: [Query], signal_count: Size) -> List<JudgedQuery> {
  parallel.filled_by(queries.size, at => check(queries[at], signal_count))
}

pub fn check(query: Query, signal_count: Size) -> JudgedQuery {
  check_results(query, signal_count) catch flaw { fail Problem.bad_query(query.name, flaw) }
}

fn check_results(query: Query, signal_count: Size) -> JudgedQuery {
  candidates = query.candidates[..]
  check_signals(candidates, signal_count)
  order = order_by_number(candidates)
  var protected = List<Protected>()
  for at, index in order {
    candidate = candidates[index]
    if at > 0 and candidates[order[at - 1]].number == candidate.number {
      fail Flaw.repeated_result(candidate.number)
    }

    if candidate.required is some(required) { protected.push(Protected { index, required }) }
  }

  ideal_gain = quality.ideal_gain(candidates.map(candidate => candidate.grade))
  JudgedQuery { name: query.name, candidates, signal_count, order, protected, ideal_gain }
}

simd fn check_signals(candidates: [Candidate], signal_count: Size) {
  for at, candidate in candidates {
    if candidates.get(at + lead) is some(later) { prefetch(later.signals) }
    if candidate.signals.size != signal_count { fail Flaw.wrong_signal_count(candidate.number) }
    var strays: u32 = 0
    for value in candidate.signals {
      strays |= if input.is_in_range(value) { 0 } else { 1 }
    }

    if strays != 0 { fail Flaw.signal_out_of_range(candidate.number) }
  }
}

fn order_by_number(candidates: [Candidate]) -> List<u32> {
  var lowest = Int.max_value(), highest = Int.min_value()
  for candidate in candidates {
    (lowest, highest) = (min(lowest, candidate.number), max(highest, candidate.number))
  }

  // Plain numbers sort fastest, so if there's room, each one carries its position.
  size = candidates.size
  position_bits = u64(size).bit_width()
  if size > 0 and i128(highest) - lowest < 1 << (62 - position_bits) {
    var keys = List.filled_by(size, at => ((candidates[at].number - lowest) << position_bits) | at)
    numbers.sort_ints(edit keys)
    return keys.map(key => u32(key & ((1 << position_bits) - 1)))
  }

  var order = List.filled_by(size, at => u32(at))
  order.sort_by_int(at => candidates[at].number)
  order
}
